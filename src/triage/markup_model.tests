// Writes each generated docket twice, in plain characters and in a disguise, and compares the
// reports. It has its own lists of the markup and the invisible characters, and doesn't call the
// library's reader.
import ./helpers { report_on, with_template }
import ./samples { plain_setup }
import ./triage { Quote, Setup }

data Docket { template: Text, texts: List<Text> }

// `style` picks which of the scrap's characters are disguised, and how.
data Part { scrap: u8, style: u16 }

fn Part.among(self, scraps: [Text]) -> Text { scraps[Int(@scrap) % scraps.size] }

// `cleaned` takes the disguise off a text, or off any part of it that's quoted.
fn expect_same_reports(plain: Docket, disguised: Docket, setup: Setup, cleaned: fn(Str) -> Text) {
  expected = report_on(plain.texts, with_template(plain.template, setup))
  var actual = report_on(disguised.texts, with_template(disguised.template, setup))
  expect actual.digest() == expected.digest()

  for at, text in disguised.texts {
    for edit passage in actual.assessments[at].passages {
      clean(edit passage.quote, text, cleaned)
      for edit quote in passage.added { clean(edit quote, text, cleaned) }
      for edit finding in passage.findings { clean(edit finding.quote, text, cleaned) }
    }
  }

  expect actual == expected
}

fn clean(edit quote: Quote, source: Str, cleaned: fn(Str) -> Text) {
  expect quote.text == source[quote.start..quote.end]
  quote = Quote {
    start: cleaned(source[..quote.start]).size,
    end: cleaned(source[..quote.end]).size,
    text: cleaned(quote.text),
  }
}

// Each of these stands for the character at its place in `meanings`. The ampersand is last, so that
// replacing them in order reads markup only once.
const codes: List<Text> = [
  "<br>", "<BR/>", "<bR />", "&lt;", "&gt;", "&quot;", "&#39;", "&lsquo;", "&rsquo;", "&ldquo;",
  "&rdquo;", "&ndash;", "&mdash;", "&sect;", "&nbsp;", "&amp;",
]

const meanings: List<Char> = "\n\n\n<>\"'‘’“”–—§\u{a0}&".char_list()

fn marked_up(plain: Str, style: Int) -> Text {
  var text = ""
  for at, char in plain.char_list() {
    forms = codes.filter(code => without_markup(code) == "{char}") + ["{char}"]
    text.add(forms[(style >> (at % 8)) % forms.size])
  }

  text
}

fn without_markup(source: Str) -> Text {
  var text = Text(source)
  for at, code in codes { text = text.replace(code, "{meanings[at]}") }
  text
}

const template_parts: List<Text> = [
  "We don’t want the “rule” in §\u{a0}4 & its fees.\n\n",
  "I am a ",
  " and studies\u{a0}show harm\n\n",
]

// None of these make markup together, so the plain docket has none.
const unmarked_scraps: List<Text> = template_parts
  + "We\nmeasured|studies|show|No|Ann Lee|3.2(a)|(b)|4|3.2|Dr|R&D|é|. |\n\n|\r\n".split('|')
    .map(each => Text(each))
  + " .,%\n\u{a0}\u{301}<>\"'‘’“”–—§&".char_list().map(char => "{char}")

type Parts = List<Part> where it.size <= 12

data Draft { is_copy: Bool, parts: Parts }

type Drafts = List<Draft> where it.size <= 8

fn Draft.text(self, has_markup: Bool) -> Text {
  parts = if @is_copy { [Part { scrap: 0, style: 0 }] + @parts } else { @parts }
  parts
    .map(part => {
      plain = part.among(unmarked_scraps)
      if has_markup { marked_up(plain, part.style) } else { plain }
    })
    .join("")
}

test "markup changes nothing in a report or a digest but the quotes" (drafts: Drafts, style: u8) {
  template = "{template_parts[0]}{template_parts[1]}___{template_parts[2]}___"
  expect_same_reports(
    Docket { template, texts: drafts.map(draft => draft.text(false)) },
    Docket { template: marked_up(template, style), texts: drafts.map(draft => draft.text(true)) },
    Setup { ..plain_setup, sections: ["3.2", "3.2(a)", "3.2(b)", "4"], alternatives: ["R&D"] },
    without_markup,
  )
}

const invisible: List<Char> = "\u{ad}\u{34f}\u{61c}\u{200d}\u{200e}\u{202c}\u{2060}\u{3164}\u{fe0f}\u{feff}\u{e0041}".char_list()

fn obscured(visible: Str, style: Int) -> Text {
  var text = ""
  for at, char in visible.char_list() {
    choice = (style >> (at % 14)) % 8
    mark = invisible[(style + at) % invisible.size]
    if choice is 1 | 3 { text.push_char(mark) }
    text.push_char(if char == ' ' and choice >= 4 { '\u{200b}' } else { char })
    if choice is 2 | 3 | 7 { text.push_char(mark) }
  }

  text
}

fn without_invisible(source: Str) -> Text {
  var text = source.replace("\u{200b}", " ")
  for char in invisible { text = text.replace("{char}", "") }
  text
}

const opening = "We ask you to drop the rule. Studies show harm. "

const visible_scraps: List<Text> = [
  opening,
  "I am a nurse and studies show that Ames will suffer. ",
  "We measured ",
  "Ann Lee",
  "Dr",
  "U.S",
  "3.2",
  "3.2(a)",
  "(b)",
  "(1)",
  " and ",
  "sections 9a, 4",
  "section ",
  "4",
  "1,500",
  "-.5",
  "$",
  "%",
  "é",
  "好。",
  ".",
  ". ",
  " ",
  "\n",
  "\n\n",
]

type Letters = List<Parts> where it.size <= 6

test "invisible characters change nothing in a report or a digest but the quotes" (
  letters: Letters,
  style: u16,
) {
  template = "{opening}I am a ___ and studies show that ___ will suffer."
  visible = letters.map(parts => parts.map(part => part.among(visible_scraps)).join(""))
  texts = letters.map(parts => {
    parts.map(part => obscured(part.among(visible_scraps), part.style)).join("")
  })

  expect_same_reports(
    Docket { template, texts: visible },
    Docket { template: obscured(template, style), texts },
    Setup { ..plain_setup, sections: ["3.2", "3.2(a)", "3.2(a)(1)", "3.2(b)", "4"] },
    without_invisible,
  )
}
