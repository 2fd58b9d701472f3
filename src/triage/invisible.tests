// Writes each generated docket twice, with invisible characters and without, and compares the
// reports. It has its own list of those characters, and doesn't call the library's reader.
import ./triage { Comment, Quote, Report, Review, Setup, Template }

const invisible: List<Char> = "\u{ad}\u{34f}\u{61c}\u{200d}\u{200e}\u{202c}\u{2060}\u{3164}\u{fe0f}\u{feff}\u{e0041}".char_list()

const opening = "We ask you to drop the rule. Studies show harm. "

const scraps: List<Text> = [
  opening,
  "I am a nurse and studies show that Ames will suffer. ",
  "We measured ",
  "Ann Lee",
  "Dr",
  "U.S",
  "3.2",
  "3.2(a)",
  "(b)",
  "(1)",
  " and ",
  "sections 9a, 4",
  "section ",
  "4",
  "1,500",
  "-.5",
  "$",
  "%",
  "é",
  "好。",
  ".",
  ". ",
  " ",
  "\n",
  "\n\n",
]

// `style` picks where the scrap has invisible characters, and which.
data Part { scrap: u8, style: u16 }

type Parts = List<Part> where it.size <= 10
type Drafts = List<Parts> where it.size <= 6

fn obscured(visible: Str, style: Int) -> Text {
  var text = ""
  for at, char in visible.char_list() {
    choice = (style >> (at % 14)) % 8
    mark = invisible[(style + at) % invisible.size]
    if choice is 1 | 3 { text.push_char(mark) }
    text.push_char(if char == ' ' and choice >= 4 { '\u{200b}' } else { char })
    if choice is 2 | 3 | 7 { text.push_char(mark) }
  }

  text
}

fn cleaned(source: Str) -> Text {
  var text = source.replace("\u{200b}", " ")
  for char in invisible { text = text.replace("{char}", "") }
  text
}

fn cleaned_quote(quote: Quote, source: Str) -> Quote {
  expect quote.text == source[quote.start..quote.end]
  Quote {
    start: cleaned(source[..quote.start]).size,
    end: cleaned(source[..quote.end]).size,
    text: cleaned(quote.text),
  }
}

fn report_on(texts: [Text], template: Text) -> Report {
  Review.new(Setup {
    templates: [Template { name: "t", text: template }],
    sections: ["3.2", "3.2(a)", "3.2(a)(1)", "3.2(b)", "4"],
    evidence: ["studies show", "we measured"],
  }).report(List.filled_by(texts.size, at => Comment { id: "{at}", text: texts[at] }))
}

fn Part.visible(self) -> Text { scraps[Int(@scrap) % scraps.size] }

test "invisible characters change nothing in a report or a digest but the quotes" (
  drafts: Drafts,
  style: u16,
) {
  template = "{opening}I am a ___ and studies show that ___ will suffer."
  expected = report_on(drafts.map(parts => parts.map(part => part.visible()).join("")), template)

  texts = drafts.map(parts => parts.map(part => obscured(part.visible(), part.style)).join(""))
  var actual = report_on(texts, obscured(template, style))
  expect actual.digest() == expected.digest()

  for at, text in texts {
    for edit passage in actual.assessments[at].passages {
      passage.quote = cleaned_quote(passage.quote, text)
      for edit quote in passage.added { quote = cleaned_quote(quote, text) }
      for edit finding in passage.findings { finding.quote = cleaned_quote(finding.quote, text) }
    }
  }

  expect actual == expected
}
