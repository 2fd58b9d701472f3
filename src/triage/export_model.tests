// Writes each generated docket twice, in plain characters and with markup, and compares the
// reports. It has its own list of the markup, and doesn't call the library's reader.
import ./triage { Comment, Passage, Quote, Report, Review, Setup, Template }

// Each of these stands for the character at its place in `meanings`. The ampersand is last, so that
// replacing them in order reads markup only once.
const codes: List<Text> = [
  "<br>", "<BR/>", "<bR />", "&lt;", "&gt;", "&quot;", "&#39;", "&lsquo;", "&rsquo;", "&ldquo;",
  "&rdquo;", "&ndash;", "&mdash;", "&sect;", "&nbsp;", "&amp;",
]

const meanings: List<Char> = "\n\n\n<>\"'‘’“”–—§\u{a0}&".char_list()

const template_parts: List<Text> = [
  "We don’t want the “rule” in §\u{a0}4 & its fees.\n\n",
  "I am a ",
  " and studies\u{a0}show harm\n\n",
]

// None of these make markup together, so the plain docket has none.
const scraps: List<Text> = template_parts
  + "We\nmeasured|studies|show|No|Ann Lee|3.2(a)|(b)|4|3.2|Dr|R&D|é|. |\n\n|\r\n".split('|')
    .map(each => Text(each))
  + " .,%\n\u{a0}\u{301}<>\"'‘’“”–—§&".char_list().map(char => "{char}")

// `style` picks which of the scrap's characters are written as markup, and how.
data Part { scrap: u8, style: u8 }

type Parts = List<Part> where it.size <= 12

data Draft { is_copy: Bool, parts: Parts }

type Drafts = List<Draft> where it.size <= 8

fn marked_up(plain: Str, style: Int) -> Text {
  var text = ""
  for at, char in plain.char_list() {
    forms = codes.filter(code => cleaned(code) == "{char}") + ["{char}"]
    text.add(forms[(style >> (at % 8)) % forms.size])
  }

  text
}

fn Draft.text(self, has_markup: Bool) -> Text {
  parts = if @is_copy { [Part { scrap: 0, style: 0 }] + @parts } else { @parts }
  parts
    .map(part => {
      plain = scraps[Int(part.scrap) % scraps.size]
      if has_markup { marked_up(plain, part.style) } else { plain }
    })
    .join("")
}

fn report_on(texts: [Text], template: Text) -> Report {
  Review.new(Setup {
    templates: [Template { name: "t", text: template }],
    sections: ["3.2", "3.2(a)", "3.2(b)", "4"],
    evidence: ["studies show", "we measured"],
    alternatives: ["R&D"],
  }).report(List.filled_by(texts.size, at => Comment { id: "{at}", text: texts[at] }))
}

fn cleaned(source: Str) -> Text {
  var text = Text(source)
  for at, code in codes { text = text.replace(code, "{meanings[at]}") }
  text
}

fn cleaned_quote(quote: Quote, source: Str) -> Quote {
  expect quote.text == source[quote.start..quote.end]
  Quote {
    start: cleaned(source[..quote.start]).size,
    end: cleaned(source[..quote.end]).size,
    text: cleaned(quote.text),
  }
}

fn cleaned_passage(passage: Passage, source: Str) -> Passage {
  Passage {
    ..passage,
    quote: cleaned_quote(passage.quote, source),
    added: passage.added.map(quote => cleaned_quote(quote, source)),
    findings: passage.findings.map(finding => triage.Finding {
      ..finding,
      quote: cleaned_quote(finding.quote, source),
    }),
  }
}

test "markup changes nothing in a report or a digest but the quotes" (drafts: Drafts, style: u8) {
  template = "{template_parts[0]}{template_parts[1]}___{template_parts[2]}___"
  expected = report_on(drafts.map(draft => draft.text(false)), template)

  texts = drafts.map(draft => draft.text(true))
  var actual = report_on(texts, marked_up(template, style))
  expect actual.digest() == expected.digest()

  for at, text in texts {
    edit assessment = actual.assessments[at]
    assessment.passages = assessment.passages.map(passage => cleaned_passage(passage, text))
  }

  expect actual == expected
}
