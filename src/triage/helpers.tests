// Runs the library for a test, and reads the parts of an assessment that tests compare.
import ./samples { plain_setup, wells_opening }
import ./triage { Assessment, Comment, Passage, Report, Review, Setup, Template }

pub fn with_sections(sections: [Text]) -> Setup { Setup { ..plain_setup, sections } }

// The setup with just this template, whose name is "t".
pub fn with_template(text: Str, setup: Setup = plain_setup) -> Setup {
  Setup { ..setup, templates: [Template { name: "t", text }] }
}

pub fn assess(text: Str, setup: Setup = plain_setup) -> Assessment {
  Review.new(setup).assess(Comment { id: "c", text })
}

// The template and the text are each put after the opening, so that the text is a copy.
pub fn assess_copy(
  template: Str,
  text: Str,
  setup: Setup = plain_setup,
  opening: Str = wells_opening,
) -> Assessment {
  assess("{opening} {text}", with_template("{opening} {template}", setup))
}

// The comments' ids are A, B, C and so on.
pub fn report_on(texts: [Text], setup: Setup = plain_setup) -> Report {
  comments = List.filled_by(texts.size, at => Comment { id: id_of(at), text: texts[at] })
  Review.new(setup).report(comments)
}

fn id_of(at: Int) -> Text {
  if at < 26 { "{Char('A' + u8(at))}" } else { "{at}" }
}

// Whether an objection is read first, though it comes after a thousand copies such as those above.
pub fn is_objection_first(template: Str, text: Str) -> Bool {
  texts = List.filled(1_000, "{wells_opening} {text}") + ["We measured 14 mg/L."]
  report_on(texts, with_template("{wells_opening} {template}")).reading_order[0] == 1_000
}

pub fn only_passage(result: Assessment) -> Passage {
  expect result.passages.size == 1
  result.passages[0]
}

pub fn quotes_in(result: Assessment) -> List<Text> { result.passages.map(each => each.quote.text) }

pub fn added_in(result: Assessment) -> List<Text> {
  result.passages.flat_map(passage => passage.added.map(quote => quote.text))
}

// The quote of each finding in the only passage, and whether it's the sender's.
pub fn findings_in(result: Assessment) -> List<(Text, Bool)> {
  only_passage(result).findings.map(finding => (finding.quote.text, finding.is_added))
}
