// The owner's worked examples, which all share one setup.
import ./triage { Assessment, Comment, Review, Setup, Template }

pub const wells_opening = "I urge you to withdraw the proposed rule on wells."
const limit_opening = "Please keep the present nitrate limit."
const limit_claim = "In all of our counties our data do not show harm from the present limit."
pub const limit_letter: Text = "{limit_opening} {limit_claim}"
pub const opposition = "I oppose this rule. Our data show harm under section 4."

pub fn wells_claim(job: Str, town: Str) -> Text {
  "I am a {job} and studies show that {town} will suffer under section 4."
}

pub fn wells(job: Str, town: Str) -> Text { "{wells_opening} {wells_claim(job, town)}" }

fn review() -> Review {
  Review.new(Setup {
    templates: [
      Template { name: "Wells", text: wells("___", "___") },
      Template { name: "Limit", text: limit_letter },
    ],
    sections: ["3.2", "3.2(a)", "3.2(b)", "3.2(c)", "4"],
    evidence: ["studies show", "data show", "we measured"],
  })
}

fn id_of(at: Int) -> Text {
  if at < 26 { "{Char('A' + u8(at))}" } else { "{at}" }
}

// The report on these texts, whose ids are A, B, C and so on.
pub fn docket(texts: [Text]) -> triage.Report {
  review().report(List.filled_by(texts.size, at => Comment { id: id_of(at), text: texts[at] }))
}

fn assess(text: Str) -> Assessment { review().assess(Comment { id: "c", text }) }

fn only_passage(result: Assessment) -> triage.Passage {
  expect result.passages.size == 1
  result.passages[0]
}

fn added_in(result: Assessment) -> List<Text> {
  only_passage(result).added.map(quote => quote.text)
}

// Each finding's quote, and whether it's the sender's.
fn findings_in(result: Assessment) -> List<(Text, Bool)> {
  only_passage(result).findings.map(finding => (finding.quote.text, finding.is_added))
}

test "a signer adds only what they put in the blanks" {
  result = assess(wells("nurse", "Ames"))
  expect (result.kind, result.priority) == (:personalized, :medium) and result.topics == ["4"]
  expect only_passage(result).quote.text == wells_claim("nurse", "Ames")
  expect only_passage(result).authorship == :edited
  expect added_in(result) == ["nurse", "Ames"]
  expect findings_in(result) == [("studies show", false), ("4", false)]
}

test "a thousand signers don't bury an objection" {
  signers = List.filled_by(1_000, at => Comment { id: "{at}", text: wells("nurse", "Ames") })
  objection = Comment { id: "last", text: "We measured 14 mg/L at our school." }
  report = review().report(signers + [objection])
  expect report.reading_order[0] == 1_000
  expect report.assessments.filter(each => each.priority is :high).map(each => each.id) == ["last"]
}

test "a filled sentence is edited, however long its fillings are" {
  job = "retired dairy farmer from Polk County"
  town = "my wife, our three children and our neighbors"
  result = assess(wells(job, town))
  expect result.priority == :medium and only_passage(result).authorship == :edited
  expect added_in(result) == [job, town] and only_passage(result).added_words == 14
}

test "a phrase in a filling is the sender's" {
  result = assess(wells("nurse", "the wells we measured"))
  expect result.priority == :high and added_in(result) == ["nurse", "the wells we measured"]
  expect findings_in(result) == [("studies show", false), ("we measured", true), ("4", false)]
}

test "a sentence that's changed outside its blanks is judged as if it had none" {
  result = assess(wells("nurse", "Ames").replace("will suffer", "will not suffer"))
  expect result.priority == :high and only_passage(result).authorship == :written
}

test "a template with its blanks left in or taken out is a form letter" {
  expect assess(each(wells("___", "___"), wells("", ""))).kind == :form_letter
}

test "a phrase that's made by cutting words is the sender's" {
  reversed = limit_claim.replace("do not ", "")
  result = assess("{limit_opening} {reversed}")
  expect (result.kind, result.priority) == (:personalized, :high) and result.topics.is_empty()
  expect only_passage(result).quote.text == reversed
  expect only_passage(result).authorship == :edited and added_in(result).is_empty()
  expect findings_in(result) == [("data show", true)]
}

test "each label in a list is filed under its own subsection" {
  result = assess("I oppose 3.2(a), (b), and (c).")
  expect (result.kind, result.priority) == (:original, :medium)
  expect result.topics == ["3.2(a)", "3.2(b)", "3.2(c)"]
  expect findings_in(result) == [("3.2(a)", true), ("(b)", true), ("(c)", true)]
}

fn topics_in(text: Str) -> List<Text> { assess("I oppose {text}.").topics }

test topics_in {
  "3.2(a) and (b)"                        => ["3.2(a)", "3.2(b)"]
  "3.2(a)-(c)"                            => ["3.2(a)", "3.2(c)"]
  "3.2(d) or (b)"                         => ["3.2", "3.2(b)"]
  "3.2 and (b)"                           => ["3.2"]
  "3.2(b) and (a rule on fees) section 4" => ["3.2(b)", "4"]
}

test "a label in the next sentence cites nothing" {
  expect topics_in("3.2(a){each(". And ", ",\n\n", " and\n\n")}(b)") == ["3.2(a)"]
}
