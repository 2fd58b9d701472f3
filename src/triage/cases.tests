// The owner's worked examples, which all share one setup.
import ./helpers { added_in, assess, findings_in, only_passage, report_on }
import ./samples { limit_claim, limit_opening, wells, wells_claim, wells_setup }

test "a signer adds only what they put in the blanks" {
  result = assess(wells("nurse", "Ames"), wells_setup)
  expect (result.kind, result.priority) == (:personalized, :medium) and result.topics == ["4"]
  expect only_passage(result).quote.text == wells_claim("nurse", "Ames")
  expect only_passage(result).authorship == :edited
  expect added_in(result) == ["nurse", "Ames"]
  expect findings_in(result) == [("studies show", false), ("4", false)]
}

test "a thousand signers don't bury an objection" {
  signers = List.filled(1_000, wells("nurse", "Ames"))
  report = report_on(signers + ["We measured 14 mg/L at our school."], wells_setup)
  expect report.reading_order[0] == 1_000
  expect report.assessments.filter(each => each.priority is :high).map(each => each.id) == ["1000"]
}

test "a filled sentence is edited, however long its fillings are" {
  job = "retired dairy farmer from Polk County"
  town = "my wife, our three children and our neighbors"
  result = assess(wells(job, town), wells_setup)
  expect result.priority == :medium and only_passage(result).authorship == :edited
  expect added_in(result) == [job, town] and only_passage(result).added_words == 14
}

test "a phrase in a filling is the sender's" {
  result = assess(wells("nurse", "the wells we measured"), wells_setup)
  expect result.priority == :high and added_in(result) == ["nurse", "the wells we measured"]
  expect findings_in(result) == [("studies show", false), ("we measured", true), ("4", false)]
}

test "a sentence that's changed outside its blanks is judged as if it had none" {
  result = assess(wells("nurse", "Ames").replace("will suffer", "will not suffer"), wells_setup)
  expect result.priority == :high and only_passage(result).authorship == :written
}

test "a template with its blanks left in or taken out is a form letter" {
  expect assess(each(wells("___", "___"), wells("", "")), wells_setup).kind == :form_letter
}

test "a phrase that's made by cutting words is the sender's" {
  reversed = limit_claim.replace("do not ", "")
  result = assess("{limit_opening} {reversed}", wells_setup)
  expect (result.kind, result.priority) == (:personalized, :high) and result.topics.is_empty()
  expect only_passage(result).quote.text == reversed
  expect only_passage(result).authorship == :edited and added_in(result).is_empty()
  expect findings_in(result) == [("data show", true)]
}

test "each label in a list is filed under its own subsection" {
  result = assess("I oppose 3.2(a), (b), and (c).", wells_setup)
  expect (result.kind, result.priority) == (:original, :medium)
  expect result.topics == ["3.2(a)", "3.2(b)", "3.2(c)"]
  expect findings_in(result) == [("3.2(a)", true), ("(b)", true), ("(c)", true)]
}

fn topics_in(text: Str) -> List<Text> { assess("I oppose {text}.", wells_setup).topics }

test topics_in {
  "3.2(a) and (b)"                        => ["3.2(a)", "3.2(b)"]
  "3.2(a)-(c)"                            => ["3.2(a)", "3.2(c)"]
  "3.2(d) or (b)"                         => ["3.2", "3.2(b)"]
  "3.2 and (b)"                           => ["3.2"]
  "3.2(b) and (a rule on fees) section 4" => ["3.2(b)", "4"]
}

test "a label in the next sentence cites nothing" {
  expect topics_in("3.2(a){each(". And ", ",\n\n", " and\n\n")}(b)") == ["3.2(a)"]
}
