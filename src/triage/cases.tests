// The owner's worked examples, which all share one setup.
import ./helpers { added_in, assess, findings_in, only_passage, report_on }
import ./samples { limit_claim, limit_opening, wells, wells_claim, wells_setup }

test "a phrase that's made by cutting words is the sender's" {
  reversed = limit_claim.replace("do not ", "")
  result = assess("{limit_opening} {reversed}", wells_setup)
  expect (result.kind, result.priority) == (:personalized, :high) and result.topics.is_empty()
  expect only_passage(result).quote.text == reversed
  expect only_passage(result).authorship == :edited and added_in(result).is_empty()
  expect findings_in(result) == [("data show", true)]
}

test "each label in a list is filed under its own subsection" {
  result = assess("I oppose 3.2(a), (b), and (c).", wells_setup)
  expect (result.kind, result.priority) == (:original, :medium)
  expect result.topics == ["3.2(a)", "3.2(b)", "3.2(c)"]
  expect findings_in(result) == [("3.2(a)", true), ("(b)", true), ("(c)", true)]
}

fn topics_in(text: Str) -> List<Text> { assess("I oppose {text}.", wells_setup).topics }

test topics_in {
  "3.2(a) and (b)"                        => ["3.2(a)", "3.2(b)"]
  "3.2(a)-(c)"                            => ["3.2(a)", "3.2(c)"]
  "3.2(d) or (b)"                         => ["3.2", "3.2(b)"]
  "3.2 and (b)"                           => ["3.2"]
  "3.2(b) and (a rule on fees) section 4" => ["3.2(b)", "4"]
}

test "a label in the next sentence cites nothing" {
  expect topics_in("3.2(a){each(". And ", ",\n\n", " and\n\n")}(b)") == ["3.2(a)"]
}
