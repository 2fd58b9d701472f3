import ./citing { LabelText, cited, sections_in }
import ../helpers { assess, findings_in }
import ../samples { wells_setup }

test "each label in a list is filed under its own subsection" {
  result = assess("I oppose 3.2(a), (b), and (c).", wells_setup)
  expect (result.kind, result.priority) == (:original, :medium)
  expect result.topics == ["3.2(a)", "3.2(b)", "3.2(c)"]
  expect findings_in(result) == [("3.2(a)", true), ("(b)", true), ("(c)", true)]
}

fn topics_in(text: Str) -> List<Text> { assess("I oppose {text}.", wells_setup).topics }

test topics_in {
  "3.2(a) and (b)"                        => ["3.2(a)", "3.2(b)"]
  "3.2(a)-(c)"                            => ["3.2(a)", "3.2(c)"]
  "3.2(d) or (b)"                         => ["3.2", "3.2(b)"]
  "3.2 and (b)"                           => ["3.2"]
  "3.2(b) and (a rule on fees) section 4" => ["3.2(b)", "4"]
}

test "a label in the next sentence cites nothing" {
  expect topics_in("3.2(a){each(". And ", ",\n\n", " and\n\n")}(b)") == ["3.2(a)"]
}

table Joint   | text: Str {
  comma       | ", "
  tight_comma | ","
  hyphen      | "-"
  dash        | " – "
  with_and    | " and "
  comma_and   | ", AND\n"
  with_or     | " or "
  comma_or    | ",or"
  to          | " to "
  through     | ", through "
}

table Number | text: Str {
  plain      | "4"
  dotted     | "3.2"
  longer     | "3.2.1"
  suffixed   | "3.2a"
  divided    | "3.2(a)"
  dashed     | "52.212-4"
  named      | "Appendix B"
}

// `deeper` is a second label that follows at once, as in (b)(1).
data Further { joint: Joint, label: LabelText, deeper: LabelText? }

test "a list of labels cites what it would if each number were written in full" (
  first: LabelText,
  rest: List<Further>,
  listed: List<(LabelText, LabelText?)>,
) {
  stem = each(Number.all).text
  var among = each(List<Text>(), ["3.2", "4", "Appendix B", "52.212-4"], [Text(stem)])
  for (label, deeper) in listed { among.push("{stem}({label.text}){in_brackets(deeper)}") }

  var short = "{each("", "section ")}{stem}({first.text})", number = Text(stem)
  var full = copy short
  for item in rest {
    labels = "({item.label.text}){in_brackets(item.deeper)}"
    short.add("{item.joint.text}{labels}")
    full.add(", {number}{labels}")
    if item.deeper is not none { number.add("({item.label.text})") }
  }

  expect sections_in(short, among) == sections_in(full, among)
}

fn in_brackets(label: LabelText?) -> Text {
  if label is some(inner) { "({inner.text})" } else { "" }
}

const subsections: List<Text> = [
  "3.2", "3.2(a)", "3.2(b)", "3.2(b)(2)", "3.2(ab)", "4", "5(a) Fees",
]

fn labels_cited(text: Str) -> Text { cited(text, among: subsections) }

test "a further label is quoted with its brackets, in its place among the citations" {
  expect labels_cited("3.2(a) and ( B ), § 4") == "3.2(a)=3.2(a) | 3.2(b)=( B ) | 4=4"
  expect labels_cited("3.2 (a) or (z)") == "3.2(a)=3.2 (a) | 3.2=(z)"
  expect labels_cited("3.2(ab) or (b), (ab)") == "3.2(ab)=3.2(ab) | 3.2(b)=(b) | 3.2(ab)=(ab)"
  expect labels_cited("3.2(a) and (b)(2), (3)") == "3.2(a)=3.2(a) | 3.2(b)(2)=(b)(2) | 3.2(b)=(3)"
  expect labels_cited("3.2(a) and (b)(9)") == "3.2(a)=3.2(a) | 3.2(b)=(b)"
}

test "a further label goes with the number that's right before it" {
  expect labels_cited("§ 4-3.2(a), (b)") == "4=4 | 3.2(a)=3.2(a) | 3.2(b)=(b)"
  expect labels_cited("3.2(a) and 9.9(a), (b)") == "3.2(a)=3.2(a)"
  expect labels_cited(each("3.2 asks (a), (b)", "3.2, (a) and (b)", "3.2 (fees) or (b)"))
    == "3.2=3.2"
  expect labels_cited(each("(a) and (b)", "$3.2(a) and (b)", "4(a) and (b)")) == ""
  expect cited("(a)(1) and (2)", among: ["(a)(2)"]) == "(a)(2)=(2)"
  expect cited("1.1-4(a), (b)", among: ["1.1", "1.1-4(a)"]) == "1.1-4(a)=1.1-4(a) | 1.1=(b)"
}

test "any dash joins a label on, with or without a comma first" {
  dash = each("-", "--", "\u{2010}", "\u{2011}", "\u{2013}", "\u{2014}")
  expect labels_cited("3.2(a){each("", " ", ", ")}{dash}(b)") == "3.2(a)=3.2(a) | 3.2(b)=(b)"
}

test "nothing else joins a label on" {
  joint = each("", " ", "; ", "/", ",, ", " & ", " and/or ", " and, ", "; and ", " but ", ") and ")
  expect labels_cited("3.2(a){joint}(b)") == "3.2(a)=3.2(a)"
}

test "a remark is no label, and ends the list" {
  remark = each("(a rule)", "(fees)", "(b, I think)", "(5%)", "(9.9)", "(b.)", "[b]", "(b")
  expect labels_cited("3.2(a) and {remark} and (b)") == "3.2(a)=3.2(a)"
}
