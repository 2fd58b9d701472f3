import ./sections/citing { LabelText, cited, index_of, sections_in }
import ./helpers { assess, findings_in, only_passage, with_sections }

test "a number with several parts counts anywhere" {
  expect cited("3.2 is vague (2.5 too).") == "3.2=3.2 | § 2.5=2.5"
  expect cited("see appendix\nb and 52.212–4") == "Appendix B=appendix\nb | 52.212-4=52.212–4"
}

test "the most exact listed section is the one cited" {
  expect cited("3.2(a)(1) and 3.2 (A)") == "3.2(a)=3.2(a) | 3.2(a)=3.2 (A)"
  expect cited("3.2(b), 3.2.1, 3.2a") == "3.2=3.2 | 3.2=3.2.1 | 3.2=3.2"
  expect cited("under 3.2 a farmer pays") == "3.2=3.2"
  expect cited("Section 3.2 (a rule I oppose) is bad") == "3.2=3.2"
  expect cited("section 3.9") == "3=3.9"
  expect cited("part 4") == "Part 4=part 4"
}

test "a citation needs only one word in the sentence" {
  index = index_of(["Annex B 2", "3.2"])
  letter = words.split("x Annex B 2 3.2 x")
  expect index.find(letter, Span { start: 0, end: 1 }).is_empty()
  expect index.find(letter, Span { start: 0, end: 2 }).map(found => found.listed) == ["Annex B 2"]
  expect index.find(letter, Span { start: 3, end: 4 }).map(found => found.listed) == ["Annex B 2"]
  expect index.find(letter, Span { start: 5, end: 6 }).is_empty()
}

test "a section needs a number" {
  var index = Index.new()
  listed = each("", " . ", "§", "Section")
  expect not index.add(listed, words.split(listed))
}

// These are all under 60.
table Subdivision | text: Str {
  dotted          | "60.5"
  longer          | "60.5.1"
  other           | "60.7"
  divided         | "60.5(a)"
  second          | "60.5(b)"
  deeper          | "60.5(b)(1)"
  bracketed       | "60(a)"
  next_bracket    | "60(b)"
  suffixed        | "60a"
  dashed          | "60-2"
}

test "a listed part takes just the citations that name nothing more exact" (
  listed: List<Subdivision>,
  number: Subdivision,
  further: List<LabelText>,
) {
  name = each("Part ", "Article ", "40 CFR Part ", "Title 40, Part ", "40 CFR § ", "Art. ", "Rule ")
  part = Text("{name}60")
  under = listed.map(each => Text(each.text))
  labels = if number.text.ends_with(")") { further.map(label => "({label.text})") } else { [] }

  // Each citation goes where it would if the part weren't listed, or else to the part.
  stem = number.text.cut_last('(').0
  expected = ([Text(number.text)] + labels.map(label => "{stem}{label}")).map(full => {
    found = sections_in("section {full}", under)[0]
    if found == "" { part } else { found }
  })

  text = "{name}{number.text}{labels.map(label => " and {label}").join("")}"
  expect sections_in(text, each([part] + under, under + [part])) == expected
}

test "the end of a number isn't taken for the start of a more exact one" {
  expect cited("52.212-4(a), (b)", among: ["52.212-4", "4(a)", "4(b)"])
    == "52.212-4=52.212-4 | 52.212-4=(b)"
  expect cited("II.4.1", among: ["II.4", "4.1"]) == "II.4=II.4.1"
  expect cited("3.2 (aa)(1)", among: ["3.2(aa)", "(aa)(1)"]) == "3.2(aa)=3.2 (aa)"
}

test "a part keeps a citation that's no more exact without its name" {
  expect cited("Part 60.5", among: ["60", "Part 60"]) == "Part 60=Part 60.5"
  expect sections_in("Part 60(a), (b)", ["60(a)", "60(b)", "Part 60(a)", "Part 60(b)"])
    == ["Part 60(a)", "Part 60(b)"]
  expect sections_in("Part 60.5(c), (d)", ["Part 60.5", "60"]) == ["Part 60.5", "Part 60.5"]
}

fn topics_under_part(text: Str) -> List<Text> {
  assess("I oppose {text}.", with_sections(["Part 60", "60.5", "60.5(a)", "60.5(b)"])).topics
}

test topics_under_part {
  "40 CFR Part 60.5"     => ["60.5"]
  "Part 60.5(a) and (b)" => ["60.5(a)", "60.5(b)"]
  "Part 60"              => ["Part 60"]
  "Part 60.7"            => ["Part 60"]
}

test "an article doesn't hide the sections under it" {
  expect assess("I oppose Article 5.1 and 5.2.", with_sections(["5.1", "5.2", "Article 5"])).topics
    == ["5.1", "5.2"]
}

test "a part, a further label and a list are all read through markup" {
  text = "Drop Part&nbsp;60.5(a) &ndash; \u{200e}(b), and sections 3 [fees]<br/>and 4."
  result = assess(text, with_sections(["Part 60", "60.5(a)", "60.5(b)", "3", "4"]))
  expect result.priority == :medium and only_passage(result).quote.text == text
  expect result.topics == ["60.5(a)", "60.5(b)", "3", "4"]
  expect findings_in(result) == [("60.5(a)", true), ("(b)", true), ("3", true), ("4", true)]
}
