import ./helpers { assess, findings_in, only_passage, with_sections }
import ./samples { wells_setup }

const numbers: List<Text> = [
  "3", "4", "41", "IV", "3.2", "3.21", "3.2(a)", "§ 2.5", "52.212-4", "Appendix B", "Part 4",
  "Art. 5",
]

// Returns each citation as LISTED=QUOTE.
fn cited(text: Str, among: [Text] = numbers) -> Text {
  var index = Index.new()
  for listed in among { _ = index.add(listed) }

  letter = words.split(text)
  index.find(letter, Span { start: 0, end: letter.size() })
    .map(citation => "{citation.listed}={text[citation.bytes.start..citation.bytes.end]}")
    .join(" | ")
}

test "a number with several parts counts anywhere" {
  expect cited("3.2 is vague (2.5 too).") == "3.2=3.2 | § 2.5=2.5"
  expect cited("see appendix\nb and 52.212–4") == "Appendix B=appendix\nb | 52.212-4=52.212–4"
}

test "a plain number counts only after a word such as section" {
  expect cited("I have 3 kids and an IV") == ""
  expect cited("I read this section. 3 of us did") == ""
  expect cited(each("Section 3", "§3", "sec. 3", "Section3", "paragraph 3.")) == "3=3"
  expect cited("section iv") == "IV=iv"
}

test "one such word covers a list" {
  expect cited("sections 3, 9(b), and 4 hurt 3 towns") == "3=3 | 4=4"
  expect cited(each("§§ 3-4", "§§ 3 -4", "§§ 3 –4", "sections:\n-3\n-4")) == "3=3 | 4=4"
  expect cited("section 3(4)") == "3=3"
  expect cited("sections 3 (well testing) and 4 (fees)") == "3=3 | 4=4"
  expect cited(each("section 3 (and 4)", "sections [3] and [4]", "§§3&4")) == "3=3 | 4=4"
  expect cited(each("section 3 and a 4 year delay", "section 3's 4 tests")) == "3=3"
}

test "the most exact listed section is the one cited" {
  expect cited("3.2(a)(1) and 3.2 (A)") == "3.2(a)=3.2(a) | 3.2(a)=3.2 (A)"
  expect cited("3.2(b), 3.2.1, 3.2a") == "3.2=3.2 | 3.2=3.2.1 | 3.2=3.2"
  expect cited("under 3.2 a farmer pays") == "3.2=3.2"
  expect cited("Section 3.2 (a rule I oppose) is bad") == "3.2=3.2"
  expect cited("section 3.9") == "3=3.9"
  expect cited("part 4") == "Part 4=part 4"
}

test "brackets name a subsection only if they hold labels, and not a remark" {
  label = each("a", "I", "i", "2")
  opening = "3.2{each(" ", "\n", "\u{a0}")}({label}"
  among: List<Text> = ["3.2", "3.2({label})"]
  for rest in [
    " rule", " think so", "'m sure", ".e. the fee", ", for one", "-year delay", " 5% fee",
    " and my wife",
  ] {
    expect cited("{opening}{rest}) is bad", among) == "3.2=3.2"
  }

  for rest in [
    "", ")", " ) is bad", ") is bad", ")(1)", ", b)", "-c)", "–4)", " and b)", ", ii, and iii)",
    ", and c)",
  ] {
    expect cited("{opening}{rest}", among).starts_with("3.2({label})={opening}")
  }
}

test "other numbers aren't citations" {
  expect cited(each("13.2", "3.25", "1.3.2", "section 30", "section 3,000", "3.9")) == ""
  expect cited(each("$3.2", "3.2%", "3.2 million", "PM2.5")) == ""
  expect cited("section 3, 4 percent") == "3=3"
}

test "a sign or a word in another clause doesn't make an amount" {
  expect cited(each("I pay 500 €. 3.2 is unfair", "Under 3.2, percent limits fail")) == "3.2=3.2"
  expect cited("I oppose 3.2. Million-dollar farms don't") == "3.2=3.2"
  expect cited(each("I pay 500 €\n\n3.2 is unfair", "Drop 3.2 (percent removal)")) == "3.2=3.2"
}

test "a number and its unit have only spaces or a hyphen between them" {
  space = each("", " ", "\u{a0}", "\r\n")
  expect cited("${space}3.2 or 3.2{space}% or 3.2-million") == ""
  for mark in ".,;:!?()[]/\"”—…。，".chars {
    expect cited("500 €{mark} 3.2{space}{mark} percent") == "3.2=3.2"
  }
}

test "a footnote's mark isn't another digit" {
  expect cited("section 4¹ and 3.2¹") == "4=4 | 3.2=3.2"
  expect cited("section 41 and 3.21") == "41=41 | 3.21=3.21"
  expect cited("I oppose section 4.¹", among: ["4", "4.1"]) == "4=4"
  expect cited("I oppose this section²", among: ["2"]) == ""
}

test "a footnote changes nothing that a clause cites, whichever sections are listed" {
  (mark, digits) =
    each(("¹", "1"), ("²", "2"), ("³", "3"), ("⁴⁵", "45"), ("⁶⁷", "67"), ("⁸", "8"), ("⁹⁰", "90"))
  among: List<Text> = ["4", "3.2", "5(a)", digits, "4.{digits}", "3.2.{digits}", "5(a).{digits}"]
  for clause in ["this section", "section 4", "I have 4", "3.2", "5(a)", "sections 3.2 and 4"] {
    for stop in ["", ".", ",", ".”", ")", " "] {
      expect cited("{clause}{stop}{mark} It is", among) == cited(clause, among)
    }
  }
}

test "a section may be listed with a raised digit" {
  expect cited("§ 4¹ and § 4", among: ["4", "4¹"]) == "4¹=4¹ | 4=4"
}

test "a list needs no spaces after its commas" {
  expect cited("3.2,2.5") == "3.2=3.2 | § 2.5=2.5"
  expect cited("sections 3,4,41") == "3=3 | 4=4 | 41=41"
}

test "any spaces may follow a period in a number, if it's listed with one" {
  written = each("Art. 5", "art.\r\n5", "ART.\u{a0} 5")
  expect cited(written) == "Art. 5={written}"
  expect cited("I have 3. 2 are sick") == ""
}

test "each word for a section announces a plain number" {
  marker = each("section", "subsection", "paragraph", "article", "part", "sec")
  expect cited("{marker}{each("", "s")} 3") == "3=3"
}

test "each joining word carries a list on" {
  expect cited("sections 3 {each("and", "or", "to", "through", "&")} 4") == "3=3 | 4=4"
}

// What can stand in a list. Some have a 4 or an A in them, but none cites those.
table Item   | text: Str {
  listed     | "3"
  unlisted   | "9"
  lettered   | "9a"
  dotted     | "9.A"
  roman      | "XII"
  roman_part | "II.4"
  letter     | "B"
  divided    | "9(a)(4)"
  two_parts  | "9(2, 4)"
  titled     | "9 (well testing)"
  explained  | "9 (which shuts 4 farms)"
  footnoted  | "9⁴"
  endnoted   | "9[4]"
  hyphenated | "9-b"
  ranged     | "9(a)\u{2013}c"
}

test "a list cites its last section, whatever items come before" (items: List<Item>) {
  joint = each(", ", " and ", "; ")
  list = items.map(item => "{item.text}{joint}").join("")
  expect cited("sections {list}41 hurt 4 farms", among: ["3", "4", "41", "A"])
    == "{"3=3 | ".repeat(items.count(item => item is :listed))}41=41"
}

// Any of these may be anywhere in a remark.
const remark_scraps: List<Text> = [
  "fees", " ", "“", "\"", ", ", "; ", "\n", " and ", " 9 ", " 3.2(a) ", " see section 9 ",
  " p. 12 ", "$",
]

type Scrap = text(u8) | open_round | open_square | close

// Closes every bracket that it opens.
fn remark_of(scraps: [Scrap], is_round: Bool) -> Text {
  var text = "", closers = List<Text>()
  for scrap in [if is_round { Scrap.open_round } else { :open_square }] + scraps {
    match scrap {
      :text(at) => text.add(remark_scraps[Int(at) % remark_scraps.size])
      :open_round | :open_square => {
        text.add(if scrap is :open_round { "(" } else { "[" })
        closers.push(if scrap is :open_round { ")" } else { "]" })
      }
      :close => if closers.size > 1 { text.add(closers.remove(closers.size - 1)) }
    }
  }

  text + closers.reversed().join("")
}

test "a list cites the same sections whatever remarks it has" (remarks: List<(List<Scrap>, Bool)>) {
  space = each("", " ")
  list = remarks.map(((scraps, is_round)) => "3{space}{remark_of(scraps, is_round)}, ").join("")
  expect sections_in("sections {list}41 hurt (us) 4 times", ["3", "4", "41", "3.2(a)"])
      .filter(each => each != "3.2(a)")
    == List.filled(remarks.size, Text("3")) + ["41"]
}

test "a remark may hold a list of its own, or a bracket of the other kind" {
  expect cited(`sections 3 ("as" in sections 9 ["x"] and 41 too) and 4`) == "3=3 | 41=41 | 4=4"
  expect cited("sections 3 {each("[see a) too]", "(see [a too)")} and 4") == "3=3 | 4=4"
}

test "only a list that had begun goes on past a remark" {
  expect cited(each("this section (“Fees”) 4 times", "my 3 farms [big] and 4")) == ""
  expect cited(each("section 3 hurts (a lot) and 4", "section 3 (“my” (big) 4 farms)")) == "3=3"
  expect cited("section 3 - a 4 year delay") == "3=3"
}

test "each currency and unit makes an amount" {
  expect cited("{each("$", "€", "£")}3.2") == ""
  expect cited("3.2 {each("%", "percent", "thousand", "million", "billion", "trillion")}") == ""
}

test "each kind of hyphen is the same" {
  written = "52.212{each("-", "\u{2010}", "\u{2011}", "\u{2013}")}4"
  expect cited(written) == "52.212-4={written}"
}

test "a citation needs only one word in the sentence" {
  var index = Index.new()
  _ = index.add("Annex B 2")
  _ = index.add("3.2")

  letter = words.split("x Annex B 2 3.2 x")
  expect index.find(letter, Span { start: 0, end: 1 }).is_empty()
  expect index.find(letter, Span { start: 0, end: 2 }).map(found => found.listed) == ["Annex B 2"]
  expect index.find(letter, Span { start: 3, end: 4 }).map(found => found.listed) == ["Annex B 2"]
  expect index.find(letter, Span { start: 5, end: 6 }).is_empty()
}

test "a section needs a number" {
  var index = Index.new()
  expect not index.add(each("", " . ", "§", "Section"))
}

table Part      | text: Str {
  digit         | "7"
  dotted        | ".12"
  letter        | "b"
  dotted_letter | ".B"
  bracketed     | "(c)"
  dashed        | "-4"
  spaced        | " A"
}

test "a section is found when it's cited as it was listed" (parts: List<Part>) {
  listed = "1{parts.map(part => part.text).join("")}"
  var index = Index.new()
  expect index.add(listed)

  letter = words.split("See section {listed}, please")
  [citation] =
    index.find(letter, Span { start: 0, end: letter.size() }) else panic("not found once")
  expect letter.text[citation.bytes.start..citation.bytes.end] == listed
}

fn sections_in(text: Str, among: [Text]) -> List<Text> {
  cited(text, among).split_text(" | ").map(citation => Text(citation.cut('=').0))
}

table LabelText | text: Str {
  a             | "a"
  b             | "B"
  digits        | "12"
  roman         | "iv"
  doubled       | "aa"
  inserted      | "1a"
}

table Joint   | text: Str {
  comma       | ", "
  tight_comma | ","
  hyphen      | "-"
  dash        | " – "
  with_and    | " and "
  comma_and   | ", AND\n"
  with_or     | " or "
  comma_or    | ",or"
  to          | " to "
  through     | ", through "
}

table Number | text: Str {
  plain      | "4"
  dotted     | "3.2"
  longer     | "3.2.1"
  suffixed   | "3.2a"
  divided    | "3.2(a)"
  dashed     | "52.212-4"
  named      | "Appendix B"
}

// `deeper` is a second label that follows at once, as in (b)(1).
data Further { joint: Joint, label: LabelText, deeper: LabelText? }

test "a list of labels cites what it would if each number were written in full" (
  first: LabelText,
  rest: List<Further>,
  listed: List<(LabelText, LabelText?)>,
) {
  stem = each(Number.all).text
  var among = each(List<Text>(), ["3.2", "4", "Appendix B", "52.212-4"], [Text(stem)])
  for (label, deeper) in listed { among.push("{stem}({label.text}){in_brackets(deeper)}") }

  var short = "{each("", "section ")}{stem}({first.text})", number = Text(stem)
  var full = copy short
  for item in rest {
    labels = "({item.label.text}){in_brackets(item.deeper)}"
    short.add("{item.joint.text}{labels}")
    full.add(", {number}{labels}")
    if item.deeper is not none { number.add("({item.label.text})") }
  }

  expect sections_in(short, among) == sections_in(full, among)
}

fn in_brackets(label: LabelText?) -> Text {
  if label is some(inner) { "({inner.text})" } else { "" }
}

const subsections: List<Text> = [
  "3.2", "3.2(a)", "3.2(b)", "3.2(b)(2)", "3.2(ab)", "4", "5(a) Fees",
]

fn labels_cited(text: Str) -> Text { cited(text, among: subsections) }

test "a further label is quoted with its brackets, in its place among the citations" {
  expect labels_cited("3.2(a) and ( B ), § 4") == "3.2(a)=3.2(a) | 3.2(b)=( B ) | 4=4"
  expect labels_cited("3.2 (a) or (z)") == "3.2(a)=3.2 (a) | 3.2=(z)"
  expect labels_cited("3.2(ab) or (b), (ab)") == "3.2(ab)=3.2(ab) | 3.2(b)=(b) | 3.2(ab)=(ab)"
  expect labels_cited("3.2(a) and (b)(2), (3)") == "3.2(a)=3.2(a) | 3.2(b)(2)=(b)(2) | 3.2(b)=(3)"
  expect labels_cited("3.2(a) and (b)(9)") == "3.2(a)=3.2(a) | 3.2(b)=(b)"
}

test "a further label goes with the number that's right before it" {
  expect labels_cited("§ 4-3.2(a), (b)") == "4=4 | 3.2(a)=3.2(a) | 3.2(b)=(b)"
  expect labels_cited("3.2(a) and 9.9(a), (b)") == "3.2(a)=3.2(a)"
  expect labels_cited(each("3.2 asks (a), (b)", "3.2, (a) and (b)", "3.2 (fees) or (b)"))
    == "3.2=3.2"
  expect labels_cited(each("(a) and (b)", "$3.2(a) and (b)", "4(a) and (b)")) == ""
  expect cited("(a)(1) and (2)", among: ["(a)(2)"]) == "(a)(2)=(2)"
  expect cited("1.1-4(a), (b)", among: ["1.1", "1.1-4(a)"]) == "1.1-4(a)=1.1-4(a) | 1.1=(b)"
}

test "any dash joins a label on, with or without a comma first" {
  dash = each("-", "--", "\u{2010}", "\u{2011}", "\u{2013}", "\u{2014}")
  expect labels_cited("3.2(a){each("", " ", ", ")}{dash}(b)") == "3.2(a)=3.2(a) | 3.2(b)=(b)"
}

test "nothing else joins a label on" {
  joint = each("", " ", "; ", "/", ",, ", " & ", " and/or ", " and, ", "; and ", " but ", ") and ")
  expect labels_cited("3.2(a){joint}(b)") == "3.2(a)=3.2(a)"
}

test "a remark is no label, and ends the list" {
  remark = each("(a rule)", "(fees)", "(b, I think)", "(5%)", "(9.9)", "(b.)", "[b]", "(b")
  expect labels_cited("3.2(a) and {remark} and (b)") == "3.2(a)=3.2(a)"
}

// These are all under 60.
table Subdivision | text: Str {
  dotted          | "60.5"
  longer          | "60.5.1"
  other           | "60.7"
  divided         | "60.5(a)"
  second          | "60.5(b)"
  deeper          | "60.5(b)(1)"
  bracketed       | "60(a)"
  next_bracket    | "60(b)"
  suffixed        | "60a"
  dashed          | "60-2"
}

test "a listed part takes just the citations that name nothing more exact" (
  listed: List<Subdivision>,
  number: Subdivision,
  further: List<LabelText>,
) {
  name = each("Part ", "Article ", "40 CFR Part ", "Title 40, Part ", "40 CFR § ", "Art. ", "Rule ")
  part = Text("{name}60")
  under = listed.map(each => Text(each.text))
  labels = if number.text.ends_with(")") { further.map(label => "({label.text})") } else { [] }

  // Each citation goes where it would if the part weren't listed, or else to the part.
  stem = number.text.cut_last('(').0
  expected = ([Text(number.text)] + labels.map(label => "{stem}{label}")).map(full => {
    found = sections_in("section {full}", under)[0]
    if found == "" { part } else { found }
  })

  text = "{name}{number.text}{labels.map(label => " and {label}").join("")}"
  expect sections_in(text, each([part] + under, under + [part])) == expected
}

test "the end of a number isn't taken for the start of a more exact one" {
  expect cited("52.212-4(a), (b)", among: ["52.212-4", "4(a)", "4(b)"])
    == "52.212-4=52.212-4 | 52.212-4=(b)"
  expect cited("II.4.1", among: ["II.4", "4.1"]) == "II.4=II.4.1"
  expect cited("3.2 (aa)(1)", among: ["3.2(aa)", "(aa)(1)"]) == "3.2(aa)=3.2 (aa)"
}

test "a part keeps a citation that's no more exact without its name" {
  expect cited("Part 60.5", among: ["60", "Part 60"]) == "Part 60=Part 60.5"
  expect sections_in("Part 60(a), (b)", ["60(a)", "60(b)", "Part 60(a)", "Part 60(b)"])
    == ["Part 60(a)", "Part 60(b)"]
  expect sections_in("Part 60.5(c), (d)", ["Part 60.5", "60"]) == ["Part 60.5", "Part 60.5"]
}

test "a list of sections goes on past a remark" {
  remark = each(
    `("Fees")`,
    "(&ldquo;Fees&rdquo;)",
    "( fees )",
    "[fees]",
    "(the fees in (b) especially)",
    "(see p. 12)",
  )
  setup = with_sections(["3", "4"])
  expect assess("I oppose sections 3 {remark} and 4.", setup).topics == ["3", "4"]
  expect assess("I oppose section 3 {remark} because 4 farms closed.", setup).topics == ["3"]
}

test "a list of sections goes on past one that isn't listed" {
  result = assess("I oppose sections {each(`2 ("Fees")`, "2-b")} and 4.", with_sections(["3", "4"]))
  expect result.priority == :medium and result.topics == ["4"]
}

fn topics_under_part(text: Str) -> List<Text> {
  assess("I oppose {text}.", with_sections(["Part 60", "60.5", "60.5(a)", "60.5(b)"])).topics
}

test topics_under_part {
  "40 CFR Part 60.5"     => ["60.5"]
  "Part 60.5(a) and (b)" => ["60.5(a)", "60.5(b)"]
  "Part 60"              => ["Part 60"]
  "Part 60.7"            => ["Part 60"]
}

test "an article doesn't hide the sections under it" {
  expect assess("I oppose Article 5.1 and 5.2.", with_sections(["5.1", "5.2", "Article 5"])).topics
    == ["5.1", "5.2"]
}

test "each label in a list is filed under its own subsection" {
  result = assess("I oppose 3.2(a), (b), and (c).", wells_setup)
  expect (result.kind, result.priority) == (:original, :medium)
  expect result.topics == ["3.2(a)", "3.2(b)", "3.2(c)"]
  expect findings_in(result) == [("3.2(a)", true), ("(b)", true), ("(c)", true)]
}

fn topics_in(text: Str) -> List<Text> { assess("I oppose {text}.", wells_setup).topics }

test topics_in {
  "3.2(a) and (b)"                        => ["3.2(a)", "3.2(b)"]
  "3.2(a)-(c)"                            => ["3.2(a)", "3.2(c)"]
  "3.2(d) or (b)"                         => ["3.2", "3.2(b)"]
  "3.2 and (b)"                           => ["3.2"]
  "3.2(b) and (a rule on fees) section 4" => ["3.2(b)", "4"]
}

test "a label in the next sentence cites nothing" {
  expect topics_in("3.2(a){each(". And ", ",\n\n", " and\n\n")}(b)") == ["3.2(a)"]
}

test "a listed article begins no list" {
  text = "I oppose Article 5 and 6."
  expect assess(text, with_sections(["Article 5", "6"])).topics == ["Article 5"]
  expect assess(text, with_sections(["5", "6"])).topics == ["5", "6"]
}

fn topics_past(remark: Str) -> List<Text> {
  assess("I oppose sections 3 {remark} and 4.", with_sections(["3", "4", "5"])).topics
}

test topics_past {
  "(5 farms)"             => ["3", "4"]
  "[5 farms]"             => ["3", "5", "4"]
  "(It is bad. Very bad)" => ["3"]
}

test "a part, a further label and a list are all read through markup" {
  text = "Drop Part&nbsp;60.5(a) &ndash; \u{200e}(b), and sections 3 [fees]<br/>and 4."
  result = assess(text, with_sections(["Part 60", "60.5(a)", "60.5(b)", "3", "4"]))
  expect result.priority == :medium and only_passage(result).quote.text == text
  expect result.topics == ["60.5(a)", "60.5(b)", "3", "4"]
  expect findings_in(result) == [("60.5(a)", true), ("(b)", true), ("3", true), ("4", true)]
}
