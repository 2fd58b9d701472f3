import ./citing { cited, index_of }

test "brackets name a subsection only if they hold labels, and not a remark" {
  label = each("a", "I", "i", "2")
  opening = "3.2{each(" ", "\n", "\u{a0}")}({label}"
  among: List<Text> = ["3.2", "3.2({label})"]
  for rest in [
    " rule", " think so", "'m sure", ".e. the fee", ", for one", "-year delay", " 5% fee",
    " and my wife",
  ] {
    expect cited("{opening}{rest}) is bad", among) == "3.2=3.2"
  }

  for rest in [
    "", ")", " ) is bad", ") is bad", ")(1)", ", b)", "-c)", "–4)", " and b)", ", ii, and iii)",
    ", and c)",
  ] {
    expect cited("{opening}{rest}", among).starts_with("3.2({label})={opening}")
  }
}

test "a footnote's mark isn't another digit" {
  expect cited("section 4¹ and 3.2¹") == "4=4 | 3.2=3.2"
  expect cited("section 41 and 3.21") == "41=41 | 3.21=3.21"
  expect cited("I oppose section 4.¹", among: ["4", "4.1"]) == "4=4"
  expect cited("I oppose this section²", among: ["2"]) == ""
}

test "a footnote changes nothing that a clause cites, whichever sections are listed" {
  (mark, digits) =
    each(("¹", "1"), ("²", "2"), ("³", "3"), ("⁴⁵", "45"), ("⁶⁷", "67"), ("⁸", "8"), ("⁹⁰", "90"))
  among: List<Text> = ["4", "3.2", "5(a)", digits, "4.{digits}", "3.2.{digits}", "5(a).{digits}"]
  for clause in ["this section", "section 4", "I have 4", "3.2", "5(a)", "sections 3.2 and 4"] {
    for stop in ["", ".", ",", ".”", ")", " "] {
      expect cited("{clause}{stop}{mark} It is", among) == cited(clause, among)
    }
  }
}

test "a section may be listed with a raised digit" {
  expect cited("§ 4¹ and § 4", among: ["4", "4¹"]) == "4¹=4¹ | 4=4"
}

test "any spaces may follow a period in a number, if it's listed with one" {
  written = each("Art. 5", "art.\r\n5", "ART.\u{a0} 5")
  expect cited(written) == "Art. 5={written}"
  expect cited("I have 3. 2 are sick") == ""
}

test "each kind of hyphen is the same" {
  written = "52.212{each("-", "\u{2010}", "\u{2011}", "\u{2013}")}4"
  expect cited(written) == "52.212-4={written}"
}

table Part      | text: Str {
  digit         | "7"
  dotted        | ".12"
  letter        | "b"
  dotted_letter | ".B"
  bracketed     | "(c)"
  dashed        | "-4"
  spaced        | " A"
}

test "a section is found when it's cited as it was listed" (parts: List<Part>) {
  listed = "1{parts.map(part => part.text).join("")}"
  index = index_of([listed])
  letter = words.split("See section {listed}, please")
  [citation] =
    index.find(letter, Span { start: 0, end: letter.size() }) else panic("not found once")
  expect letter.text[citation.bytes.start..citation.bytes.end] == listed
}
