// The owner's worked examples of everyday text that's easy to misread.
import ./helpers { added_in, assess, assess_copy, is_objection_first, quotes_in, with_sections }

test "a zero-width space sets a signature apart" {
  template = "Studies show harm."
  signed = "{template}\u{200b}Ann Lee, Ames, Iowa"
  result = assess_copy(template, signed)
  expect (result.kind, result.priority) == (:personalized, :low)
  expect quotes_in(result) == ["Ann Lee, Ames, Iowa"]
  expect is_objection_first(template, signed)
}

test "an invisible character hides no section, and is quoted" {
  (text, topics) = each(
    ("I oppose 3.2\u{200b}(a).", "3.2(a)"),
    ("I oppose 3.2(a) and \u{200e}(b).", "3.2(a), 3.2(b)"),
    ("I oppose 3.2(a)\u{200e}(1).", "3.2(a)(1)"),
    ("I oppose 3.\u{200e}2.", "3.2"),
  )
  result = assess(text, with_sections(["3.2", "3.2(a)", "3.2(b)", "3.2(a)(1)"]))
  expect result.topics.join(", ") == topics and quotes_in(result) == [text]
}

test "a passage keeps the invisible characters at its ends, and a word those after it" {
  text = "\u{feff}We measured\u{200e} \u{200e}3.2(a)\u{200e} \u{2764}\u{fe0f}.\u{200e}"
  result = assess(text, with_sections(["3.2(a)"]))
  expect quotes_in(result) == [text]

  passage = result.passages[0]
  expect passage.quote.plain() == text
  expect passage.added.map(quote => quote.text) == [text[3..text.size - 4]]
  expect passage.findings.map(found => found.quote.text) == ["We measured\u{200e}", "3.2(a)"]
}

test "a listed section may have invisible characters too" {
  expect assess("Drop 3.2(a).", with_sections(["3.\u{200e}2\u{200b}(a)"])).topics
    == ["3.\u{200e}2\u{200b}(a)"]
}

test "a list of sections goes on past a remark" {
  remark = each(
    `("Fees")`,
    "(&ldquo;Fees&rdquo;)",
    "( fees )",
    "[fees]",
    "(the fees in (b) especially)",
    "(see p. 12)",
  )
  setup = with_sections(["3", "4"])
  expect assess("I oppose sections 3 {remark} and 4.", setup).topics == ["3", "4"]
  expect assess("I oppose section 3 {remark} because 4 farms closed.", setup).topics == ["3"]
}

test "a list of sections goes on past one that isn't listed" {
  result = assess("I oppose sections {each(`2 ("Fees")`, "2-b")} and 4.", with_sections(["3", "4"]))
  expect result.priority == :medium and result.topics == ["4"]
}

fn topics_under_part(text: Str) -> List<Text> {
  assess("I oppose {text}.", with_sections(["Part 60", "60.5", "60.5(a)", "60.5(b)"])).topics
}

test topics_under_part {
  "40 CFR Part 60.5"     => ["60.5"]
  "Part 60.5(a) and (b)" => ["60.5(a)", "60.5(b)"]
  "Part 60"              => ["Part 60"]
  "Part 60.7"            => ["Part 60"]
}

test "an article doesn't hide the sections under it" {
  expect assess("I oppose Article 5.1 and 5.2.", with_sections(["5.1", "5.2", "Article 5"])).topics
    == ["5.1", "5.2"]
}
