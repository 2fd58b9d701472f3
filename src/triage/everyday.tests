// The owner's worked examples of everyday text that's easy to misread.
import ./helpers { added_in, assess, assess_copy, is_objection_first, quotes_in, with_sections }

test "a list of sections goes on past a remark" {
  remark = each(
    `("Fees")`,
    "(&ldquo;Fees&rdquo;)",
    "( fees )",
    "[fees]",
    "(the fees in (b) especially)",
    "(see p. 12)",
  )
  setup = with_sections(["3", "4"])
  expect assess("I oppose sections 3 {remark} and 4.", setup).topics == ["3", "4"]
  expect assess("I oppose section 3 {remark} because 4 farms closed.", setup).topics == ["3"]
}

test "a list of sections goes on past one that isn't listed" {
  result = assess("I oppose sections {each(`2 ("Fees")`, "2-b")} and 4.", with_sections(["3", "4"]))
  expect result.priority == :medium and result.topics == ["4"]
}

fn topics_under_part(text: Str) -> List<Text> {
  assess("I oppose {text}.", with_sections(["Part 60", "60.5", "60.5(a)", "60.5(b)"])).topics
}

test topics_under_part {
  "40 CFR Part 60.5"     => ["60.5"]
  "Part 60.5(a) and (b)" => ["60.5(a)", "60.5(b)"]
  "Part 60"              => ["Part 60"]
  "Part 60.7"            => ["Part 60"]
}

test "an article doesn't hide the sections under it" {
  expect assess("I oppose Article 5.1 and 5.2.", with_sections(["5.1", "5.2", "Article 5"])).topics
    == ["5.1", "5.2"]
}
