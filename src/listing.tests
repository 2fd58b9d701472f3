import json

test escaped {
  "café “§4”"             => "café “§4”"
  "a\r\n[high] \"b\" \\n" => `a\r\n[high] \"b\" \\n`
  "\u{1b}[2J\u{202e}"     => `\u001b[2J\u202e`
}

test "escaped text is safe to print, and reads back exactly" (chars: List<Char>) {
  text = chars.map(char => "{char}").join("")
  expect not escaped(text).char_list().any(char => char.is_unsafe_to_print())
  expect json.decode<Text>("\"{escaped(text)}\"") == text
}

fn listing_of(text: Str) -> Text {
  template = triage.Template { name: "t", text: "I object. The rule will cost us far too much." }
  review = triage.Review.new(triage.Setup { templates: [template] })
  render(review.report([triage.Comment { id: "1", text }]))
}

test "a comment with no passages says why" {
  expect listing_of("").ends_with("[low] 1, original\n  (It has no words.)\n")
  expect listing_of("The rule will cost us far too much.").ends_with("moves whole sentences.)\n")
}

test "an edited sentence is shown with its added words" {
  expect listing_of("I object. The rule will never cost us far too much.")
    .ends_with("  \"The rule will never cost us far too much.\"\n    added: \"never\"\n")
}
