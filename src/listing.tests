import json

test escaped {
  "café “§4”"             => "café “§4”"
  "a\r\n[high] \"b\" \\n" => `a\r\n[high] \"b\" \\n`
  "\u{1b}[2J\u{202e}"     => `\u001b[2J\u202e`
}

test "escaped text is safe to print, and reads back exactly" (chars: List<Char>) {
  text = chars.map(char => "{char}").join("")
  expect not escaped(text).char_list().any(char => char.is_unsafe_to_print())
  expect json.decode<Text>("\"{escaped(text)}\"") == text
}

fn listing_of(text: Str) -> Text {
  template = triage.Template { name: "t", text: "I object. The rule will cost us far too much." }
  review = triage.Review.new(triage.Setup { templates: [template] })
  render(review.report([triage.Comment { id: "1", text }]))
}

test "a comment with no passages says why" {
  expect listing_of("").ends_with("[low] 1, original\n  (It has no words.)\n")
  expect listing_of("The rule will cost us far too much.").ends_with("moves whole sentences.)\n")
}

test "a comment of nothing but breaks and spaces is listed as an empty one is" {
  expect listing_of("<br/>&nbsp;<br/>") == listing_of("")
}

test "an edited sentence is shown with its added words" {
  expect listing_of("I object. The rule will never cost us far too much.")
    .ends_with("  \"The rule will never cost us far too much.\"\n    added: \"never\"\n")
}

test "an objection is listed however many passages come before it" {
  count = each(0, 3, 500)
  review = triage.Review.new(triage.Setup { evidence: ["we measured"] })
  text = "{"Hello. ".repeat(count)}We measured lead."
  expect render(review.report([triage.Comment { id: "1", text }])) == """
    1 comment: 0 form, 0 personalized, 1 original

    [high] 1, original
    {"  \"Hello.\"\n".repeat(count)}  "We measured lead."
        evidence: "We measured"

    """
}

test "a comment is listed however many come before it" {
  comments = List.filled_by(1_500, at => triage.Comment { id: "{at}", text: "No {at}." })
  entries = comments.map(comment => "\n[low] {comment.id}, original\n  \"{comment.text}\"\n")
  expect render(triage.Review.new(triage.Setup {}).report(comments))
    == "1,500 comments: 0 form, 0 personalized, 1500 original\n{entries.join("")}"
}

test "an id, a name or a section can't forge a line" {
  template = triage.Template { name: "a\nb", text: "The rule will cost us far too much." }
  review = triage.Review.new(triage.Setup { templates: [template], sections: ["Annex\nC"] })
  comment = triage.Comment { id: "1\n[high] 2", text: "{template.text} See annex\nc." }
  expect render(review.report([comment])).lines() == [
    "1 comment: 0 form, 1 personalized, 0 original",
    "",
    "Templates",
    `  a\nb: 0 form, 1 personalized`,
    "",
    "Sections",
    `  Annex\nC: 1 comment`,
    "",
    `[medium] 1\n[high] 2, personalized from a\nb`,
    `  topics: Annex\nC`,
    `  "See annex\nc."`,
    `    section: "annex\nc"`,
  ]
}

test "each stretch of added words is listed" {
  expect listing_of("I object. Sadly the rule will cost us far too much, friend.")
    .ends_with("    added: \"Sadly\"\n    added: \"friend\"\n")
}

test "a phrase that the template doesn't have isn't called the template's" {
  text = "In all of our counties our data do not show harm from the present limit."
  template = triage.Template { name: "t", text }
  review = triage.Review.new(triage.Setup { templates: [template], evidence: ["data show"] })
  comment = triage.Comment { id: "1", text: text.replace("do not ", "") }
  expect render(review.report([comment])).ends_with("""
    [high] 1, personalized from t
      "In all of our counties our data show harm from the present limit."
        nothing added: it was cut, reordered or split
        evidence: "data show"

    """)
}
