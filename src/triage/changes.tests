const greeting = "Dear Administrator,"
const stance = "The farmers of this state do not support the rule that you have proposed."
const request = "I ask you to withdraw it at once and start again."
const closing = "Thank you."

// Describes each change as its authorship and its added words.
fn changes_in(text: Str) -> Text {
  var index = templates.Index.new()
  index.add(words.split("{greeting}\n\n{stance} {request} {closing}"))

  letter = words.split(text)
  in_copy(letter, index, 0)
    .map(change => {
      added = change.added.map(span => letter.keys[span.start..span.end].join(" "))
      "{change.authorship.name}({added.join("|")})"
    })
    .join(" ")
}

test "a new sentence is isolated, even if it starts like the next one" {
  expect changes_in("{stance} I am a nurse. {request} No! {closing}")
    == "written(i am a nurse) written(no)"
}

test "words that are put inside a sentence are isolated" {
  expect changes_in("{stance.replace("do not", "really do not")} {request}") == "edited(really)"
}

test "a sentence that lost a word, or either end, is edited" {
  expect changes_in(
    each(
      stance.replace("not ", ""),
      "Support the rule that you have proposed.",
      "The farmers of this state do.",
    )
  ) == "edited()"
}

test "a long copied run in a new sentence isn't the sender's" {
  expect changes_in("I ask you to withdraw it, since my well has tested high for lead.")
    == "written(since my well has tested high for lead)"
}

test "whole sentences may be dropped, moved or run together" {
  expect changes_in("{closing} {request} {greeting} {stance}") == ""
}

test "all of an original is written by its sender" {
  expect in_original(words.split("One two. Three")).map(change => change.added)
    == [[Span { start: 0, end: 2 }], [Span { start: 2, end: 3 }]]
}

test "five copied words in a new sentence are enough to be the template's" {
  expect changes_in("Withdraw it at once and pay us back for our wells.")
    == "written(pay us back for our wells)"
}
