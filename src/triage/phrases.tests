fn found_in(text: Str, start: Size, end: Size) -> Text {
  var index = Index.new()
  for listed in ["study", "our study shows", "phase-in", "study"] {
    index.add(Phrase { signal: :evidence, listed, keys: words.split(listed).keys })
  }

  index.find(words.split(text).keys, Span { start, end })
    .map(found => "{found.phrase.listed}@{found.words.start}")
    .join(", ")
}

test "a phrase matches whole words, whatever their case and spacing" {
  expect found_in("A PHASE\nin helps", 0, 4) == "phase-in@1"
  expect found_in("understudy studying phase", 0, 3) == ""
}

test "phrases may overlap and repeat, but one that's listed twice is found once" {
  expect found_in("Our study shows study", 0, 4) == "our study shows@0, study@1, study@3"
}

test "a phrase needs only one word in the range" {
  text = "x our study shows x"
  expect found_in(text, 0, 1) == ""
  expect found_in(text, 0, 2) == "our study shows@1"
  expect found_in(text, 3, 5) == "our study shows@1"
  expect found_in(text, 4, 5) == ""
}
