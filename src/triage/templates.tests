fn index_of(texts: [Str]) -> Index {
  var index = Index.new()
  for text in texts { index.add(words.split(text)) }
  index
}

const first = "a b c d e f g h i j k l"

fn origin(text: Str) -> Origin {
  index_of([first, "{first} m n o p q r", "no way"]).origin_of(words.split(text))
}

test "case, spacing and punctuation don't make a form letter personal" {
  expect origin("A, b c d e f.\r\n\r\nG h i j k  l!") == :form_letter(0)
  expect origin("{first} m n o p q r") == :form_letter(1)
}

test "one word added, dropped or moved makes a personalized copy" {
  expect origin(
    each(
      "a b c d e f NOT g h i j k l",
      "a b c d e g h i j k l",
      "g h i j k l a b c d e f",
      "{first} 👎",
    )
  ) == :personalized(0)
}

test "a copy belongs to the template that it takes the most words from" {
  expect origin("{first} m x") == :personalized(1)
}

test "a copy has half of a template, or is half copied" {
  own = " x".repeat(100)
  expect origin("a b c d e f {own}") == :personalized(0)
  expect origin("a b c d e {own}") == :original
  expect origin("a b c d e x x x x x") == :personalized(0)
  expect origin("a b c d e x x x x x x") == :original
}

test "fewer than five words in a row aren't copying" {
  expect origin(each("", "a b c d", "a b c d x e f g h x i j k l", "no way José")) == :original
  expect origin("No way!") == :form_letter(2)
}

test "copied words are those in a run from that template" {
  index = index_of(["a b c d e f", "v w x y z"])
  is_copied = index.copied_words(0, words.split("a a b c d e f v w x y z a b"))
  expect is_copied.map(flag => if flag { "c" } else { "." }).join("") == ".cccccc......."
}

test "of two templates that a copy takes as much from, it belongs to the shorter" {
  index = index_of(["{first} m n o p q r", first, first])
  expect index.origin_of(words.split("{first} x")) == :personalized(1)
}

// Five to eight words in a row, from one of two templates that have no word in common.
data Excerpt { is_second: Bool, start: u8, size: u8, times: u8 }

test "a template's word is taken once, however often it's repeated" (excerpts: List<Excerpt>) {
  texts = [0, 100].map(base => List.filled_by(20, at => "{base + at}"))
  var letter = "", taken = [Set<Text>(), Set<Text>()]
  for excerpt in excerpts {
    start = Int(excerpt.start) % 13
    part = texts[Int(excerpt.is_second)][start..start + 5 + Int(excerpt.size) % 4]
    taken[Int(excerpt.is_second)].extend(part)

    // Most of the letter is the sender's own.
    letter.add("{part.join(" ")} {"x ".repeat(9)}".repeat(1 + Int(excerpt.times) % 4))
  }

  most = if taken[1].size > taken[0].size { 1 } else { 0 }
  expect index_of([texts[0].join(" "), texts[1].join(" ")]).origin_of(words.split(letter))
    == if taken[most].size >= 10 { :personalized(most) } else { :original }
}

test "a template's refrain, quoted once, isn't half of the template" {
  index = index_of(["a b c d e. ".repeat(4)])
  expect index.origin_of(words.split("a b c d e{" x".repeat(100)}")) == :original
}
