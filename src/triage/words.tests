import ./reader

fn keys_of(text: Str) -> Text { reader.keys_of(text).join("|") }

test keys_of {
  ""                                => ""
  " ... !"                          => ""
  "Peer-reviewed,\r\n  DATA."       => "peer|reviewed|data"
  "don't don’t don\u{2bc}t"         => "don|t|don|t|don|t"
  "§3.2(a), 1,500. 4"               => "§|3.2|a|1,500|4"
  "1,500,000 3,4 3,41 3,4100 3,410" => "1,500,000|3|4|3|41|3|4100|3,410"
  "$5 < 5%"                         => "$|5|<|5|%"
  "-.5 (-$.50)"                     => "-|.5|-|$|.50"
  "3-5 - 5 a--5 a...5 3(a).1"       => "3|5|5|a|5|a|5|3|a|1"
  "PM2.5 study¹"                    => "pm|2.5|study|1"
  "ﬁndings STRASSE Straße"          => "findings|strasse|strasse"
  "cafe\u{301} CAFÉ"                => "café|café"
  "al\u{ad}ternative a\u{200b}b"    => "alternative|a|b"
  "\u{feff}no\u{a0}way 👎👎"        => "no|way|👎|👎"
  "研究表明"                        => "研|究|表|明"
}

test "a word's span holds it as it was written" {
  words = split("  “Café,” I said")
  expect words.spans.map(span => Text(words.text[span.start..span.end])) == ["Café", "I", "said"]
  expect words.gap_before(1) == ",” "
  expect List.filled_by(words.text.size + 1, at => at).filter(at => words.has_word_ending_at(at))
    == [10, 16, 21]
}

test "words are in order, and leave out no letter or digit" (text: Text) {
  words = split(text)
  var done = 0
  for span in words.spans {
    expect done <= span.start < span.end
    expect not text[done..span.start].bytes.any(byte => byte.is_letter() or byte.is_digit())
    done = span.end
  }

  expect not text[done..].bytes.any(byte => byte.is_letter() or byte.is_digit())
}

// If one were dropped, a comment that added it would be set aside as a form letter.
test "a letter, number or symbol of any kind is a word" {
  expect split(
    "a {each("é", "ж", "ب", "ก", "٣", "３", "Ⅳ", "½", "≠", "₹", "©", "&", "\u{e000}", "\u{378}")} b"
  ).size() == 3
}

// If two had the same words, a copy that changed one to the other would pass for a form letter.
test "different amounts have different words" {
  before = each("", "at ", "at\n", "at\u{a0}", "(", "“", "\"", "<")
  minus = each("-", "\u{2013}", "\u{2212}")
  var seen = Map<Text, Text>()
  for sign in ["", minus] {
    for currency in ["", "$", "€"] {
      for number in ["5", ".5", "0.5", "5.5", "55", ".55", "5,555", "5.555"] {
        for unit in ["", "%", "‰", "‱", "٪", "°"] {
          amount = "{sign}{currency}{number}{unit}"
          expect seen.get_or_insert(keys_of("{before}{amount}"), amount) == amount
        }
      }
    }
  }
}

test "a wide or a small form of a character is the same word" {
  for (first, last) in [(0xfe50, 0xfe6b), (0xff01, 0xff5e)] {
    for code in first..=last {
      char = Char.of(u32(code)) else panic("not a character")
      expect keys_of("{char}") == keys_of(unicode.nfkc("{char}"))
    }
  }
}

test "a vowel sign belongs to its word, and changes it" { expect keys_of("कम काम") == "कम|काम" }

test "each character is a word in a script that has no spaces" {
  expect split(each("反对", "いや", "ダメ", "กข", "ກຂ", "កខ", "ကခ")).size() == 2
}
