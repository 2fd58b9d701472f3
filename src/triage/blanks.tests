// Returns each sentence that has blanks, with one underscore for each.
fn forms_of(text: Str) -> Text {
  forms_in(words.split(text))
    .map(form => {
      inner = form.pieces.map(piece => piece.join(" ")).join(" _ ")
      "{if form.starts_blank { "_ " } else { "" }}{inner}{if form.ends_blank { " _" } else { "" }}"
    })
    .join(" | ")
}

test forms_of {
  "a _ b __ c _ _ _ d."           => ""
  "a ___ b_______c. No blank."    => "a _ b _ c"
  "a ___, ___ b"                  => "a _ b"
  "___ a ___. “___” b (___)!"     => "_ a _ | _ b _"
  "a ___\n\nb. ___\nc"            => "a _ | _ c"
  "Signed, Dr. ___"               => "signed dr _"
  "a\n___\nb $___.___ c No.___ d" => "a _ b $ _ c no _ d"
  "a. ___.___ b.\n\nc"            => "_ b"
  "我是___。___好"                => "我 是 _ | _ 好"
}

test "a blank that stands alone is in no sentence" {
  expect forms_of(each("___", "___. a", "a. ___", "a. ___! b", "a\n\n___\n\nb\n\n___")) == ""
  expect forms_of("a. ___. ___ b") == "_ b"
}

// Returns the sentence with the template's pieces in brackets.
fn pieces_of(template: Str, sentence: Str) -> Text {
  letter = words.split(sentence)
  whole = Span { start: 0, end: letter.size() }
  spans = find_pieces(forms_in(words.split(template)), letter, whole) else return "none"
  var out = copy letter.keys
  for span in spans {
    out[span.start].insert(0, "[")
    out[span.end - 1].add("]")
  }

  out.join(" ")
}

test "a sentence has other words only at the blanks" {
  expect pieces_of("a b ___ c", "A, b x y c!") == "[a b] x y [c]"
  expect pieces_of("___ a ___ b ___", "x a b y") == "x [a] [b] y"
  expect pieces_of("a b ___ c", each("x a b c", "a x b c", "a b c x", "a x c", "c a b")) == "none"
  expect pieces_of("a b ___ b c", "a b c") == "none"
}

test "an earlier blank takes as few words as it can" {
  expect pieces_of("a ___ b ___ c", "a x b y b c c") == "[a] x [b] y b c [c]"
  expect pieces_of("___ a ___", "a a a") == "[a] a a"
  expect pieces_of("___ a", "a a a") == "a a [a]"
}

test "of several sentences that fit, it's the one with the most words, and then the first" {
  expect pieces_of("a ___ x ___. a b c ___. ___ c x.", "a b c x") == "[a b c] x"
  expect pieces_of("a ___. ___ c.", "a b c") == "[a] b c"
  expect pieces_of("___ c. a ___.", "a b c") == "a b [c]"
}
