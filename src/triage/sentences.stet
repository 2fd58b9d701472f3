// Groups a text's words into sentences. A reader is always shown whole sentences, since the words
// that a sender added often mean nothing without the rest.
import unicode
import ./words { Span, Words }

pub data Sentence {
  words: Span,
  bytes: Span,  // This takes in the punctuation around the words.
}

pub fn Sentence.keys_in(self, letter: Words) -> [Text] { letter.keys[@words.start..@words.end] }

const abbreviations: List<Text> = [
  "al", "approx", "cf", "dr", "fig", "inc", "mr", "mrs", "ms", "pp", "prof", "sec", "secs", "st",
  "vol", "vs",
]

pub fn split(letter: Words) -> List<Sentence> {
  // Every word is in a sentence.
  claim every at in 0..letter.keys.size {
    any sentence in result { sentence.words.has(at) }
  }

  var sentences = List<Sentence>(), first_word = 0, first_byte = 0
  for last in 0..letter.size() {
    invariant every at in 0..first_word {
      any sentence in sentences { sentence.words.has(at) }
    }

    end = last + 1
    end_byte = break_before(letter, end) else continue
    sentences.push(Sentence {
      words: Span { start: first_word, end },
      bytes: trimmed(letter.text, Span { start: first_byte, end: end_byte }),
    })

    (first_word, first_byte) = (end, end_byte)
  }

  sentences
}

// Returns the byte at which a sentence ends, if one does just before word `at`. A single line break
// doesn't end one, because mail programs wrap lines anywhere.
fn break_before(letter: Words, at: Size) -> Size? {
  claim if at == letter.keys.size { result is not none }

  if at == letter.size() { return letter.text.size }

  gap_start = letter.spans[at - 1].end
  var has_stop = false, line_breaks = 0
  for (offset, char) in unicode.char_indices(letter.gap_before(at)) {
    match char {
      '.' => if offset > 0 or not is_abbreviation(letter, at - 1) { has_stop = true }
      '!' | '?' | '؟' | '।' => has_stop = true
      '。' | '！' | '？' => return gap_start + offset + char.utf8_size()
      '\n' => line_breaks += 1
      else => {}
    }

    if char.is_space() and (has_stop or line_breaks == 2) { return gap_start + offset }
  }

  none
}

// True for the Dr of "Dr. Lee" and the S of "U.S. Census".
fn is_abbreviation(letter: Words, at: Size) -> Bool {
  key = letter.keys[at]
  is_initial = key.size == 1 and key[0].is_letter() and at > 0 and letter.gap_before(at) == "."
  is_initial or abbreviations.has(key)
}

fn trimmed(text: Str, bytes: Span) -> Span {
  (spaces, rest) = unicode.split_prefix_where(text[bytes.start..bytes.end], char => char.is_space())
  start = bytes.start + spaces.size
  Span { start, end: start + unicode.trim(rest).size }
}
