// Groups a text's words into sentences. A reader is always shown whole sentences, since the words
// that a sender added often mean nothing without the rest.
import unicode
import ./words { Span, Words }

pub data Sentence {
  words: Span,
  bytes: Span,  // This takes in the punctuation around the words.
}

pub fn Sentence.keys_in(self, letter: Words) -> [Text] {
  claim letter.keys.slice(@words.start, @words.end) == result

  letter.keys[@words.start..@words.end]
}

// Whether the sentence has some words, and its bytes hold them all.
pub spec fn Sentence.is_in(self, letter: Words) -> Bool {
  @words.start < @words.end and letter.are_between(@words, @bytes.start, @bytes.end)
}

const abbreviations: List<Text> = [
  "al", "approx", "cf", "dr", "fig", "inc", "mr", "mrs", "ms", "pp", "prof", "sec", "secs", "st",
  "vol", "vs", "p", "jan", "feb", "mar", "apr", "jun", "jul", "aug", "sep", "sept", "oct", "nov",
  "dec",
]

pub fn split(letter: Words) -> List<Sentence> {
  // Every word is in a sentence.
  claim every at in 0..letter.keys.size {
    any sentence in result { sentence.words.has(at) }
  }

  // A sentence's bytes hold all of its words.
  claim every sentence in result { sentence.is_in(letter) }

  // A sentence only starts or ends at an end of the text, or at a stop or a line break.
  claim every sentence in result {
    may_break(letter, sentence.words.start) and may_break(letter, sentence.words.end)
  }

  var sentences = List<Sentence>(), first_word = 0, first_byte = 0
  for last in 0..letter.size() {
    invariant every at in 0..first_word {
      any sentence in sentences { sentence.words.has(at) }
    }

    invariant first_word <= last and may_break(letter, first_word)

    end = last + 1
    end_byte = break_before(letter, end) else continue
    range = Span { start: first_word, end }
    sentences.push(Sentence {
      words: range,
      bytes: trimmed(
        letter.text,
        Span { start: first_byte, end: end_byte },
        letter.bytes_of(range),
      ),
    })

    (first_word, first_byte) = (end, end_byte)
  }

  sentences
}

spec fn may_break(letter: Words, at: Int) -> Bool {
  not 0 < at < letter.keys.size or may_break_in(letter.gap_before(at))
}

spec fn may_break_in(gap: Str) -> Bool {
  any char in gap.chars {
    char is '.' | '!' | '?' | '؟' | '।' | '。' | '！' | '？' | '\n'
  }
}

// Returns the byte at which a sentence ends, if one does just before word `at`.
fn break_before(letter: Words, at: Size) -> Size? {
  claim if at == letter.keys.size { result is not none }
  claim if result is not none { may_break(letter, at) }
  claim if result is some(byte) and at < letter.keys.size { byte <= letter.spans[at].start }

  if at == letter.size() { return letter.text.size }

  gap = letter.gap_before(at)
  offset = try break_in(gap, gap.starts_with(".") and is_abbreviation(letter, at - 1))
  letter.spans[at - 1].end + offset
}

// The same, within the gap between two words. A single line break doesn't end a sentence, because
// mail programs wrap lines anywhere.
fn break_in(gap: Str, follows_abbreviation: Bool) -> Size? {
  claim if result is some(offset) { may_break_in(gap) and offset <= gap.size }

  var has_stop = false, line_breaks = 0, offset = 0
  for char in gap.chars {
    invariant offset + _rest.size == gap.size
    invariant if has_stop or line_breaks > 0 { may_break_in(gap) }
    invariant every later in _rest.chars {
      any each in gap.chars { each == later }
    }

    prove any each in gap.chars { each == char }

    match char {
      '.' => if offset > 0 or not follows_abbreviation { has_stop = true }
      '!' | '?' | '؟' | '।' => has_stop = true
      '。' | '！' | '？' => return offset + char.utf8_size()
      '\n' => line_breaks += 1
      else => {}
    }

    if char.is_space() and (has_stop or line_breaks == 2) { return offset }
    offset += char.utf8_size()
  }

  none
}

// Whether a period after this word belongs to it. That's so for the Dr of "Dr. Lee", the S of
// "U.S. Census", the No of "Docket No." and both words of "Fed. Reg.".
fn is_abbreviation(letter: Words, at: Size) -> Bool {
  key = letter.keys[at]
  is_initial = key.size == 1 and key[0].is_letter() and at > 0 and letter.gap_before(at) == "."

  // "Fed. Reg." has a period inside it too, and only the next word tells that from "They are fed."
  starts_pair = key == "fed" and ends_pair(letter, at + 1)
  is_initial or abbreviations.has(key) or starts_pair or ends_pair(letter, at)
}

// True for the No of "Docket No." and the Reg of "Fed. Reg.". Alone, any of those words may well
// end a sentence.
fn ends_pair(letter: Words, at: Size) -> Bool {
  if not 0 < at < letter.size() { return false }

  spacing = match (letter.keys[at - 1][..], letter.keys[at][..]) {
    ("docket", "no") => letter.gap_before(at)
    ("fed", "reg") => letter.gap_before(at).trim_prefix(".")
    else => return false
  }

  unicode.trim(spacing).is_empty() and spacing.count("\n") < 2
}

// Drops the spaces at either end of `bytes`, but never any of `kept`.
fn trimmed(text: Str, bytes: Span, kept: Span) -> Span {
  claim result.start <= kept.start and kept.end <= result.end

  (leading, _) = unicode.split_prefix_where(text[bytes.start..kept.start], char => char.is_space())
  (_, trailing) = unicode.split_suffix_where(text[kept.end..bytes.end], char => char.is_space())
  Span { start: bytes.start + leading.size, end: bytes.end - trailing.size }
}
