// Splits a text into words, and gives each a key by which it's compared. The text is a plain one,
// from which markup.stet has taken the invisible characters.
import unicode

// The positions from `start` up to but not including `end`.
pub data Span { start: Size, end: Size }

pub fn Span.size(self) -> Int { @end - @start }
pub fn Span.has(self, at: Int) -> Bool { @start <= at < @end }

// A text and its words. Word i has the key `keys[i]`, and is at the bytes `spans[i]` of the text.
pub type Words {
  pub readonly text: Str,
  pub readonly keys: List<Text>,
  pub readonly spans: List<Span>,
} where keys.size == spans.size
  claim are_in_order(@spans)
  claim every span in @spans { @text.slice(span.start, span.end) is not none }

// Whether each span ends after it starts, and starts no sooner than those before it end.
pub spec fn are_in_order(spans: [Span]) -> Bool {
  every later, span in spans {
    span.start < span.end and every at in 0..later { spans[at].end <= span.start }
  }
}

pub spec fn lie_within(spans: [Span], range: Span) -> Bool {
  are_in_order(spans)
    and every span in spans { range.start <= span.start and span.end <= range.end }
}

type CharClass =
  | letter
  | digit
  | symbol    // a word by itself
  | modifier  // an accent, which belongs to the word before it
  | separator

pub fn split(text: Str) -> Words {
  // Each key is that of the text at its own span.
  claim result.text == text
  claim every at, span in result.spans {
    text.slice(span.start, span.end) is some(word) and result.keys[at] == key_of(word)
  }

  spans = find_spans(text)
  Words { text, keys: spans.map(span => key_of(text[span.start..span.end])), spans }
}

pub fn count(text: Str) -> Size { find_spans(text).size }

pub fn Words.size(self) -> Size { @keys.size }

// Word `at` as it stands in the text.
pub fn Words.written(self, at: Size) -> Str {
  require at < @keys.size

  claim never panics

  @text[@spans[at].start..@spans[at].end]
}

// The spaces and punctuation between word `at` and the one before it.
pub fn Words.gap_before(self, at: Size) -> Str {
  require 0 < at < @keys.size

  claim never panics
  claim @text.slice(@spans[at - 1].end, @spans[at].start) == result

  @text[@spans[at - 1].end..@spans[at].start]
}

// The bytes from the first of these words to the last.
pub fn Words.bytes_of(self, range: Span) -> Span {
  require range.start < range.end <= @keys.size

  Span { start: @spans[range.start].start, end: @spans[range.end - 1].end }
}

pub fn Words.has_word_ending_at(self, byte: Size) -> Bool {
  @spans.get(@spans.partition_point(span => span.end < byte))?.end == byte
}

// Whether every one of these words is wholly between the bytes `start` and `end`.
pub spec fn Words.are_between(self, range: Span, start: Int, end: Int) -> Bool {
  range.end <= @spans.size
    and every at in range.start..range.end { start <= @spans[at].start and @spans[at].end <= end }
}

fn find_spans(text: Str) -> List<Span> {
  claim are_in_order(result)

  var spans = List<Span>(), previous = CharClass.separator
  for (at, char) in unicode.char_indices(text) {
    class = match char {
      '.' | ',' if previous is :digit and is_inside_number(text, at) => CharClass.digit
      '.' if is_leading_point(text, at) => :digit
      '-' | '\u{2013}' if is_minus(text, at, char) => :symbol
      else => class_of(char)
    }

    end = at + char.utf8_size()
    is_same_word = match class {
      :letter | :digit => class == previous
      :modifier => previous is not :separator
      :symbol | :separator => false
    }

    if is_same_word {
      spans[spans.size - 1].end = end
    } else if class is not :modifier {
      if class is not :separator { spans.push(Span { start: at, end }) }
      previous = class
    }
  }

  spans
}

// 1.5 and 1,500 are each one word, but 3,4 is a list.
fn is_inside_number(text: Str, at: Size) -> Bool {
  match text[at] {
    '.' => is_digit_at(text, at + 1)
    ',' => [1, 2, 3].all(ahead => is_digit_at(text, at + ahead)) and not is_digit_at(text, at + 4)
    else => false
  }
}

// True for the point of .5 and $.50, but not of "Wait...5" or 3(a).1.
fn is_leading_point(text: Str, at: Size) -> Bool {
  is_digit_at(text, at + 1)
    and (may_start_amount(text, at) or char_before(text, at) is some('-' | '\u{2013}'))
}

// True for the dash of -5, -.5 and -$5, but not of 3-5 or "- 5".
fn is_minus(text: Str, at: Size, dash: Char) -> Bool {
  if not may_start_amount(text, at) { return false }

  (_, number) = unicode.split_prefix_where(
    text[at + dash.utf8_size()..],
    char => unicode.category(char) is :currency_symbol,
  )
  is_digit_at(number.trim_prefix("."), 0)
}

fn may_start_amount(text: Str, at: Size) -> Bool {
  before = char_before(text, at) else return true
  before.is_space()
    or before is '"' | '\''
    or unicode.category(before) is :open_punctuation | :initial_punctuation
    or unicode.category(before) is :currency_symbol | :math_symbol
}

fn char_before(text: Str, at: Size) -> Char? {
  var before = text[..at]
  before.next_back()
}

fn is_digit_at(text: Str, at: Int) -> Bool { text.get(at) is some(byte) and byte.is_digit() }

fn class_of(char: Char) -> CharClass {
  match char {
    'a'..='z' | 'A'..='Z' => return :letter
    ' ' => return :separator
    // Unicode calls these punctuation, but they stand for words.
    '%' | '％' | '﹪' | '٪' | '‰' | '‱' | '§' | '&' | '＆' | '﹠' => return :symbol
    // This letter is often typed for an apostrophe.
    '\u{2bc}' => return :separator
    else => {}
  }

  if unicode.is_letter(char) {
    return if is_written_unspaced(char) { :symbol } else { :letter }
  }

  match unicode.category(char) {
    :decimal_number => :digit
    :nonspacing_mark | :spacing_mark | :enclosing_mark => :modifier
    :letter_number | :other_number | :math_symbol | :currency_symbol | :other_symbol => :symbol
    :private_use | :unassigned => :symbol
    else => :separator
  }
}

// These scripts put no spaces between words, so each character is compared by itself.
fn is_written_unspaced(char: Char) -> Bool {
  unicode.script(char) is :han | :hiragana | :katakana | :thai | :lao | :khmer | :myanmar
}

// Drops the differences that copying and pasting makes: case and ligatures.
fn key_of(word: Str) -> Text {
  if word.bytes.is_ascii() { return word.lower_ascii() }
  unicode.nfkc(unicode.fold_full(unicode.nfkc(word)))
}
