// Turns a text as it was given into the plain text, which is all that's judged. Two kinds of piece
// are replaced, in one pass:
// - Markup, which a docket's website puts in its export, such as <br/> and &sect;. Each piece
//   stands for one character.
// - Invisible characters. A zero-width space stands for a space, and any other for nothing. So one
//   offset in the plain text may have two in the source: before those characters, and after them.
part proofs/offsets

import unicode
import ./words { Span }

// A text, and the plain characters that it stands for.
pub type Reading {
  pub readonly source: Str,
  pub readonly plain: Text,
  stretches: List<Stretch>,  // before, between and after the pieces
}
  claim @plain.bytes == meaning_of(@source.bytes)
  claim every stretch in @stretches { stretch.is_of(@source.bytes) }
  claim @stretches.size > 1 or is_unchanged(@source.bytes)

// Some bytes that are the same in both texts. There may be none, as between two pieces.
data Stretch { in_plain: Span, source_start: Size }

// A piece of markup, or an invisible character.
data Piece { size: Size, meaning: Str }

table Code     | written: Str | meaning: Str {
  ampersand    | "&amp;"      | "&"
  less_than    | "&lt;"       | "<"
  greater_than | "&gt;"       | ">"
  double_quote | "&quot;"     | "\""
  apostrophe   | "&#39;"      | "'"
  left_single  | "&lsquo;"    | "‘"
  right_single | "&rsquo;"    | "’"
  left_double  | "&ldquo;"    | "“"
  right_double | "&rdquo;"    | "”"
  en_dash      | "&ndash;"    | "–"
  em_dash      | "&mdash;"    | "—"
  section_sign | "&sect;"     | "§"
  hard_space   | "&nbsp;"     | "\u{a0}"
}

const zero_width_space = '\u{200b}'

// The least byte that starts a character outside ASCII, where all the invisible ones are.
const first_wide_byte: u8 = 0xc2

// What a text stands for. It's read from left to right, and what's been read isn't read again.
pub spec fn meaning_of(source: [u8]) -> [u8] {
  decreases source.size

  if source.size == 0 { return [] }
  step = first_step(source)
  step.meaning + meaning_of(source[step.size..])
}

// The same, but with only its markup read.
pub spec fn meaning_keeping_invisible(source: [u8]) -> [u8] {
  decreases source.size

  if source.size == 0 { return [] }
  step = markup_at(source) else Step { size: 1, meaning: source.first_items(1) }
  step.meaning + meaning_keeping_invisible(source[step.size..])
}

// A piece, or else one byte, which stands for itself.
spec data Step { size: Int, meaning: [u8] }

spec fn first_step(source: [u8]) -> Step {
  claim if source.size > 0 { 1 <= result.size <= source.size }

  markup_or_invisible_at(source) else Step { size: 1, meaning: source.first_items(1) }
}

spec fn markup_or_invisible_at(source: [u8]) -> Step? {
  markup_at(source) else invisible_at(source)
}

spec fn invisible_at(source: [u8]) -> Step? {
  if (try source.get(0)) < first_wide_byte { return none }

  (char, size) = try source.first_items(4).decode_char(0)
  if not unicode.is_default_ignorable(char) { return none }
  Step { size, meaning: if char == zero_width_space { [' '] } else { [] } }
}

spec fn markup_at(source: [u8]) -> Step? {
  opaque

  if source.get(0) == '<'
      and source.get(1) is some('b' | 'B')
      and source.get(2) is some('r' | 'R') {
    if appears_at(source, ">", 3) { return Step { size: 4, meaning: "\n" } }
    if appears_at(source, "/>", 3) { return Step { size: 5, meaning: "\n" } }
    if appears_at(source, " />", 3) { return Step { size: 6, meaning: "\n" } }
  }

  code = try Code.all.first_where(each => appears_at(source, each.written.bytes, 0))
  Step { size: code.written.size, meaning: code.meaning.bytes }
}

spec fn has_no_markup_or_invisible(source: [u8], start: Int, end: Int) -> Bool {
  0 <= start <= end <= source.size
    and every at in start..end { markup_or_invisible_at(source[at..]) is none }
}

// Whether the source's first `at` bytes stand for `plain_at` bytes, and don't end inside a piece.
pub spec fn lines_up(source: [u8], at: Int, plain_at: Int) -> Bool {
  decreases source.size

  claim if result {
    0 <= at <= source.size and 0 <= plain_at and (at > 0 or plain_at == 0)
  }

  if at <= 0 or source.size == 0 { return at == 0 and plain_at == 0 }
  step = first_step(source)
  lines_up(source[step.size..], at - step.size, plain_at - step.meaning.size)
}

pub spec fn is_unchanged(source: [u8]) -> Bool {
  meaning_of(source) == source and every at in 0..source.size + 1 { lines_up(source, at, at) }
}

pub fn read(source: Str) -> Reading {
  claim result.source == source

  var plain = "", stretches = List<Stretch>(), start = 0
  loop {
    // What's been read so far ends at the same place in both texts.
    invariant lines_up(source.bytes, start, plain.size)
    invariant plain.bytes + meaning_of(source.bytes[start..]) == meaning_of(source.bytes)
    invariant stretches.size > 0 or start == 0

    (end, piece) = next_piece(source, start)
    proof over_plain_text(source.bytes, start, end, plain.size)
    in_plain = Span { start: plain.size, end: plain.size + end - start }
    stretches.push(Stretch { in_plain, source_start: start })
    plain.add(source[start..end])

    found = piece else return Reading { source, plain, stretches }
    proof one_step_on(source.bytes, end, plain.size)
    plain.add(found.meaning)
    start = end + found.size
  }
}

pub fn plain_of(source: Str) -> Text {
  claim result.bytes == meaning_of(source.bytes)

  read(source).plain
}

// Reads only the markup. A text that's shown to a person needs its invisible characters, which join
// emoji and set the direction of a line.
pub fn plain_keeping_invisible(source: Str) -> Text {
  claim result.bytes == meaning_keeping_invisible(source.bytes)

  var shown = List<u8>(), at = 0
  while at < source.size {
    invariant at <= source.size
      and shown + meaning_keeping_invisible(source.bytes[at..])
        == meaning_keeping_invisible(source.bytes)

    if markup_piece(source.bytes[at..]) is some(piece) {
      shown.extend(piece.meaning)
      at += piece.size
    } else {
      shown.push(source[at])
      at += 1
    }
  }

  shown.into_text() else panic("markup is ASCII, so it splits no character")
}

// A text with no markup and no invisible characters is read just as it's written.
pub proof fn other_text_is_left_alone(source: Str) {
  require has_no_markup_or_invisible(source.bytes, 0, source.size)

  claim plain_of(source) == source

  over_plain_text(source.bytes, 0, source.size, 0)
}

pub fn Reading.has_markup_or_invisible(self) -> Bool {
  claim result or is_unchanged(@source.bytes)

  @stretches.size > 1
}

// The first offset in the source for this byte of the plain text, which can't be inside a
// character. It's before any invisible characters that were dropped there.
pub fn Reading.offset_before_invisible(self, at: Size) -> Size {
  claim lines_up(@source.bytes, result, at)

  stretch = @stretches[@stretches.partition_point(each => each.in_plain.end < at)]
  if at < stretch.in_plain.start { panic("an offset is inside a character") }
  stretch.source_start + at - stretch.in_plain.start
}

// The last such offset, which is after them.
pub fn Reading.offset_after_invisible(self, at: Size) -> Size {
  claim lines_up(@source.bytes, result, at) and result >= @offset_before_invisible(at)

  var offset = @offset_before_invisible(at)
  while piece_at(@source.bytes[offset..]) is some(piece) and piece.meaning.is_empty() {
    proof one_step_on(@source.bytes, offset, at)
    offset += piece.size
  }

  offset
}

// The first piece from `start` on and where it is, or else the end of the text.
fn next_piece(source: Str, start: Size) -> (Size, Piece?) {
  proved require start <= source.size

  claim has_no_markup_or_invisible(source.bytes, start, result.0)
  claim match result.1 {
    some(piece) => piece.is_at(source.bytes[result.0..])
    none => result.0 == source.size
  }

  var at = start
  while source.bytes[at..].find_where(may_start_piece) is some(ahead) {
    invariant has_no_markup_or_invisible(source.bytes, start, at)

    at += ahead
    if piece_at(source.bytes[at..]) is some(piece) { return (at, piece) }
    at += 1
  }

  (source.size, none)
}

fn may_start_piece(byte: u8) -> Bool { byte is '&' | '<' or byte >= first_wide_byte }

// The piece that `rest` starts with.
fn piece_at(rest: [u8]) -> Piece? {
  claim if result is some(piece) { piece.is_at(rest) } else { markup_or_invisible_at(rest) is none }

  if (try rest.get(0)) < first_wide_byte { markup_piece(rest) } else { invisible_piece(rest) }
}

fn invisible_piece(rest: [u8]) -> Piece? {
  (char, size) = try rest.first_items(4).decode_char(0)
  if not unicode.is_default_ignorable(char) { return none }
  Piece { size, meaning: if char == zero_width_space { " " } else { "" } }
}

fn markup_piece(rest: [u8]) -> Piece? {
  claim if result is some(piece) { piece.is_step(markup_at(rest)) } else { markup_at(rest) is none }

  match rest {
    ['<', 'b' | 'B', 'r' | 'R', '>', ..] => Piece { size: 4, meaning: "\n" }
    ['<', 'b' | 'B', 'r' | 'R', '/', '>', ..] => Piece { size: 5, meaning: "\n" }
    ['<', 'b' | 'B', 'r' | 'R', ' ', '/', '>', ..] => Piece { size: 6, meaning: "\n" }
    ['&', ..] => {
      code = try Code.all.first_where(each => rest.starts_with(each.written))
      Piece { size: code.written.size, meaning: code.meaning }
    }
    else => none
  }
}
