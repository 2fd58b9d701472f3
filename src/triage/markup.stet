// Reads the markup that a docket's website puts in its export, such as <br/> and &sect;.
import ./words { Span }

// A text, and the plain characters that it stands for.
pub type Reading {
  pub readonly source: Str,
  pub readonly plain: Text,
  stretches: List<Stretch>,  // before, between and after the pieces of markup
}

// Some bytes that are the same in both texts. There may be none, as between two pieces of markup.
data Stretch { in_plain: Span, source_start: Size }

data Piece { size: Size, meaning: Str }

table Code     | written: Str | meaning: Str {
  ampersand    | "&amp;"      | "&"
  less_than    | "&lt;"       | "<"
  greater_than | "&gt;"       | ">"
  double_quote | "&quot;"     | "\""
  apostrophe   | "&#39;"      | "'"
  left_single  | "&lsquo;"    | "‘"
  right_single | "&rsquo;"    | "’"
  left_double  | "&ldquo;"    | "“"
  right_double | "&rdquo;"    | "”"
  en_dash      | "&ndash;"    | "–"
  em_dash      | "&mdash;"    | "—"
  section_sign | "&sect;"     | "§"
  hard_space   | "&nbsp;"     | "\u{a0}"
}

const openers = ascii_set("&<")

pub fn read(source: Str) -> Reading {
  var plain = "", stretches = List<Stretch>(), start = 0
  loop {
    (end, piece) = next_piece(source, start)
    in_plain = Span { start: plain.size, end: plain.size + end - start }
    stretches.push(Stretch { in_plain, source_start: start })
    plain.add(source[start..end])

    found = piece else return Reading { source, plain, stretches }
    plain.add(found.meaning)
    start = end + found.size
  }
}

pub fn plain_of(source: Str) -> Text { read(source).plain }

pub fn Reading.has_markup(self) -> Bool { @stretches.size > 1 }

// Where the source has what's at this byte of the plain text, which can't be inside a character.
pub fn Reading.source_offset(self, at: Size) -> Size {
  stretch = @stretches[@stretches.partition_point(each => each.in_plain.end < at)]
  if at < stretch.in_plain.start { panic("an offset is inside a character") }
  stretch.source_start + at - stretch.in_plain.start
}

// The first piece of markup from `start` on and where it is, or else the end of the text.
fn next_piece(source: Str, start: Size) -> (Size, Piece?) {
  var at = start
  while source.bytes[at..].find_in(openers) is some(ahead) {
    at += ahead
    if piece_at(source.bytes[at..]) is some(piece) { return (at, piece) }
    at += 1
  }

  (source.size, none)
}

// The piece of markup that `rest` starts with.
fn piece_at(rest: [u8]) -> Piece? {
  match rest {
    ['<', 'b' | 'B', 'r' | 'R', '>', ..] => Piece { size: 4, meaning: "\n" }
    ['<', 'b' | 'B', 'r' | 'R', '/', '>', ..] => Piece { size: 5, meaning: "\n" }
    ['<', 'b' | 'B', 'r' | 'R', ' ', '/', '>', ..] => Piece { size: 6, meaning: "\n" }
    else => {
      code = try Code.all.first_where(each => rest.starts_with(each.written))
      Piece { size: code.written.size, meaning: code.meaning }
    }
  }
}
