// Spells a section's number in one way, so that a citation can be compared with those listed.
part of sections

// A section's number, spelled in one way, such as 3.2(a for "§ 3.2 (A)".
pub type Spelling = List<u8>

fn spell(letter: Words, start: Size, end: Size) -> Spelling {
  require start < end <= letter.keys.size

  claim result == spelling_of(letter, start, end)

  var spelling = Spelling()
  for at in start..end {
    if at > start { spelling.extend(joiner(letter, at)) }
    spelling.extend(spelled(letter, at))
  }

  spelling
}

// Spells one part of a number. A footnote's mark has a plain digit's key, so it's left as written.
fn spelled(letter: Words, at: Size) -> Str {
  require at < letter.keys.size

  claim never panics
  claim terminates

  // Most words start in ASCII, and that's much quicker to ask.
  word = letter.written(at)
  if word[0] >= 0x80 and "⁰¹²³⁴⁵⁶⁷⁸⁹".contains(word) { word } else { letter.keys[at] }
}

// Spells the punctuation before word `at` of a number in one way. Parts that touch get a space
// of no width, so that 4① isn't spelled as 41 is.
fn joiner(letter: Words, at: Size) -> Str {
  require 0 < at < letter.keys.size

  claim never panics
  claim terminates

  gap = letter.gap_before(at)
  match unicode.trim(gap.trim_prefix(")")) {
    "" => if gap.is_empty() { "\u{200b}" } else { " " }
    "(" => if gap is not "(" | ")(" and begins_remark(letter, at) { " (" } else { "(" }
    "." if not gap.ends_with(".") => ". "
    "-" | "\u{2010}" | "\u{2011}" | "\u{2013}" => "-"
    else => gap
  }
}

// True for the first word of "(a rule I oppose)", but not of (a), (a-c) or (a and b).
fn begins_remark(letter: Words, at: Size) -> Bool {
  next = at + 1
  if next >= letter.size() or letter.gap_before(next).has(')') { return false }

  has_list_word = list_words.has(letter.keys[next]) and next + 1 < letter.size()
  has_list_mark = unicode.trim(letter.gap_before(next)) is "," | ";" | "/" | "-" | "\u{2013}"
  if not has_list_word and not has_list_mark { return true }

  item = if has_list_word { next + 1 } else { next }
  letter.keys[item].size > 1 and not could_be_number(letter, item)
}
