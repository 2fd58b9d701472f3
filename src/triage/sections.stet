// Finds where a comment cites the proposal's sections.
part shorthand, proofs/spellings

import unicode
import ./markup
import ./words { Span, Words }

// `listed` is the section's number as the reviewers wrote it.
pub data Citation { listed: Text, words: Span, bytes: Span, reach: Reach }

// How far a section's number goes: up to word `end`, less `unread` bytes of its last word. In
// "Part 60.5", the section Part 60 leaves the .5 unread.
pub data Reach { end: Size, unread: Size }

fn Reach.is_past(self, other: Reach) -> Bool {
  @end > other.end or (@end == other.end and @unread < other.unread)
}

// A section's number, spelled in one way, such as 3.2(a for "§ 3.2 (A)".
pub type Spelling = List<u8>

pub type Index {
  pub readonly listed: Map<Spelling, Text> = Map(),
  prefixes: Set<Spelling> = Set(),  // all that a spelling starts with, to end a search early
  most_words: Size = 0,             // in any one number
  label_words: Set<Text> = Set(),   // those that a number has in brackets
}
  claim every spelling, _ in @listed {
    every size in 0..spelling.size + 1 { @prefixes.has(spelling[..size]) }
  }

// These mean only "section", so a listed number is the same with one or without.
const section_words: List<Text> = ["§", "section", "sections", "sec", "secs"]

const division_words: List<Text> = [
  "subsection", "subsections", "part", "parts", "paragraph", "paragraphs", "article", "articles",
]

// The dash of "sections 3 -4" is a word, since it looks like a minus.
const list_words: List<Text> = ["and", "or", "to", "through", "&", "-", "\u{2013}"]

const currencies: List<Text> = ["$", "€", "£"]
const amount_words: List<Text> = ["%", "percent", "thousand", "million", "billion", "trillion"]

pub fn Index.new() -> Index { Index {} }

// Returns false, and adds nothing, if `listed` holds no number.
pub fn Index.add(edit self, listed: Str) -> Bool {
  claim result == (number_in(words.split(markup.plain_of(listed))) is not none)

  // If two are spelled alike, the first is kept.
  claim every spelling: Spelling {
    @listed.get(spelling)
      == if (old @listed).has(spelling)
          or number_in(words.split(markup.plain_of(listed))) != spelling {
            (old @listed).get(spelling)
          } else {
            listed
          }
  }

  plain = markup.plain_of(listed)
  number = words.split(plain)
  first = number.keys.find_where(key => not section_words.has(key)) else return false

  spelling = spell(number, first, number.size())
  for size in 0..spelling.size + 1 {
    invariant every shorter in 0..size { @prefixes.has(spelling[..shorter]) }

    _ = @prefixes.add(spelling[..size])
  }

  @most_words = max(@most_words, number.size() - first)
  for at, span in number.spans {
    if plain[..span.start].cut_last('(').1 is some(inside) and not inside.has(')') {
      _ = @label_words.add(number.keys[at])
    }
  }

  if not @listed.has(spelling) { @listed[spelling] = listed }
  true
}

// The spelling of a section that the reviewers listed, without any "section" in front.
pub spec fn number_in(listed: Words) -> [u8]? {
  first = try listed.keys.find_where(key => not section_words.has(key))
  spelling_of(listed, first, listed.keys.size)
}

fn spell(letter: Words, start: Size, end: Size) -> Spelling {
  require start < end <= letter.keys.size

  claim result == spelling_of(letter, start, end)

  var spelling = Spelling()
  for at in start..end {
    if at > start { spelling.extend(joiner(letter, at)) }
    spelling.extend(spelled(letter, at))
  }

  spelling
}

spec fn spelling_of(letter: Words, start: Int, end: Int) -> [u8] {
  decreases end

  if not 0 <= start < end <= letter.keys.size { return [] }
  last = end - 1
  if last == start { return spelled(letter, last).bytes }

  spelling_of(letter, start, last) + joiner(letter, last).bytes + spelled(letter, last).bytes
}

spec fn gap_at(letter: Words, at: Int) -> Str {
  if not 0 < at < letter.keys.size { return "" }
  letter.text.slice(letter.spans[at - 1].end, letter.spans[at].start) else ""
}

// The sections in the order that they were added, each once.
pub fn Index.numbers(self) -> List<Text> { @listed.values() }

// A number as it stands in a letter. It's the first `size` bytes of the spelling of the words from
// `start` up to `end`, since 3.2.1 has the numbers 3 and 3.2 in it too.
pub spec data Place { start: Int, end: Int, size: Int }

// The listed section that's spelled at this place, which has to end with a word or at a period.
pub spec fn Index.section_at(self, letter: Words, place: Place) -> Text? {
  if not 0 <= place.start < place.end <= letter.keys.size { return none }

  spelling = spelling_of(letter, place.start, place.end)
  last_word = spelling.size - spelled(letter, place.end - 1).size
  if not max(last_word, 0) <= place.size <= spelling.size { return none }
  if place.size < spelling.size and spelling[place.size] != '.' { return none }
  @listed.get(spelling[..place.size])
}

spec fn has_parts(letter: Words, place: Place) -> Bool {
  place.end > place.start + 1
    or (spelling_of(letter, place.start, place.end).slice(0, place.size) is some(number)
      and number.has('.'))
}

spec fn has_marker(letter: Words, start: Int) -> Bool {
  letter.keys.get(start - 1) is some(before)
    and (section_words.has(before) or division_words.has(before))
    and (before is "sec" | "secs" or is_unbroken(gap_at(letter, start)))
}

spec fn has_unit(letter: Words, start: Int, end: Int) -> Bool {
  (letter.keys.get(end) is some(after)
      and amount_words.has(after)
      and is_close(gap_at(letter, end)))
    or (letter.keys.get(start - 1) is some(before)
      and ((currencies.has(before) and is_close(gap_at(letter, start)))
        or (before.get(0) is some(first)
          and first.is_letter()
          and gap_at(letter, start).size == 0)))
}

// Only a hyphen, or spaces within a paragraph, can come between a number and its unit.
spec fn is_close(gap: Str) -> Bool {
  gap == "-" or (unicode.trim(gap).size == 0 and gap.bytes.count(byte => byte == '\n') <= 1)
}

spec fn is_unbroken(gap: Str) -> Bool {
  every byte in gap.bytes { byte is not '.' | ',' | ';' | '!' | '?' }
}

spec fn Place.is_shorter_than(self, other: Place) -> Bool {
  @end < other.end or (@end == other.end and @size < other.size)
}

spec fn Place.unread_in(self, letter: Words) -> Int {
  spelling_of(letter, @start, @end).size - @size
}

spec fn Place.has_reach(self, reach: Reach, letter: Words) -> Bool {
  @end == reach.end and @unread_in(letter) == reach.unread
}

// Whether this number starts after a name in the other, and goes further, as 60.5 does in Part 60.
spec fn Place.is_under(self, other: Place, letter: Words) -> Bool {
  0 <= other.start < @start < other.end <= letter.keys.size
    and follows_name(letter, @start)
    and (@end > other.end or (@end == other.end and @unread_in(letter) < other.unread_in(letter)))
}

// Whether a section is named here, and none that's under it is spelled.
pub spec fn Index.is_cited_at(self, letter: Words, place: Place) -> Bool {
  @is_named_at(letter, place) and every inner: Place {
    if inner.is_under(place, letter) { @section_at(letter, inner) is none }
  }
}

// Whether the most exact section from a word on is spelled here, and it either follows a word like
// "section", or has several parts and isn't an amount. This leaves out the plain numbers that come
// later in a list, such as the 4 of "sections 3 and 4".
spec fn Index.is_named_at(self, letter: Words, place: Place) -> Bool {
  0 <= place.start < place.end <= letter.keys.size
    and @section_at(letter, place) is not none
    and (has_marker(letter, place.start)
      or (has_parts(letter, place) and not has_unit(letter, place.start, place.end)))
    and every other: Place {
      if other.start == place.start and place.is_shorter_than(other) {
        @section_at(letter, other) is none
      }
    }
}

// Whether the citation's section is listed, and is spelled by its words.
pub spec fn Index.is_spelled(self, letter: Words, citation: Citation) -> Bool {
  citation.words.start < citation.words.end <= letter.keys.size
    and citation.bytes.start == letter.spans[citation.words.start].start
    and citation.bytes.end >= letter.spans[citation.words.end - 1].end
    and any place: Place {
      place.start == citation.words.start
        and place.end == citation.words.end
        and place.has_reach(citation.reach, letter)
        and @section_at(letter, place) == citation.listed
    }
}

// Whether the citation is of the section at this place, or else is one that began before it and
// takes it in, as "Part 4" does its 4.
pub spec fn Index.accounts_for(self, letter: Words, citation: Citation, place: Place) -> Bool {
  (citation.words.start == place.start and @section_at(letter, place) == citation.listed)
    or (citation.words.start < place.start < citation.words.end
      and @takes_in(letter, citation.listed, place))
}

// Whether this section is spelled around the place's first word, and the place isn't under it.
pub spec fn Index.takes_in(self, letter: Words, listed: Text, place: Place) -> Bool {
  any outer: Place {
    outer.start < place.start < outer.end
      and @section_at(letter, outer) == listed
      and not place.is_under(outer, letter)
  }
}

// Finds the citations that have a word in a sentence. One may begin before it, so a period that was
// mistaken for the end of a sentence, as in "Art. 5", can't hide it.
pub fn Index.find(self, letter: Words, sentence: Span) -> List<Citation> {
  proved require sentence.start < sentence.end <= letter.keys.size

  // No citation is missed, and none is made up.
  claim every place: Place {
    if sentence.start <= place.start < sentence.end and @is_cited_at(letter, place) {
      any citation in result { @accounts_for(letter, citation, place) }
    }
  }

  claim every citation in result {
    @is_shorthand(letter, sentence, citation.listed, citation.bytes)
      or (@is_spelled(letter, citation)
        and citation.words.start < sentence.end
        and sentence.start < citation.words.end)
  }

  var citations = List<Citation>()
  for start in max(sentence.start + 1 - @most_words, 0)..sentence.start {
    if @citation_at(letter, start, follows_marker(letter, start), false) is some(citation)
        and citation.words.end > sentence.start {
      citations.push(citation)
    }
  }

  var list = ListState.outside, brackets = Brackets {}, items = Set<Size>(), at = sentence.start
  while at < sentence.end {
    invariant every place: Place {
      if sentence.start <= place.start < at and @is_cited_at(letter, place) {
        any citation in citations { @accounts_for(letter, citation, place) }
      }
    }

    invariant every citation in citations {
      @is_spelled(letter, citation)
        and citation.words.start < sentence.end
        and sentence.start < citation.words.end
    }

    if brackets.resume_list(list, letter, at) { list = :among_items }
    is_announced = follows_marker(letter, at)
    list = if is_announced { :among_items } else { list.on_reaching(letter, at) }
    is_item = list is :among_items and not is_attached(letter, at)
    if is_item { _ = items.add(at) }
    if @citation_at(letter, at, is_announced, is_item) is some(citation) {
      // The number may open a bracket of its own, as 3.2(a) does.
      for part in at + 1..citation.words.end { _ = brackets.resume_list(list, letter, part) }
      at = citation.words.end
      citations.push(citation)
    } else {
      if is_item and not continues_list(letter, at) { list = :outside }
      at += 1
    }
  }

  citations.append(@find_shorthand(letter, sentence, items))
  citations.sort_by(citation => citation.words.start)
  citations
}

// Where a word stands in a list such as "sections 3 (well testing), 9a and 4".
type ListState = outside | among_items | in_brackets

fn ListState.on_reaching(self, letter: Words, at: Size) -> ListState {
  if self is :outside { return :outside }

  gap = letter.gap_before(at)
  if gap.ends_with("(") or gap is "[" | ".[" | ",[" {
    // The list goes on inside the brackets of "section 3 (and 4)".
    goes_on =
      list_words.has(letter.keys[at]) and at + 1 < letter.size() and is_label(letter, at + 1)
    return if goes_on { :among_items } else { :in_brackets }
  }

  if gap.has(')') or gap.has(']') { :among_items } else { self }
}

// For each bracket that's open, whether a list was going on where it opened.
data Brackets { round: List<Bool> = [], square: List<Bool> = [] }

// Reads the brackets before word `at`, and returns true if one closes a remark in a list.
fn Brackets.resume_list(edit self, list: ListState, letter: Words, at: Size) -> Bool {
  if list is :outside and @round.is_empty() and @square.is_empty() { return false }

  var resumes = false
  for byte in letter.gap_before(at).bytes {
    edit open = if byte is '(' | ')' { @round } else { @square }
    match byte {
      '(' | '[' => open.push(resumes or list is not :outside)
      ')' | ']' => if open.pop() == true { resumes = true }
      else => {}
    }
  }

  resumes
}

fn continues_list(letter: Words, at: Size) -> Bool {
  is_label(letter, at) or list_words.has(letter.keys[at]) or is_hyphenated_letter(letter, at)
}

// True for the b of 2-b, but not for the a of "section 3 - a 4 year delay".
fn is_hyphenated_letter(letter: Words, at: Size) -> Bool {
  letter.keys[at].bytes is ['a'..='z']
    and joiner(letter, at) == "-"
    and not has_space(letter.gap_before(at))
}

// Whether this word is the rest of the item before it, as in 9a and II.4.
fn is_attached(letter: Words, at: Size) -> Bool {
  letter.gap_before(at) is "" | "." and not list_words.has(letter.keys[at - 1])
}

// Whether this word could number a section, as 9, B and XII could.
fn is_label(letter: Words, at: Size) -> Bool {
  key = letter.keys[at]
  key.get(0) is some('0'..='9')
    or key.bytes.all(byte => byte is 'i' | 'v' | 'x')
    or letter.written(at).bytes is ['A'..='Z']
}

// A part or an article gives way to a section under it, which is found when its own word is
// reached.
fn Index.citation_at(
  self,
  letter: Words,
  start: Size,
  is_announced: Bool,
  is_in_list: Bool,
) -> Citation? {
  proved require start < letter.keys.size and is_announced == has_marker(letter, start)

  claim if result is some(citation) {
    citation.words.start == start and @is_spelled(letter, citation)
  }

  claim every place: Place {
    if place.start == start and @is_cited_at(letter, place) {
      result is some(citation) and @section_at(letter, place) == citation.listed
    }
  }

  // It never hides a section that's under it.
  claim if result is some(citation) {
    every place: Place {
      if start < place.start < citation.words.end and @is_named_at(letter, place) {
        @takes_in(letter, citation.listed, place)
      }
    }
  }

  citation = try @named_at(letter, start, is_announced, is_in_list)
  for at in start + 1..citation.words.end {
    if follows_name(letter, at)
        and @named_at(letter, at, follows_marker(letter, at), false) is some(inner)
        and inner.reach.is_past(citation.reach) {
      return none
    }
  }

  citation
}

// True for the 60.5 of "Part 60.5", which is a number by itself, but not for the 4 of 52.212-4.
fn follows_name(letter: Words, at: Size) -> Bool {
  require 0 < at < letter.keys.size

  claim never panics
  claim terminates

  gap = letter.gap_before(at)
  is_name = letter.keys[at - 1].size > 1 and not is_label(letter, at - 1)
  not gap.has('(') and (is_name or has_space(gap))
}

fn has_space(gap: Str) -> Bool { gap.chars.any(char => char.is_space()) }

fn Index.named_at(
  self,
  letter: Words,
  start: Size,
  is_announced: Bool,
  is_in_list: Bool,
) -> Citation? {
  proved require start < letter.keys.size and is_announced == has_marker(letter, start)

  claim if result is some(citation) {
    citation.words.start == start and @is_spelled(letter, citation)
  }

  claim every place: Place {
    if place.start == start and @is_named_at(letter, place) {
      result is some(citation)
        and @section_at(letter, place) == citation.listed
        and place.has_reach(citation.reach, letter)
    }
  }

  citation = try @longest_at(letter, start, letter.size(), is_announced or is_in_list)
  if is_announced or not is_amount(letter, citation.words) { citation } else { none }
}

// Returns the most exact section that's spelled from word `start` and before word `end`, so
// 3.2(a)(1) cites 3.2 unless 3.2(a) is listed too. A plain number, such as 4 or IV, has too many
// other uses to count anywhere.
fn Index.longest_at(self, letter: Words, start: Size, end: Size, accepts_plain: Bool) -> Citation? {
  require start < end <= letter.keys.size

  claim @is_longest(letter, start, accepts_plain, result, end + 1, 0)

  var spelling = Spelling(), longest: Citation? = none
  for at in start..end {
    invariant spelling == spelling_of(letter, start, at)
    invariant @is_longest(letter, start, accepts_plain, longest, at + 1, 0)

    if at > start { spelling.extend(joiner(letter, at)) }
    word_start = spelling.size
    spelling.extend(spelled(letter, at))
    prove spelling == spelling_of(letter, start, at + 1)
    for size in word_start..spelling.size + 1 {
      invariant @is_longest(letter, start, accepts_plain, longest, at + 1, size)

      spec here = Place { start, end: at + 1, size }
      if size < spelling.size and spelling[size] != '.' { continue }
      number = spelling[..size]
      if not @prefixes.has(number) {
        prove every place: Place {
          if place.start == start and not place.is_shorter_than(here) {
            @section_at(letter, place) is none
          }
        } by {
          nothing_longer(self, letter, here, place)
        }

        return longest
      }

      prove @section_at(letter, here) == @listed.get(number)

      is_plain = at == start and not number.has('.')
      if @listed.get(number) is some(listed) and (accepts_plain or not is_plain) {
        longest = citation_of(listed, letter, Span { start, end: at + 1 }, spelling.size - size)
      }
    }
  }

  longest
}

fn citation_of(listed: Str, letter: Words, range: Span, unread: Size) -> Citation {
  proved require range.start < range.end <= letter.keys.size

  claim result.listed == listed and result.words == range
  claim result.reach == Reach { end: range.end, unread }
  claim result.bytes.start == letter.spans[range.start].start
  claim result.bytes.end >= letter.spans[range.end - 1].end

  var bytes = letter.bytes_of(range)
  if letter.text[bytes.start..bytes.end].has('(') and letter.text.get(bytes.end) == ')' {
    bytes.end += 1
  }

  Citation { listed, words: range, bytes, reach: Reach { end: range.end, unread } }
}

// Spells one part of a number. A footnote's mark has a plain digit's key, so it's left as written.
fn spelled(letter: Words, at: Size) -> Str {
  require at < letter.keys.size

  claim never panics
  claim terminates

  word = letter.written(at)
  if "⁰¹²³⁴⁵⁶⁷⁸⁹".contains(word) { word } else { letter.keys[at] }
}

// Spells the punctuation before word `at` of a number in one way. Parts that touch get a space
// of no width, so that 4① isn't spelled as 41 is.
fn joiner(letter: Words, at: Size) -> Str {
  require 0 < at < letter.keys.size

  claim never panics
  claim terminates

  gap = letter.gap_before(at)
  match unicode.trim(gap.trim_prefix(")")) {
    "" => if gap.is_empty() { "\u{200b}" } else { " " }
    "(" => if gap is not "(" | ")(" and begins_remark(letter, at) { " (" } else { "(" }
    "." if not gap.ends_with(".") => ". "
    "-" | "\u{2010}" | "\u{2011}" | "\u{2013}" => "-"
    else => gap
  }
}

// True for the first word of "(a rule I oppose)", but not of (a), (a-c) or (a and b).
fn begins_remark(letter: Words, at: Size) -> Bool {
  next = at + 1
  if next >= letter.size() or letter.gap_before(next).has(')') { return false }

  has_list_word = list_words.has(letter.keys[next]) and next + 1 < letter.size()
  has_list_mark = unicode.trim(letter.gap_before(next)) is "," | ";" | "/" | "-" | "\u{2013}"
  if not has_list_word and not has_list_mark { return true }

  item = if has_list_word { next + 1 } else { next }
  letter.keys[item].size > 1 and not is_label(letter, item)
}

// Whether the word before this one is "section" or the like, and in the same clause.
fn follows_marker(letter: Words, at: Size) -> Bool {
  claim if at < letter.keys.size { result == has_marker(letter, at) }

  if at == 0 { return false }

  before = letter.keys[at - 1]
  if not section_words.has(before) and not division_words.has(before) { return false }

  before is "sec" | "secs" or continues_clause(letter, at)
}

// True for the numbers in $3.2, 3.2% and PM2.5.
fn is_amount(letter: Words, number: Span) -> Bool {
  claim result == has_unit(letter, number.start, number.end)

  if letter.keys.get(number.end) is some(after)
      and amount_words.has(after)
      and joins_unit(letter.gap_before(number.end)) {
    return true
  }

  if number.start == 0 or not joins_unit(letter.gap_before(number.start)) { return false }

  before = letter.keys[number.start - 1]
  currencies.has(before) or (before[0].is_letter() and letter.gap_before(number.start).is_empty())
}

// True for the gaps in "$ 3.2" and "3.2-million", but not in "3.2 (percent removal)".
fn joins_unit(gap: Str) -> Bool {
  gap == "-" or (unicode.trim(gap).is_empty() and gap.bytes.count(byte => byte == '\n') < 2)
}

// Whether this word is in the same clause as the one before it.
fn continues_clause(letter: Words, at: Size) -> Bool {
  not letter.gap_before(at).bytes.any(byte => byte is '.' | ',' | ';' | '!' | '?')
}
