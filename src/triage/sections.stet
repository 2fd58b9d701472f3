// Finds where a comment cites the proposal's sections. This file has the index and the search, and
// each rule that the search asks is in a part of its own.
part proofs/spellings
part sections/amounts
part sections/lists
part sections/shorthand
part sections/specification
part sections/spelling

import unicode
import ./words { Span, Words }

// `listed` is the section's number as the reviewers wrote it.
pub data Citation { listed: Text, words: Span, bytes: Span, reach: Reach }

// How far a section's number goes: up to word `end`, less `unread` bytes of its last word. In
// "Part 60.5", the section Part 60 leaves the .5 unread.
pub data Reach { end: Size, unread: Size }

// A part or an article gives way to a number inside it that follows its name and goes further. This
// decides it for a number in full and for a further label alike. `inner` may have to search for
// that number, so it's only asked after a name.
fn Reach.gives_way(self, is_after_name: Bool, inner: fn() -> Reach?) -> Bool {
  is_after_name
    and inner() is some(reach)
    and (reach.end > @end or (reach.end == @end and reach.unread < @unread))
}

// True for the 60.5 of "Part 60.5", which is a number by itself, but not for the 4 of 52.212-4.
fn follows_name(letter: Words, at: Size) -> Bool {
  require 0 < at < letter.keys.size

  claim never panics
  claim terminates

  gap = letter.gap_before(at)
  is_name = letter.keys[at - 1].size > 1 and not could_be_number(letter, at - 1)
  not gap.has('(') and (is_name or has_space(gap))
}

fn has_space(gap: Str) -> Bool { gap.chars.any(char => char.is_space()) }

pub type Index {
  pub readonly listed: Map<Spelling, Text> = Map(),
  prefixes: Set<Spelling> = Set(),  // all that a spelling starts with, to end a search early
  most_words: Size = 0,             // in any one number
  label_words: Set<Text> = Set(),   // those that a number has in brackets
}
  claim every spelling, _ in @listed {
    every size in 0..spelling.size + 1 { @prefixes.has(spelling[..size]) }
  }

pub fn Index.new() -> Index { Index {} }

// `number` has the words of `listed`. Returns false, and adds nothing, if they hold no number.
pub fn Index.add(edit self, listed: Str, number: Words) -> Bool {
  claim result == (number_in(number) is not none)

  // If two are spelled alike, the first is kept.
  claim every spelling: Spelling {
    @listed.get(spelling)
      == if (old @listed).has(spelling) or number_in(number) != spelling {
        (old @listed).get(spelling)
      } else {
        listed
      }
  }

  first = number.keys.find_where(key => not section_words.has(key)) else return false

  spelling = spell(number, first, number.size())
  for size in 0..spelling.size + 1 {
    invariant every shorter in 0..size { @prefixes.has(spelling[..shorter]) }

    _ = @prefixes.add(spelling[..size])
  }

  @most_words = max(@most_words, number.size() - first)
  for at, span in number.spans {
    if number.text[..span.start].cut_last('(').1 is some(inside) and not inside.has(')') {
      _ = @label_words.add(number.keys[at])
    }
  }

  if not @listed.has(spelling) { @listed[spelling] = listed }
  true
}

// The sections in the order that they were added, each once.
pub fn Index.numbers(self) -> List<Text> { @listed.values() }

// Finds the citations that have a word in a sentence. One may begin before it, so a period that was
// mistaken for the end of a sentence, as in "Art. 5", can't hide it.
pub fn Index.find(self, letter: Words, sentence: Span) -> List<Citation> {
  proved require sentence.start < sentence.end <= letter.keys.size

  // No citation is missed, and none is made up.
  claim every place: Place {
    if sentence.start <= place.start < sentence.end and @is_cited_at(letter, place) {
      any citation in result { @accounts_for(letter, citation, place) }
    }
  }

  claim every citation in result {
    @is_shorthand(letter, sentence, citation.listed, citation.bytes)
      or (@is_spelled(letter, citation)
        and citation.words.start < sentence.end
        and sentence.start < citation.words.end)
  }

  var citations = List<Citation>(), list = ListProgress {}
  for start in max(sentence.start + 1 - @most_words, 0)..sentence.start {
    if @citation_at(letter, start, list) is some(citation) and citation.words.end > sentence.start {
      citations.push(citation)
    }
  }

  var at = sentence.start
  while at < sentence.end {
    invariant every place: Place {
      if sentence.start <= place.start < at and @is_cited_at(letter, place) {
        any citation in citations { @accounts_for(letter, citation, place) }
      }
    }

    invariant every citation in citations {
      @is_spelled(letter, citation)
        and citation.words.start < sentence.end
        and sentence.start < citation.words.end
    }

    list.reach(letter, at)
    if @citation_at(letter, at, list) is some(citation) {
      list.pass_citation(letter, citation.words)
      at = citation.words.end
      citations.push(citation)
    } else {
      list.pass_word(letter, at)
      at += 1
    }
  }

  citations.append(@find_shorthand(letter, sentence, list))
  citations.sort_by(citation => citation.words.start)
  citations
}

// Returns none if the section gives way to one under it, which is found when its own word is
// reached.
fn Index.citation_at(self, letter: Words, start: Size, list: ListProgress) -> Citation? {
  proved require start < letter.keys.size

  claim if result is some(citation) {
    citation.words.start == start and @is_spelled(letter, citation)
  }

  claim every place: Place {
    if place.start == start and @is_cited_at(letter, place) {
      result is some(citation) and @section_at(letter, place) == citation.listed
    }
  }

  // It never hides a section that's under it.
  claim if result is some(citation) {
    every place: Place {
      if start < place.start < citation.words.end and @is_named_at(letter, place) {
        @takes_in(letter, citation.listed, place)
      }
    }
  }

  citation = try @named_at(letter, start, list)
  for at in start + 1..citation.words.end {
    if citation.reach.gives_way(
      follows_name(letter, at),
      () => @named_at(letter, at, list)?.reach,
    ) {
      return none
    }
  }

  citation
}

// The section whose number starts at this word, unless that number is an amount.
fn Index.named_at(self, letter: Words, start: Size, list: ListProgress) -> Citation? {
  proved require start < letter.keys.size

  claim if result is some(citation) {
    citation.words.start == start and @is_spelled(letter, citation)
  }

  claim every place: Place {
    if place.start == start and @is_named_at(letter, place) {
      result is some(citation)
        and @section_at(letter, place) == citation.listed
        and place.has_reach(citation.reach, letter)
    }
  }

  citation = try @longest_at(letter, start, letter.size(), list)
  if is_amount(letter, citation.words) and not follows_marker(letter, start) { return none }
  citation
}

// Returns the most exact section that's spelled from word `start` and before word `end`, so
// 3.2(a)(1) cites 3.2 unless 3.2(a) is listed too.
fn Index.longest_at(self, letter: Words, start: Size, end: Size, list: ListProgress) -> Citation? {
  require start < end <= letter.keys.size

  spec accepts_plain = list.accepts_plain(letter, start)

  claim @is_longest(letter, start, accepts_plain, result, end + 1, 0)

  var spelling = Spelling(), longest: Citation? = none
  for at in start..end {
    invariant spelling == spelling_of(letter, start, at)
    invariant @is_longest(letter, start, accepts_plain, longest, at + 1, 0)

    if at > start { spelling.extend(joiner(letter, at)) }
    word_start = spelling.size
    spelling.extend(spelled(letter, at))
    prove spelling == spelling_of(letter, start, at + 1)
    for size in word_start..spelling.size + 1 {
      invariant @is_longest(letter, start, accepts_plain, longest, at + 1, size)

      spec here = Place { start, end: at + 1, size }
      if size < spelling.size and spelling[size] != '.' { continue }
      number = spelling[..size]
      if not @prefixes.has(number) {
        prove every place: Place {
          if place.start == start and not place.is_shorter_than(here) {
            @section_at(letter, place) is none
          }
        } by {
          nothing_longer(self, letter, here, place)
        }

        return longest
      }

      prove @section_at(letter, here) == @listed.get(number)

      is_plain = at == start and not number.has('.')
      if @listed.get(number) is some(listed)
          and (not is_plain or list.accepts_plain(letter, start)) {
        longest = citation_of(listed, letter, Span { start, end: at + 1 }, spelling.size - size)
      }
    }
  }

  longest
}

fn citation_of(listed: Str, letter: Words, range: Span, unread: Size) -> Citation {
  proved require range.start < range.end <= letter.keys.size

  claim result.listed == listed and result.words == range
  claim result.reach == Reach { end: range.end, unread }
  claim result.bytes.start == letter.spans[range.start].start
  claim result.bytes.end >= letter.spans[range.end - 1].end

  var bytes = letter.bytes_of(range)
  if letter.text[bytes.start..bytes.end].has('(') and letter.text.get(bytes.end) == ')' {
    bytes.end += 1
  }

  Citation { listed, words: range, bytes, reach: Reach { end: range.end, unread } }
}
