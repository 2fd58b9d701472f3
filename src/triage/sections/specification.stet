// Says what a citation is, for the claims. Several of these look like the code that they check, and
// are kept apart from it so that one slip can't change both.
part of sections

// The spelling of a section that the reviewers listed, without any "section" in front.
pub spec fn number_in(listed: Words) -> [u8]? {
  first = try listed.keys.find_where(key => not section_words.has(key))
  spelling_of(listed, first, listed.keys.size)
}

spec fn spelling_of(letter: Words, start: Int, end: Int) -> [u8] {
  decreases end

  if not 0 <= start < end <= letter.keys.size { return [] }
  last = end - 1
  if last == start { return spelled(letter, last).bytes }

  spelling_of(letter, start, last) + joiner(letter, last).bytes + spelled(letter, last).bytes
}

spec fn gap_at(letter: Words, at: Int) -> Str {
  if not 0 < at < letter.keys.size { return "" }
  letter.text.slice(letter.spans[at - 1].end, letter.spans[at].start) else ""
}

// A number as it stands in a letter. It's the first `size` bytes of the spelling of the words from
// `start` up to `end`, since 3.2.1 has the numbers 3 and 3.2 in it too.
pub spec data Place { start: Int, end: Int, size: Int }

// The listed section that's spelled at this place, which has to end with a word or at a period.
pub spec fn Index.section_at(self, letter: Words, place: Place) -> Text? {
  if not 0 <= place.start < place.end <= letter.keys.size { return none }

  spelling = spelling_of(letter, place.start, place.end)
  last_word = spelling.size - spelled(letter, place.end - 1).size
  if not max(last_word, 0) <= place.size <= spelling.size { return none }
  if place.size < spelling.size and spelling[place.size] != '.' { return none }
  @listed.get(spelling[..place.size])
}

spec fn has_parts(letter: Words, place: Place) -> Bool {
  place.end > place.start + 1
    or (spelling_of(letter, place.start, place.end).slice(0, place.size) is some(number)
      and number.has('.'))
}

spec fn has_marker(letter: Words, start: Int) -> Bool {
  letter.keys.get(start - 1) is some(before)
    and (section_words.has(before) or division_words.has(before))
    and (before is "sec" | "secs" or is_unbroken(gap_at(letter, start)))
}

spec fn has_unit(letter: Words, start: Int, end: Int) -> Bool {
  (letter.keys.get(end) is some(after)
      and amount_words.has(after)
      and is_close(gap_at(letter, end)))
    or (letter.keys.get(start - 1) is some(before)
      and ((currencies.has(before) and is_close(gap_at(letter, start)))
        or (before.get(0) is some(first)
          and first.is_letter()
          and gap_at(letter, start).size == 0)))
}

// Only a hyphen, or spaces within a paragraph, can come between a number and its unit.
spec fn is_close(gap: Str) -> Bool {
  gap == "-" or (unicode.trim(gap).size == 0 and gap.bytes.count(byte => byte == '\n') <= 1)
}

spec fn is_unbroken(gap: Str) -> Bool {
  every byte in gap.bytes { byte is not '.' | ',' | ';' | '!' | '?' }
}

spec fn Place.is_shorter_than(self, other: Place) -> Bool {
  @end < other.end or (@end == other.end and @size < other.size)
}

spec fn Place.unread_in(self, letter: Words) -> Int {
  spelling_of(letter, @start, @end).size - @size
}

spec fn Place.has_reach(self, reach: Reach, letter: Words) -> Bool {
  @end == reach.end and @unread_in(letter) == reach.unread
}

// Whether this number starts after a name in the other, and goes further, as 60.5 does in Part 60.
spec fn Place.is_under(self, other: Place, letter: Words) -> Bool {
  0 <= other.start < @start < other.end <= letter.keys.size
    and follows_name(letter, @start)
    and (@end > other.end or (@end == other.end and @unread_in(letter) < other.unread_in(letter)))
}

// Whether a section is named here, and none that's under it is spelled.
pub spec fn Index.is_cited_at(self, letter: Words, place: Place) -> Bool {
  @is_named_at(letter, place) and every inner: Place {
    if inner.is_under(place, letter) { @section_at(letter, inner) is none }
  }
}

// Whether the most exact section from a word on is spelled here, and it either follows a word like
// "section", or has several parts and isn't an amount. This leaves out the plain numbers that come
// later in a list, such as the 4 of "sections 3 and 4".
spec fn Index.is_named_at(self, letter: Words, place: Place) -> Bool {
  0 <= place.start < place.end <= letter.keys.size
    and @section_at(letter, place) is not none
    and (has_marker(letter, place.start)
      or (has_parts(letter, place) and not has_unit(letter, place.start, place.end)))
    and every other: Place {
      if other.start == place.start and place.is_shorter_than(other) {
        @section_at(letter, other) is none
      }
    }
}

// Whether the citation's section is listed, and is spelled by its words.
pub spec fn Index.is_spelled(self, letter: Words, citation: Citation) -> Bool {
  citation.words.start < citation.words.end <= letter.keys.size
    and citation.bytes.start == letter.spans[citation.words.start].start
    and citation.bytes.end >= letter.spans[citation.words.end - 1].end
    and any place: Place {
      place.start == citation.words.start
        and place.end == citation.words.end
        and place.has_reach(citation.reach, letter)
        and @section_at(letter, place) == citation.listed
    }
}

// Whether the citation is of the section at this place, or else is one that began before it and
// takes it in, as "Part 4" does its 4.
pub spec fn Index.accounts_for(self, letter: Words, citation: Citation, place: Place) -> Bool {
  (citation.words.start == place.start and @section_at(letter, place) == citation.listed)
    or (citation.words.start < place.start < citation.words.end
      and @takes_in(letter, citation.listed, place))
}

// Whether this section is spelled around the place's first word, and the place isn't under it.
pub spec fn Index.takes_in(self, letter: Words, listed: Text, place: Place) -> Bool {
  any outer: Place {
    outer.start < place.start < outer.end
      and @section_at(letter, outer) == listed
      and not place.is_under(outer, letter)
  }
}

// Whether these bytes are in brackets, hold a word of the sentence, and are joined on to brackets
// earlier in it, and whether the section that they're taken for is listed.
pub spec fn Index.is_shorthand(
  self,
  letter: Words,
  sentence: Span,
  listed: Text,
  bytes: Span,
) -> Bool {
  @has_number(listed)
    and is_joined(letter, sentence, bytes.start)
    and any at in sentence.start..sentence.end { is_bracketed(letter, at, bytes) }
}

spec fn Index.has_number(self, listed: Text?) -> Bool {
  any _, number in @listed { listed == number }
}

spec fn is_bracketed(letter: Words, at: Int, bytes: Span) -> Bool {
  letter.spans.get(at) is some(word)
    and bytes.start < word.start
    and word.end < bytes.end
    and letter.text.get(bytes.start) == '('
    and letter.text.get(bytes.end - 1) == ')'
}

spec fn is_joined(letter: Words, sentence: Span, start: Int) -> Bool {
  letter.spans.get(sentence.start) is some(first) and any end in first.end..start + 1 {
    letter.text.get(end - 1) == ')'
      and letter.text.slice(end, start) is some(between)
      and is_joint(between)
  }
}
