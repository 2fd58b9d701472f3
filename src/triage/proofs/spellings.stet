// Shows that the search for a section's number can end at a prefix that no listed number has.
part of sections

// Whether `found` is the longest of the sections from word `start` on, leaving out the places from
// `end` and `size` on, which the search hasn't reached.
spec fn Index.is_longest(
  self,
  letter: Words,
  start: Int,
  accepts_plain: Bool,
  found: Citation?,
  end: Int,
  size: Int,
) -> Bool {
  limit = Place { start, end, size }
  match found {
    none => every place: Place { not @is_candidate(letter, place, accepts_plain, limit) }
    some(citation) => citation.words.start == start
      and @is_spelled(letter, citation)
      and any best: Place {
        @is_candidate(letter, best, accepts_plain, limit)
          and best.end == citation.words.end
          and best.has_reach(citation.reach, letter)
          and @section_at(letter, best) == citation.listed
          and every place: Place {
            not (@is_candidate(letter, place, accepts_plain, limit) and best.is_shorter_than(place))
          }
      }
  }
}

spec fn Index.is_candidate(
  self,
  letter: Words,
  place: Place,
  accepts_plain: Bool,
  limit: Place,
) -> Bool {
  place.start == limit.start
    and place.is_shorter_than(limit)
    and @section_at(letter, place) is not none
    and (accepts_plain or has_parts(letter, place))
}

proof fn nothing_longer(index: Index, letter: Words, here: Place, place: Place) {
  require 0 <= here.start < here.end <= letter.keys.size
  require 0 <= here.size <= spelling_of(letter, here.start, here.end).size
  require not index.prefixes.has(spelling_of(letter, here.start, here.end)[..here.size])
  require place.start == here.start, not place.is_shorter_than(here)

  claim index.section_at(letter, place) is none

  if index.section_at(letter, place) is not none {
    short = spelling_of(letter, here.start, here.end)
    long = spelling_of(letter, place.start, place.end)
    spelling_grows(letter, here.start, here.end, place.end)
    if place.end > here.end { spelling_grows(letter, here.start, here.end, place.end - 1) }
    prove here.size <= place.size
    prove index.listed.has(long[..place.size])
    prove index.prefixes.has(long[..place.size][..here.size])
    prove long[..place.size][..here.size] == short[..here.size]
  }
}

proof fn spelling_grows(letter: Words, start: Int, end: Int, later: Int) {
  require 0 <= start < end <= later <= letter.keys.size
  decreases later

  claim spelling_of(letter, start, end).is_prefix_of(spelling_of(letter, start, later))

  if later > end { spelling_grows(letter, start, end, later - 1) }
}
