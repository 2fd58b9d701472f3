// Matches a copy whose sentence was cut in two, or more, because its signer skipped a blank.
//
// This template is one sentence, since a word on its second line would keep the lines together. The
// copy has nothing there, which makes a blank line, so it's two sentences.
//
//     The template                    The copy
//
//     I am a                          I am a
//     ___
//     and I farm in ___ County.       and I farm in Polk County.
//
// The pattern's segments are 0 "I am a", 1 "and I farm in" and 2 "County". A *seam* is a segment
// before which such a cut can fall, and here that's only 1. Neither of the copy's sentences fills
// the whole pattern, but each fills a *part*, which is its segments from one seam or end to
// another. The first fills "I am a ___", and the second "___ and I farm in ___ County". So the
// signer has added only "Polk".
part of blanks

// The parts that the words in `range` could be. For the example's second sentence, `seams_at` gives
// seam 1 as a start, and no segment is missing from there on, so it's the part from 1 to the end.
//
// A pattern may have thousands of seams, so at most two parts are tried from each start. That's
// enough, because the part with the most words wins, and one that stops at a seam ends in a blank,
// which takes any words. So if any such part fits, the longest that lacks no segment fits too. A
// part that runs to the pattern's end may have to end the sentence, so it's tried as well.
fn Pattern.longest_parts(self, letter: Words, range: Span) -> List<Pattern> {
  claim every part in result {
    every segment in part.segments { @segments.has(segment) }
  }

  if @seams.is_empty() { return [] }

  var parts = List<Pattern>()
  ends = @seams_at(letter, range.end)
  for start in [0] + @seams_at(letter, range.start) {
    missing = @first_missing(start, letter, range)
    if start > 0 and missing == @segments.size { parts.push(@part(start, missing)) }
    if ends[..ends.partition_point(end => end <= missing)].last() is some(end) and start < end {
      parts.push(@part(start, end))
    }
  }

  parts
}

// The seams at which a copy may have been cut before word `at`: any if it has underscores left
// there, and otherwise those whose segment it has on one side, as the example has "I am a".
fn Pattern.seams_at(self, letter: Words, at: Size) -> List<Size> {
  is_unfilled = 0 < at < letter.size() and letter.gap_before(at).contains(mark)
  @seams.filter(seam => {
    is_unfilled
      or letter.keys[..at].ends_with(@segments[seam - 1])
      or letter.keys[at..].starts_with(@segments[seam])
  })
}

// The first segment from `start` on that the words in `range` don't have in its turn, or else the
// number of segments. From 0, the example's first sentence is missing segment 1.
fn Pattern.first_missing(self, start: Size, letter: Words, range: Span) -> Size {
  var free = range.start
  for at in start..@segments.size {
    size = @segments[at].size
    found = first_place(@segments[at], letter, free, range.end - size) else return at
    free = found + size
  }

  @segments.size
}

// The segments from `start` up to `end`, with a blank on each side that was cut.
fn Pattern.part(self, start: Size, end: Size) -> Pattern {
  Pattern {
    segments: @segments[start..end],
    starts_blank: start > 0 or @starts_blank,
    ends_blank: end < @segments.size or @ends_blank,
    seams: [],
  }
}
