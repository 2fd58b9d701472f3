// Finds the blanks in a template, and the sentences of a copy that fill them in.
import ./sentences
import ./words { Span, Words }

const mark = "___"

// A template's sentence that has blanks. Its words are in segments, with a blank between each and
// the next, so "I am a ___ in ___." has the segments "I am a" and "in", and ends blank.
pub data Pattern {
  segments: List<Segment>,
  starts_blank: Bool,
  ends_blank: Bool,

  // The segments before which a copy's sentence seems to end if a blank is left unfilled, as one on
  // a line of its own then makes a blank line.
  seams: List<Size>,
} where segments.size > 0

type Segment = List<Text> where it.size > 0

// Whether every word of the pattern is one of `keys`.
pub spec fn Pattern.is_from(self, keys: [Text]) -> Bool {
  every segment in @segments {
    every key in segment { keys.has(key) }
  }
}

// A blank is in the sentence that a word in its place would be in.
pub fn patterns_in(template: Words) -> List<Pattern> {
  claim every pattern in result { pattern.is_from(template.keys) }

  if not template.text.contains(mark) { return [] }

  cuts = Set.of(sentences.split(template).map(sentence => sentence.words.start))
  filled = with_numbers(template.text)
  sentences.split(words.split(filled))
    .filter_map(sentence => pattern_of(template, sentence.bytes, cuts))
    .filter(pattern => pattern.segments.size > 1 or pattern.starts_blank or pattern.ends_blank)
}

// Fills each blank with as many digits, so that every byte stays where it was. Unlike letters, they
// can't make or unmake an abbreviation.
fn with_numbers(text: Str) -> Text {
  var filled = "", rest = text
  while rest.cut_text(mark) is (before, some(after)) {
    extra = after.bytes.skip(0, "_")
    filled.add("{before}{"0".repeat(mark.size + extra)}")
    rest = after[extra..]
  }

  filled + rest
}

// The pattern of the words in these bytes, if there are any. `cuts` are the words at which
// sentences start while the blanks are unfilled.
fn pattern_of(template: Words, bytes: Span, cuts: Set<Size>) -> Pattern? {
  claim if result is some(pattern) { pattern.is_from(template.keys) }

  range = Span {
    start: template.spans.partition_point(span => span.start < bytes.start),
    end: template.spans.partition_point(span => span.start < bytes.end),
  }

  if range.size() == 0 { return none }

  var segments = List<Segment>(), seams = List<Size>(), start = range.start
  for end in start + 1..=range.end {
    if end == range.end or cuts.has(end) or template.gap_before(end).contains(mark) {
      if start > range.start and cuts.has(start) { seams.push(segments.size) }
      segments.push(template.keys[start..end])
      start = end
    }
  }

  inner = template.bytes_of(range)
  Pattern {
    segments,
    starts_blank: template.text[bytes.start..inner.start].contains(mark),
    ends_blank: template.text[inner.end..bytes.end].contains(mark),
    seams,
  }
}

// If the words in `range` fill one of the patterns, or else a part of it, returns where its
// segments are among them. Of several, it takes the one with the most words, and then the first.
pub fn find_segments(patterns: [Pattern], letter: Words, range: Span) -> List<Span>? {
  claim (result is none) == patterns.all(pattern => {
    pattern.place(letter, range) is none
      and pattern.parts_for(letter, range).all(part => part.place(letter, range) is none)
  })

  claim if result is some(spans) {
    any pattern in patterns {
      pattern.is_placed(letter, range, spans)
        or any part in pattern.parts_for(letter, range) { part.is_placed(letter, range, spans) }
    }
  }

  fullest(patterns.filter_map(pattern => {
    pattern.place(letter, range)
      else fullest(pattern.parts_for(letter, range).filter_map(part => part.place(letter, range)))
  }))
}

fn fullest(ways: [List<Span>]) -> List<Span>? { ways.min_by(spans => -spans.sum(Span.size)) }

spec fn Pattern.is_placed(self, letter: Words, range: Span, spans: [Span]) -> Bool {
  @place(letter, range) == spans and @is_filled(letter, range, spans)
}

// The parts of the pattern that the words in `range` could be, if the copy was cut at a seam. A
// pattern may have many seams, so only the longest parts from each are tried.
fn Pattern.parts_for(self, letter: Words, range: Span) -> List<Pattern> {
  claim every part in result {
    every segment in part.segments { @segments.has(segment) }
  }

  if @seams.is_empty() { return [] }

  var parts = List<Pattern>()
  ends = @seams_at(letter, range.end)
  for start in [0] + @seams_at(letter, range.start) {
    limit = @first_missing(start, letter, range)
    if start > 0 and limit == @segments.size { parts.push(@part(start, limit)) }
    if ends[..ends.partition_point(end => end <= limit)].last() is some(end) and start < end {
      parts.push(@part(start, end))
    }
  }

  parts
}

// The seams at which a copy may have been cut before word `at`: any if it has underscores left
// there, and otherwise those whose own words it has on one side.
fn Pattern.seams_at(self, letter: Words, at: Size) -> List<Size> {
  is_unfilled = 0 < at < letter.size() and letter.gap_before(at).contains(mark)
  @seams.filter(seam => {
    is_unfilled
      or letter.keys[..at].ends_with(@segments[seam - 1])
      or letter.keys[at..].starts_with(@segments[seam])
  })
}

// The first segment from `start` on that the words in `range` don't have in its turn.
fn Pattern.first_missing(self, start: Size, letter: Words, range: Span) -> Size {
  var free = range.start
  for at in start..@segments.size {
    size = @segments[at].size
    found = first_place(@segments[at], letter, free, range.end - size) else return at
    free = found + size
  }

  @segments.size
}

fn Pattern.part(self, start: Size, end: Size) -> Pattern {
  Pattern {
    segments: @segments[start..end],
    starts_blank: start > 0 or @starts_blank,
    ends_blank: end < @segments.size or @ends_blank,
    seams: [],
  }
}

// Whether the words in `range` have each of the pattern's segments at its span, and so have other
// words only at the blanks.
pub spec fn Pattern.is_filled(self, letter: Words, range: Span, spans: [Span]) -> Bool {
  spans.size == @segments.size
    and words.lie_within(spans, range)
    and (@starts_blank or spans[0].start == range.start)
    and (@ends_blank or spans[spans.size - 1].end == range.end)
    and every at, span in spans { letter.keys.slice(span.start, span.end) == @segments[at] }
}

fn Pattern.place(self, letter: Words, range: Span) -> List<Span>? {
  claim if result is some(spans) { @is_filled(letter, range, spans) }

  // If there's a way to fill the pattern, one is found, and no way has any segment sooner.
  claim every other: List<Span> {
    if @is_filled(letter, range, other) {
      result is some(spans) and every at, span in spans { span.start <= other[at].start }
    }
  }

  var spans = List<Span>(), free = range.start
  for at, segment in @segments {
    invariant spans.size == at and free == if at == 0 { range.start } else { spans[at - 1].end }
    invariant words.lie_within(spans, range)
    invariant every done, span in spans {
      letter.keys.slice(span.start, span.end) == @segments[done]
    }

    invariant if at > 0 and not @starts_blank { spans[0].start == range.start }
    invariant every other: List<Span> {
      if @is_filled(letter, range, other) {
        every done, span in spans { span.start <= other[done].start }
      }
    }

    latest = range.end - segment.size
    low = if at == @segments.size - 1 and not @ends_blank { max(free, latest) } else { free }
    high = if at == 0 and not @starts_blank { min(free, latest) } else { latest }
    start = try first_place(segment, letter, low, high)
    free = start + segment.size
    spans.push(Span { start, end: free })
  }

  spans
}

fn first_place(segment: [Text], letter: Words, low: Size, high: Int) -> Size? {
  claim if result is some(start) {
    low <= start <= high and letter.keys.slice(start, start + segment.size) == segment
  }

  claim every other in low..high + 1 {
    if letter.keys.slice(other, other + segment.size) == segment {
      result is some(start) and start <= other
    }
  }

  for start in low..high + 1 {
    if letter.keys.slice(start, start + segment.size) == segment { return start }
  }

  none
}
