// Finds the blanks in a template, and the sentences of a copy that fill them in.
part skipped_blanks

import ./sentences
import ./words { Span, Words }

const mark = "___"

// A template's sentence that has blanks. Its words are in segments, with a blank between each and
// the next, so "I am a ___ in ___." has the segments "I am a" and "in", and ends blank.
pub data Pattern {
  segments: List<Segment>,
  starts_blank: Bool,
  ends_blank: Bool,
  seams: List<Size>,  // where a skipped blank may cut a copy, as skipped_blanks.stet explains
} where segments.size > 0 and (segments.size > 1 or starts_blank or ends_blank)

type Segment = List<Text> where it.size > 0

// Whether every word of the pattern is one of `keys`.
pub spec fn Pattern.is_from(self, keys: [Text]) -> Bool {
  every segment in @segments {
    every key in segment { keys.has(key) }
  }
}

// A blank is in the sentence that a word in its place would be in.
pub fn patterns_in(template: Words) -> List<Pattern> {
  claim every pattern in result { pattern.is_from(template.keys) }

  if not template.text.contains(mark) { return [] }

  unfilled_starts = Set.of(sentences.split(template).map(sentence => sentence.words.start))
  filled = with_numbers(template.text)
  sentences.split(words.split(filled))
    .filter(sentence => template.text[sentence.bytes.start..sentence.bytes.end].contains(mark))
    .filter_map(sentence => pattern_of(template, sentence.bytes, unfilled_starts))
}

// Fills each blank with as many digits, so that every byte stays where it was. Unlike letters, they
// can't make or unmake an abbreviation.
fn with_numbers(text: Str) -> Text {
  var filled = "", rest = text
  while rest.cut_text(mark) is (before, some(after)) {
    extra = after.bytes.skip(0, "_")
    filled.add("{before}{"0".repeat(mark.size + extra)}")
    rest = after[extra..]
  }

  filled + rest
}

// The pattern of a sentence that has blanks, unless it has no words. `unfilled_starts` are the
// words that would start a sentence if every blank were skipped.
fn pattern_of(template: Words, bytes: Span, unfilled_starts: Set<Size>) -> Pattern? {
  claim if result is some(pattern) { pattern.is_from(template.keys) }

  range = Span {
    start: template.spans.partition_point(span => span.start < bytes.start),
    end: template.spans.partition_point(span => span.start < bytes.end),
  }

  if range.size() == 0 { return none }

  var segments = List<Segment>(), seams = List<Size>(), start = range.start
  for at in start + 1..range.end {
    is_seam = unfilled_starts.has(at)
    if not is_seam and not template.gap_before(at).contains(mark) { continue }

    segments.push(template.keys[start..at])
    if is_seam { seams.push(segments.size) }
    start = at
  }

  segments.push(template.keys[start..range.end])
  inner = template.bytes_of(range)
  Pattern {
    segments,
    starts_blank: template.text[bytes.start..inner.start].contains(mark),
    ends_blank: template.text[inner.end..bytes.end].contains(mark),
    seams,
  }
}

// If the words in `range` fill one of the patterns, or else a part of it, returns where its
// segments are among them. Of several, it takes the one with the most words, and then the first.
pub fn find_segments(patterns: [Pattern], letter: Words, range: Span) -> List<Span>? {
  claim (result is none) == patterns.all(pattern => {
    pattern.place(letter, range) is none
      and pattern.longest_parts(letter, range).all(part => part.place(letter, range) is none)
  })

  claim if result is some(spans) {
    any pattern in patterns {
      pattern.is_placed(letter, range, spans)
        or any part in pattern.longest_parts(letter, range) { part.is_placed(letter, range, spans) }
    }
  }

  fullest(patterns.filter_map(pattern => {
    if pattern.place(letter, range) is some(spans) { return spans }
    fullest(pattern.longest_parts(letter, range).filter_map(part => part.place(letter, range)))
  }))
}

fn fullest(ways: [List<Span>]) -> List<Span>? { ways.min_by(spans => -spans.sum(Span.size)) }

spec fn Pattern.is_placed(self, letter: Words, range: Span, spans: [Span]) -> Bool {
  @place(letter, range) == spans and @is_filled(letter, range, spans)
}

// Whether the words in `range` have each of the pattern's segments at its span, and so have other
// words only at the blanks.
pub spec fn Pattern.is_filled(self, letter: Words, range: Span, spans: [Span]) -> Bool {
  spans.size == @segments.size
    and words.lie_within(spans, range)
    and (@starts_blank or spans[0].start == range.start)
    and (@ends_blank or spans[spans.size - 1].end == range.end)
    and every at, span in spans { letter.keys.slice(span.start, span.end) == @segments[at] }
}

fn Pattern.place(self, letter: Words, range: Span) -> List<Span>? {
  claim if result is some(spans) { @is_filled(letter, range, spans) }

  // If there's a way to fill the pattern, one is found, and no way has any segment sooner.
  claim every other: List<Span> {
    if @is_filled(letter, range, other) {
      result is some(spans) and every at, span in spans { span.start <= other[at].start }
    }
  }

  var spans = List<Span>(), free = range.start
  for at, segment in @segments {
    invariant spans.size == at and free == if at == 0 { range.start } else { spans[at - 1].end }
    invariant words.lie_within(spans, range)
    invariant every done, span in spans {
      letter.keys.slice(span.start, span.end) == @segments[done]
    }

    invariant if at > 0 and not @starts_blank { spans[0].start == range.start }
    invariant every other: List<Span> {
      if @is_filled(letter, range, other) {
        every done, span in spans { span.start <= other[done].start }
      }
    }

    latest = range.end - segment.size
    low = if at == @segments.size - 1 and not @ends_blank { max(free, latest) } else { free }
    high = if at == 0 and not @starts_blank { min(free, latest) } else { latest }
    start = try first_place(segment, letter, low, high)
    free = start + segment.size
    spans.push(Span { start, end: free })
  }

  spans
}

fn first_place(segment: [Text], letter: Words, low: Size, high: Int) -> Size? {
  claim if result is some(start) {
    low <= start <= high and letter.keys.slice(start, start + segment.size) == segment
  }

  claim every other in low..high + 1 {
    if letter.keys.slice(other, other + segment.size) == segment {
      result is some(start) and start <= other
    }
  }

  for start in low..high + 1 {
    if letter.keys.slice(start, start + segment.size) == segment { return start }
  }

  none
}
