// Finds the blanks in a template, and the sentences of a copy that fill them in.
import ./sentences
import ./words { Span, Words }

const mark = "___"

// A template's sentence that has blanks. There's one between each piece and the next.
pub data Form {
  pieces: List<Piece>,
  starts_blank: Bool,
  ends_blank: Bool,

  // The pieces before which a copy's sentence seems to end if a blank is left unfilled, as one on a
  // line of its own then makes a blank line.
  seams: List<Size>,
} where pieces.size > 0

type Piece = List<Text> where it.size > 0

// Whether every word of the form is one of `keys`.
pub spec fn Form.is_from(self, keys: [Text]) -> Bool {
  every piece in @pieces {
    every key in piece { keys.has(key) }
  }
}

// A blank is in the sentence that a word in its place would be in.
pub fn forms_in(template: Words) -> List<Form> {
  claim every form in result { form.is_from(template.keys) }

  if not template.text.contains(mark) { return [] }

  cuts = Set.of(sentences.split(template).map(sentence => sentence.words.start))
  filled = with_numbers(template.text)
  sentences.split(words.split(filled))
    .filter_map(sentence => form_of(template, sentence.bytes, cuts))
    .filter(form => form.pieces.size > 1 or form.starts_blank or form.ends_blank)
}

// Fills each blank with as many digits, so that every byte stays where it was. Unlike letters, they
// can't make or unmake an abbreviation.
fn with_numbers(text: Str) -> Text {
  var filled = "", rest = text
  while rest.cut_text(mark) is (before, some(after)) {
    extra = after.bytes.skip(0, "_")
    filled.add("{before}{"0".repeat(mark.size + extra)}")
    rest = after[extra..]
  }

  filled + rest
}

// The form of the words in these bytes, if there are any. `cuts` are the words at which sentences
// start while the blanks are unfilled.
fn form_of(template: Words, bytes: Span, cuts: Set<Size>) -> Form? {
  claim if result is some(form) { form.is_from(template.keys) }

  range = Span {
    start: template.spans.partition_point(span => span.start < bytes.start),
    end: template.spans.partition_point(span => span.start < bytes.end),
  }

  if range.size() == 0 { return none }

  var pieces = List<Piece>(), seams = List<Size>(), start = range.start
  for end in start + 1..=range.end {
    if end == range.end or cuts.has(end) or template.gap_before(end).contains(mark) {
      if start > range.start and cuts.has(start) { seams.push(pieces.size) }
      pieces.push(template.keys[start..end])
      start = end
    }
  }

  inner = template.bytes_of(range)
  Form {
    pieces,
    starts_blank: template.text[bytes.start..inner.start].contains(mark),
    ends_blank: template.text[inner.end..bytes.end].contains(mark),
    seams,
  }
}

// If the words in `range` fill one of the forms, or else a part of it, returns where its pieces are
// among them. Of several, it takes the one with the most words, and then the first.
pub fn find_pieces(forms: [Form], letter: Words, range: Span) -> List<Span>? {
  claim (result is none) == forms.all(form => {
    form.place(letter, range) is none
      and form.parts_for(letter, range).all(part => part.place(letter, range) is none)
  })

  claim if result is some(spans) {
    any form in forms {
      form.is_placed(letter, range, spans)
        or any part in form.parts_for(letter, range) { part.is_placed(letter, range, spans) }
    }
  }

  fullest(forms.filter_map(form => {
    form.place(letter, range)
      else fullest(form.parts_for(letter, range).filter_map(part => part.place(letter, range)))
  }))
}

fn fullest(ways: [List<Span>]) -> List<Span>? { ways.min_by(spans => -spans.sum(Span.size)) }

spec fn Form.is_placed(self, letter: Words, range: Span, spans: [Span]) -> Bool {
  @place(letter, range) == spans and @is_filled(letter, range, spans)
}

// The parts of the form that the words in `range` could be, if the copy was cut at a seam. A form
// may have many seams, so only the longest parts from each are tried.
fn Form.parts_for(self, letter: Words, range: Span) -> List<Form> {
  claim every part in result {
    every piece in part.pieces { @pieces.has(piece) }
  }

  if @seams.is_empty() { return [] }

  var parts = List<Form>()
  ends = @seams_at(letter, range.end)
  for start in [0] + @seams_at(letter, range.start) {
    limit = @first_missing(start, letter, range)
    if start > 0 and limit == @pieces.size { parts.push(@part(start, limit)) }
    if ends[..ends.partition_point(end => end <= limit)].last() is some(end) and start < end {
      parts.push(@part(start, end))
    }
  }

  parts
}

// The seams at which a copy may have been cut before word `at`: any if it has underscores left
// there, and otherwise those whose own words it has on one side.
fn Form.seams_at(self, letter: Words, at: Size) -> List<Size> {
  is_unfilled = 0 < at < letter.size() and letter.gap_before(at).contains(mark)
  @seams.filter(seam => {
    is_unfilled
      or letter.keys[..at].ends_with(@pieces[seam - 1])
      or letter.keys[at..].starts_with(@pieces[seam])
  })
}

// The first piece from `start` on that the words in `range` don't have in its turn.
fn Form.first_missing(self, start: Size, letter: Words, range: Span) -> Size {
  var free = range.start
  for at in start..@pieces.size {
    size = @pieces[at].size
    found = first_place(@pieces[at], letter, free, range.end - size) else return at
    free = found + size
  }

  @pieces.size
}

fn Form.part(self, start: Size, end: Size) -> Form {
  Form {
    pieces: @pieces[start..end],
    starts_blank: start > 0 or @starts_blank,
    ends_blank: end < @pieces.size or @ends_blank,
    seams: [],
  }
}

// Whether the words in `range` have each of the form's pieces at its span, and so have other words
// only at the blanks.
pub spec fn Form.is_filled(self, letter: Words, range: Span, spans: [Span]) -> Bool {
  spans.size == @pieces.size
    and words.lie_within(spans, range)
    and (@starts_blank or spans[0].start == range.start)
    and (@ends_blank or spans[spans.size - 1].end == range.end)
    and every at, span in spans { letter.keys.slice(span.start, span.end) == @pieces[at] }
}

fn Form.place(self, letter: Words, range: Span) -> List<Span>? {
  claim if result is some(spans) { @is_filled(letter, range, spans) }

  // If there's a way to fill the form, one is found, and no way has any piece sooner.
  claim every other: List<Span> {
    if @is_filled(letter, range, other) {
      result is some(spans) and every at, span in spans { span.start <= other[at].start }
    }
  }

  var spans = List<Span>(), free = range.start
  for at, piece in @pieces {
    invariant spans.size == at and free == if at == 0 { range.start } else { spans[at - 1].end }
    invariant words.lie_within(spans, range)
    invariant every done, span in spans { letter.keys.slice(span.start, span.end) == @pieces[done] }
    invariant if at > 0 and not @starts_blank { spans[0].start == range.start }
    invariant every other: List<Span> {
      if @is_filled(letter, range, other) {
        every done, span in spans { span.start <= other[done].start }
      }
    }

    latest = range.end - piece.size
    low = if at == @pieces.size - 1 and not @ends_blank { max(free, latest) } else { free }
    high = if at == 0 and not @starts_blank { min(free, latest) } else { latest }
    start = try first_place(piece, letter, low, high)
    free = start + piece.size
    spans.push(Span { start, end: free })
  }

  spans
}

fn first_place(piece: [Text], letter: Words, low: Size, high: Int) -> Size? {
  claim if result is some(start) {
    low <= start <= high and letter.keys.slice(start, start + piece.size) == piece
  }

  claim every other in low..high + 1 {
    if letter.keys.slice(other, other + piece.size) == piece {
      result is some(start) and start <= other
    }
  }

  for start in low..high + 1 {
    if letter.keys.slice(start, start + piece.size) == piece { return start }
  }

  none
}
