// Finds the blanks in a template, and the sentences of a copy that fill them in.
import ./sentences { Sentence }
import ./words { Span, Words }

const mark = "___"

// A template's sentence that has blanks. There's one between each piece and the next.
pub data Form { pieces: List<Piece>, starts_blank: Bool, ends_blank: Bool } where pieces.size > 0

type Piece = List<Text> where it.size > 0

// Whether every word of the form is one of `keys`.
pub spec fn Form.is_from(self, keys: [Text]) -> Bool {
  every piece in @pieces {
    every key in piece { keys.has(key) }
  }
}

pub fn forms_in(template: Words) -> List<Form> {
  claim every form in result { form.is_from(template.keys) }

  sentences.split(template)
    .map(sentence => form_of(template, sentence))
    .filter(form => form.pieces.size > 1 or form.starts_blank or form.ends_blank)
}

fn form_of(template: Words, sentence: Sentence) -> Form {
  claim result.is_from(template.keys)

  var pieces = List<Piece>(), start = sentence.words.start
  for end in start + 1..=sentence.words.end {
    if end == sentence.words.end or template.gap_before(end).contains(mark) {
      pieces.push(template.keys[start..end])
      start = end
    }
  }

  Form {
    pieces,
    starts_blank: sentence.gap_before(template).contains(mark),
    ends_blank: sentence.gap_after(template).contains(mark),
  }
}

// If the words in `range` fill one of the forms, returns where its pieces are among them. Of
// several, it takes the one with the most words, and then the first.
pub fn find_pieces(forms: [Form], letter: Words, range: Span) -> List<Span>? {
  claim (result is none) == forms.all(form => form.place(letter, range) is none)
  claim if result is some(spans) {
    any form in forms {
      form.place(letter, range) == spans and form.is_filled(letter, range, spans)
    }
  }

  forms.filter_map(form => form.place(letter, range)).min_by(spans => -spans.sum(Span.size))
}

// Whether the words in `range` have each of the form's pieces at its span, and so have other words
// only at the blanks.
pub spec fn Form.is_filled(self, letter: Words, range: Span, spans: [Span]) -> Bool {
  spans.size == @pieces.size
    and words.lie_within(spans, range)
    and (@starts_blank or spans[0].start == range.start)
    and (@ends_blank or spans[spans.size - 1].end == range.end)
    and every at, span in spans { letter.keys.slice(span.start, span.end) == @pieces[at] }
}

fn Form.place(self, letter: Words, range: Span) -> List<Span>? {
  claim if result is some(spans) { @is_filled(letter, range, spans) }

  // If there's a way to fill the form, one is found, and no way has any piece sooner.
  claim every other: List<Span> {
    if @is_filled(letter, range, other) {
      result is some(spans) and every at, span in spans { span.start <= other[at].start }
    }
  }

  var spans = List<Span>(), free = range.start
  for at, piece in @pieces {
    invariant spans.size == at and free == if at == 0 { range.start } else { spans[at - 1].end }
    invariant words.lie_within(spans, range)
    invariant every done, span in spans { letter.keys.slice(span.start, span.end) == @pieces[done] }
    invariant if at > 0 and not @starts_blank { spans[0].start == range.start }
    invariant every other: List<Span> {
      if @is_filled(letter, range, other) {
        every done, span in spans { span.start <= other[done].start }
      }
    }

    latest = range.end - piece.size
    low = if at == @pieces.size - 1 and not @ends_blank { max(free, latest) } else { free }
    high = if at == 0 and not @starts_blank { min(free, latest) } else { latest }
    start = try first_place(piece, letter, low, high)
    free = start + piece.size
    spans.push(Span { start, end: free })
  }

  spans
}

fn first_place(piece: [Text], letter: Words, low: Size, high: Int) -> Size? {
  claim if result is some(start) {
    low <= start <= high and letter.keys.slice(start, start + piece.size) == piece
  }

  claim every other in low..high + 1 {
    if letter.keys.slice(other, other + piece.size) == piece {
      result is some(start) and start <= other
    }
  }

  for start in low..high + 1 {
    if letter.keys.slice(start, start + piece.size) == piece { return start }
  }

  none
}
