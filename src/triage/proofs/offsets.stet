// Shows that a part of the plain text is what the same part of the source stands for.
part of markup

spec fn Stretch.is_of(self, source: [u8]) -> Bool {
  every at in @in_plain.start..@in_plain.end + 1 {
    lines_up(source, @source_start + at - @in_plain.start, at)
  }
}

spec fn Piece.is_at(self, rest: [u8]) -> Bool { @is_step(markup_or_invisible_at(rest)) }

spec fn Piece.is_step(self, found: Step?) -> Bool {
  found is some(step) and step.size == @size and step.meaning == @meaning.bytes
}

proof fn markup_has_an_opener(source: [u8]) {
  about markup_at(source)

  claim if markup_at(source) is some(step) {
    1 <= step.size <= source.size and step.meaning.size > 0 and source[0] is '&' | '<'
  }
}

proof fn one_step_on(source: [u8], at: Int, plain_at: Int) {
  require lines_up(source, at, plain_at), at < source.size
  decreases at

  claim lines_up(
    source,
    at + first_step(source[at..]).size,
    plain_at + first_step(source[at..]).meaning.size,
  )

  if at > 0 {
    step = first_step(source)
    one_step_on(source[step.size..], at - step.size, plain_at - step.meaning.size)
  }
}

proof fn over_plain_text(source: [u8], start: Int, end: Int, plain_start: Int) {
  require lines_up(source, start, plain_start), has_no_markup_or_invisible(source, start, end)
  decreases end - start

  claim meaning_of(source[start..]) == source[start..end] + meaning_of(source[end..])
  claim every at in plain_start..plain_start + end - start + 1 {
    lines_up(source, start + at - plain_start, at)
  }

  if start < end {
    one_step_on(source, start, plain_start)
    over_plain_text(source, start + 1, end, plain_start + 1)
  }
}

proof fn step_ignores_the_rest(source: [u8], end: Int) {
  require source.size > 0, first_step(source).size <= end <= source.size

  claim first_step(source[..end]) == first_step(source)
}

pub proof fn beginnings_agree(source: [u8], at: Int, plain_at: Int) {
  require lines_up(source, at, plain_at)
  decreases at

  claim meaning_of(source).slice(0, plain_at) == meaning_of(source[..at])

  if at > 0 {
    step = first_step(source)
    beginnings_agree(source[step.size..], at - step.size, plain_at - step.meaning.size)
    step_ignores_the_rest(source, at)
  }
}

pub proof fn order_is_kept(source: [u8], start: Int, end: Int, plain_start: Int, plain_end: Int) {
  about lines_up(source, start, plain_start), lines_up(source, end, plain_end)

  claim if lines_up(source, start, plain_start)
      and lines_up(source, end, plain_end)
      and plain_start < plain_end {
    start < end
  }
}

pub proof fn parts_agree(source: [u8], start: Int, end: Int, plain_start: Int, plain_end: Int) {
  require lines_up(source, start, plain_start), lines_up(source, end, plain_end)
  require start <= end
  decreases start

  claim meaning_of(source).slice(plain_start, plain_end) == meaning_of(source[start..end])

  if start > 0 {
    step = first_step(source)
    parts_agree(
      source[step.size..],
      start - step.size,
      end - step.size,
      plain_start - step.meaning.size,
      plain_end - step.meaning.size,
    )
  } else {
    beginnings_agree(source, end, plain_end)
  }
}
