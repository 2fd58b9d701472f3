// Finds the sections that are cited by a label alone, as in "3.2(a) and (b)". A label is always the
// part of a number that's in brackets.
part of sections

// A label such as (b). Its bytes take in the brackets.
data Label { words: Span, bytes: Span }

// A number that's been read up to an opening bracket. Keeping this, and not its text, saves reading
// a long number again for each label in a long list.
data Stem {
  spelling: Spelling?,                         // none if no listed number starts this way
  follows_name: Bool,                          // whether it starts as the 60.5 of "Part 60.5" does
  listed: Text? = none,                        // the most exact section so far
  label: Label? = none,                        // the label that completed that section's number
  reach: Reach = Reach { end: 0, unread: 0 },  // how far that number goes
}

spec fn Label.is_in(self, letter: Words, range: Span) -> Bool {
  range.start <= @words.start < range.end
    and @words.start < @words.end
    and is_bracketed(letter, @words.start, @bytes)
}

spec fn are_in(labels: [Label], letter: Words, range: Span) -> Bool {
  labels.size > 0 and every label in labels {
    label.is_in(letter, range) and labels[0].words.start <= label.words.start
  }
}

spec fn quotes(citation: Citation, labels: [Label]) -> Bool {
  labels.size > 0
    and citation.bytes.start == labels[0].bytes.start
    and any label in labels { citation.bytes.end == label.bytes.end }
}

spec fn Index.allows(self, stem: Stem) -> Bool { stem.listed is none or @has_number(stem.listed) }

// `list` has been taken through the whole sentence.
fn Index.find_shorthand(self, letter: Words, sentence: Span, list: ListProgress) -> List<Citation> {
  proved require sentence.start < sentence.end <= letter.keys.size

  claim every citation in result {
    @is_shorthand(letter, sentence, citation.listed, citation.bytes)
  }

  bytes = letter.bytes_of(sentence)
  if not letter.text[bytes.start..bytes.end].has('(') { return [] }

  var citations = List<Citation>(), at = sentence.start
  while at < sentence.end {
    last = @labels_from(letter, at, sentence.end).last() else {
      at += 1
      continue
    }

    further = @list_after(last, letter, sentence)
    if not further.is_empty() {
      citations.append(@cited_by(further, @stems_of(letter, at, last, list), letter))
    }

    at = (further.last()?.last() else last).words.end
  }

  citations
}

// The further labels that are joined on after `label`. Each item has one, or several in a row.
fn Index.list_after(self, label: Label, letter: Words, sentence: Span) -> List<List<Label>> {
  proved require label.is_in(letter, sentence)

  claim every labels in result {
    are_in(labels, letter, sentence) and is_joined(letter, sentence, labels[0].bytes.start)
  }

  var list = List<List<Label>>(), last = copy label
  loop {
    invariant last.is_in(letter, sentence)

    // A word such as "and" may come first.
    after = last.words.end
    start = if @label_at(letter, after, sentence.end) is none { after + 1 } else { after }
    labels = @labels_from(letter, start, sentence.end)
    next = labels.first() else return list
    if not is_joint(letter.text[last.bytes.end..next.bytes.start]) { return list }

    last = labels[labels.size - 1]
    list.push(labels)
  }
}

// Puts each item's labels in place of the last label before it.
fn Index.cited_by(
  self,
  list: [List<Label>],
  take first_stems: List<Stem>,
  letter: Words,
) -> List<Citation> {
  proved require every stem in first_stems { @allows(stem) }

  claim every citation in result {
    @has_number(citation.listed) and any labels in list { quotes(citation, labels) }
  }

  var citations = List<Citation>(), stems = first_stems
  for labels in list {
    invariant every stem in stems { @allows(stem) }

    for label in labels[..labels.size - 1] {
      stems = stems.map(stem => @with_label(stem, letter, label))
    }

    numbers = stems.map(stem => @with_label(stem, letter, labels[labels.size - 1]))
    if most_exact(numbers) is some(at) and citation_by(labels, numbers[at]) is some(citation) {
      citations.push(citation)
    }
  }

  citations
}

// The first that has a section, unless it gives way to a later one.
fn most_exact(numbers: [Stem]) -> Size? {
  var best = try numbers.find_where(number => number.listed is not none)
  for at in best + 1..numbers.size {
    if numbers[best].reach.gives_way(numbers[at].follows_name, () => numbers[at].reach) {
      best = at
    }
  }

  best
}

// Quotes the first label, and also the (1) of (b)(1) if the section's number goes that far.
fn citation_by(labels: [Label], number: Stem) -> Citation? {
  claim if result is some(citation) {
    number.listed == citation.listed and quotes(citation, labels)
  }

  first = labels[0]
  last = labels.first_where(label => label == number.label) else first
  Citation {
    listed: try number.listed,
    words: Span { start: first.words.start, end: last.words.end },
    bytes: Span { start: first.bytes.start, end: last.bytes.end },
    reach: number.reach,
  }
}

// Reads the number whose labels begin at word `first`, up to its `last` label. It may have several
// words, as "Appendix B(1)" does, so there's a stem for each word that it could start at.
fn Index.stems_of(self, letter: Words, first: Size, last: Label, list: ListProgress) -> List<Stem> {
  claim every stem in result { @allows(stem) }

  end = last.words.start
  follows_number = first > 0 and joiner(letter, first) is "(" | ".("
  earliest = if follows_number { max(first - 1 - @most_words, 0) } else { first }

  var stems = List<Stem>()
  for start in earliest..min(first + 1, end) {
    number = Span { start, end: last.words.end }
    if not follows_marker(letter, start) and is_amount(letter, number) { continue }

    spelling = @if_prefix(spell(letter, start, end) + joiner(letter, end).bytes)
    var stem = Stem { spelling, follows_name: start > 0 and follows_name(letter, start) }
    if @longest_at(letter, start, end, list) is some(found)
        and (stem.spelling is not none or reaches(letter, found.words, first)) {
      (stem.listed, stem.reach) = (found.listed, found.reach)
    }

    stems.push(stem)
  }

  stems
}

// Whether there's nothing between these words and word `at`, but for a suffix such as that of 3.2a.
fn reaches(letter: Words, number: Span, at: Size) -> Bool {
  next = number.end
  next >= at or (next + 1 == at and is_attached(letter, next) and letter.keys[next][0].is_letter())
}

fn Index.with_label(self, stem: Stem, letter: Words, label: Label) -> Stem {
  claim if @allows(stem) { @allows(result) }

  var spelling = stem.spelling else return stem
  var longer = copy stem
  for at in label.words.start..label.words.end {
    if at > label.words.start { spelling.extend(joiner(letter, at)) }
    spelling.extend(spelled(letter, at))
    if not @prefixes.has(spelling) { break }
    if @listed.get(spelling) is some(listed) {
      (longer.listed, longer.label, longer.reach) =
        (listed, label, Reach { end: at + 1, unread: 0 })
    }
  }

  spelling.push('(')
  Stem { ..longer, spelling: @if_prefix(spelling) }
}

fn Index.if_prefix(self, take spelling: Spelling) -> Spelling? {
  if @prefixes.has(spelling) { spelling } else { none }
}

fn is_joint(between: Str) -> Bool {
  joint = unicode.trim(between)
  rest = unicode.trim(joint.trim_prefix(","))
  rest.lower_ascii() is "and" | "or" | "to" | "through"
    or (joint != "" and rest.char_list().all(char => unicode.category(char) is :dash_punctuation))
}

// The labels in a row, such as (b)(1), from word `start` and before word `end`.
fn Index.labels_from(self, letter: Words, start: Size, end: Size) -> List<Label> {
  claim result.is_empty() or are_in(result, letter, Span { start, end })

  var labels = List<Label>(), at = start
  while @label_at(letter, at, end) is some(label) and (at == start or joiner(letter, at) == "(") {
    labels.push(label)
    at = label.words.end
  }

  labels
}

// A label has several words if they touch, as in (1a).
fn Index.label_at(self, letter: Words, start: Size, end: Size) -> Label? {
  claim if result is some(label) {
    label.words.start == start and label.is_in(letter, Span { start, end })
  }

  if start >= end { return none }

  gap_start = if start == 0 { 0 } else { letter.spans[start - 1].end }
  before = letter.text[gap_start..letter.spans[start].start]
  open = try before.bytes.find_last('(')
  if unicode.trim(before[open..]) != "(" { return none }

  for at in start..end {
    if not @is_label_word(letter.keys[at]) { return none }

    word_end = letter.spans[at].end
    after = letter.text[word_end..(letter.spans.get(at + 1)?.start else letter.text.size)]
    if after.is_empty() { continue }

    close = try after.bytes.find(')')
    if not unicode.trim(after[..close]).is_empty() { return none }
    return Label {
      words: Span { start, end: at + 1 },
      bytes: Span { start: gap_start + open, end: word_end + close + 1 },
    }
  }

  none
}

// True for b, bb, 12 and iv, and for any word that a listed number has in brackets. Any other, such
// as the "fees" of "(fees)", is a remark.
fn Index.is_label_word(self, key: Str) -> Bool {
  chars = key.char_list()
  chars.all(char => char == chars[0] and unicode.is_letter(char))
    or chars.all(unicode.is_digit)
    or chars.all(char => char is 'i' | 'v' | 'x')
    or @label_words.has(key)
}
