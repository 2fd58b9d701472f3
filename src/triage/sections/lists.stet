// Follows a word like "section" and the list after it, which is where a plain number counts.
part of sections

// These mean only "section", so a listed number is the same with one or without.
const section_words: List<Text> = ["§", "section", "sections", "sec", "secs"]

const division_words: List<Text> = [
  "subsection", "subsections", "part", "parts", "paragraph", "paragraphs", "article", "articles",
]

// The dash of "sections 3 -4" is a word, since it looks like a minus.
const list_words: List<Text> = ["and", "or", "to", "through", "&", "-", "\u{2013}"]

// Whether the word before this one is "section" or the like, and in the same clause.
fn follows_marker(letter: Words, at: Size) -> Bool {
  claim if at < letter.keys.size { result == has_marker(letter, at) }

  if at == 0 { return false }

  before = letter.keys[at - 1]
  if not section_words.has(before) and not division_words.has(before) { return false }

  before is "sec" | "secs" or continues_clause(letter, at)
}

// Whether this word is in the same clause as the one before it.
fn continues_clause(letter: Words, at: Size) -> Bool {
  not letter.gap_before(at).bytes.any(byte => byte is '.' | ',' | ';' | '!' | '?')
}

// How far a sentence's lists have been read. For each word in turn, call `reach`, and then either
// `pass_word` or `pass_citation`.
data ListProgress {
  state: ListState = :outside,

  // For each bracket that's open, whether a list was going on where it opened.
  round: List<Bool> = [],
  square: List<Bool> = [],

  items: Set<Size> = Set(),  // the words so far that stand where a list's item would
}

// Where a word stands in a list such as "sections 3 (well testing), 9a and 4".
type ListState = outside | among_items | in_remark

fn ListProgress.reach(edit self, letter: Words, at: Size) {
  @state = @read_brackets(letter, at)
  if follows_marker(letter, at) { @state = :among_items }
  if @is_at_item(letter, at) { _ = @items.add(at) }
}

// A word that cites nothing ends the list, unless it could be part of one.
fn ListProgress.pass_word(edit self, letter: Words, at: Size) {
  if @is_at_item(letter, at) and not continues_list(letter, at) { @state = :outside }
}

// The list stays as it was, but the number may open a bracket of its own, as 3.2(a) does.
fn ListProgress.pass_citation(edit self, letter: Words, number: Span) {
  for at in number.start + 1..number.end { _ = @read_brackets(letter, at) }
}

// A plain number, such as 4 or IV, has too many other uses to count anywhere else.
fn ListProgress.accepts_plain(self, letter: Words, at: Size) -> Bool {
  follows_marker(letter, at) or @items.has(at)
}

fn ListProgress.is_at_item(self, letter: Words, at: Size) -> Bool {
  @state is :among_items and not is_attached(letter, at)
}

// Opens and closes the brackets before word `at`, and returns the state that they lead to.
fn ListProgress.read_brackets(edit self, letter: Words, at: Size) -> ListState {
  if @state is :outside and @round.is_empty() and @square.is_empty() { return :outside }

  var state = @state
  gap = letter.gap_before(at)
  for byte in gap.bytes {
    edit open = if byte is '(' | ')' { @round } else { @square }
    match byte {
      '(' | '[' => open.push(state is not :outside)
      ')' | ']' => if open.pop() == true or state is not :outside { state = :among_items }
      else => {}
    }
  }

  if state is :outside or not opens_remark(gap) { return state }
  if adds_item(letter, at) { :among_items } else { :in_remark }
}

// True for the gaps in "3 (5 farms)" and "3[5]". After any other, a number is still an item.
fn opens_remark(gap: Str) -> Bool { gap.ends_with("(") or gap is "[" | ".[" | ",[" }

// True for the "and" of "section 3 (and 4)", where the list goes on inside the brackets.
fn adds_item(letter: Words, at: Size) -> Bool {
  list_words.has(letter.keys[at]) and at + 1 < letter.size() and could_be_number(letter, at + 1)
}

fn continues_list(letter: Words, at: Size) -> Bool {
  could_be_number(letter, at) or list_words.has(letter.keys[at]) or is_hyphenated_letter(letter, at)
}

// True for the b of 2-b, but not for the a of "section 3 - a 4 year delay".
fn is_hyphenated_letter(letter: Words, at: Size) -> Bool {
  letter.keys[at].bytes is ['a'..='z']
    and joiner(letter, at) == "-"
    and not has_space(letter.gap_before(at))
}

// Whether this word is the rest of the item before it, as in 9a and II.4.
fn is_attached(letter: Words, at: Size) -> Bool {
  letter.gap_before(at) is "" | "." and not list_words.has(letter.keys[at - 1])
}

// Whether this word could number a section, as 9, B and XII could.
fn could_be_number(letter: Words, at: Size) -> Bool {
  key = letter.keys[at]
  key.get(0) is some('0'..='9')
    or key.bytes.all(byte => byte is 'i' | 'v' | 'x')
    or letter.written(at).bytes is ['A'..='Z']
}
