// Follows a word like "section" and the list after it, which is where a plain number counts.
part of sections

// These mean only "section", so a listed number is the same with one or without.
const section_words: List<Text> = ["§", "section", "sections", "sec", "secs"]

const division_words: List<Text> = [
  "subsection", "subsections", "part", "parts", "paragraph", "paragraphs", "article", "articles",
]

// The dash of "sections 3 -4" is a word, since it looks like a minus.
const list_words: List<Text> = ["and", "or", "to", "through", "&", "-", "\u{2013}"]

// Whether the word before this one is "section" or the like, and in the same clause.
fn follows_marker(letter: Words, at: Size) -> Bool {
  claim if at < letter.keys.size { result == has_marker(letter, at) }

  if at == 0 { return false }

  before = letter.keys[at - 1]
  if not section_words.has(before) and not division_words.has(before) { return false }

  before is "sec" | "secs" or continues_clause(letter, at)
}

// Whether this word is in the same clause as the one before it.
fn continues_clause(letter: Words, at: Size) -> Bool {
  not letter.gap_before(at).bytes.any(byte => byte is '.' | ',' | ';' | '!' | '?')
}

// Where a word stands in a list such as "sections 3 (well testing), 9a and 4".
type ListState = outside | among_items | in_brackets

fn ListState.on_reaching(self, letter: Words, at: Size) -> ListState {
  if self is :outside { return :outside }

  gap = letter.gap_before(at)
  if gap.ends_with("(") or gap is "[" | ".[" | ",[" {
    // The list goes on inside the brackets of "section 3 (and 4)".
    goes_on =
      list_words.has(letter.keys[at]) and at + 1 < letter.size() and is_label(letter, at + 1)
    return if goes_on { :among_items } else { :in_brackets }
  }

  if gap.has(')') or gap.has(']') { :among_items } else { self }
}

// For each bracket that's open, whether a list was going on where it opened.
data Brackets { round: List<Bool> = [], square: List<Bool> = [] }

// Reads the brackets before word `at`, and returns true if one closes a remark in a list.
fn Brackets.resume_list(edit self, list: ListState, letter: Words, at: Size) -> Bool {
  if list is :outside and @round.is_empty() and @square.is_empty() { return false }

  var resumes = false
  for byte in letter.gap_before(at).bytes {
    edit open = if byte is '(' | ')' { @round } else { @square }
    match byte {
      '(' | '[' => open.push(resumes or list is not :outside)
      ')' | ']' => if open.pop() == true { resumes = true }
      else => {}
    }
  }

  resumes
}

fn continues_list(letter: Words, at: Size) -> Bool {
  is_label(letter, at) or list_words.has(letter.keys[at]) or is_hyphenated_letter(letter, at)
}

// True for the b of 2-b, but not for the a of "section 3 - a 4 year delay".
fn is_hyphenated_letter(letter: Words, at: Size) -> Bool {
  letter.keys[at].bytes is ['a'..='z']
    and joiner(letter, at) == "-"
    and not has_space(letter.gap_before(at))
}

// Whether this word is the rest of the item before it, as in 9a and II.4.
fn is_attached(letter: Words, at: Size) -> Bool {
  letter.gap_before(at) is "" | "." and not list_words.has(letter.keys[at - 1])
}

// Whether this word could number a section, as 9, B and XII could.
fn is_label(letter: Words, at: Size) -> Bool {
  key = letter.keys[at]
  key.get(0) is some('0'..='9')
    or key.bytes.all(byte => byte is 'i' | 'v' | 'x')
    or letter.written(at).bytes is ['A'..='Z']
}
