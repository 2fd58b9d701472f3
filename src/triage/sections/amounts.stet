// Tells an amount, such as $3.2, from a section's number.
part of sections

const currencies: List<Text> = ["$", "€", "£"]
const amount_words: List<Text> = ["%", "percent", "thousand", "million", "billion", "trillion"]

// True for the numbers in $3.2, 3.2% and PM2.5.
fn is_amount(letter: Words, number: Span) -> Bool {
  claim result == has_unit(letter, number.start, number.end)

  if letter.keys.get(number.end) is some(after)
      and amount_words.has(after)
      and joins_unit(letter.gap_before(number.end)) {
    return true
  }

  if number.start == 0 or not joins_unit(letter.gap_before(number.start)) { return false }

  before = letter.keys[number.start - 1]
  currencies.has(before) or (before[0].is_letter() and letter.gap_before(number.start).is_empty())
}

// True for the gaps in "$ 3.2" and "3.2-million", but not in "3.2 (percent removal)".
fn joins_unit(gap: Str) -> Bool {
  gap == "-" or (unicode.trim(gap).is_empty() and gap.bytes.count(byte => byte == '\n') < 2)
}
