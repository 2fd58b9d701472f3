// Finds the citations in a text, for the tests of sections.stet and its parts.
import ../sections { Index }
import ../words { Span }

const numbers: List<Text> = [
  "3", "4", "41", "IV", "3.2", "3.21", "3.2(a)", "§ 2.5", "52.212-4", "Appendix B", "Part 4",
  "Art. 5",
]

pub fn index_of(list: [Text]) -> Index {
  var index = Index.new()
  for listed in list { expect index.add(listed, words.split(listed)) }
  index
}

// Returns each citation as LISTED=QUOTE.
pub fn cited(text: Str, among: [Text] = numbers) -> Text {
  letter = words.split(text)
  index_of(among)
    .find(letter, Span { start: 0, end: letter.size() })
    .map(citation => "{citation.listed}={text[citation.bytes.start..citation.bytes.end]}")
    .join(" | ")
}

pub fn sections_in(text: Str, among: [Text]) -> List<Text> {
  cited(text, among).split_text(" | ").map(citation => Text(citation.cut('=').0))
}

pub table LabelText | text: Str {
  a                 | "a"
  b                 | "B"
  digits            | "12"
  roman             | "iv"
  doubled           | "aa"
  inserted          | "1a"
}
