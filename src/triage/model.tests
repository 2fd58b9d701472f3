// Compares the library with a slow model on letters that are made by editing the templates. The
// model works on the lists of words that a letter was built from, and calls none of the library.
import ./helpers { assess }
import ./triage { Comment, Kind, Priority }

type Sentence = List<Text>
type Letter = List<Sentence>

const blank = "___"

// A sentence may fit several of these, and in more than one way.
const with_blanks: List<Text> = [
  "the ___ studies show ___ rule",
  "___ show the ___",
  "___ rule ___ data",
  "the ___ show ___ the rule ___",
]

const template_texts: List<Text> = [
  "we oppose the rule as written. studies show the rule costs too much. drop 3.2 at once. "
    + "{with_blanks.join(". ")}. thanks",
  "we support the rule as written. the rule costs too little. keep 5.1 instead of the old one. "
    + "{with_blanks[1]}",
]

// The last three can be made by cutting a word, and one template has the last.
pub const signals: List<Text> = [
  "studies show", "data", "instead", "show rule", "rule too", "written the",
]

const section_numbers: List<Text> = ["3.2", "5.1", "9.4"]

table Word       | text: Str {
  the            | "the"
  rule           | "rule"
  cafe           | "café"
  studies        | "studies"
  show           | "show"
  evidence       | "data"
  instead        | "instead"
  first_section  | "3.2"
  second_section | "5.1"
}

type Edit =
  | insert_word(u8, u8, Word)
  | remove_word(u8, u8)
  | insert_sentence(u8, Word, List<Word>)
  | remove_sentence(u8)
  | borrow_sentence(u8, Bool, u8)
  | fill_blanks(u8, u8, [List<Word>; 3])

pub table Layout | space: Str | stop: Str {
  plain          | " "        | ". "
  wrapped        | "\r\n"     | "!”\n"
  spread         | ",\u{a0}"  | "\n\n"
  exported       | "&nbsp;"   | "&rdquo;<br/><br />"
  broken         | "<br>"     | ".<BR>&ldquo;"
}

data Draft { is_second: Bool, edits: List<Edit>, layout: Layout, is_upper: Bool }

fn marked_template(is_second: Bool) -> Letter {
  template_texts[Int(is_second)].split_text(". ").map(sentence => words_of(sentence))
}

fn template(is_second: Bool) -> Letter {
  marked_template(is_second).map(sentence => sentence.filter(word => word != blank))
}

pub fn words_of(text: Str) -> Sentence { text.words().map(word => Text(word)) }

fn Draft.letter(self) -> Letter {
  var letter = template(@is_second)
  for step in @edits {
    match step {
      :insert_word(sentence, at, word) => {
        edit line = letter[Int(sentence) % letter.size]
        line.insert(Int(at) % (line.size + 1), word.text)
      }
      :remove_word(sentence, at) => {
        edit line = letter[Int(sentence) % letter.size]
        if line.size > 1 { _ = line.remove(Int(at) % line.size) }
      }
      :insert_sentence(at, first, rest) => {
        letter.insert(Int(at) % (letter.size + 1), ([first] + rest).map(word => Text(word.text)))
      }
      :remove_sentence(at) => if letter.size > 1 { _ = letter.remove(Int(at) % letter.size) }
      :borrow_sentence(at, is_second, which) => {
        source = template(is_second)
        letter.insert(Int(at) % (letter.size + 1), source[Int(which) % source.size])
      }
      :fill_blanks(at, which, fillings) => {
        var text = ""
        for done, piece in with_blanks[Int(which) % with_blanks.size].split_text(blank).list() {
          if done > 0 {
            text.add(fillings[done - 1].map(word => word.text).join(" "))
          }

          text.add(piece)
        }

        letter.insert(Int(at) % (letter.size + 1), words_of(text))
      }
    }
  }

  letter
}

fn Draft.text(self) -> Text {
  @letter()
    .map(sentence => sentence.map(word => if @is_upper { word.upper_ascii() } else { word }))
    .map(sentence => sentence.join(@layout.space))
    .join(@layout.stop)
}

fn flat(letter: [Sentence]) -> List<Text> { letter.flat_map(sentence => sentence) }

fn places_of(part: [Text], whole: [Text]) -> List<Int> {
  List.filled_by(whole.size, at => at).filter(at => whole.slice(at, at + part.size) == part)
}

// For each word, whether it's in five in a row that the source has too.
fn copied_from(source: Letter, letter: Letter) -> List<Bool> {
  all = flat(letter)
  List.filled_by(all.size, at => [0, 1, 2, 3, 4].any(back => {
    all.slice(at - back, at - back + 5) is some(run) and places_of(run, flat(source)).size > 0
  }))
}

// Returns the kind, and the template's sentences.
fn model_origin(letter: Letter) -> (Kind, Letter) {
  var best = Letter(), most = 0
  for source in [template(false), template(true)].sorted_by(each => flat(each).size) {
    if flat(source) == flat(letter) { return (:form_letter, source) }
    copied = copied_from(source, letter).count(flag => flag)
    taken = min(copied, copied_from(letter, source).count(flag => flag))
    is_half = 2 * copied >= flat(letter).size or 2 * taken >= flat(source).size
    if is_half and taken > most { (best, most) = (source, taken) }
  }

  (if most > 0 { :personalized } else { :original }, best)
}

fn is_unchanged(sentence: Sentence, source: Letter) -> Bool {
  for start in 0..source.size {
    for end in start..=source.size {
      if flat(source[start..end]) == sentence { return true }
    }
  }

  false
}

// Which of the sentence's words are at the blanks of `marked`, if it fills them.
fn at_blanks(sentence: [Text], marked: [Text]) -> List<Bool>? {
  first = marked.first() else return if sentence.is_empty() { [] } else { none }
  if first != blank {
    if sentence.first() != first { return none }
    return [false] + (try at_blanks(sentence[1..], marked[1..]))
  }

  for size in 0..=sentence.size {
    rest = at_blanks(sentence[size..], marked[1..]) else continue
    return List.filled(size, true) + rest
  }

  none
}

fn filled_in(sentence: Sentence, source: Letter) -> List<Bool>? {
  is_second = try [false, true].first_where(each => template(each) == source)
  marked_template(is_second)
    .filter(marked => marked.has(blank))
    .sorted_by(marked => -marked.count(word => word != blank))
    .filter_map(marked => at_blanks(sentence, marked))
    .first()
}

data Expected { kind: Kind, priority: Priority, topics: List<Text>, sentences: Letter }

fn model(letter: Letter) -> Expected {
  (kind, source) = model_origin(letter)
  var result = Expected { kind, priority: :count_only, topics: [], sentences: [] }
  if kind is :form_letter { return result }

  is_copied = copied_from(source, letter)
  var has_signal = false, has_own_signal = false
  for index, sentence in letter {
    if is_unchanged(sentence, source) { continue }
    result.sentences.push(sentence)
    for word in sentence {
      if section_numbers.has(word) { result.topics.push_unique(word) }
    }

    start = flat(letter[..index]).size
    end = start + sentence.size
    filled = filled_in(sentence, source)
    is_own = filled else is_copied[start..end].map(flag => not flag)
    is_written = filled is none and 2 * is_own.count(flag => flag) >= sentence.size
    for phrase in signals.map(signal => words_of(signal)) {
      for place in places_of(phrase, flat(letter)) {
        for at in max(place, start)..min(place + phrase.size, end) {
          has_signal = true
          if is_written or is_own[at - start] or places_of(phrase, flat(source)).is_empty() {
            has_own_signal = true
          }
        }
      }
    }
  }

  has_finding = has_signal or result.topics.size > 0
  result.priority = if has_own_signal { :high } else if has_finding { :medium } else { :low }
  result
}

fn review() -> triage.Review {
  triage.Review.new(triage.Setup {
    templates: template_texts.map(text => triage.Template { name: text, text }),
    sections: section_numbers,
    evidence: signals[..2],
    alternatives: signals[2..],
  })
}

test "an assessment agrees with the model" (draft: Draft) {
  text = draft.text()
  actual = review().assess(Comment { id: "c", text })
  expected = model(draft.letter())
  expect (actual.kind, actual.priority) == (expected.kind, expected.priority)
  expect actual.topics == expected.topics
  expect actual.passages.size == expected.sentences.size
  for at, passage in actual.passages {
    expect passage.quote.text == text[passage.quote.start..passage.quote.end]
    expect passage.quote.text.lower_ascii()
      .contains(expected.sentences[at].join(draft.layout.space))
  }
}

// This one looks only at the harm, and not at how the library decides.
test "an objection reaches a reader wherever it's put" (draft: Draft, place: u8, copies: u8) {
  var all = flat(draft.letter())
  all.insert(Int(place) % (all.size + 1), "my data says otherwise")
  text = "{"{template_texts[0]}. ".repeat(Int(copies) % 8)}{all.join(draft.layout.space)}"

  report =
    review().report([Comment { id: "a", text: template_texts[0] }, Comment { id: "b", text }])
  expect report.reading_order == [1]
  expect report.assessments[1].priority == :high
  expect report.assessments[1].passages.any(passage => {
    passage.quote.text.contains("my data says otherwise")
  })
}

test "a citation reaches a reader wherever it's put" (draft: Draft, place: u8) {
  var all = flat(draft.letter())
  all.insert(Int(place) % (all.size + 1), "fix 9.4(c) first")

  report = review().report([Comment { id: "a", text: all.join(draft.layout.space) }])
  expect report.assessments[0].priority is :high | :medium
  expect report.topics[2] == triage.Topic { section: "9.4", comments: [0] }
  expect report.assessments[0].passages.any(passage => passage.quote.text.contains("9.4(c) first"))
}

test "a phrase that's made by any cut is the sender's, unless the copied template has it too" {
  all = List.filled_by(16, at => "w{"x".repeat(at)}")

  // Every word that's left is still in a copied run.
  start = each(1..11)
  end = each(start + 1..12)
  made = "{all[start - 1]} {all[end]}"
  cut = (all[..start] + all[end..]).join(" ")

  opening = "we oppose the rule as written. ".repeat(4)
  is_in_template = each(false, true)
  text = "{opening}{all.join(" ")}. {if is_in_template { made } else { "" }}"
  setup = triage.Setup {
    templates: [triage.Template { name: "t", text }, triage.Template { name: "u", text: made }],
    alternatives: [made],
  }

  result = assess("{opening}{cut}.", setup)
  expect result.passages.flat_map(passage => passage.findings).map(found => found.is_added)
    == [not is_in_template]
  expect result.priority == if is_in_template { :medium } else { :high }
}
