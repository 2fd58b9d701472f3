import ./helpers { report_on }
import ./samples { limit_letter, opposition, wells, wells_setup }

// Each entry's comment, its priority and what it quotes.
fn entries_in(texts: [Text]) -> List<(Size, Priority, List<Size>)> {
  report_on(texts, wells_setup)
    .digest().entries
    .map(entry => (entry.comment, entry.priority, entry.quoted))
}

test "an entry is judged by what it quotes" {
  digest = report_on(
    [
      "{opposition} We measured 14 mg/L at our school.",
      "I oppose this rule. Fix 3.2. Our data show harm under section 4.",
      "{opposition} Bo Diaz",
      "Please clarify what 3.2(a) means.",
    ],
    wells_setup,
  ).digest()
  expect digest.nothing_new.is_empty()
  expect digest.entries == [
    Entry { comment: 0, priority: :high, topics: ["4"], quoted: [0, 1, 2] },
    Entry { comment: 3, priority: :medium, topics: ["3.2(a)"], quoted: [0] },
    Entry { comment: 1, priority: :medium, topics: ["3.2"], quoted: [1] },
    Entry { comment: 2, priority: :low, topics: [], quoted: [2] },
  ]
}

test "a comment is only folded if its repeats have more words than it adds" {
  endings = ["The north well had lead in it.", "Ours was clean.", "Ours too."]
  expect entries_in(endings.map(ending => "We measured it. {ending}"))
    == [(0, :high, [0, 1]), (1, :high, [0, 1]), (2, :low, [1])]
}

test "a repeat counts for all that it quotes, and another passage for just what it adds" {
  signed = wells("nurse", "Ames")
  more = "We have all been told to boil our water."
  expect entries_in(["{signed} We measured.", "{signed} {more}"])[1] == (1, :low, [1])
  expect entries_in(["We measured it. Drop section 4.", "{signed} We measured it."])[1]
    == (1, :medium, [0])
}

test "markup adds no words to a repeat" {
  expect entries_in([
    "We measured it. It was very high.",
    "We&nbsp;measured<br>it. Ours was clean.",
  ]) == [(0, :high, [0, 1]), (1, :high, [0, 1])]
}

test "a repeat's words are counted once its markup and invisible characters are read" {
  (name, priority, quoted) =
    each<(Text, Priority, List<Size>)>(("Bo Diaz", :low, [1]), ("Bo Diaz Jr", :high, [0, 1]))
  report =
    report_on(["We measured lead. Ann Lee of Ames", "We&nbsp;meas\u{ad}ured\u{200b}lead. {name}"])
  expect report.assessments[1].passages[1].quote.text == name

  digest = report.digest()
  expect digest.shared == [SharedPassage { comment: 0, passage: 0, comments: [0, 1] }]
  expect digest.entries[1] == Entry { comment: 1, priority, topics: [], quoted }
}

test "a comment of nothing but repeats has no entry" {
  insert = "Our data show rural wells failing."
  signed = wells("nurse", "Ames")
  texts: List<Text> = ["{limit_letter} {insert}", "{signed} {insert}", signed]
  expect entries_in(texts) == [(1, :high, [0, 1])]
  expect report_on(texts, wells_setup).digest().nothing_new == [0, 2]
}

test "a comment with no passages keeps its entry, and a form letter has none" {
  texts: List<Text> = ["No. No. Never.", "", limit_letter, ""]
  expect entries_in(texts) == [(0, :low, [0, 1, 2]), (1, :low, []), (3, :low, [])]
  expect report_on(texts, wells_setup).digest().nothing_new.is_empty()
}

test "entries that tie are in the order given" {
  expect entries_in(["Ann Lee", "{opposition} Bo Diaz", "{opposition} Cy Young Jr"])
    == [(2, :high, [0, 1, 2]), (0, :low, [0]), (1, :low, [2])]
}

test "a thousand signers of an unlisted campaign don't bury an objection" {
  signers = List.filled_by(1_000, at => "{opposition} Signer {at + 1}")
  report = report_on(signers + ["We measured lead."], wells_setup)
  expect report.reading_order[1_000] == 1_000

  digest = report.digest()
  expect digest.entries.map(entry => (entry.comment, entry.priority))
    == [(0, Priority.high), (1_000, :high)]
      + List.filled_by(999, at => (Size(at + 1), Priority.low))
  expect digest.entries.sum(entry => entry.quoted.size) == 1_003
  expect digest.shared.map(each => each.comments.size) == [1_000, 1_000]
}
