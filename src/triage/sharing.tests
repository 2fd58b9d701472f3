import ./helpers { report_on }
import ./samples { limit_letter, wells, wells_claim, wells_setup }

fn shared_in(texts: [Text]) -> List<SharedPassage> { report_on(texts, wells_setup).digest().shared }

fn are_shared(first: Text, second: Text) -> Bool { not shared_in([first, second]).is_empty() }

test are_shared {
  "I oppose this rule.", "I  OPPOSE,\nthis rule!" => true
  "Le café ferme.", "le CAFE\u{301} ferme"      => true
  "I oppose this rule.", "This rule I oppose."  => false
  "We are not able.", "We are notable."         => false
  "Set it at 5.", "Set it at -5."               => false
  "صلى الله عليه وسلم", "\u{fdfa}"              => false
  "I oppose 3.2(a).", "I oppose 3.2 a."         => false
  "I oppose 3.2(a).", "I do not oppose 3.2(a)." => false
  "Fix 3.2(a), 3.2 a", "Fix 3.2 a, 3.2(a)"      => true
  "3.2(a) 3.2(a) 3.2 a", "3.2(a) 3.2 a 3.2 a"   => true
  "I don't<br>agree.", "I don&rsquo;t agree."   => true
  "Fix &sect; 4.", "Fix § 4."                   => true
  "Fix &amp;sect; 9.", "Fix &sect; 9."          => false
  "Q&amp;A", "Q&amp;amp;A"                      => false
  "", ""                                        => false
}

test "the same words aren't shared if they earn different priorities" {
  more = "We ask for more time to read the rule and to talk it over with the board of our town."
  report = report_on([wells("nurse", "Ames"), "{wells_claim("nurse", "Ames")} {more}"], wells_setup)
  expect report.assessments.map(each => each.priority) == [:medium, :high]
  expect report.digest().shared.is_empty()
}

test "a passage is shared across kinds and templates, and numbered in reading order" {
  insert = "Our data show rural wells failing."
  signed = wells("nurse", "Ames")
  report = report_on(["{limit_letter} {insert}", "{signed} {insert}", signed, insert], wells_setup)
  expect report.reading_order == [1, 0, 3, 2]
  expect report.digest().shared == [
    SharedPassage { comment: 1, passage: 0, comments: [1, 2] },
    SharedPassage { comment: 1, passage: 1, comments: [1, 0, 3] },
  ]
}

test "passages are numbered by where they're first shown, and not first repeated" {
  digest = report_on(["One. Mine. Two.", "Two. One."], wells_setup).digest()
  expect digest.shared.map(each => each.passage) == [0, 2]
  expect digest.numbers == [[0, none, 1], [1, 0]]
}

test "a comment that repeats itself counts once" {
  expect shared_in(["No. No. Never."]).is_empty()

  digest = report_on(["Never. No. No.", "No. No."], wells_setup).digest()
  expect digest.shared == [SharedPassage { comment: 0, passage: 1, comments: [0, 1] }]
  expect digest.numbers == [[none, 0, 0], [0, 0]]
}

test "a passage's words take in a phrase that runs on from its sentence" {
  expect shared_in(["Look at the data. Show us.", "Look at the data. Then act."]).is_empty()
}
