// Compares the digest with a slow model, which follows the owner's words and compares every pair of
// passages. It starts from the report, and calls none of the library.
import ./helpers { report_on }
import ./samples { limit_letter, wells_claim, wells_opening, wells_setup }
import ./triage { Digest, Entry, Passage, Priority, Report, SharedPassage }

// Some of these have the same words, and some earn more in an original than in a copy.
const sentences: List<Text> = [
  "No.",
  "NO!",
  "Ann Lee.",
  "I oppose this rule.",
  "I oppose 3.2(a).",
  "I oppose 3.2 a.",
  "Fix section 4.",
  "We measured it.",
  "we, measured it?",
  "Look at our data.",
  "Show us more of it in 3.2.",
  wells_claim("nurse", "Ames"),
  wells_claim("nurse and", "Ames"),
]

table Opening | text: Str {
  nothing     | ""
  wells       | wells_opening
  limit       | limit_letter
}

type Picks = List<u8> where it.size <= 5

data Draft { opening: Opening, picks: Picks }

type Drafts = List<Draft> where it.size <= 10

fn Draft.text(self) -> Text {
  "{@opening.text} {@picks.map(at => sentences[Int(at) % sentences.size]).join(" ")}"
}

// This is enough for the sentences above.
fn words_in(passage: Passage) -> List<Text> {
  passage.quote.text.lower_ascii()
    .replace("3.2", "32")
    .split_in(ascii_set(" .,!?()"))
    .filter(word => word != "")
    .map(word => Text(word))
}

fn earned_by(passages: [Passage]) -> Priority {
  var priority = Priority.low
  for passage in passages {
    for finding in passage.findings {
      is_own = finding.is_added or passage.authorship is :written
      if is_own and finding.criterion is not :section { return :high }
      priority = :medium
    }
  }

  priority
}

fn finds_all_of(passage: Passage, other: Passage) -> Bool {
  other.findings.all(finding => passage.findings.any(each => {
    each.criterion == finding.criterion and each.listed == finding.listed
  }))
}

fn are_same(a: Passage, b: Passage) -> Bool {
  words_in(a) == words_in(b)
    and finds_all_of(a, b)
    and finds_all_of(b, a)
    and earned_by([a]) == earned_by([b])
}

fn holders_of(passage: Passage, report: Report) -> List<Size> {
  report.reading_order.filter(
    at => report.assessments[at].passages.any(each => are_same(each, passage))
  )
}

fn passage_at(shared: SharedPassage, report: Report) -> read Passage {
  report.assessments[shared.comment].passages[shared.passage]
}

fn shown_by(entry: Entry, report: Report) -> List<Passage> {
  entry.quoted.map(at => report.assessments[entry.comment].passages[at])
}

fn model_shared(report: Report) -> List<SharedPassage> {
  var found = List<SharedPassage>()
  for comment in report.reading_order {
    for at, passage in report.assessments[comment].passages {
      comments = holders_of(passage, report)
      if comments.size >= 2 and not found.any(each => are_same(passage_at(each, report), passage)) {
        found.push(SharedPassage { comment, passage: at, comments })
      }
    }
  }

  found
}

fn model_entry(comment: Size, report: Report) -> Entry? {
  passages = report.assessments[comment].passages
  all = List.filled_by(passages.size, at => Size(at))
  repeats = all.filter(at => holders_of(passages[at], report)[0] != comment)
  others = all.filter(at => not repeats.has(at))
  if others.is_empty() and not repeats.is_empty() { return none }

  is_folded =
    repeats.sum(at => words_in(passages[at]).size) > others.sum(at => passages[at].added_words)
  quoted = if is_folded { others } else { all }
  var topics = List<Text>()
  for at in quoted {
    for finding in passages[at].findings {
      if finding.criterion is :section { topics.push_unique(finding.listed) }
    }
  }

  Entry { comment, priority: earned_by(quoted.map(at => passages[at])), topics, quoted }
}

fn model(report: Report) -> Digest {
  found = model_shared(report)
  entries = report.reading_order.sorted().filter_map(comment => model_entry(comment, report))
  Digest {
    entries: entries.sorted_by(entry => {
      shown = shown_by(entry, report)
      criteria = Set.of(shown.flat_map(passage => passage.findings.map(each => each.criterion)))
      (Int(entry.priority), -criteria.size, -shown.sum(passage => passage.added_words))
    }),
    shared: found,
    nothing_new: report.reading_order.filter(comment => model_entry(comment, report) is none),
    numbers: report.assessments.map(assessment => assessment.passages.map(passage => {
      found.find_where(each => are_same(passage_at(each, report), passage)).map(at => Size(at))
    })),
  }
}

test "a digest agrees with the model" (drafts: Drafts) {
  report = report_on(drafts.map(Draft.text), wells_setup)
  expect report.digest() == model(report)
}

// This one looks only at the harm, and not at how the library decides.
test "nothing is lost in a digest, or read later than it earned" (drafts: Drafts) {
  report = report_on(drafts.map(Draft.text), wells_setup)
  digest = report.digest()
  expect (digest.entries.map(entry => entry.comment) + digest.nothing_new).sorted()
    == report.reading_order.sorted()
  for assessment in report.assessments {
    for passage in assessment.passages {
      expect digest.entries.any(entry => {
        Int(entry.priority) <= Int(earned_by([passage]))
          and shown_by(entry, report).any(each => are_same(each, passage))
      })
    }
  }
}
