// Lays a report's digest out as text for a reviewer.
part of listing

pub fn render_digest(report: Report, digest: Digest) -> Text {
  total = report.assessments.sum(assessment => assessment.passages.size)
  quoted = digest.entries.sum(each => each.quoted.size)
  var out = counts_of(report)
  out.add("\nDigest: {total} {if total == 1 { "passage" } else { "passages" }}, {quoted} quoted\n")
  for each in digest.entries {
    out.add(digest_entry(each, report.assessments[each.comment], digest))
  }

  out.add(nothing_new_in(report, digest))
  out
}

fn digest_entry(listed: Entry, assessment: Assessment, digest: Digest) -> Text {
  numbers = digest.numbers[listed.comment]
  var is_quoted = assessment.passages.map(_ => false)
  for at in listed.quoted { is_quoted[at] = true }

  var out = heading_of(assessment, listed.priority, listed.topics)
  for at, passage in assessment.passages {
    out.add(
      if is_quoted[at] {
        lines_of(passage, sharing_line(numbers[at], digest))
      } else {
        repeat_at(at, numbers[at], is_quoted)
      }
    )
  }

  out
}

fn sharing_line(number: Size?, digest: Digest) -> Text {
  at = number else return ""
  "    {label_of(at)}, in {digest.shared[at].comments.size} comments\n"
}

// Passage `at`'s part of the line for an unbroken run of repeats.
fn repeat_at(at: Size, number: Size?, is_quoted: [Bool]) -> Text {
  before = if is_quoted.get(at - 1) == false { ", " } else { "  repeats: " }
  after = if is_quoted.get(at + 1) == false { "" } else { "\n" }
  "{before}{label_of(number)}{after}"
}

fn nothing_new_in(report: Report, digest: Digest) -> Text {
  if digest.nothing_new.is_empty() { return "" }

  var out = "\nNothing new\n"
  for numbers, comments in digest.nothing_new.group_by(comment => digest.numbers[comment]) {
    ids = comments.map(comment => escaped(report.assessments[comment].id))
    out.add("  {numbers.map(label_of).join(", ")}: {ids.join(", ")}\n")
  }

  out
}

fn label_of(number: Size?) -> Text { "#{(number else panic("a repeat is always shared")) + 1}" }
