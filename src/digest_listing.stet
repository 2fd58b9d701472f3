// Lays a report's digest out as text for a reviewer.
part of listing

pub fn render_digest(report: Report, digest: Digest) -> Text {
  // Every entry is there, in order, and then the comments with nothing new.
  claim result.ends_with(
    digest.entries.flat_map(
      each => digest_entry(each, report.assessments[each.comment], digest).bytes
    ) + nothing_new_in(report, digest).bytes
  )

  total = report.assessments.sum(assessment => assessment.passages.size)
  quoted = digest.entries.sum(each => each.quoted.size)
  var out = counts_of(report)
  out.add("\nDigest: {total} {if total == 1 { "passage" } else { "passages" }}, {quoted} quoted\n")
  for each in digest.entries {
    out.add(digest_entry(each, report.assessments[each.comment], digest))
  }

  out.add(nothing_new_in(report, digest))
  out
}

fn digest_entry(listed: Entry, assessment: Assessment, digest: Digest) -> Text {
  // It names the comment, and goes on to every one of its passages.
  claim result.starts_with("\n[{listed.priority.name}] {escaped(assessment.id)}, ")
  claim result.ends_with(range_list(0, assessment.passages.size).flat_map(at => {
    part_for(
      assessment.passages[at],
      at,
      Set.of(listed.quoted),
      digest.numbers[listed.comment],
      digest,
    ).bytes
  }))

  quoted = Set.of(listed.quoted)
  var out = heading_of(assessment, listed.priority, listed.topics)
  for at, passage in assessment.passages {
    out.add(part_for(passage, at, quoted, digest.numbers[listed.comment], digest))
  }

  out
}

// Either the lines for passage `at`, or its part of the line for an unbroken run of repeats.
fn part_for(
  passage: Passage,
  at: Size,
  quoted: Set<Size>,
  numbers: [Size?],
  digest: Digest,
) -> Text {
  claim if quoted.has(at) {
    result == lines_of(passage, sharing_line(numbers[at], digest))
  } else {
    result.contains(reference_to(numbers[at]))
  }

  if quoted.has(at) { return lines_of(passage, sharing_line(numbers[at], digest)) }

  before = if at == 0 or quoted.has(at - 1) { "  repeats: " } else { ", " }
  after = if at + 1 == numbers.size or quoted.has(at + 1) { "\n" } else { "" }
  "{before}{reference_to(numbers[at])}{after}"
}

fn sharing_line(number: Size?, digest: Digest) -> Text {
  at = number else return ""
  "    {reference_to(at)}, in {digest.shared[at].comments.size} comments\n"
}

fn nothing_new_in(report: Report, digest: Digest) -> Text {
  if digest.nothing_new.is_empty() { return "" }

  var out = "\nNothing new\n"
  for numbers, comments in digest.nothing_new.group_by(comment => digest.numbers[comment]) {
    ids = comments.map(comment => escaped(report.assessments[comment].id))
    out.add("  {numbers.map(reference_to).join(", ")}: {ids.join(", ")}\n")
  }

  out
}

fn reference_to(number: Size?) -> Text { "#{(number else panic("a repeat is always shared")) + 1}" }
