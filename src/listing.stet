// Lays a report out as text for a reviewer.
part digest_listing

import ./triage/triage { Assessment, Digest, Entry, Finding, Passage, Priority, Report }

pub fn render(report: Report) -> Text {
  // Each comment in the reading order has an entry, and they come last, in that order.
  claim result.ends_with(report.reading_order.flat_map(at => entry(report.assessments[at]).bytes))

  var out = counts_of(report)
  for at in report.reading_order { out.add(entry(report.assessments[at])) }
  out
}

fn counts_of(report: Report) -> Text {
  totals = report.totals
  var out = "{report.assessments.size.with_noun("comment", "comments")}: "
  out.add("{totals.form_letters} form, {totals.personalized} personalized, ")
  out.add("{totals.originals} original\n")

  if not report.campaigns.is_empty() { out.add("\nTemplates\n") }
  for campaign in report.campaigns {
    out.add("  {escaped(campaign.template)}: ")
    out.add("{campaign.form_letters} form, {campaign.personalized} personalized\n")
  }

  if not report.topics.is_empty() { out.add("\nSections\n") }
  for topic in report.topics {
    out.add("  {escaped(topic.section)}: {topic.comments.size.with_noun("comment", "comments")}\n")
  }

  out
}

fn entry(assessment: Assessment) -> Text {
  // It names the comment, and goes on to every one of its passages.
  claim result.starts_with("\n[{assessment.priority.name}] {escaped(assessment.id)}, ")
  claim result.ends_with(assessment.passages.flat_map(passage => lines_of(passage).bytes))

  var out = heading_of(assessment, assessment.priority, assessment.topics)
  for passage in assessment.passages { out.add(lines_of(passage)) }
  out
}

// All of an entry but its passages.
fn heading_of(assessment: Assessment, priority: Priority, topics: [Text]) -> Text {
  claim result.starts_with("\n[{priority.name}] {escaped(assessment.id)}, ")

  var out = "\n[{priority.name}] {escaped(assessment.id)}, {assessment.kind.name}"
  if assessment.template is some(name) { out.add(" from {escaped(name)}") }
  out.add("\n")

  if not topics.is_empty() { out.add("  topics: {escaped(topics.join(", "))}\n") }
  if assessment.passages.is_empty() {
    out.add(
      if assessment.kind is :original {
        "  (It has no words.)\n"
      } else {
        "  (It only leaves out, repeats or moves whole sentences.)\n"
      }
    )
  }

  out
}

fn lines_of(passage: Passage, under_quote: Str = "") -> Text {
  // It quotes the whole passage, and goes on to every one of its findings.
  claim result.starts_with("  \"{escaped(passage.quote.text)}\"\n{under_quote}")
  claim result.ends_with(passage.findings.flat_map(finding => finding_line(finding).bytes))

  var out = "  \"{escaped(passage.quote.text)}\"\n{under_quote}"
  if passage.authorship is :edited {
    if passage.added.is_empty() {
      out.add("    nothing added: it was cut, reordered or split\n")
    }

    for quote in passage.added { out.add("    added: \"{escaped(quote.text)}\"\n") }
  }

  for finding in passage.findings { out.add(finding_line(finding)) }
  out
}

fn finding_line(finding: Finding) -> Text {
  claim result.starts_with("    {finding.criterion.name}: \"{escaped(finding.quote.text)}\"")

  note = if finding.is_added { "" } else { " (the template's words)" }
  "    {finding.criterion.name}: \"{escaped(finding.quote.text)}\"{note}\n"
}

// Escapes text as JSON does, so that a sender can't forge a line of the report or control the
// terminal, and the exact characters can still be read back.
fn escaped(text: Str) -> Text {
  var out = ""
  for char in text.chars {
    match char {
      '"' => out.add(`\"`)
      '\\' => out.add(`\\`)
      '\n' => out.add(`\n`)
      '\r' => out.add(`\r`)
      '\t' => out.add(`\t`)
      _ if char.is_unsafe_to_print() => for unit in "{char}".to_utf16() {
        out.add("\\u{Int(unit).hex(4)}")
      }
      else => out.push_char(char)
    }
  }

  out
}
