import ./triage/helpers { report_on }
import ./triage/samples {
  exported, limit_letter, opposition, ranches_setup, wells, wells_claim, wells_setup,
}

// What follows the counts, which have to be the listing's.
fn digest_of(texts: [Text]) -> Text {
  report = report_on(texts, wells_setup)
  (counts, some(rest)) =
    render_digest(report, report.digest()).cut_text("\nDigest: ") else panic("no digest")
  expect render(report).cut_text("\n[").0 == counts
  "Digest: {rest}"
}

test "shared text is quoted once, and then numbered" {
  shouted = opposition.upper_ascii().replace(".", "!")
  expect digest_of(["{opposition} Ann Lee", "{opposition} Bo Diaz", opposition, shouted]) == """
    Digest: 10 passages, 4 quoted

    [high] A, original
      topics: 4
      "I oppose this rule."
        #1, in 4 comments
      "Our data show harm under section 4."
        #2, in 4 comments
        evidence: "data show"
        section: "4"
      "Ann Lee"

    [low] B, original
      repeats: #1, #2
      "Bo Diaz"

    Nothing new
      #1, #2: C, D

    """
}

test "each run of repeats is replaced where it stood" {
  digest = digest_of([
    "{opposition} We measured 14 mg/L at our school.",
    "I oppose this rule. Fix 3.2. Our data show harm under section 4.",
    "{opposition} Bo Diaz",
    "Please clarify what 3.2(a) means.",
  ])
  expect digest.starts_with("Digest: 10 passages, 6 quoted\n\n[high] A, original\n")
  expect digest.ends_with("""
    [medium] D, original
      topics: 3.2(a)
      "Please clarify what 3.2(a) means."
        section: "3.2(a)"

    [medium] B, original
      topics: 3.2
      repeats: #1
      "Fix 3.2."
        section: "3.2"
      repeats: #2

    [low] C, original
      repeats: #1, #2
      "Bo Diaz"

    """)
}

test "a comment that isn't folded is quoted whole, with its repeats' numbers" {
  endings = ["The north well had lead in it.", "Ours was clean.", "Ours too."]
  expect digest_of(endings.map(ending => "We measured it. {ending}")) == """
    Digest: 6 passages, 5 quoted

    [high] A, original
      "We measured it."
        #1, in 3 comments
        evidence: "We measured"
      "The north well had lead in it."

    [high] B, original
      "We measured it."
        #1, in 3 comments
        evidence: "We measured"
      "Ours was clean."

    [low] C, original
      repeats: #1
      "Ours too."

    """
}

test "a number goes directly under its quote, and the last lines are in reading order" {
  insert = "Our data show rural wells failing."
  signed = wells("nurse", "Ames")
  expect digest_of(["{limit_letter} {insert}", "{signed} {insert}", signed]) == """
    Digest: 4 passages, 2 quoted

    [high] B, personalized from Wells
      topics: 4
      "I am a nurse and studies show that Ames will suffer under section 4."
        #1, in 2 comments
        added: "nurse"
        added: "Ames"
        evidence: "studies show" (the template's words)
        section: "4" (the template's words)
      "Our data show rural wells failing."
        #2, in 2 comments
        evidence: "data show"

    Nothing new
      #2: A
      #1: C

    """
}

test "if nothing is shared, the entries are the listing's" {
  more = "We ask for more time to read the rule and to talk it over with the board of our town."
  texts = each<List<Text>>(
    [wells("nurse", "Ames"), "{wells_claim("nurse", "Ames")} {more}"],
    ["I oppose 3.2(a).", "I oppose 3.2 a.", "I do not oppose 3.2(a)."],
    ["No. No. Never.", "", limit_letter, ""],
  )
  entries = render(report_on(texts, wells_setup)).cut_text("\n[").1 else panic("no entries")
  expect digest_of(texts) == "Digest: 3 passages, 3 quoted\n\n[{entries}"
}

test "the passages are counted, however few or many" {
  expect digest_of([limit_letter]) == "Digest: 0 passages, 0 quoted\n"
  expect digest_of(["No."]).starts_with("Digest: 1 passage, 1 quoted\n")

  signers = List.filled_by(1_000, at => "{opposition} Signer {at + 1}")
  digest = digest_of(signers + ["We measured lead."])
  expect digest.starts_with("Digest: 3001 passages, 1003 quoted\n")
  expect digest.contains("    #1, in 1000 comments\n")
    and digest.contains("    #2, in 1000 comments\n")
}

test "comments only share a line if they have the same numbers in the same order" {
  texts: List<Text> = [
    "One. Two. Ann Lee", "One. Two.", "Two. One.", "One. One.", "One. Two.", "One.",
  ]
  expect digest_of(texts)
    .ends_with("\nNothing new\n  #1, #2: B, E\n  #2, #1: C\n  #1, #1: D\n  #1: F\n")
}

test "a passage is the same in an exported letter as it is alone" {
  report = report_on(["We measured lead.", "We measured lead.<br/><br/>{exported}"], ranches_setup)
  expect render_digest(report, report.digest()).ends_with("""
    Digest: 2 passages, 1 quoted

    [high] A, original
      "We measured lead."
        #1, in 2 comments
        evidence: "We measured"

    Nothing new
      #1: B

    """)
}

test "an id with nothing new can't forge a line" {
  comments = ["a", "b\n[high] c"].map(id => triage.Comment { id, text: "No." })
  report = triage.Review.new(triage.Setup {}).report(comments)
  expect render_digest(report, report.digest()).ends_with("Nothing new\n  #1: b\\n[high] c\n")
}
