# Public Comment Triage

A library, with a small command, that sorts public comments into form letters, personalized copies
and originals. It isolates what each sender added, tests that against your review criteria, and
gives each comment a priority and topics, with the exact passages that earned them.

## The command

    stet build
    tmp/main examples/setup.json examples/comments.csv
    tmp/main examples/setup.json examples/comments.csv --json

- [The setup](examples/setup.json) is JSON, with `templates` (each a `name` and a `text`), the
  proposal's `sections`, and the phrases that signal `evidence` or `alternatives`.
- [The comments](examples/comments.csv) are a UTF-8 CSV with the columns `id` and `text`. Other
  columns are ignored.

It prints the counts, and then every comment but the form letters, the most pressing first, as in
[this report](examples/report.txt):

    [high] C-3, personalized from Family farms
      topics: 5.1(b)
      "We measured nitrates above the limit in § 5.1(b) in 9 of 12 wells."
        evidence: "We measured"
        section: "5.1(b)"

Quotes are escaped as in JSON, so a line break shows as `\n`. `--json` lists the form letters too,
and gives each quote's `start` and `end` in bytes. It exits with 2 for input that it refuses, and
with 3 if the report couldn't be written. 100,000 comments (150 MB) take about 5 seconds.

| Kind | The comment |
|-|-|
| `form_letter` | has exactly a template's words, whatever its case, spacing and punctuation |
| `personalized` | shares runs of five words with a template, which add up to half of either text |
| `original` | is anything else, and all of it counts as added |

A *passage* is a sentence that the sender wrote or edited.

| Priority | Earned by |
|-|-|
| `high` | a listed phrase with a word that the sender added, or in a sentence that's at least half theirs |
| `medium` | any other passage that has a listed phrase or cites a section |
| `low` | neither. The comment is still listed, with all of its passages |
| `count_only` | a form letter. Read its template once |

[NOTES.md](NOTES.md) has the finer rules.

## The library

Copy the folder src/triage into your project. Its interface is
[triage.stet](src/triage/triage.stet) and [batch.stet](src/triage/batch.stet), and it does no input
or output. `Review.new(setup)` indexes a setup, `review.report(comments)` handles a docket, and
`review.assess(comment)` handles one comment. Start from [examples/demo.stet](examples/demo.stet).

## What's proved

For every call of the library that returns:

- A report has one assessment for each comment, in order, and its three totals add up to the number
  of comments. A batch is refused only if an id is repeated.
- A comment is a form letter if and only if it has exactly a template's words. Every other comment
  is in the reading order exactly once, and never after one of lower priority.
- Every sentence of those comments is quoted in a passage, with a finding for each listed phrase in
  the sentence, unless it's in a copy whose template has the same words in a row.
- A comment has high or medium priority exactly when it has a finding, and its topics are exactly
  the sections in its findings.
- Every quote is exactly the comment's text between its two offsets.

## What's only tested

- Where words and sentences begin and end, and which words count as the same.
- Finding citations of sections.
- Telling a personalized copy from an original, choosing its template, and which words were added.
- That unchanged sentences earn nothing, and the choice between high and medium.
- The separate counts for each kind, template and section, and the order within a priority.
- That the library doesn't panic. Its indexes and sums are checked at run time.
- The command's reading and printing.

The tests include a slow model that's compared on generated edits of letters, and a docket of 20,000
comments that's run through the built command.
