# Public Comment Triage

A proposed regulation can draw thousands of comments, and an important objection may be buried
inside a copied campaign letter. This library and its small command help a reviewer to find it. They
sort the comments into form letters, personalized copies and originals, and isolate what each sender
added. Each comment gets a reading priority and topics, with the exact passages that earned them.

## Sorting a docket

The command takes two files. The setup has the campaign letters that you know of, which are called
templates, the proposal's section numbers, and the phrases that signal evidence or an alternative.
This one is [examples/wells.json](examples/wells.json).

```json
{
  "templates": [{"name": "Wells", "text": "I oppose the rule on wells. Do not adopt section 4."}],
  "sections": ["3.2", "4"],
  "evidence": ["we measured"],
  "alternatives": ["instead"]
}
```

The comments are a UTF-8 CSV with the columns `id` and `text`, such as
[examples/wells.csv](examples/wells.csv).

```csv
id,text
A,I oppose the rule on wells. Do not adopt section 4.
B,I oppose the rule on wells. We measured lead above the limit in 3.2. Do not adopt section 4.
C,I oppose the rule on wells. Do adopt section 4.
D,Test yearly instead. Ann Lee
E,Test yearly instead. Bo Diaz
F,Test yearly instead!
```

Build the command, and run it on those files.

```sh
stet build
tmp/main examples/wells.json examples/wells.csv
```

It prints the counts, and then every comment but the form letters, with the most pressing first.

```text
6 comments: 1 form, 2 personalized, 3 original

Templates
  Wells: 1 form, 2 personalized

Sections
  3.2: 1 comment
  4: 1 comment

[high] B, personalized from Wells
  topics: 3.2
  "We measured lead above the limit in 3.2."
    evidence: "We measured"
    section: "3.2"

[high] D, original
  "Test yearly instead."
    alternative: "instead"
  "Ann Lee"

[high] E, original
  "Test yearly instead."
    alternative: "instead"
  "Bo Diaz"

[high] F, original
  "Test yearly instead!"
    alternative: "instead"

[medium] C, personalized from Wells
  topics: 4
  "Do adopt section 4."
    section: "4"
```

A *form letter* has exactly a template's words, whatever its case, spacing and punctuation. A
*personalized* copy shares runs of five words with a template, which add up to half of either text.
Any other comment is an *original*. A *passage* is a sentence that the sender wrote or edited, and a
*finding* is a listed phrase or section in it.

- A comment has **high** priority if a passage has a listed phrase that's the sender's own. That's
  so if the copied template doesn't have the phrase, if the sender added one of its words, or if the
  sentence is at least half theirs and fills no blanks.
- It has **medium** priority if it has any other finding.
- Otherwise it has **low** priority, and is still listed with all of its passages.

If a template has blanks for its signers to fill, mark each with three or more underscores, as in
`I am a ___`. A docket's export can be given as it is, since common markup such as `<br/>` and
`&sect;` is read as what it stands for. Add `--json` to get the whole report as JSON. A docket of
100,000 comments (150 MB) takes about 5 seconds and 600 MB of memory.

### Reading shared text once

Comments D, E and F come from a campaign that the setup doesn't list. Add `--digest` to the same
command, and it quotes the text that they share just once, and then gives its number. This follows
the counts.

```text
Digest: 7 passages, 5 quoted

[high] B, personalized from Wells
  topics: 3.2
  "We measured lead above the limit in 3.2."
    evidence: "We measured"
    section: "3.2"

[high] D, original
  "Test yearly instead."
    #1, in 3 comments
    alternative: "instead"
  "Ann Lee"

[medium] C, personalized from Wells
  topics: 4
  "Do adopt section 4."
    section: "4"

[low] E, original
  repeats: #1
  "Bo Diaz"

Nothing new
  #1: F
```

[NOTES.md](NOTES.md) has the finer rules, the JSON's fields and the exit codes.

## What's proved

These hold for every call that returns. They take a text's words as the library splits them, and
most punctuation isn't part of a word.

- **Nothing is lost or counted twice.** A review uses just the templates, phrases and sections that
  it was given. Every comment is assessed once, and counted once under its kind and its template. A
  batch is refused only if an id is repeated. A comment is a form letter exactly when it has a
  template's words and no others, in order. Every other comment is in the reading order once, and
  never after one of lower priority.
- **What a sender added reaches a reader.** Every word is in a sentence. In a copy, a sentence is
  passed over only if it's one or more whole sentences of the template, and every other is a
  passage. A word that's in no template is always quoted, and if it's in a listed phrase, its
  comment has high priority.
- **Phrases and citations are found.** A passage has a finding for each listed phrase in its
  sentence. It has one for the most exact listed section that's cited right after a word like
  "section", or by a number of several parts that isn't an amount, unless that number is inside a
  longer citation that was found. Listing Part 60 never hides the 60.5 of "Part 60.5". Every finding
  is of a listed phrase or section, and is at least partly in its sentence.
- **Priorities and topics are earned.** Priorities follow the three rules above, given the blanks
  that were found. A comment's topics are just the sections in its findings, and each section lists
  just those comments. A phrase is only marked as the template's if the template has it.
- **Quotes are exact.** Every quote is the comment's own text between its two offsets. A passage's
  quote holds every word of its sentence, and each of its findings.
- **Markup and invisible characters only show in the quotes.** They're read once, and a text with
  none is read as it's written. Two comments with the same plain text get the same kind, template,
  priority, topics and place in the listing.
- **The digest loses nothing.** It names every comment but the form letters once, and quotes or
  numbers each of its passages. It quotes every passage, or one that's the same, in an entry of at
  least the priority that the passage earns. Each entry has the priority and the topics of what it
  quotes, and never comes after one of lower priority.
- **The command passes it all on.** Its report is the library's, on all that was read from the two
  files. Except for `--help`, it exits with 0 only after it has printed every entry, with each
  passage or its number.

## What's only tested

- Splitting a text is only tested. That covers where words and sentences end, which words count as
  the same, and the lists of markup and invisible characters.
- So are telling a personalized copy from an original, choosing its template, and the stretches of
  a passage that are shown as added or noted as the template's.
- So is finding a template's blanks, and where a skipped one cuts a copy. It therefore isn't proved
  that a signer never gets high priority for the template's phrase.
- So are the other citations, such as the 4 of "sections 3 and 4" and the (b) of "3.2(a) and (b)",
  and which section they cite. The same goes for how a number may be spelled, the lists of words
  like "section" and "percent", and that amounts and bare numbers aren't taken for citations.
- So is the order of a comment's passages and topics, and of comments within a priority.
- In the digest, tests alone check which passages get a number, which comments are folded or have
  nothing new, the lines that name those, and that markup changes no entry.
- Tests alone check which setups are refused, reading the files, writing JSON, the listing's other
  lines, the exit codes for failures, and that the library doesn't panic.

The tests compare the library with slow models on generated letters and dockets, and run dockets of
20,000 comments through the built command. Run `stet prove` and `stet test --scripts` to check it all.

## Limits

**A change or a view can go unread.**

- Punctuation alone makes no difference. A copy that changes "1/2 mile" to "1-2 mile" is a form
  letter, and the digest takes those two for the same passage.
- The digest can put an opposite view under `Nothing new`, if it only reorders another comment's
  sentences, such as "I support it." and "I oppose it." under two sections.
- A copy that only drops sentences has low priority, and doesn't show which were dropped.

**A comment can be read too late.** Its passages are still listed.

- A phrase is missed if it's split by a symbol, a footnote's mark, a mail program's ">" or a
  hyphenated line break. "U.S. Census" doesn't match "US Census", and a Japanese phrase that ends in
  ー, such as レビュー, is missed right before a Latin letter.
- A new sentence that's mostly a run of the template's words can be only medium, though it reverses
  the letter.

**A section's reader can miss a comment.**

- A section is only found in the form that's listed. "§ 141.2" doesn't cite one that's listed as
  "40 CFR 141.2", nor "section 3.2" one that's listed as "3.2 Monitoring". A listed "Article 5" isn't
  found in "Articles 5 and 6", and begins no list, so "Article 5 and 6" misses 6. Nothing warns of
  this, so it's best to list bare numbers.
- Some citations aren't found: "¶ 4", "Section No. 4", "40CFR3.2", "sections 101,102", a bare "4(b)"
  if only 4 is listed, or an item after a mail program's ">". Nor is the (b) of "3.2(a) & (b)",
  "3.2(a) and/or (b)" or "paragraph (b) of section 5.1".
- Some are filed under another subsection. The (b) of "3.2(a)(1) and (b)" goes to 3.2(a), and so does
  "Section 3.2" if the next paragraph begins with "(a)".

**Mere signers can rank too high, and bury an objection.**

- Other markup, such as `<span>`, `&#8217;` or `&#039;`, counts as the sender's words, and can give a
  form letter high priority.
- A sentence that seems to be cut or joined counts as changed. "John Q. Public", "Ft. Dodge", "permit
  No. 12" and a `<br/>` before a real line break each cut one. A last word such as "Inc." or "Jan."
  joins two, and so does a lost space or blank line.
- A signer who changes a word beside a blank, as in "I am an engineer" for `I am a ___`, can get high
  priority for the template's phrase.

**A count can be wrong.** A CSV's empty row, `,`, counts as a submission, and so does a second header.
Two empty rows refuse the file for a repeated id, with no line number. A file that's cut off inside
an unquoted last cell passes for a whole one.

**A reviewer may have to wait or search.** Many variants of one letter are slow, and 500 of them took
40 seconds on 20,000 comments. The digest takes up to about twice as long as the listing, and one of
its numbers may stand for a passage that's quoted further down.

## Using the library

Copy the folder src/triage into your project, and import [triage.stet](src/triage/triage.stet). It
does no input or output. `Review.new(setup)` indexes a setup, `review.report(comments)` handles a
docket, and `review.assess(comment)` handles one comment. `report.digest()` gives a report's digest,
and `quote.plain()` gives a quote's text with its markup read.
[examples/demo.stet](examples/demo.stet) is a short program to start from.
