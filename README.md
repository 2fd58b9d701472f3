# Public Comment Triage

A library, with a small command, that sorts public comments into form letters, personalized copies
and originals. It isolates what each sender added, tests that against your review criteria, and
gives each comment a priority and topics, with the exact passages that earned them.

## The command

    stet build
    tmp/main examples/setup.json examples/comments.csv
    tmp/main examples/setup.json examples/comments.csv --json
    tmp/main examples/setup.json examples/comments.csv --digest

- [The setup](examples/setup.json) is JSON, with `templates` (each a `name` and a `text`), the
  proposal's `sections`, and the phrases that signal `evidence` or `alternatives`.
- [The comments](examples/comments.csv) are a UTF-8 CSV with the columns `id` and `text`. Other
  columns are ignored, but no two may have the same name.

It prints the counts, and then every comment but the form letters, the most pressing first, as in
[this report](examples/report.txt):

    [high] C-3, personalized from Family farms
      topics: 5.1(b)
      "We measured nitrates above the limit in § 5.1(b) in 9 of 12 wells."
        evidence: "We measured"
        section: "5.1(b)"

Quotes are escaped as in JSON, so a line break shows as `\n`. `--json` lists the form letters too,
and gives each quote's `start` and `end` in bytes. It exits with 2 for input that it refuses, and
with 3 if the report couldn't be written, or 141 if that's because a pipe was closed. 100,000
comments (150 MB) take about 5 seconds and 600 MB of memory.

| Kind | The comment |
|-|-|
| `form_letter` | has exactly a template's words, whatever its case, spacing and punctuation |
| `personalized` | shares runs of five words with a template, which add up to half of either text |
| `original` | is anything else, and all of it counts as added |

A *passage* is a sentence that the sender wrote or edited.

| Priority | Earned by |
|-|-|
| `high` | a listed phrase that the copied template doesn't have, or with a word that the sender added, or in a sentence that's at least half theirs and fills no blanks |
| `medium` | any other passage that has a listed phrase or cites a section |
| `low` | neither. The comment is still listed, with all of its passages |
| `count_only` | a form letter. Read its template once |

### Markup

A docket's export can be given as it is. In comments, templates and the listed phrases and sections
alike, this markup is read as what it stands for:

| Markup | Stands for |
|-|-|
| `<br>`, `<br/>` or `<br />`, in any case | one line break, so two in a row make a blank line |
| `&amp;` `&lt;` `&gt;` `&quot;` `&#39;` | & < > " ' |
| `&lsquo;` `&rsquo;` `&ldquo;` `&rdquo;` | ‘ ’ “ ” |
| `&ndash;` `&mdash;` `&sect;` | – — § |
| `&nbsp;` | a no-break space |

A comment is judged as it would be with those plain characters, but it's quoted as it was written.
So a quote keeps its markup, as in `"Drop &sect;&nbsp;4."`, and `start` and `end` count the bytes of
the text as it was given. A phrase can be copied out of a quote, and is reported as it was listed.

A zero-width space is read as a space, and any other invisible character, such as a soft hyphen or a
left-to-right mark, as if it weren't there. Quotes keep those too.

### Blanks

Mark each blank in a template with three or more underscores in a row:

    I am a ___ and studies show that ___ will suffer under section 4.

A copy's sentence *fills* that one if it has all of its words in order, and other words only at the
blanks. Just those other words are the sender's, and the sentence counts as edited however long they
are. So the template's "studies show" earns medium priority, and a phrase with a word in a filling
earns high.

A blank is in the sentence that a word in its place would be in, so it may be on a line of its own,
or after a period, as in `$___.___`. If a signer skips such a blank, the others still count.

### The digest

`--digest` is for a campaign that nobody listed, or an insert that many people paste in. After the
same counts, it quotes shared text once, and then gives its number:

    Digest: 10 passages, 4 quoted

    [high] A, original
      topics: 4
      "I oppose this rule."
        #1, in 4 comments
      "Our data show harm under section 4."
        #2, in 4 comments
        evidence: "data show"
        section: "4"
      "Ann Lee"

    [low] B, original
      repeats: #1, #2
      "Bo Diaz"

    Nothing new
      #1, #2: C, D

- Two passages are *the same* if they quote the same words in order, whatever their case, spacing
  and punctuation, have findings of the same listed phrases and sections, and would each alone earn
  the same priority. One that two or more comments have is *shared*, and is numbered in the order
  that the listing first shows it.
- A passage is a *repeat* if a comment earlier in the reading order has the same one. A comment is
  *folded* if its repeats quote more words than its other passages add, and then its repeats are
  only numbered. Any other comment is quoted whole.
- An entry's priority, topics and place come from just the passages that it quotes. A comment whose
  passages are all repeats has no entry, and is named under `Nothing new`.

With `--json` too, the report has one more field, `digest`. Its numbers are positions from 0, so #1
is the first of `shared`.

| Field | Holds |
|-|-|
| `entries` | in order, each one's `comment`, `priority`, `topics` and `quoted` passages |
| `shared` | the `comment` and `passage` where each first occurs, and all the `comments` that have it |
| `nothing_new` | those comments, in reading order |

On 200,000 comments, the digest takes from 1 to 1.9 times as long as the listing, or 2.2 times if
they hold two million different sentences of two words.

### Limits

A passage is listed even if a phrase or a citation in it isn't found.

- Any other markup, such as `<b>` or `&copy;`, is ordinary text, so its letters count as the
  sender's words. So is a code that isn't in lower case, has no semicolon or has an invisible
  character inside it.
- Markup is read once, so `&amp;sect;` isn't §, and `&lt;br&gt;` isn't a line break. It isn't read
  in ids or in templates' names.
- A `<br/>` that's followed by a real line break makes a blank line, which ends the sentence.
- The text can't always tell where a sentence ends. Like that of "Dr.", the periods of "Docket No."
  and "Fed. Reg." don't end one, and nor does one after p, Jan, Feb, Mar, Apr, Jun, Jul, Aug, Sep,
  Sept, Oct, Nov or Dec, in upper or lower case. "John Q. Public" and "permit No. 12" are still cut,
  and a sentence that really ends in one of these abbreviations is joined to the next.
- A sentence that's changed outside its blanks is judged as if it had none.
- So is one whose filling seems to split it, as "Ft. Dodge" does, or to join it to the next, as
  "Acme Inc." or "Jan" does in a last blank. That signer can get high priority for the template's
  phrase.
- A phrase isn't found if it's split by a symbol, a footnote's mark or a hyphenated line break. Text
  that's taken from a PDF may need its hyphens mended first.
- "3.2(a) and (b)" cites both subsections, but other shorthand isn't found: "¶ 4", "40CFR3.2",
  "sections 101,102", or the (b) of "3.2(a) & (b)".
- A further label always replaces the last one. So the (b) of "3.2(a)(1) and (b)" is read as
  3.2(a)(b), and is filed under 3.2(a) and not 3.2(b).
- "Articles 5 and 6" doesn't cite a section that's listed as "Article 5", and "Article 5 and 6" then
  doesn't cite 6, so it's best listed as 5.

The digest takes "No, more wells" and "No more wells" for the same passage, since only their
punctuation differs. A number may also stand for a passage that's quoted further down, if the first
comment to have it is folded and ranks lower for that.

[NOTES.md](NOTES.md) has the finer rules.

## The library

Copy the folder src/triage into your project. Its interface is
[triage.stet](src/triage/triage.stet), [batch.stet](src/triage/batch.stet),
[digest.stet](src/triage/digest.stet) and [sharing.stet](src/triage/sharing.stet), and it does no
input or output. `Review.new(setup)` indexes a setup, `review.report(comments)` handles a docket,
and `review.assess(comment)` handles one comment. `report.digest()` gives the digest of a report
that `review.report` made, and its `numbers` say which shared passage each passage is.
`quote.plain()` gives a quote's text with its markup read. Start from
[examples/demo.stet](examples/demo.stet).

## What's proved

These hold for every call that returns. They take a text's words as the library splits them, once
its markup and invisible characters have been read. Most punctuation isn't part of a word, so no
proof tells "1/2 mile" from "1-2 mile". Splitting a text into words and sentences is mostly just
tested, as the next section says.

**Nothing is lost or counted twice.**

- A review has all of the templates, phrases and sections that it was given, and no others.
- A report has one assessment for each comment, in order. A batch is refused only if an id is
  repeated.
- Each total counts the comments of its kind, and the three add up to the number of comments. Each
  template counts just its own copies, and the templates' counts add up to the totals.
- A comment is a form letter if and only if it has exactly a template's words. Every other comment
  is in the reading order exactly once, and never after one of lower priority.
- Each section lists exactly the comments that have it as a topic, in reading order.

**What a sender added reaches a reader.**

- A word that's in no template is always quoted, and its comment is in the reading order. If the
  sender used it in a listed phrase, the comment has high priority.
- A sentence is passed over only if it's in a form letter, or is one or more whole sentences of the
  template that was copied. So "Support the rule" doesn't pass for "We do not support the rule".
  Every other sentence is a passage, and nothing else is.
- Every word is in a sentence. A sentence ends only at the end of the text, or where there's a line
  break or a stop such as . ! or ? before the next word.

**Phrases and citations are found.** A *finding* is a listed phrase or section that's noted under a
passage.

- A passage has a finding for each listed phrase in its sentence.
- It has one for each listed section that's cited right after a word like "section", or by a number
  of several parts, such as 3.2, that isn't an amount. The finding is of the most exact section
  that's listed, unless the number is part of a longer citation that was found.
- A listed name, such as Part 60, never hides a more exact section that's cited in that way after the
  name, such as the 60.5 of "Part 60.5". The part only goes without a finding if a more exact
  listed number is written there.
- A number is only taken for an amount if it touches a letter before it, as in PM2.5, or is next to
  a currency or a unit, as in $3.2 or 3.2%.
- No finding is made up: its phrase or section is listed, and is at least partly in that sentence.
  For a further label, such as the (b) of "3.2(a) and (b)", it's only proved that the section is
  listed, and that the label is joined on to earlier brackets in the sentence.

**Priorities and topics are earned.**

- A comment has high or medium priority exactly when it has a finding, and its topics are exactly
  the sections in its findings.
- It has high priority exactly when a passage has a listed phrase, and one of these is true:
  - The copied template doesn't have the phrase.
  - One of the phrase's words is the sender's own.
  - The passage is at least half the sender's, and fills no blanks.
- In a filled sentence, the sender's words are just those at the blanks, and an earlier blank takes
  as few as it can. In any other, a word is the sender's unless it's in a run of words that the
  template has too.
- A passage counts as filled exactly when it fills a template's sentence in which blanks were found,
  or a part of one that a skipped blank was found to cut off. Finding those is only tested, so it
  isn't proved that a signer never gets high priority for the template's phrase.
- A phrase is only marked as the template's if the copied template has its words in a row.

**The digest loses nothing.**

- It quotes every passage, or one that's the same, in an entry of at least the priority that the
  passage earns.
- It names every comment but the form letters exactly once, and quotes or numbers each of its
  passages. A number stands for a passage that's the same, and which is quoted under that number.
- An entry has the highest priority that one of its quoted passages earns, or else low, and just
  their topics. It never comes after an entry of lower priority.

**Quotes are exact.**

- Every quote is exactly the comment's text between its two offsets. A passage's quote holds every
  word of its sentence, and each of its findings.

**Markup and invisible characters only show in the quotes.**

- They're read once, from left to right, and a text with none is read just as it's written.
- Two comments that read as the same plain text get the same kind, template, priority, topics and
  place in the listing. That their place in the digest is the same is only tested.
- A quote, read in that way, is exactly the text that was judged. It never starts or ends inside a
  piece of markup.

**The command passes it all on.**

- Its report is exactly the library's, on all that was read from the two files. Every row is there
  under its own id, with quotes from its own text. Reading the files is only tested.
- Except for `--help`, it exits with 0 only after it has printed the whole listing, digest or JSON.
- The listing has an entry for each comment in the reading order, in that order, with its priority,
  its id, every passage and every finding.
- The printed digest has each of the digest's entries, in order, with its priority, its id, every
  passage that it quotes with its findings, and the number of every other.

## What's only tested

- The list of codes and what each stands for, which characters are invisible, and that neither
  changes a comment's entry or place in the digest. Generated dockets are compared with the same ones
  in plain characters.
- Where words begin and end, and which count as the same. What the splitter takes for punctuation
  is outside every proof above.
- Which stops and line breaks end a sentence, in a comment or in a template.
- Telling a personalized copy from an original, choosing its template, and that a run is five words.
- Finding a template's blanks and where a skipped one cuts a copy, and choosing among several
  sentences that a copy's sentence fills.
- For citations: the plain numbers later in a list, as in "sections 3 and 4"; one that begins in the
  sentence before; the lists of words like "section" and "percent"; which punctuation in a number
  counts as the same; telling a footnote, a name or a remark in brackets from part of a number; that
  "Part 60.5" isn't filed under Part 60 as well as 60.5; and that the amounts above, and bare plain
  numbers, aren't taken for citations.
- Further labels, as in "3.2(a) and (b)": that they're found, what joins them on, and which section
  each one cites. Generated lists are compared with the same numbers written in full.
- The stretches that a passage shows as added, and the rest of the rule for noting a finding as the
  template's words.
- The order of a comment's passages and topics, and the order within a priority.
- In the digest: that all the passages that are the same get one number, the order of the numbers,
  which comments are listed as having each, which are folded or have nothing new, how a number
  is written, and the lines under `Nothing new`.
- Which setups are refused, and that the others are accepted.
- Reading the setup and the CSV, writing JSON, escaping a quote, the listing's counts and other
  lines, and the exit codes for failures.
- That the library doesn't panic. Its indexes and sums are checked at run time.

The tests include slow models that are compared on generated edits of letters and on generated
dockets, and dockets of 20,000 comments that are run through the built command, whose listing and
digest are checked line by line.
