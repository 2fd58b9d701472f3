# Reviews

## 2027-01-09, at 0e8221b

Two bugs. Both rank or file a comment wrongly with no warning. Neither loses a comment or a passage.

### Bugs

**1. A blank that's on its own line, or just after a period, isn't honored, so signers bury a real
objection.** The evidence phrases are "studies show" and "we measured". Each template and each copy
is `I urge you to withdraw the proposed rule on wells. ` and then the text below, where `\n` is one
line break. The first row does the same with `<br/>` for each.

| Template | Copy |
|-|-|
| `I am a\n___\nand studies show that ___ will suffer.` | `I am a\nnurse\nand studies show that Ames will suffer.` |
| `I pay $___.___ and studies show that ___ will suffer.` | `I pay $45.50 and studies show that Ames will suffer.` |
| `I hold permit No.___ and studies show that ___ will suffer.` | `I hold permit No.12 and studies show that Ames will suffer.` |

- Right: medium, with only the two fillings added, and "studies show" noted as the template's words.
  NOTES.md says that "a blank is in the sentence that a word in its place would be in", and that a
  single line break doesn't end one. Its rule 7 says that filling in a blank never earns high
  priority for the template's phrase. README's limit for "Ft. Dodge" doesn't apply, since the program
  itself quotes each copy as one sentence.
- Seen: all three are high. The first shows `added: "nurse\nand studies show that Ames will suffer"`,
  and calls the phrase the sender's. Given 1,000 of any one of them and then `We measured 14 mg/L.`,
  that last comment is read 1,001st. It's read first if the template has `I am a ___ and` or
  `I pay $___ and`, with the same copies.

**2. A list of sections stops at some remarks in brackets, so a section's reader misses the comment.**
The sections are 3 and 4, and there are no templates.

| Comment | Right | Seen |
|-|-|-|
| `I oppose sections 3 ("Fees") and 4.` | topics 3 and 4 | only 3 |
| `I oppose sections 3 (&ldquo;Fees&rdquo;) and 4.` | topics 3 and 4 | only 3 |
| `I oppose sections 3 ( fees ) and 4.` | topics 3 and 4 | only 3 |
| `I oppose sections 3 [fees] and 4.` | topics 3 and 4 | only 3 |
| `I oppose sections 3 (the fees in (b) especially) and 4.` | topics 3 and 4 | only 3 |
| `I oppose sections 2 ("Fees") and 4.` | medium, topic 4 | low, no topics |
| `I oppose sections 2-b and 4.` | medium, topic 4 | low, no topics |

NOTES.md says that "a list of sections goes on past what's in brackets, and past sections that aren't
listed", and README's limits give none of these. With `(Fees)` or `2-B`, the 4 is found.

### For the owner to decide

These follow the written rules, but could hurt a reviewer. Each was tried.

- **A change of punctuation alone can change a number, and nobody reads it.** If the template has
  `the 1/2 mile buffer and the 50' setback`, a copy with `the 1-2 mile buffer and the 50" setback` is
  a form letter. The digest also takes "Use a 1-2 mile buffer." for a repeat of "Use a 1/2 mile
  buffer.", and never quotes it.
- **Other markup turns a form letter into a high one.** That happens with `won&#8217;t` or
  `won&amp;#39;t` in a short sentence that has a listed phrase, or a `<span style=…></span>` before
  it. `&#039;` isn't read either.
- **An export that writes `<br />` and then a real line break** splits each wrapped sentence. A copy
  that's only signed goes from low to medium, and gains the template's topics.
- **Ordinary ways to fill a blank earn high for the template's phrase:** "John Q. Public",
  "Ft. Dodge", and "I am an engineer" for `I am a ___`.
- **A copy that only drops sentences is low, and doesn't show which were dropped.**
- **A citation runs across a blank line.** `Section 3.2\n\n(a) It costs too much.` is filed under
  3.2(a) and not 3.2, though the (a) may only number the sender's first point.
- **Some citations aren't found.** `3.2(a) and/or (b)` misses 3.2(b), as README's `&` does. `Section
  No. 4` has no topic, and `sections 3 (see p. 12) and 4` misses 4.
- **A phrase that's listed as `R&amp;D` is accepted,** and leaves `Fund R&amp;D.` low. This is the
  open question in NOTES.md.

### What else was tried

- About 180,000 generated comments of markup, blanks, citations and odd Unicode. None panicked, and
  every quote matched its offsets. Marked-up and plain dockets had the same totals, topics, reading
  order and digest.
- 45,000 lists with a further label, against the same ones written in full. 46 differed: the
  exception that NOTES.md gives for 52.212-4, and a bare number after a list of a named section, as
  in "Article 5(b) or (c) and 4".
- Over 100 forms of citation, and 20 templates with blanks or markup, by hand.
- CSVs with a BOM, a NUL, bad quotes, short and long rows, bare CRs and bad UTF-8; a link; the
  listing given back as input; bad setups; and a full disk. Each was read rightly or refused with a
  reason. A CSV that's cut inside an unquoted last cell can't be told from a whole one.
- Single comments of 200,000 sentences, labels, brackets, marks or pieces of markup: under 2 seconds
  each. 100,000 comments took 7 seconds with 10 templates, 13 with 1,000 unrelated ones, and 39 with
  100 variants of one letter. With 500 variants, 20,000 comments took 40 seconds.
- The library was tried through the command and examples/demo.stet.

## 2027-01-09, at e81ec31

A second review of the same code, looking where the first didn't. Three more bugs. Each files or
ranks a comment wrongly with no warning, and none loses a comment or a passage. Only the first comes
from everyday text.

### Bugs

**1. Listing a part or an article hides the sections under it, so their readers miss the comment.**
There are no templates.

| Sections | Comment | Right topics | Seen |
|-|-|-|-|
| Part 60, 60.5, 60.5(a), 60.5(b) | `I oppose 40 CFR Part 60.5.` | 60.5 | only Part 60 |
| the same | `I oppose Part 60.5(a) and (b).` | 60.5(a), 60.5(b) | only Part 60 |
| 5.1, 5.2, Article 5 | `I oppose Article 5.1 and 5.2.` | 5.1, 5.2 | Article 5, 5.2 |

- Right: NOTES.md says that "a citation goes to the most exact section that's listed". README's proof
  leaves out a number that's "part of a longer citation that was found", but 60.5 is no part of
  Part 60. With Part 60 off the list, the first two rows are filed rightly.
- Seen: the listing shows `section: "Part 60.5"`, and yet says `60.5: 0 comments`.

**2. Characters that can't be seen change a comment's priority and topics.** NOTES.md says that
"invisible characters make no difference", and that "a zero-width space is a space". That holds for
words, but not for sentences or citations. Below, `\u200b` is a zero-width space, and `\u200e` is a
left-to-right mark.

The evidence phrases are "studies show" and "we measured", and the template is `I urge you to
withdraw the proposed rule on wells. Studies show harm.` A copy is that and then
`\u200bAnn Lee, Ames, Iowa`.

- Right: low, as it is with a plain space.
- Seen: high. Given 1,000 of them and then `We measured 14 mg/L.`, that last one is read 1,001st.

With the sections 3.2, 3.2(a), 3.2(b) and 3.2(a)(1):

| Comment | Right topics | Seen |
|-|-|-|
| `I oppose 3.2\u200b(a).` | 3.2(a), as with a space | only 3.2 |
| `I oppose 3.2(a) and \u200e(b).` | 3.2(a) and 3.2(b), as without the mark | only 3.2(a) |
| `I oppose 3.2(a)\u200e(1).` | 3.2(a)(1), as without the mark | only 3.2(a) |

**3. A Japanese phrase that ends in ー is missed before a Latin letter.** The evidence phrase is
`レビュー` ("review"), and the comment is `レビューAを見てください。` ("Please see review A.").

- Right: high, since NOTES.md says that in Japanese each character is a word.
- Seen: low. It's high with a space before the A.

### For the owner to decide

These follow the written rules, or no rule settles them, but they could hurt a reviewer. Each was
tried.

- **The digest can put an opposite view under `Nothing new`.** After `Section 3. I support it.
  Section 4. I oppose it.`, the comment `Section 3. I oppose it. Section 4. I support it.` has no
  entry. Only the order of its numbers shows the difference.
- **A spreadsheet's empty row, `,`, is counted as a submission.** Two of them refuse the file, with
  `two comments have the id ""` and no line number. The second header of two joined exports is
  counted as a submission too.
- **A lost space or blank line can make every signer high.** That happens to the copy in bug 2 with
  nothing before "Ann", and to a filled `I am a ___ and studies show that ___ will suffer.` if the
  blank line after the greeting before it becomes one line break.
- **A new sentence that borrows five of the template's words can be only medium.** With
  examples/setup.json, a copy that adds `Studies show that family farms can afford it.` reverses the
  letter, and its phrase is called the template's.
- **A section that's listed in full is only found in that very form.** If it's listed as
  `40 CFR 141.2`, then `§ 141.2` and `40 CFR § 141.2` are low with no topic. So is `section 3.2` if
  it's listed as `3.2 Monitoring`. Such a setup gets no warning.
- **More citations are low with no topic.** With examples/setup.json, `paragraph (b) of section 5.1`
  misses 5.1(b), and `I oppose 4(b).` misses 4. A test asks for the like of that last one, though
  NOTES.md says that 4(b) "counts anywhere". `§§ 141.2,141.3` misses both of those sections, much as
  README's "sections 101,102" does.
- **A mail program's `>` hides a phrase or a list's next item** at a wrapped line, as in
  `we\n> measured` or `sections 3 and\n> 4`. And the phrase "U.S. Census" doesn't match "US Census".

### What else was tried

- 1,500 generated dockets of 40 comments, with many ties and overlapping templates, against a
  separate model. It agreed on every kind and template. Given the program's passages, it also agreed
  on the reading order, the digest's JSON, its printed numbers and its `Nothing new` lines.
- Every Unicode character, in texts and in ids. The listing's quotes and ids read back exactly as
  JSON, and every passage matched its offsets.
- A docket of 1.6 million comments (2.2 GB) was counted rightly, in under a minute and 9 GB.
- Large setups. On 20,000 comments, 20,000 sections took 0.6 seconds, and 5,000 phrases that all
  start with "the" took 9. About 90 MB of copies took 2 seconds with a template of 20 sentences, and
  15 with one of 10,000.
- Both files given through pipes, and the library copied into a new project as README.md says. Both
  worked.
