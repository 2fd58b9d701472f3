# Reviews

## 2027-01-09, at 0e8221b

Two bugs. Both rank or file a comment wrongly with no warning. Neither loses a comment or a passage.

### Bugs

**1. A blank that's on its own line, or just after a period, isn't honored, so signers bury a real
objection.** The evidence phrases are "studies show" and "we measured". Each template and each copy
is `I urge you to withdraw the proposed rule on wells. ` and then the text below, where `\n` is one
line break. The first row does the same with `<br/>` for each.

| Template | Copy |
|-|-|
| `I am a\n___\nand studies show that ___ will suffer.` | `I am a\nnurse\nand studies show that Ames will suffer.` |
| `I pay $___.___ and studies show that ___ will suffer.` | `I pay $45.50 and studies show that Ames will suffer.` |
| `I hold permit No.___ and studies show that ___ will suffer.` | `I hold permit No.12 and studies show that Ames will suffer.` |

- Right: medium, with only the two fillings added, and "studies show" noted as the template's words.
  NOTES.md says that "a blank is in the sentence that a word in its place would be in", and that a
  single line break doesn't end one. Its rule 7 says that filling in a blank never earns high
  priority for the template's phrase. README's limit for "Ft. Dodge" doesn't apply, since the program
  itself quotes each copy as one sentence.
- Seen: all three are high. The first shows `added: "nurse\nand studies show that Ames will suffer"`,
  and calls the phrase the sender's. Given 1,000 of any one of them and then `We measured 14 mg/L.`,
  that last comment is read 1,001st. It's read first if the template has `I am a ___ and` or
  `I pay $___ and`, with the same copies.

**2. A list of sections stops at some remarks in brackets, so a section's reader misses the comment.**
The sections are 3 and 4, and there are no templates.

| Comment | Right | Seen |
|-|-|-|
| `I oppose sections 3 ("Fees") and 4.` | topics 3 and 4 | only 3 |
| `I oppose sections 3 (&ldquo;Fees&rdquo;) and 4.` | topics 3 and 4 | only 3 |
| `I oppose sections 3 ( fees ) and 4.` | topics 3 and 4 | only 3 |
| `I oppose sections 3 [fees] and 4.` | topics 3 and 4 | only 3 |
| `I oppose sections 3 (the fees in (b) especially) and 4.` | topics 3 and 4 | only 3 |
| `I oppose sections 2 ("Fees") and 4.` | medium, topic 4 | low, no topics |
| `I oppose sections 2-b and 4.` | medium, topic 4 | low, no topics |

NOTES.md says that "a list of sections goes on past what's in brackets, and past sections that aren't
listed", and README's limits give none of these. With `(Fees)` or `2-B`, the 4 is found.

### For the owner to decide

These follow the written rules, but could hurt a reviewer. Each was tried.

- **A change of punctuation alone can change a number, and nobody reads it.** If the template has
  `the 1/2 mile buffer and the 50' setback`, a copy with `the 1-2 mile buffer and the 50" setback` is
  a form letter. The digest also takes "Use a 1-2 mile buffer." for a repeat of "Use a 1/2 mile
  buffer.", and never quotes it.
- **Other markup turns a form letter into a high one.** That happens with `won&#8217;t` or
  `won&amp;#39;t` in a short sentence that has a listed phrase, or a `<span style=…></span>` before
  it. `&#039;` isn't read either.
- **An export that writes `<br />` and then a real line break** splits each wrapped sentence. A copy
  that's only signed goes from low to medium, and gains the template's topics.
- **Ordinary ways to fill a blank earn high for the template's phrase:** "John Q. Public",
  "Ft. Dodge", and "I am an engineer" for `I am a ___`.
- **A copy that only drops sentences is low, and doesn't show which were dropped.**
- **A citation runs across a blank line.** `Section 3.2\n\n(a) It costs too much.` is filed under
  3.2(a) and not 3.2, though the (a) may only number the sender's first point.
- **Some citations aren't found.** `3.2(a) and/or (b)` misses 3.2(b), as README's `&` does. `Section
  No. 4` has no topic, and `sections 3 (see p. 12) and 4` misses 4.
- **A phrase that's listed as `R&amp;D` is accepted,** and leaves `Fund R&amp;D.` low. This is the
  open question in NOTES.md.

### What else was tried

- About 180,000 generated comments of markup, blanks, citations and odd Unicode. None panicked, and
  every quote matched its offsets. Marked-up and plain dockets had the same totals, topics, reading
  order and digest.
- 45,000 lists with a further label, against the same ones written in full. 46 differed: the
  exception that NOTES.md gives for 52.212-4, and a bare number after a list of a named section, as
  in "Article 5(b) or (c) and 4".
- Over 100 forms of citation, and 20 templates with blanks or markup, by hand.
- CSVs with a BOM, a NUL, bad quotes, short and long rows, bare CRs and bad UTF-8; a link; the
  listing given back as input; bad setups; and a full disk. Each was read rightly or refused with a
  reason. A CSV that's cut inside an unquoted last cell can't be told from a whole one.
- Single comments of 200,000 sentences, labels, brackets, marks or pieces of markup: under 2 seconds
  each. 100,000 comments took 7 seconds with 10 templates, 13 with 1,000 unrelated ones, and 39 with
  100 variants of one letter. With 500 variants, 20,000 comments took 40 seconds.
- The library was tried through the command and examples/demo.stet.
