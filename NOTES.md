# Notes

## Rules that must always hold

1. Every submission is counted exactly once, and none is discarded.
2. An added passage that meets the review criteria always reaches a reader, however much of the
   letter was copied.
3. Quoted passages match the original text character for character, with any markup and invisible
   characters.
4. A comment is only set aside as a form letter if it has exactly a template's words. In a copy, a
   sentence is only passed over if the template has it as a whole.
5. Every priority above low, and every topic, comes with the passage that earned it. In a copy,
   a sentence that was left unchanged earns nothing.
6. A listed phrase in a passage earns high priority if the copied template doesn't have it. Filling
   in a blank never earns high priority for a phrase that's wholly the template's, and every word of
   a filling is quoted to a reader.
7. The listing and the digest each name every comment but the form letters exactly once. The listing
   quotes all of their passages. The digest quotes or numbers each one, and quotes it or one that's
   the same in an entry of at least the priority that it earns.
8. A comment, a template, a phrase or a section is judged as its plain text would be. That text has
   the plain characters in place of markup, a space for each zero-width space, and no other
   invisible character. Nothing else in it changes, and it isn't read a second time. So markup and
   invisible characters never change a comment's kind, template, priority, topics or place, in the
   listing or the digest, and are never a reason to refuse it.
9. "3.2(a) and (b)" has the same topics as "3.2(a) and 3.2(b)".
10. Listing a part or an article never takes a comment away from a more exact section that it cites.

## Other rules

### Setups and dockets

- A setup is refused if it has an unknown field or two templates with one name, or if the plain text
  of a template, a phrase or a section has nothing to match.
- A section that's listed twice, as 3.2 and § 3.2 or `&sect; 3.2`, is one topic, under the first of
  those names.
- A repeated id refuses the whole batch, and is named. It may be one submission exported twice, or
  two different ones, and either guess could miscount.
- The CSV's other columns are ignored, but no two may have the same name.

### Output

- The command exits with 2 for input that it refuses, and with 3 if the report couldn't be written,
  or 141 if that's because a pipe was closed.
- The listing escapes its quotes as JSON does, so a line break shows as `\n`.
- `--json` lists the form letters too, with the priority `count_only`. A quote's `start` and `end`
  count the bytes of the text as it was given.
- With `--digest` too, the JSON has one more field, `digest`, whose numbers are positions from 0. Its
  `entries` each have a `comment`, a `priority`, `topics` and the `quoted` passages. Its `shared`
  has the `comment` and `passage` where each first occurs, and all the `comments` that have it, so #1
  is the first of those. Its `nothing_new` lists those comments in reading order. In the library, a
  digest's `numbers` also say which shared passage each passage is.

### Markup and invisible characters

- Markup is `<br>`, `<br/>` or `<br />` in any case, each of which is one line break, and these
  codes: `&amp;` `&lt;` `&gt;` `&quot;` `&#39;` `&lsquo;` `&rsquo;` `&ldquo;` `&rdquo;` `&ndash;`
  `&mdash;` `&sect;` `&nbsp;`. A code has to be in lower case and have its semicolon, and a piece of
  markup with an invisible character inside it is ordinary text. `&amp;sect;` isn't §.
- Markup isn't read in ids or in templates' names. A phrase or a section is reported as it was
  listed.
- The invisible characters are those that Unicode calls default ignorable. A passage's quote takes
  in any at its ends but a zero-width space, and a word's quote takes in those right after it.
- A quote has all of a piece of markup or none of it. A `<br>` or an `&nbsp;` at either end of a
  sentence is left out of its quote, as any space is.

### Words and sentences

- A word is a run of letters, a number such as 1,500, 3.2 or .5, or one symbol such as $, % or an
  emoji. In Chinese, Japanese, Thai and the like, each character is a word. A comma is only part of
  a number before exactly three digits, so "sections 3,4" cites two. Hyphens and apostrophes are
  punctuation, but the minus of -5 is a word. Ligatures make no difference, but accents do.
- A sentence ends at a blank line, or at . ! or ? before a space. A single line break, which is LF,
  CR LF or a `<br>`, doesn't end one.
- Nor does an abbreviation's period, in upper or lower case. That takes in the likes of "Dr." and
  "U.S.", and p, Jan, Feb, Mar, Apr, Jun, Jul, Aug, Sep, Sept, Oct, Nov and Dec. It takes in "Docket
  No." and "Fed. Reg." if there are only spaces within a paragraph between their words, besides the
  period of "Fed.". So "the docket, no." ends a sentence.
- A phrase or a citation that spans two sentences, as "Art. 5" seems to, is quoted whole in each.

### Copies

- A copy belongs to one template: the one that it takes the most words from, then the shortest, then
  the first listed. Text from a second template counts as added. Repeating a template's words, such
  as the rule's name, takes no more of them. A template of fewer than five words has form letters,
  but no personalized copies.
- A signed form letter is a personalized copy, because no count of words tells "Jane Doe" from "I
  disagree". It gets low priority, and sorts near the end.
- The criteria apply to a template's sentence that the sender edited, since one added or removed
  "not" can reverse it. Stray marks, such as a mail program's ">" or a blank line inside a sentence,
  count as edits. In a sentence that fills no blanks, a word is the sender's unless it's in a run of
  five that the template has too.
- A copy that only drops, repeats or moves whole sentences is personalized, and a comment with no
  words is an original. Each has low priority and no passages.

### Blanks

- Only the plain underscore, _, makes a blank. It's in the sentence that a word in its place would be
  in, so it may be on a line of its own, or after a period, as in `$___.___`. One that stands alone,
  as a paragraph or a sentence, marks nothing.
- A copy's sentence *fills* the template's if it has all of its words in order, and other words only
  at the blanks. Just those are the sender's, and the sentence counts as edited however long they
  are. One that's changed outside its blanks is judged as if it had none.
- An earlier blank takes as few words as it can, and may take none. If a sentence fills several of
  the template's, it's the one with the most words, and then the first. A sentence that the template
  has as a whole is passed over, even if it would fill another's blank.
- A blank that's left unfilled can cut a copy's sentence, as one on a line of its own does. Each part
  then fills its own part of the template's sentence, if the cut has underscores in it, or the
  template's words for that place on one side.

### Phrases and order

- Phrases match whole words, with no stemming, so list "study" and "studies" separately. Punctuation
  doesn't matter, so "the first phase. In 2020" has "phase in", and "we can't" has "we can". A
  template has a phrase if it has its words in a row, even across a stop or a blank.
- Within a priority, comments that meet more of the three criteria come first, then those that add
  more words, and then those given first.

### Citations

- A topic is a listed section that a passage cites. One that only the template's unchanged sentences
  cite isn't a topic of its copies, so a form letter has no topics.
- A listed number with several parts, such as 3.2 or 4(b), counts anywhere but in an amount, such as
  $3.2, 3.2% or PM2.5. A plain one, such as 4, needs a word like "section" or "§" before it or its
  list. A sign or a unit makes an amount only across spaces or a hyphen, and never across a blank
  line.
- A doubtful citation is kept: "3.2 mg/L" cites 3.2, "under section 3, 4 farms closed" cites 4 too,
  and "for my part I agree" cites a section I.
- A list of sections goes on past sections that aren't listed, such as 2-b, and past a remark in
  round or square brackets, so long as the sentence doesn't end inside it. A plain number that starts
  a remark is no item in "3 (5 farms)" or "3[5]", but after other marks, as in "3 [5 farms]", it's
  kept as a doubtful citation.
- A footnote's raised digit is no part of a section's number, unless the section is listed with it.
- A citation goes to the most exact section that's listed: 3.2(a)(1) cites 3.2 unless 3.2(a) is
  listed too, and "Part 60.5" cites Part 60 unless 60.5 is. If two go as far, as Part 60 and 60 do,
  it's the one with the name. The end of a number is no number by itself, so "52.212-4(a)" cites
  52.212-4, and not 4(a). A remark such as "3.2 (a bad rule)" names no subsection. A range cites only
  its ends.
- A further label, such as the (b) of "3.2(a) and (b)", stands for the number before it in the same
  sentence, listed or not, with this label in place of its last.
  - It's joined on by a comma, or by a dash, "and", "or", "to" or "through", with or without a comma
    first.
  - It's in round brackets, and is a letter, a repeated letter, digits, a numeral of i, v and x, a
    word that a listed section has in brackets, or several of those that touch, as in (1a). Anything
    else, such as "(fees)" or "(b, c)", names no subsection and ends the list.
  - It cites one section at most. So "§ 52.212-4(a), (b)" isn't filed under a section 4, though an
    unlisted 52.212-4(b) that's written in full would be, as a doubtful citation.
  - Its finding quotes just the label and its brackets. In "3.2(a) and (b)(1)", the (b)(1) stands for
    3.2(b)(1), and is quoted whole if that's listed.

### The digest

- Two passages are *the same* if they quote the same words in order, have findings of the same listed
  phrases and sections, however often and in whatever order, and would each alone earn the same
  priority. Their words take in the template's, and any that a finding brings from the next or the
  last sentence.
- A passage that two or more comments have is *shared*, and is numbered in the order that the
  listing first shows it. It's a *repeat* if a comment earlier in the reading order has it.
- A comment is *folded* if its repeats quote more words than its other passages add, and then its
  repeats are only numbered. Any other is quoted whole. One whose passages are all repeats has no
  entry, and is named under `Nothing new`.
- A comment that has a shared passage twice counts once among those that have it. Each time is
  quoted or numbered, as in `repeats: #1, #1`, and each counts toward folding.
- An entry's priority, topics and place come from just the passages that it quotes. Entries that tie
  are in the order that their comments were given, and not the reading order.
- The digest's own counts have no commas, as in `Digest: 3001 passages, 1003 quoted` and
  `in 1000 comments`, though the counts above it say "1,001 comments".
