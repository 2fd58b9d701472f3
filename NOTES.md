# Notes

## Open questions about the spec

- **Should a listed article begin a list?** With Article 5 and 6 both listed, "Article 5 and 6" cites
  only Article 5, though it would cite 6 if Article 5 weren't listed. That's left as it was, since 6
  isn't a section under Article 5.

## Rules that must always hold

1. Every submission is counted exactly once, and none is discarded.
2. An added passage that meets the review criteria always reaches a reader, however much of the
   letter was copied.
3. Quoted passages match the original text character for character, with any markup and invisible
   characters.
4. A comment is only set aside as a form letter if it has exactly a template's words. In a copy, a
   sentence is only passed over if the template has it as a whole.
5. Every priority above low, and every topic, comes with the passage that earned it. In a copy,
   a sentence that was left unchanged earns nothing.
6. Without `--digest`, the listing shows every comment in the reading order, with all of its
   passages.
7. Filling in a blank never earns high priority for a phrase that's wholly the template's, and every
   word of a filling is quoted to a reader.
8. A listed phrase in a passage earns high priority if the copied template doesn't have it.
9. "3.2(a) and (b)" has the same topics as "3.2(a) and 3.2(b)".
10. The digest quotes every passage, or one that's the same, in an entry of at least the priority
    that the passage earns.
11. The digest names every comment but the form letters exactly once, and quotes or gives the number
    of each of its passages.
12. A comment gets the same kind, template, priority, topics and place, in the listing and in the
    digest, as it would with the plain characters in place of its markup. Markup is read only once,
    so the plain characters of `&amp;sect;` aren't read again.
13. Where there's no markup and no invisible character, a text is read just as it's written. Neither
    is ever a reason to refuse a comment.
14. A comment is judged as it would be with a space for each zero-width space, and without its other
    invisible characters. So is a template, a phrase or a section. But a piece of markup with one
    inside it is ordinary text.
15. Listing a part or an article never takes a comment away from a more exact section that it cites.

## Other rules

- A signed form letter is a personalized copy, because no count of words tells "Jane Doe" from "I
  disagree". It gets low priority, and sorts near the end.
- A repeated id refuses the whole batch, and is named. It may be one submission exported twice, or
  two different ones, and either guess could miscount.
- A topic is a listed section that a passage cites. One that only the template's unchanged sentences
  cite isn't a topic of its copies, so a form letter has no topics.
- The criteria apply to a template's sentence that the sender edited, since one added or removed
  "not" can reverse it.
- A word is a run of letters, a number such as 1,500, 3.2 or .5, or one symbol such as $, % or an
  emoji. In Chinese, Japanese, Thai and the like, each character is a word. A comma is only part of
  a number before exactly three digits, so "sections 3,4" cites two.
- Hyphens and apostrophes are punctuation, but the minus of -5 is a word. Ligatures make no
  difference, but accents do.
- The invisible characters are those that Unicode calls default ignorable. A passage's quote takes
  in any at its ends but a zero-width space, and a word's quote takes in those right after it.
- A sentence ends at a blank line, or at . ! or ? before a space, except after abbreviations such as
  "Dr." and "U.S.". A single line break doesn't end one. A line break is LF, CR LF or
  a `<br>`.
- The words of "Docket No." and "Fed. Reg." come together if there are only spaces within a
  paragraph between them, besides the period of "Fed.". So "the docket, no." ends a sentence.
- Phrases match whole words, with no stemming, so list "study" and "studies" separately.
- Punctuation doesn't matter in a phrase, so "the first phase. In 2020" has "phase in", and "we
  can't" has "we can".
- A template has a phrase if it has its words in a row, even across a stop or a blank.
- A doubtful citation is kept: "3.2 mg/L" cites 3.2, "under section 3, 4 farms closed" cites 4 too,
  and "for my part I agree" cites a section I.
- A section number with several parts, such as 3.2 or 4(b), counts anywhere but in an amount, such
  as $3.2 or 3.2%. A plain one, such as 4, needs a word like "section" or "§" before it or its list.
  A sign or a unit makes an amount only across spaces or a hyphen, and never across a blank line.
- A list of sections goes on past a remark in round or square brackets, whatever it holds, so long as
  the sentence doesn't end inside it. It also goes on past sections that aren't listed, such as 2-b.
- A plain number at the start of a remark is no item in "3 (5 farms)" or "3[5]". After other marks,
  as in "3 [5 farms]", it's kept as a doubtful citation.
- A footnote's raised digit is no part of a section's number, unless the section is listed with it.
- A citation goes to the most exact section that's listed: 3.2(a)(1) cites 3.2 unless 3.2(a) is
  listed too. A remark such as "3.2 (a bad rule)" names no subsection. A range cites only its ends.
- That holds after any name too: "Part 60.5" cites 60.5 if that's listed, and otherwise Part 60. If
  both go as far, as Part 60 and 60 do, it's the one with the name. The end of a number is no number
  by itself, so "52.212-4(a)" cites 52.212-4, and not 4(a).
- A further label in the same sentence stands for the number before it, listed or not, with this
  label in place of its last. It's joined on by a comma, or by a dash, "and", "or", "to" or
  "through", with or without a comma first. Its finding quotes just the label and its brackets.
- Such a label is in round brackets. It's a letter, a repeated letter, digits, a numeral of i, v and
  x, a word that a listed section has in brackets, or several of those that touch, as in (1a).
  Anything else, such as "(fees)" or "(b, c)", names no subsection and ends the list.
- A further label always replaces the last one. So the (b) of "3.2(a)(1) and (b)" is read as
  3.2(a)(b), and cites 3.2(a).
- A further label cites one section at most. So "§ 52.212-4(a), (b)" isn't filed under a section 4,
  though an unlisted 52.212-4(b) that's written in full would be, as a doubtful citation.
- In "3.2(a) and (b)(1)", the (b)(1) stands for 3.2(b)(1), and is quoted whole if that's listed.
- A section that's listed twice, as 3.2 and § 3.2, is one topic, under the first of those names.
- A phrase or a citation that spans two sentences, as "Art. 5" seems to, is quoted whole in each.
- A copy belongs to one template: the one that it takes the most words from, then the shortest, then
  the first listed. Text from a second template counts as added. Repeating a template's words, such
  as the rule's name, takes no more of them.
- An earlier blank takes as few words as it can, and may take none. If a sentence fills several of
  the template's, it's the one with the most words, and then the first.
- Only one sentence can fill one sentence. A filling that seems to split it, as "Ft. Dodge" does, or
  to join it to the next, as "Acme Inc." does in a last blank, fills nothing.
- A blank that's left unfilled can cut a copy's sentence, as one on a line of its own does. Each part
  then fills its own part of the template's sentence, if the cut has underscores in it, or the
  template's words for that place on one side.
- A sentence that the template has as a whole is passed over, even if it would fill another's blank.
- A blank is in the sentence that a word in its place would be in. One that stands alone, as a
  paragraph or a sentence, marks nothing. Only the plain underscore, _, makes a blank.
- Blanks change no comment's kind or template, so a copy still needs runs of five words.
- A template of fewer than five words has form letters, but no personalized copies.
- A copy that only drops, repeats or moves whole sentences is personalized, with low priority and no
  passages. A comment with no words is an original with low priority.
- Stray marks, such as a mail program's ">" or a blank line inside a sentence, count as edits.
- Only known templates are recognized. Identical originals are each listed, unless it's a digest.
- Within a priority, comments that meet more of the three criteria come first, then those that add
  more words, and then those given first.
- A setup is refused if it has an unknown field, two templates with one name, or a template, phrase
  or section with nothing to match.
- In a digest, a passage's words are those of its whole quote, with the template's and any that a
  finding takes in from the next or the last sentence. How often a phrase or a section is found in
  it, and in what order, makes no difference to which passages are the same.
- A comment that has a shared passage twice counts once among those that have it. Each time is
  quoted or numbered, as in `repeats: #1, #1`, and each counts toward folding.
- Entries that tie are in the order that their comments were given, and not the reading order.
- The digest's own counts have no commas, as in `Digest: 3001 passages, 1003 quoted` and
  `in 1000 comments`, though the counts above it say "1,001 comments".
- A quote has all of a piece of markup or none of it. A `<br>` or an `&nbsp;` at either end of a
  sentence is left out of its quote, as any space is.
- Markup is read in the listed phrases and sections, once, but each is reported as it was listed. So
  `&sect; 4` and `4` are one section that's listed twice.
- A template, phrase or section of nothing but markup for spaces and punctuation has no words, so its
  setup is refused.
