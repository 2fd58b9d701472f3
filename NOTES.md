# Notes

## Open questions about the spec

- **Is a signed form letter still a form letter?** Here it's a personalized copy, because no count
  of words tells "Jane Doe" from "I disagree". It gets low priority, and sorts near the end.
- **What if two submissions have the same id?** That may be one submission exported twice, or two
  different ones. Either guess could miscount, so the whole batch is refused and the id is named.
- **What is a topic?** Here it's one of the proposal's section numbers. A section that only the
  template's unchanged sentences cite isn't a topic of its copies, so a form letter has no topics.
- **Do the criteria apply to a template's sentence that the sender edited?** Here they do, since one
  added or removed "not" can reverse it. The template's own phrases there earn only medium priority,
  so that thousands of filled-in blanks can't bury a new objection.

## Rules that must always hold

1. Every submission is counted exactly once, and none is discarded.
2. An added passage that meets the review criteria always reaches a reader, however much of the
   letter was copied.
3. Quoted passages match the original text character for character.
4. A comment is only set aside as a form letter if it has exactly a template's words.
5. Every priority above low, and every topic, comes with the passage that earned it. A sentence
   that was copied unchanged earns nothing.
