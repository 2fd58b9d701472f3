import ./templates

fn criteria() -> Criteria {
  var result = Criteria { phrases: phrases.Index.new(), sections: sections.Index.new() }
  for (signal, listed) in [(phrases.Signal.evidence, "Univ. study"), (:alternative, "instead")] {
    result.phrases.add(phrases.Phrase { signal, listed, keys: words.split(listed).keys })
  }

  _ = result.sections.add("3.2", words.split("3.2"))
  result
}

fn passages_in(text: Str) -> List<Passage> {
  var index = templates.Index.new()
  template = words.split("We ask that you keep section 3.2 instead of the old rule.")
  index.add(template)
  in_template = criteria().phrases.said_in(template.keys)

  letter = words.split(text)
  changes.in_copy(letter, index, 0).map(change => examine(letter, change, in_template, criteria()))
}

test "a passage quotes its sentence, its added words and its findings as they were written" {
  expect passages_in(" “Drop §3.2\r\nINSTEAD!” ") == [
    Passage {
      quote: Quote { start: 1, end: 27, text: "“Drop §3.2\r\nINSTEAD!”" },
      authorship: :written,
      added: [Quote { start: 4, end: 23, text: "Drop §3.2\r\nINSTEAD" }],
      added_words: 4,
      findings: [
        Finding {
          criterion: :alternative,
          listed: "instead",
          quote: Quote { start: 16, end: 23, text: "INSTEAD" },
          is_added: true,
        },
        Finding {
          criterion: :section,
          listed: "3.2",
          quote: Quote { start: 11, end: 14, text: "3.2" },
          is_added: true,
        },
      ],
    },
  ]
}

test "the template's words in an edited sentence are found, and marked as not added" {
  passage = passages_in("We ask that you keep NO section 3.2 instead of the old rule.")[0]
  expect passage.added.map(quote => quote.text) == ["NO"]
  expect passage.findings.map(finding => (finding.listed, finding.is_added))
    == [("instead", false), ("3.2", false)]
}

test "a phrase that crosses a period is quoted whole in each sentence" {
  expect passages_in("See the Univ. study of wells.").map(passage => passage.quote.text)
    == ["See the Univ. study", "Univ. study of wells."]
}

test "every stretch of added words is quoted and counted" {
  passage = passages_in(
    "Now we ask that you keep only 3.2, not section 3.2 instead of the old rule, sir."
  )[0]
  expect passage.authorship == :edited
  expect passage.added.map(quote => quote.text) == ["Now", "only 3.2, not", "sir"]
  expect passage.added_words == 5
  expect passage.findings.map(finding => (finding.listed, finding.is_added))
    == [("instead", false), ("3.2", true), ("3.2", false)]
}
