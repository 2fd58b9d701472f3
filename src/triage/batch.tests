import ./helpers { only_passage, report_on }
import ./samples { campaign, farms_setup }

test "a report counts every comment, and orders all but the form letters" {
  report = report_on(
    [
      campaign,
      "{campaign} Ann",
      "{campaign} Bo",
      "I just don't like it.",
      "Section 4 is fine.",
      "{campaign} We measured it in all of the wells.",
      "Use 3.2 and § 4 instead.",
      campaign,
    ],
    farms_setup,
  )
  expect report.totals == Totals { form_letters: 2, personalized: 3, originals: 3 }
  expect report.campaigns == [Campaign { template: "farms", form_letters: 2, personalized: 3 }]
  expect report.reading_order == [6, 5, 4, 3, 1, 2]
  expect report.topics == [
    Topic { section: "3.2", comments: [6] },
    Topic { section: "4", comments: [6, 4] },
    Topic { section: "5.1", comments: [] },
  ]
}

test "no comments make an empty report" {
  report = report_on([], farms_setup)
  expect report.totals == Totals { form_letters: 0, personalized: 0, originals: 0 }
  expect report.reading_order.is_empty() and report.assessments.is_empty()
}

test "a repeated id is refused, and not counted twice or dropped" {
  comments = ["a", "b", "a"].map(id => Comment { id, text: "No." })
  expect Review.new(farms_setup).report(comments) fails RepeatedId { id: "a" }
}

test "each template counts only its own copies" {
  texts = ["Keep our wells clean for the children.", campaign, "Nobody has sent this letter in."]
  review = Review.new(Setup {
    templates: List.filled_by(3, at => Template { name: "t{at}", text: texts[at] }),
  })

  sent = [texts[0], "{texts[0]} Al", "{texts[0]} Bo", campaign, campaign, "{campaign} Cy", "No."]
  report = review.report(List.filled_by(sent.size, at => Comment { id: "{at}", text: sent[at] }))
  expect report.totals == Totals { form_letters: 3, personalized: 3, originals: 1 }
  expect report.campaigns == [
    Campaign { template: "t0", form_letters: 1, personalized: 2 },
    Campaign { template: "t1", form_letters: 2, personalized: 1 },
    Campaign { template: "t2", form_letters: 0, personalized: 0 },
  ]
}

test "of two templates with the same words, the first gets all the copies" {
  review = Review.new(Setup {
    templates: [Template { name: "z", text: campaign }, Template { name: "a", text: campaign }],
  })

  comments = [Comment { id: "1", text: campaign }, Comment { id: "2", text: "{campaign} Al" }]
  expect review.report(comments).campaigns == [
    Campaign { template: "z", form_letters: 1, personalized: 1 },
    Campaign { template: "a", form_letters: 0, personalized: 0 },
  ]
}

test "within a priority, more criteria come first, then more words, then the first given" {
  report = report_on(
    [
      "We measured it.",
      "We measured it. We measured it again.",
      "We measured that.",
      "We measured 3.2.",
      "We measured 3.2 instead.",
      "We measured it in a great many ways.",
    ],
    farms_setup,
  )
  expect report.reading_order == [4, 3, 5, 1, 0, 2]
}

test "a phrase that's on both lists meets two criteria" {
  setup = Setup { evidence: ["we measured", "pilot"], alternatives: ["pilot"] }
  report = report_on(["We measured it in all of our wells.", "Try a pilot."], setup)
  expect report.assessments.map(each => each.priority) == [:high, :high]
  expect only_passage(report.assessments[1]).findings.map(found => found.criterion)
    == [:evidence, :alternative]
  expect report.reading_order == [1, 0]
}
