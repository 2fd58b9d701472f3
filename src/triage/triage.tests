import ./helpers { assess, quotes_in, report_on }
import ./samples { campaign, farms_ending, farms_opening, farms_setup }

test "a form letter earns nothing from its template's words" {
  expect assess(campaign.upper_ascii(), farms_setup) == Assessment {
    id: "c",
    kind: :form_letter,
    template: "farms",
    priority: :count_only,
    topics: [],
    passages: [],
  }
}

test "a signature makes a personalized copy of low priority" {
  result = assess("{campaign}\n\nAnn Lee", farms_setup)
  expect (result.kind, result.priority) == (:personalized, :low)
  expect result.topics.is_empty() and quotes_in(result) == ["Ann Lee"]
}

test "an objection is found however much was copied around it" {
  copied = "{campaign} ".repeat(each(1, 200))
  result = assess("{copied}We measured lead, so fix 5.1. {copied}", farms_setup)
  expect (result.kind, result.priority) == (:personalized, :high)
  expect result.topics == ["5.1"] and quotes_in(result) == ["We measured lead, so fix 5.1."]
}

test "one added word can meet the criteria" {
  expect assess(campaign.replace("written.", "written instead."), farms_setup).priority == :high
}

test "a removed word reaches a reader, under the section that it's about" {
  result = assess(campaign.replace("not adopt", "adopt"), farms_setup)
  expect result.priority == :medium and result.topics == ["4"]
  expect quotes_in(result) == ["Please do adopt section 4 as it is written."]
}

test "a point, a minus or a per-mille sign keeps a copy from being set aside" {
  template = "Please set the limit for all of our wells at 5 and no lower."
  setup = Setup { templates: [Template { name: "t", text: template }] }

  text = template.replace("5", each(".5", "-5", "5‰"))
  result = assess(text, setup)
  expect result.kind == :personalized and quotes_in(result) == [text]
}

test "no part of a template's sentence passes for the whole of it" {
  stance = ["We", "do", "not", "support", "the", "rule"]
  setup = Setup {
    templates: [Template { name: "t", text: "{farms_opening} {stance.join(" ")}. {farms_ending}" }],
  }

  for start in 0..stance.size {
    for end in start + 1..=stance.size {
      part = "{stance[start..end].join(" ")}."
      result = assess("{farms_opening} {part} {farms_ending} Al", setup)
      expect result.kind == :personalized
      expect quotes_in(result) == if end - start == stance.size { ["Al"] } else { [part, "Al"] }
    }
  }
}

test "a citation is found even if it begins in a sentence that's unchanged" {
  template = "I ask you to look again at Art. 4 and at what it costs us."
  setup = Setup {
    templates: [Template { name: "t", text: template }],
    sections: ["Art. 4", "Art. 5"],
  }

  result = assess(template.replace("4", "5"), setup)
  expect result.priority == :medium and result.topics == ["Art. 5"]
  expect quotes_in(result) == ["Art. 5 and at what it costs us."]
  expect quotes_in(assess("See Art. 5. Thanks.", setup)) == ["See Art. 5", "Art. 5.", "Thanks."]
}

test "a few new words beside the template's phrase are only of medium priority" {
  expect assess(campaign.replace("my county", "Polk County"), farms_setup).priority == :medium
}

test "the template's phrase counts in a sentence that the sender wrote" {
  result = assess(
    "{campaign} Studies show that family farms near us lost half their wells to it.",
    farms_setup,
  )
  expect result.priority == :high
}

test "a sentence is the sender's once half of its words are" {
  expect assess(
    "{campaign} Studies show that family farms will soon go broke.",
    farms_setup,
  ).priority == :medium
  expect assess(
    "{campaign} Studies show that family farms will very soon go broke.",
    farms_setup,
  ).priority == :high
}

test "a phrase that's made only by removing words is quoted, with high priority" {
  template = "For many years now our data do not show any harm to the rivers."
  setup = Setup { templates: [Template { name: "t", text: template }], evidence: ["our data show"] }

  result = assess(template.replace("do not ", ""), setup)
  expect result.priority == :high
  expect result.passages[0].findings.map(finding => finding.quote.text) == ["our data show"]
}

test "an original is tested whole" {
  result = assess("Keep 5.1 and § 4. Test yearly instead. Thanks, and keep 5.1!", farms_setup)
  expect (result.kind, result.priority) == (:original, :high) and result.template is none
  expect result.topics == ["5.1", "4"] and result.passages.size == 3
}

test "naming the rule many times doesn't make a comment part of a campaign" {
  rule = "the National Primary Drinking Water Regulation"
  short = "Keep our wells clean for the children."
  setup = Setup {
    templates: [
      Template { name: "against", text: "I oppose {rule}. {campaign}" },
      Template { name: "for", text: short },
    ],
  }

  own = "Our lab has data of its own that bear on {rule}. ".repeat(4)
  expect assess(own, setup).kind == :original
  expect assess("{short} {own}", setup).template == "for"
}

test "a comment with no words is still read" {
  result = assess(each("", " \n", "???"), farms_setup)
  expect (result.kind, result.priority) == (:original, :low)
}

test "a setup that couldn't work as meant is refused" {
  template = Template { name: "a", text: "No." }
  expect Review.new(Setup { templates: [template, template] }) fails :repeated_template("a")
  expect Review.new(Setup { templates: [Template { name: "b", text: "…" }] }) fails :empty_template(
    "b"
  )
  expect Review.new(Setup { sections: ["§"] }) fails :empty_section("§")
  expect Review.new(Setup { evidence: [""] }) fails :empty_phrase("")
  expect Review.new(Setup { alternatives: ["-"] }) fails :empty_phrase("-")
}

test "a review keeps every section, and one that's listed twice only once" {
  numbers = List.filled_by(300, at => "{at / 10 + 1}.{at % 10}")
  review = Review.new(Setup { sections: numbers + ["§ 1.0", "Section 30.9"] })
  report = review.report(numbers.map(number => Comment { id: number, text: "Drop {number}." }))
  expect report.topics == List.filled_by(300, at => Topic { section: numbers[at], comments: [at] })
}

test "a report counts every comment, and orders all but the form letters" {
  report = report_on(
    [
      campaign,
      "{campaign} Ann",
      "{campaign} Bo",
      "I just don't like it.",
      "Section 4 is fine.",
      "{campaign} We measured it in all of the wells.",
      "Use 3.2 and § 4 instead.",
      campaign,
    ],
    farms_setup,
  )
  expect report.totals == Totals { form_letters: 2, personalized: 3, originals: 3 }
  expect report.campaigns == [Campaign { template: "farms", form_letters: 2, personalized: 3 }]
  expect report.reading_order == [6, 5, 4, 3, 1, 2]
  expect report.topics == [
    Topic { section: "3.2", comments: [6] },
    Topic { section: "4", comments: [6, 4] },
    Topic { section: "5.1", comments: [] },
  ]
}

test "no comments make an empty report" {
  report = report_on([], farms_setup)
  expect report.totals == Totals { form_letters: 0, personalized: 0, originals: 0 }
  expect report.reading_order.is_empty() and report.assessments.is_empty()
}

test "a repeated id is refused, and not counted twice or dropped" {
  comments = ["a", "b", "a"].map(id => Comment { id, text: "No." })
  expect Review.new(farms_setup).report(comments) fails RepeatedId { id: "a" }
}

test "each template counts only its own copies" {
  texts = ["Keep our wells clean for the children.", campaign, "Nobody has sent this letter in."]
  review = Review.new(Setup {
    templates: List.filled_by(3, at => Template { name: "t{at}", text: texts[at] }),
  })

  sent = [texts[0], "{texts[0]} Al", "{texts[0]} Bo", campaign, campaign, "{campaign} Cy", "No."]
  report = review.report(List.filled_by(sent.size, at => Comment { id: "{at}", text: sent[at] }))
  expect report.totals == Totals { form_letters: 3, personalized: 3, originals: 1 }
  expect report.campaigns == [
    Campaign { template: "t0", form_letters: 1, personalized: 2 },
    Campaign { template: "t1", form_letters: 2, personalized: 1 },
    Campaign { template: "t2", form_letters: 0, personalized: 0 },
  ]
}

test "of two templates with the same words, the first gets all the copies" {
  review = Review.new(Setup {
    templates: [Template { name: "z", text: campaign }, Template { name: "a", text: campaign }],
  })

  comments = [Comment { id: "1", text: campaign }, Comment { id: "2", text: "{campaign} Al" }]
  expect review.report(comments).campaigns == [
    Campaign { template: "z", form_letters: 1, personalized: 1 },
    Campaign { template: "a", form_letters: 0, personalized: 0 },
  ]
}

test "within a priority, more criteria come first, then more words, then the first given" {
  report = report_on(
    [
      "We measured it.",
      "We measured it. We measured it again.",
      "We measured that.",
      "We measured 3.2.",
      "We measured 3.2 instead.",
      "We measured it in a great many ways.",
    ],
    farms_setup,
  )
  expect report.reading_order == [4, 3, 5, 1, 0, 2]
}
