import ./helpers { added_in, assess, findings_in, only_passage, quotes_in }
import ./samples {
  campaign, farms_ending, farms_opening, farms_setup, limit_claim, limit_opening, wells_setup,
}

test "a form letter earns nothing from its template's words" {
  expect assess(campaign.upper_ascii(), farms_setup) == Assessment {
    id: "c",
    kind: :form_letter,
    template: "farms",
    priority: :count_only,
    topics: [],
    passages: [],
  }
}

test "a signature makes a personalized copy of low priority" {
  result = assess("{campaign}\n\nAnn Lee", farms_setup)
  expect (result.kind, result.priority) == (:personalized, :low)
  expect result.topics.is_empty() and quotes_in(result) == ["Ann Lee"]
}

test "an objection is found however much was copied around it" {
  copied = "{campaign} ".repeat(each(1, 200))
  result = assess("{copied}We measured lead, so fix 5.1. {copied}", farms_setup)
  expect (result.kind, result.priority) == (:personalized, :high)
  expect result.topics == ["5.1"] and quotes_in(result) == ["We measured lead, so fix 5.1."]
}

test "one added word can meet the criteria" {
  expect assess(campaign.replace("written.", "written instead."), farms_setup).priority == :high
}

test "a removed word reaches a reader, under the section that it's about" {
  result = assess(campaign.replace("not adopt", "adopt"), farms_setup)
  expect result.priority == :medium and result.topics == ["4"]
  expect quotes_in(result) == ["Please do adopt section 4 as it is written."]
}

test "a point, a minus or a per-mille sign keeps a copy from being set aside" {
  template = "Please set the limit for all of our wells at 5 and no lower."
  setup = Setup { templates: [Template { name: "t", text: template }] }

  text = template.replace("5", each(".5", "-5", "5‰"))
  result = assess(text, setup)
  expect result.kind == :personalized and quotes_in(result) == [text]
}

test "no part of a template's sentence passes for the whole of it" {
  stance = ["We", "do", "not", "support", "the", "rule"]
  setup = Setup {
    templates: [Template { name: "t", text: "{farms_opening} {stance.join(" ")}. {farms_ending}" }],
  }

  for start in 0..stance.size {
    for end in start + 1..=stance.size {
      part = "{stance[start..end].join(" ")}."
      result = assess("{farms_opening} {part} {farms_ending} Al", setup)
      expect result.kind == :personalized
      expect quotes_in(result) == if end - start == stance.size { ["Al"] } else { [part, "Al"] }
    }
  }
}

test "a citation is found even if it begins in a sentence that's unchanged" {
  template = "I ask you to look again at Art. 4 and at what it costs us."
  setup = Setup {
    templates: [Template { name: "t", text: template }],
    sections: ["Art. 4", "Art. 5"],
  }

  result = assess(template.replace("4", "5"), setup)
  expect result.priority == :medium and result.topics == ["Art. 5"]
  expect quotes_in(result) == ["Art. 5 and at what it costs us."]
  expect quotes_in(assess("See Art. 5. Thanks.", setup)) == ["See Art. 5", "Art. 5.", "Thanks."]
}

test "a few new words beside the template's phrase are only of medium priority" {
  expect assess(campaign.replace("my county", "Polk County"), farms_setup).priority == :medium
}

test "the template's phrase counts in a sentence that the sender wrote" {
  result = assess(
    "{campaign} Studies show that family farms near us lost half their wells to it.",
    farms_setup,
  )
  expect result.priority == :high
}

test "a sentence is the sender's once half of its words are" {
  expect assess(
    "{campaign} Studies show that family farms will soon go broke.",
    farms_setup,
  ).priority == :medium
  expect assess(
    "{campaign} Studies show that family farms will very soon go broke.",
    farms_setup,
  ).priority == :high
}

test "a phrase that's made only by removing words is quoted, with high priority" {
  template = "For many years now our data do not show any harm to the rivers."
  setup = Setup { templates: [Template { name: "t", text: template }], evidence: ["our data show"] }

  result = assess(template.replace("do not ", ""), setup)
  expect result.priority == :high
  expect result.passages[0].findings.map(finding => finding.quote.text) == ["our data show"]
}

test "an original is tested whole" {
  result = assess("Keep 5.1 and § 4. Test yearly instead. Thanks, and keep 5.1!", farms_setup)
  expect (result.kind, result.priority) == (:original, :high) and result.template is none
  expect result.topics == ["5.1", "4"] and result.passages.size == 3
}

test "naming the rule many times doesn't make a comment part of a campaign" {
  rule = "the National Primary Drinking Water Regulation"
  short = "Keep our wells clean for the children."
  setup = Setup {
    templates: [
      Template { name: "against", text: "I oppose {rule}. {campaign}" },
      Template { name: "for", text: short },
    ],
  }

  own = "Our lab has data of its own that bear on {rule}. ".repeat(4)
  expect assess(own, setup).kind == :original
  expect assess("{short} {own}", setup).template == "for"
}

test "a comment with no words is still read" {
  result = assess(each("", " \n", "???"), farms_setup)
  expect (result.kind, result.priority) == (:original, :low)
}

test "a phrase that's made by cutting words is the sender's" {
  reversed = limit_claim.replace("do not ", "")
  result = assess("{limit_opening} {reversed}", wells_setup)
  expect (result.kind, result.priority) == (:personalized, :high) and result.topics.is_empty()
  expect only_passage(result).quote.text == reversed
  expect only_passage(result).authorship == :edited and added_in(result).is_empty()
  expect findings_in(result) == [("data show", true)]
}
