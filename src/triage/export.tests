// The owner's worked examples of a docket's export, whose texts have markup.
import ./helpers { added_in, assess, only_passage, quotes_in, report_on, with_template }
import ./samples { exported, ranches, ranches_setup }
import ./triage { Comment, Quote, Review, Setup, Template }

test "an exported form letter is recognized" {
  text = each(
    exported,
    exported.replace("<br/>", "<BR>"),
    exported.replace("<br/>", "<br />"),
    exported.replace("&#39;", "&rsquo;"),
    "&ldquo;{exported}&rdquo;",
  )
  expect assess(text, ranches_setup).kind == :form_letter
}

test "an objection is set apart from an exported letter" {
  result = assess("We measured lead under 3.2.<br/><br/>{exported}", ranches_setup)
  expect (result.kind, result.priority) == (:personalized, :high) and result.topics == ["3.2"]
  expect quotes_in(result) == ["We measured lead under 3.2."]
}

test "two breaks in a row end a sentence, and one doesn't" {
  result = assess("Ann Lee<br/><br/>{exported}", ranches_setup)
  expect (result.kind, result.priority) == (:personalized, :low) and result.topics.is_empty()
  expect quotes_in(result) == ["Ann Lee"]
  expect quotes_in(assess("Ann<br/>Lee<br/>\nAmes", ranches_setup)) == ["Ann<br/>Lee", "Ames"]
}

test "a template's markup is read too, and only once" {
  expect assess(ranches, with_template(exported, ranches_setup)).kind == :form_letter

  template =
    each(exported.replace("&sect;", "&amp;sect;"), exported.replace("<br/>", "&lt;br/&gt;"))
  expect assess(ranches, with_template(template, ranches_setup)).kind == :personalized
  expect assess(template, ranches_setup).kind == :personalized
  expect assess(template, with_template(template, ranches_setup)).kind == :form_letter
}

test "a comment of nothing but breaks and spaces has no words" {
  result = assess("<br/>&nbsp;<br/>", ranches_setup)
  expect (result.kind, result.priority) == (:original, :low) and result.passages.is_empty()
}

test "other tags and codes are ordinary text" {
  text = "<b>We measured</b> <5 mg/L &copy; &sect 4"
  result = assess(text, ranches_setup)
  expect (result.kind, result.priority) == (:original, :high) and result.topics.is_empty()
  expect quotes_in(result) == [text]
}

test "every quote keeps its markup, and its offsets are in the text as it was given" {
  text = "<br>&ldquo;We&nbsp;measured &sect;&nbsp;4 &amp;&rdquo;<br>"
  passage = only_passage(assess(text, ranches_setup))
  expect passage.quote
    == Quote { start: 4, end: 54, text: "&ldquo;We&nbsp;measured &sect;&nbsp;4 &amp;&rdquo;" }
  expect passage.added
    == [Quote { start: 11, end: 47, text: "We&nbsp;measured &sect;&nbsp;4 &amp;" }]
  expect passage.added_words == 5
  expect passage.findings.map(finding => finding.quote) == [
    Quote { start: 11, end: 27, text: "We&nbsp;measured" },
    Quote { start: 40, end: 41, text: "4" },
  ]
}

test "ids and names are left alone, and a listed phrase's markup is read once" {
  setup = Setup {
    templates: [Template { name: "A&amp;B<br>", text: ranches }],
    evidence: ["R&amp;D", "Q&A", "R&amp;amp;D"],
  }

  report = Review.new(setup).report([
    Comment { id: "&lt;", text: "{ranches} R&amp;D Q&amp;A" },
    Comment { id: "<", text: "{ranches} R&amp;amp;D" },
  ])
  expect report.assessments.map(each => each.id) == ["&lt;", "<"]
  expect report.assessments.all(each => each.template == "A&amp;B<br>")
  expect report.assessments.map(each => each.passages[0].findings.map(found => found.listed))
    == [["R&amp;D", "Q&A"], ["R&amp;amp;D"]]
}

test "a template of nothing but breaks and spaces is refused" {
  expect Review.new(with_template("<br/>&nbsp;")) fails :empty_template("t")
}

test "a phrase or a section that's listed with markup is found, and reported as it was listed" {
  text = each("Our R&amp;D shows it under &sect; 4.", "Our R&D shows it under section 4.")
  report = report_on([text], Setup { sections: ["&sect; 4", "4"], evidence: ["R&amp;D"] })
  expect report.topics == [triage.Topic { section: "&sect; 4", comments: [0] }]

  result = report.assessments[0]
  expect result.priority == :high and result.topics == ["&sect; 4"]
  expect result.passages[0].findings.map(found => found.listed) == ["R&amp;D", "&sect; 4"]
}

test "a section's markup is read once, and in its labels too" {
  setup = Setup { sections: ["&amp;sect; 4", "&sect;&nbsp;3.2(fees)"] }
  result = assess("Drop § 4, and 3.2(a) or (fees).", setup)
  expect result.topics == ["&sect;&nbsp;3.2(fees)"]
}

test "a phrase or a section whose markup leaves nothing to match is refused" {
  expect Review.new(Setup { evidence: ["&nbsp;"] }) fails :empty_phrase("&nbsp;")
  expect Review.new(Setup { alternatives: ["<br>"] }) fails :empty_phrase("<br>")
  expect Review.new(Setup { sections: ["&sect;"] }) fails :empty_section("&sect;")
}
