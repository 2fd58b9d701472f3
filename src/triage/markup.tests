import ./helpers {
  assess, assess_copy, is_objection_first, only_passage, quotes_in, report_on, with_sections,
  with_template,
}
import ./samples { exported, ranches, ranches_setup }
import ./triage { Comment, Quote, Review, Setup, Template }

test plain_of {
  ""                             => ""
  "a<br>b<br/>c<br />d"          => "a\nb\nc\nd"
  "<BR><Br/><bR />"              => "\n\n\n"
  "&amp;&lt;&gt;&quot;&#39;"     => "&<>\"'"
  "&lsquo;&rsquo;&ldquo;&rdquo;" => "\u{2018}\u{2019}\u{201c}\u{201d}"
  "&ndash;&mdash;&sect;&nbsp;"   => "\u{2013}\u{2014}\u{a7}\u{a0}"
  "é&&amp;;<<br>>é"              => "é&&;<\n>é"
}

test "markup is read once" {
  expect plain_of("&amp;sect; &amp;amp; &lt;br&gt; <br&gt; <br&nbsp;/>")
    == "&sect; &amp; <br> <br> <br\u{a0}/>"
}

test "a zero-width space is a space, and any other invisible character is dropped" {
  expect plain_of("\u{feff}a\u{200b}b\u{ad}c\u{200e}\u{e0041}é&amp;\u{2060}") == "a bcé&"
}

test "markup with an invisible character inside it is ordinary text" {
  expect plain_of("&se\u{200e}ct; <b\u{ad}r> <br\u{200b}/>") == "&sect; <br> <br />"
}

test "a text that's shown has its markup read, and keeps its invisible characters" {
  expect plain_keeping_invisible("é\u{200b}&amp;lt;<br>&se\u{200e}ct;")
    == "é\u{200b}&lt;\n&se\u{200e}ct;"
}

const lookalikes: List<Text> = [
  "<b>", "</br>", "<br", "<br/", "<br >", "< br>", "<br  />", "<br/ >", "<br\n/>", "<5 mg/L", "<",
  "&copy;", "&sect 4", "&sect", "&SECT;", "&Amp;", "&apos;", "&#039;", "&#x27;", "&#167;", "&",
]

test "anything else is ordinary text" {
  for text in lookalikes {
    expect plain_of(text) == text and not read(text).has_markup_or_invisible()
  }
}

test "an offset is taken back to where the source has that character" {
  reading = read("é&sect;&nbsp;4<br/>")
  expect [0, 2, 4, 6, 7, 8].map(at => reading.offset_before_invisible(at)) == [0, 2, 8, 14, 15, 20]
}

// Some of these only make markup together.
const scraps: List<Text> = [
  "&",
  "amp;",
  "sect;",
  "&amp;",
  "&lt;",
  "&rdquo;",
  "&nbsp;",
  "<",
  "br",
  "<BR",
  " ",
  "/",
  ">",
  "é",
  "\u{200b}",
  "\u{200e}",
]

type Picks = List<u8> where it.size <= 12

test "any part of the plain text is what that part of the source stands for" (picks: Picks) {
  source = picks.map(at => scraps[Int(at) % scraps.size]).join("")
  reading = read(source)
  for end in 0..=reading.plain.size {
    for start in 0..=end {
      part = reading.plain.slice(start, end) else continue
      expect plain_of(
        source[reading.offset_before_invisible(start)..reading.offset_before_invisible(end)]
      ) == part
    }
  }

  expect reading.offset_after_invisible(reading.plain.size) == source.size
}

test "an exported form letter is recognized" {
  text = each(
    exported,
    exported.replace("<br/>", "<BR>"),
    exported.replace("<br/>", "<br />"),
    exported.replace("&#39;", "&rsquo;"),
    "&ldquo;{exported}&rdquo;",
  )
  expect assess(text, ranches_setup).kind == :form_letter
}

test "an objection is set apart from an exported letter" {
  result = assess("We measured lead under 3.2.<br/><br/>{exported}", ranches_setup)
  expect (result.kind, result.priority) == (:personalized, :high) and result.topics == ["3.2"]
  expect quotes_in(result) == ["We measured lead under 3.2."]
}

test "two breaks in a row end a sentence, and one doesn't" {
  result = assess("Ann Lee<br/><br/>{exported}", ranches_setup)
  expect (result.kind, result.priority) == (:personalized, :low) and result.topics.is_empty()
  expect quotes_in(result) == ["Ann Lee"]
  expect quotes_in(assess("Ann<br/>Lee<br/>\nAmes", ranches_setup)) == ["Ann<br/>Lee", "Ames"]
}

test "a template's markup is read too, and only once" {
  expect assess(ranches, with_template(exported, ranches_setup)).kind == :form_letter

  template =
    each(exported.replace("&sect;", "&amp;sect;"), exported.replace("<br/>", "&lt;br/&gt;"))
  expect assess(ranches, with_template(template, ranches_setup)).kind == :personalized
  expect assess(template, ranches_setup).kind == :personalized
  expect assess(template, with_template(template, ranches_setup)).kind == :form_letter
}

test "a comment of nothing but breaks and spaces has no words" {
  result = assess("<br/>&nbsp;<br/>", ranches_setup)
  expect (result.kind, result.priority) == (:original, :low) and result.passages.is_empty()
}

test "other tags and codes are ordinary text" {
  text = "<b>We measured</b> <5 mg/L &copy; &sect 4"
  result = assess(text, ranches_setup)
  expect (result.kind, result.priority) == (:original, :high) and result.topics.is_empty()
  expect quotes_in(result) == [text]
}

test "every quote keeps its markup, and its offsets are in the text as it was given" {
  text = "<br>&ldquo;We&nbsp;measured &sect;&nbsp;4 &amp;&rdquo;<br>"
  passage = only_passage(assess(text, ranches_setup))
  expect passage.quote
    == Quote { start: 4, end: 54, text: "&ldquo;We&nbsp;measured &sect;&nbsp;4 &amp;&rdquo;" }
  expect passage.added
    == [Quote { start: 11, end: 47, text: "We&nbsp;measured &sect;&nbsp;4 &amp;" }]
  expect passage.added_words == 5
  expect passage.findings.map(finding => finding.quote) == [
    Quote { start: 11, end: 27, text: "We&nbsp;measured" },
    Quote { start: 40, end: 41, text: "4" },
  ]
}

test "ids and names are left alone, and a listed phrase's markup is read once" {
  setup = Setup {
    templates: [Template { name: "A&amp;B<br>", text: ranches }],
    evidence: ["R&amp;D", "Q&A", "R&amp;amp;D"],
  }

  report = Review.new(setup).report([
    Comment { id: "&lt;", text: "{ranches} R&amp;D Q&amp;A" },
    Comment { id: "<", text: "{ranches} R&amp;amp;D" },
  ])
  expect report.assessments.map(each => each.id) == ["&lt;", "<"]
  expect report.assessments.all(each => each.template == "A&amp;B<br>")
  expect report.assessments.map(each => each.passages[0].findings.map(found => found.listed))
    == [["R&amp;D", "Q&A"], ["R&amp;amp;D"]]
}

test "a template of nothing but breaks and spaces is refused" {
  expect Review.new(with_template("<br/>&nbsp;")) fails :empty_template("t")
}

test "a phrase or a section that's listed with markup is found, and reported as it was listed" {
  text = each("Our R&amp;D shows it under &sect; 4.", "Our R&D shows it under section 4.")
  report = report_on([text], Setup { sections: ["&sect; 4", "4"], evidence: ["R&amp;D"] })
  expect report.topics == [triage.Topic { section: "&sect; 4", comments: [0] }]

  result = report.assessments[0]
  expect result.priority == :high and result.topics == ["&sect; 4"]
  expect result.passages[0].findings.map(found => found.listed) == ["R&amp;D", "&sect; 4"]
}

test "a section's markup is read once, and in its labels too" {
  setup = Setup { sections: ["&amp;sect; 4", "&sect;&nbsp;3.2(fees)"] }
  result = assess("Drop § 4, and 3.2(a) or (fees).", setup)
  expect result.topics == ["&sect;&nbsp;3.2(fees)"]
}

test "a phrase or a section whose markup leaves nothing to match is refused" {
  expect Review.new(Setup { evidence: ["&nbsp;"] }) fails :empty_phrase("&nbsp;")
  expect Review.new(Setup { alternatives: ["<br>"] }) fails :empty_phrase("<br>")
  expect Review.new(Setup { sections: ["&sect;"] }) fails :empty_section("&sect;")
}

test "a zero-width space sets a signature apart" {
  template = "Studies show harm."
  signed = "{template}\u{200b}Ann Lee, Ames, Iowa"
  result = assess_copy(template, signed)
  expect (result.kind, result.priority) == (:personalized, :low)
  expect quotes_in(result) == ["Ann Lee, Ames, Iowa"]
  expect is_objection_first(template, signed)
}

test "an invisible character hides no section, and is quoted" {
  (text, topics) = each(
    ("I oppose 3.2\u{200b}(a).", "3.2(a)"),
    ("I oppose 3.2(a) and \u{200e}(b).", "3.2(a), 3.2(b)"),
    ("I oppose 3.2(a)\u{200e}(1).", "3.2(a)(1)"),
    ("I oppose 3.\u{200e}2.", "3.2"),
  )
  result = assess(text, with_sections(["3.2", "3.2(a)", "3.2(b)", "3.2(a)(1)"]))
  expect result.topics.join(", ") == topics and quotes_in(result) == [text]
}

test "a passage keeps the invisible characters at its ends, and a word those after it" {
  text = "\u{feff}We measured\u{200e} \u{200e}3.2(a)\u{200e} \u{2764}\u{fe0f}.\u{200e}"
  result = assess(text, with_sections(["3.2(a)"]))
  expect quotes_in(result) == [text]

  passage = result.passages[0]
  expect passage.quote.plain() == text
  expect passage.added.map(quote => quote.text) == [text[3..text.size - 4]]
  expect passage.findings.map(found => found.quote.text) == ["We measured\u{200e}", "3.2(a)"]
}

test "a listed section may have invisible characters too" {
  expect assess("Drop 3.2(a).", with_sections(["3.\u{200e}2\u{200b}(a)"])).topics
    == ["3.\u{200e}2\u{200b}(a)"]
}

test "a text of nothing but invisible characters has no words" {
  text = "\u{200b}\u{200e}"
  expect Review.new(with_template(text)) fails :empty_template("t")
  expect Review.new(Setup { sections: [text] }) fails :empty_section("\u{200b}\u{200e}")
  expect Review.new(Setup { evidence: [text] }) fails :empty_phrase("\u{200b}\u{200e}")
  expect Review.new(Setup { alternatives: [text] }) fails :empty_phrase("\u{200b}\u{200e}")

  result = assess(text)
  expect (result.kind, result.priority) == (:original, :low) and result.passages.is_empty()
}
