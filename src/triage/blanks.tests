import ./helpers {
  added_in, assess, assess_copy, findings_in, is_objection_first, only_passage, quotes_in,
  report_on, with_sections, with_template,
}
import ./model { Layout, signals, words_of }
import ./samples { campaign, exported, ranches, ranches_setup, wells, wells_claim, wells_setup }
import ./triage { Setup, Template }

// Returns each sentence that has blanks, with one underscore for each.
fn patterns_of(text: Str) -> Text {
  patterns_in(words.split(text))
    .map(pattern => {
      inner = pattern.segments.map(segment => segment.join(" ")).join(" _ ")
      "{if pattern.starts_blank { "_ " } else { "" }}{inner}{if pattern.ends_blank { " _" } else { "" }}"
    })
    .join(" | ")
}

test patterns_of {
  "a _ b __ c _ _ _ d."           => ""
  "a ___ b_______c. No blank."    => "a _ b _ c"
  "a ___, ___ b"                  => "a _ b"
  "___ a ___. “___” b (___)!"     => "_ a _ | _ b _"
  "a ___\n\nb. ___\nc"            => "a _ | _ c"
  "Signed, Dr. ___"               => "signed dr _"
  "a\n___\nb $___.___ c No.___ d" => "a _ b $ _ c no _ d"
  "a. ___.___ b.\n\nc"            => "_ b"
  "我是___。___好"                => "我 是 _ | _ 好"
}

test "a blank that stands alone is in no sentence" {
  expect patterns_of(each("___", "___. a", "a. ___", "a. ___! b", "a\n\n___\n\nb\n\n___")) == ""
  expect patterns_of("a. ___. ___ b") == "_ b"
}

// Returns the sentence with the template's segments in brackets.
fn segments_of(template: Str, sentence: Str) -> Text {
  letter = words.split(sentence)
  whole = Span { start: 0, end: letter.size() }
  spans = find_segments(patterns_in(words.split(template)), letter, whole) else return "none"
  var out = copy letter.keys
  for span in spans {
    out[span.start].insert(0, "[")
    out[span.end - 1].add("]")
  }

  out.join(" ")
}

test "a sentence has other words only at the blanks" {
  expect segments_of("a b ___ c", "A, b x y c!") == "[a b] x y [c]"
  expect segments_of("___ a ___ b ___", "x a b y") == "x [a] [b] y"
  expect segments_of("a b ___ c", each("x a b c", "a x b c", "a b c x", "a x c", "c a b")) == "none"
  expect segments_of("a b ___ b c", "a b c") == "none"
}

test "an earlier blank takes as few words as it can" {
  expect segments_of("a ___ b ___ c", "a x b y b c c") == "[a] x [b] y b c [c]"
  expect segments_of("___ a ___", "a a a") == "[a] a a"
  expect segments_of("___ a", "a a a") == "a a [a]"
}

test "of several sentences that fit, it's the one with the most words, and then the first" {
  expect segments_of("a ___ x ___. a b c ___. ___ c x.", "a b c x") == "[a b c] x"
  expect segments_of("a ___. ___ c.", "a b c") == "[a] b c"
  expect segments_of("___ c. a ___.", "a b c") == "a b [c]"
}

test "a signer adds only what they put in the blanks" {
  result = assess(wells("nurse", "Ames"), wells_setup)
  expect (result.kind, result.priority) == (:personalized, :medium) and result.topics == ["4"]
  expect only_passage(result).quote.text == wells_claim("nurse", "Ames")
  expect only_passage(result).authorship == :edited
  expect added_in(result) == ["nurse", "Ames"]
  expect findings_in(result) == [("studies show", false), ("4", false)]
}

test "a thousand signers don't bury an objection" {
  signers = List.filled(1_000, wells("nurse", "Ames"))
  report = report_on(signers + ["We measured 14 mg/L at our school."], wells_setup)
  expect report.reading_order[0] == 1_000
  expect report.assessments.filter(each => each.priority is :high).map(each => each.id) == ["1000"]
}

test "a filled sentence is edited, however long its fillings are" {
  job = "retired dairy farmer from Polk County"
  town = "my wife, our three children and our neighbors"
  result = assess(wells(job, town), wells_setup)
  expect result.priority == :medium and only_passage(result).authorship == :edited
  expect added_in(result) == [job, town] and only_passage(result).added_words == 14
}

test "a phrase in a filling is the sender's" {
  result = assess(wells("nurse", "the wells we measured"), wells_setup)
  expect result.priority == :high and added_in(result) == ["nurse", "the wells we measured"]
  expect findings_in(result) == [("studies show", false), ("we measured", true), ("4", false)]
}

test "a sentence that's changed outside its blanks is judged as if it had none" {
  result = assess(wells("nurse", "Ames").replace("will suffer", "will not suffer"), wells_setup)
  expect result.priority == :high and only_passage(result).authorship == :written
}

test "a template with its blanks left in or taken out is a form letter" {
  expect assess(each(wells("___", "___"), wells("", "")), wells_setup).kind == :form_letter
}

test "a sentence that was left unchanged earns nothing, even if it would fill another's blank" {
  template = "Studies show ___. {campaign}"
  setup = Setup { templates: [Template { name: "t", text: template }], evidence: ["studies show"] }

  result = assess("{template} Al", setup)
  expect result.priority == :low and quotes_in(result) == ["Al"]
}

test "blanks don't make a copy of a comment that shares no run with the template" {
  setup = Setup {
    templates: [Template { name: "t", text: "I am a ___ and studies show ___." }],
    evidence: ["studies show"],
  }

  result = assess("I am a nurse and studies show harm.", setup)
  expect (result.kind, result.priority) == (:original, :high)
}

test "fewer than five of the template's words between unmarked blanks count as the sender's" {
  template = "I am a JOB and studies show that TOWN will suffer under this rule for years to come."
  setup = Setup { templates: [Template { name: "t", text: template }], evidence: ["studies show"] }

  text = template.replace("JOB", "nurse").replace("TOWN", "Ames")
  result = assess(text, setup)
  expect (result.kind, result.priority) == (:personalized, :high)
  expect result.passages[0].added[0].text == "I am a nurse and studies show that Ames"
}

test "a template's blanks and phrases are found through its markup" {
  template = "{exported}<br><br>I am a&nbsp;___ and we&nbsp;measured ___<br><br>Thanks"
  result = assess(
    "{ranches} I am a nurse and we measured A&amp;B.",
    with_template(template, ranches_setup),
  )
  expect result.priority == :medium
  expect added_in(result) == ["nurse", "A&amp;B"]
}

table Blank | template: Str              | filled: Str                | filling: Str {
  own_line  | "I am a\n___\nand"         | "I am a\nnurse\nand"       | "nurse"
  exported  | "I am a<br/>___<br/>and"   | "I am a<br/>nurse<br/>and" | "nurse"
  cents     | "I pay $___.___ and"       | "I pay $45.50 and"         | "45.50"
  permit    | "I hold permit No.___ and" | "I hold permit No.12 and"  | "12"
}

fn suffering(start: Str, town: Str) -> Text { "{start} studies show that {town} will suffer." }

test "a blank is honored on a line of its own, or after a period" {
  blank = each(Blank.all)
  (template, signed) = (suffering(blank.template, "___"), suffering(blank.filled, "Ames"))
  result = assess_copy(template, signed)
  expect (result.kind, result.priority) == (:personalized, :medium)
  expect added_in(result) == [blank.filling, "Ames"]
  expect result.passages[0].findings.map(found => (found.listed, found.is_added))
    == [("studies show", false)]
  expect is_objection_first(template, signed)
}

test "a copy that leaves such blanks as they are adds only its signature" {
  template = suffering(each(Blank.all).template, "___")
  result = assess_copy(template, "{template}\n\nAnn Lee")
  expect (result.kind, result.priority) == (:personalized, :low)
    and quotes_in(result) == ["Ann Lee"]
}

test "a signer who skips such a blank is still quoted only for the other" {
  blank = each(Blank.all).template
  skipped = blank.replace("___", each("___", ""))
  result = assess_copy(suffering(blank, "___"), suffering(skipped, "Ames"))
  expect result.priority == :medium and added_in(result) == ["Ames"]
}

const with_signals = Setup { evidence: signals }
const long_opening: Text = List.filled(12, "we oppose the rule as written.").join(" ")

// The template's words and the signer's have nothing in common, so there's no doubt whose each is.
data Slot { template_words: u8, has_phrase: Bool, filling_words: u8 }

test "a signer is quoted for every filling, and earns nothing high from the template" (
  slots: List<Slot>,
  starts_blank: Bool,
  ends_blank: Bool,
  layout: Layout,
) {
  var marked = List<Text>(), signed = List<Text>(), fillings = List<Text>()
  for at, slot in slots + [Slot { template_words: 0, has_phrase: true, filling_words: 1 }] {
    segment = List.filled(1 + Int(slot.template_words) % 6, "word{at}")
      + words_of(if slot.has_phrase { "studies show" } else { "" })
    filling = List.filled(Int(slot.filling_words) % 12, "mine").join(layout.space)
    if at > 0 or not starts_blank {
      marked.extend(segment)
      signed.extend(segment)
    }

    marked.push("_".repeat(3 + at))
    if filling != "" {
      signed.push(filling)
      fillings.push(filling)
    }
  }

  ending = if ends_blank and marked.size > 1 { "" } else { " studies show" }
  opening = "we oppose the rule as written. ".repeat(marked.size)
  template = "{opening}{marked.join(" ")}{ending}. thanks"
  text = "{opening}{signed.join(layout.space)}{ending}{layout.stop}thanks"

  result = assess(text, with_template(template, with_signals))
  expect result.priority == :medium
  expect result.passages.map(passage => passage.authorship) == [:edited]
  expect added_in(result) == fillings
}

// What's around a blank or a row of them. None ends the sentence if each blank has a word in it.
table Setting | text: Str {
  spaced      | " ___ "
  own_line    | "\n___\n"
  wrapped     | ",\r\n(___)\r\n"
  address     | "\n___\n___\n___\n"
  cents       | " $___.___ "
  permit      | " No.___, "
  site        | " ___.___.org "
  initial     | " ___.C. "
  asked       | " (?___) "
}

// `left` has a bit for each blank whose underscores the signer left.
data Field { setting: Setting, left: u8, has_phrase: Bool }

type Fields = List<Field> where it.size <= 6

fn Field.signed(self) -> Text {
  var text = ""
  for at, part in @setting.text.split_text("___").list() {
    if at > 0 {
      text.add(if ((@left >> at) & 1) == 1 { "___" } else { "mine" })
    }

    text.add(part)
  }

  text
}

test "however blanks are laid out, and whichever are filled, the signer adds only the fillings" (
  fields: Fields,
) {
  var marked = "so studies show", signed = "so studies show"
  for at, field in fields {
    segment = "w{"x".repeat(at)}{if field.has_phrase { " studies show" } else { "" }}"
    marked.add("{field.setting.text}{segment}")
    signed.add("{field.signed()}{segment}")
  }

  result = assess_copy("{marked}. thanks", "{signed}. thanks", with_signals, long_opening)
  added = added_in(result).join(" ")
  expect result.priority is not :high
  expect added.count("mine") == signed.count("mine")
  expect added.replace("mine", "").bytes.all(byte => not byte.is_letter())
}

test "a sentence that's changed outside its blanks is judged as if it had none, in any layout" {
  setting = each(Setting.all).text
  filled = setting.replace("___", "mine")
  ending = each("and studies show that our small farms will not last", "who has no view")
  template = "I am one{setting}and studies show that our small farms will last."
  text = "I am one{filled}{ending}."
  expect assess_copy(template, text, with_signals, long_opening)
    == assess_copy(template.replace("___", "--"), text, with_signals, long_opening)
}

test "a section that's put in a blank is the sender's" {
  result = assess_copy(
    "I farm in\n___\nand studies show that section ___ will hurt us.",
    "I farm in\nAmes\nand studies show that section 3.2 will hurt us.",
    with_sections(["3.2", "4"]),
  )
  expect result.priority == :medium and result.topics == ["3.2"]
  expect added_in(result) == ["Ames", "3.2"]
  expect findings_in(result) == [("studies show", false), ("3.2", true)]
}

test "each sentence of a copy that skips a blank fills its own part" {
  template = "I am a\n___\nand I farm in ___ County."
  expect patterns_in(words.split(template)).map(pattern => pattern.seams) == [[1]]

  result = assess_copy(template, "I am a\n\nand I farm in Polk County.")
  expect added_in(result) == ["Polk"] and only_passage(result).authorship == :edited
}

// With only three words, a sentence often fits a pattern's parts in several ways.
type Word = red | green | blue
type Rest = List<(Bool, Word)> where it.size <= 8  // each with whether a seam is before it
type Sentence = List<Word> where 1 <= it.size <= 6

test "no part fits a sentence better than the longest that are tried" (
  first: Word,
  rest: Rest,
  sentence: Sentence,
) {
  marked = rest.map(((is_seam, word)) => "{if is_seam { "\n___\n" } else { " ___ " }}{word}")
  template = "{each("", "___ ")}{first}{marked.join("")}{each("", " ___")}"
  pattern = patterns_in(words.split(template)).first() else return

  // Underscores are left on both sides, so the sentence may start and end at any seam.
  text = "x ___ {sentence.map(word => word.name).join(" ")} ___ x"
  letter = words.split(text)
  range = Span { start: 1, end: 1 + sentence.size }

  var ways = List<List<Span>>()
  for start in [0] + pattern.seams {
    for end in pattern.seams + [pattern.segments.size] {
      if start < end and pattern.part(start, end).place(letter, range) is some(spans) {
        ways.push(spans)
      }
    }
  }

  expect find_segments([pattern], letter, range)?.size == ways.map(spans => spans.size).max()
}
