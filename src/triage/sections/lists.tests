import ./citing { cited, sections_in }
import ../helpers { assess, with_sections }

test "a plain number counts only after a word such as section" {
  expect cited("I have 3 kids and an IV") == ""
  expect cited("I read this section. 3 of us did") == ""
  expect cited(each("Section 3", "§3", "sec. 3", "Section3", "paragraph 3.")) == "3=3"
  expect cited("section iv") == "IV=iv"
}

test "each word for a section announces a plain number" {
  marker = each("section", "subsection", "paragraph", "article", "part", "sec")
  expect cited("{marker}{each("", "s")} 3") == "3=3"
}

test "one such word covers a list" {
  expect cited("sections 3, 9(b), and 4 hurt 3 towns") == "3=3 | 4=4"
  expect cited(each("§§ 3-4", "§§ 3 -4", "§§ 3 –4", "sections:\n-3\n-4")) == "3=3 | 4=4"
  expect cited("section 3(4)") == "3=3"
  expect cited("sections 3 (well testing) and 4 (fees)") == "3=3 | 4=4"
  expect cited(each("section 3 (and 4)", "sections [3] and [4]", "§§3&4")) == "3=3 | 4=4"
  expect cited(each("section 3 and a 4 year delay", "section 3's 4 tests")) == "3=3"
}

test "a list needs no spaces after its commas" {
  expect cited("3.2,2.5") == "3.2=3.2 | § 2.5=2.5"
  expect cited("sections 3,4,41") == "3=3 | 4=4 | 41=41"
}

test "each joining word carries a list on" {
  expect cited("sections 3 {each("and", "or", "to", "through", "&")} 4") == "3=3 | 4=4"
}

// What can stand in a list. Some have a 4 or an A in them, but none cites those.
table Item   | text: Str {
  listed     | "3"
  unlisted   | "9"
  lettered   | "9a"
  dotted     | "9.A"
  roman      | "XII"
  roman_part | "II.4"
  letter     | "B"
  divided    | "9(a)(4)"
  two_parts  | "9(2, 4)"
  titled     | "9 (well testing)"
  explained  | "9 (which shuts 4 farms)"
  footnoted  | "9⁴"
  endnoted   | "9[4]"
  hyphenated | "9-b"
  ranged     | "9(a)\u{2013}c"
}

test "a list cites its last section, whatever items come before" (items: List<Item>) {
  joint = each(", ", " and ", "; ")
  list = items.map(item => "{item.text}{joint}").join("")
  expect cited("sections {list}41 hurt 4 farms", among: ["3", "4", "41", "A"])
    == "{"3=3 | ".repeat(items.count(item => item is :listed))}41=41"
}

// Any of these may be anywhere in a remark.
const remark_scraps: List<Text> = [
  "fees", " ", "“", "\"", ", ", "; ", "\n", " and ", " 9 ", " 3.2(a) ", " see section 9 ",
  " p. 12 ", "$",
]

type Scrap = text(u8) | open_round | open_square | close

// Closes every bracket that it opens.
fn remark_of(scraps: [Scrap], is_round: Bool) -> Text {
  var text = "", closers = List<Text>()
  for scrap in [if is_round { Scrap.open_round } else { :open_square }] + scraps {
    match scrap {
      :text(at) => text.add(remark_scraps[Int(at) % remark_scraps.size])
      :open_round | :open_square => {
        text.add(if scrap is :open_round { "(" } else { "[" })
        closers.push(if scrap is :open_round { ")" } else { "]" })
      }
      :close => if closers.size > 1 { text.add(closers.remove(closers.size - 1)) }
    }
  }

  text + closers.reversed().join("")
}

test "a list cites the same sections whatever remarks it has" (remarks: List<(List<Scrap>, Bool)>) {
  space = each("", " ")
  list = remarks.map(((scraps, is_round)) => "3{space}{remark_of(scraps, is_round)}, ").join("")
  expect sections_in("sections {list}41 hurt (us) 4 times", ["3", "4", "41", "3.2(a)"])
      .filter(each => each != "3.2(a)")
    == List.filled(remarks.size, Text("3")) + ["41"]
}

test "a remark may hold a list of its own, or a bracket of the other kind" {
  expect cited(`sections 3 ("as" in sections 9 ["x"] and 41 too) and 4`) == "3=3 | 41=41 | 4=4"
  expect cited("sections 3 {each("[see a) too]", "(see [a too)")} and 4") == "3=3 | 4=4"
}

test "only a list that had begun goes on past a remark" {
  expect cited(each("this section (“Fees”) 4 times", "my 3 farms [big] and 4")) == ""
  expect cited(each("section 3 hurts (a lot) and 4", "section 3 (“my” (big) 4 farms)")) == "3=3"
  expect cited("section 3 - a 4 year delay") == "3=3"
}

test "a list of sections goes on past a remark" {
  remark = each(
    `("Fees")`,
    "(&ldquo;Fees&rdquo;)",
    "( fees )",
    "[fees]",
    "(the fees in (b) especially)",
    "(see p. 12)",
  )
  setup = with_sections(["3", "4"])
  expect assess("I oppose sections 3 {remark} and 4.", setup).topics == ["3", "4"]
  expect assess("I oppose section 3 {remark} because 4 farms closed.", setup).topics == ["3"]
}

fn topics_past(remark: Str) -> List<Text> {
  assess("I oppose sections 3 {remark} and 4.", with_sections(["3", "4", "5"])).topics
}

test topics_past {
  "(5 farms)"             => ["3", "4"]
  "[5 farms]"             => ["3", "5", "4"]
  "(It is bad. Very bad)" => ["3"]
}

test "a list of sections goes on past one that isn't listed" {
  result = assess("I oppose sections {each(`2 ("Fees")`, "2-b")} and 4.", with_sections(["3", "4"]))
  expect result.priority == :medium and result.topics == ["4"]
}

test "a listed article begins no list" {
  text = "I oppose Article 5 and 6."
  expect assess(text, with_sections(["Article 5", "6"])).topics == ["Article 5"]
  expect assess(text, with_sections(["5", "6"])).topics == ["5", "6"]
}
