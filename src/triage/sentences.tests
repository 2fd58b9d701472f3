fn marked(text: Str) -> Text {
  split(words.split(text)).map(sentence => text[sentence.bytes.start..sentence.bytes.end]).join("|")
}

test marked {
  ""                              => ""
  " One. Two!  Three? "           => "One.|Two!|Three?"
  "He said “no.” (I agree.) Fine" => "He said “no.”|(I agree.)|Fine"
  "A wrapped\r\nline.\r\nNext"    => "A wrapped\r\nline.|Next"
  "Dear Sir,\r\n \r\n- I object"  => "Dear Sir,|- I object"
  "Dr. Lee of the U.S. Census read Sec. 3.2. I don't. Go" => "Dr. Lee of the U.S. Census read Sec. 3.2.|I don't.|Go"
  "See example.org now"           => "See example.org now"
  "\u{a0}(A).\u{3000}- B ?\u{a0}" => "(A).|- B ?"
  "No! Why? لا؟ नहीं। 否！何？Ok"  => "No!|Why?|لا؟|नहीं।|否！|何？|Ok"
  "反对。研究表明"                => "反对。|研究表明"
}

test "sentences take each word once, and hold its bytes" (pieces: List<Text>, stop: Bool) {
  text = pieces.join(if stop { ". " } else { "\n\n" })
  letter = words.split(text)
  var done = 0
  for sentence in split(letter) {
    expect sentence.words.start == done
    inner = letter.bytes_of(sentence.words)
    expect sentence.bytes.start <= inner.start and inner.end <= sentence.bytes.end
    done = sentence.words.end
  }

  expect done == letter.size()
}

test "an abbreviation's period doesn't end a sentence, but a later one does" {
  word = each(
    "al",
    "approx",
    "cf",
    "Dr",
    "Fig",
    "Inc",
    "Mr",
    "Mrs",
    "Ms",
    "pp",
    "Prof",
    "Sec",
    "Secs",
    "St",
    "vol",
    "vs",
  )
  expect marked("See {word}. Lee") == "See {word}. Lee"
  expect marked("See ({word}.). Lee") == "See ({word}.).|Lee"
}

// Whether a sentence ends at the period after each of these words.
table Before     | text: Str        | ends: Bool {
  title          | "Dr"             | false
  page           | "p"              | false
  january        | "Jan"            | false
  february       | "Feb"            | false
  march          | "Mar"            | false
  april          | "Apr"            | false
  june           | "Jun"            | false
  july           | "Jul"            | false
  august         | "Aug"            | false
  september      | "Sep"            | false
  long_september | "Sept"           | false
  october        | "Oct"            | false
  november       | "Nov"            | false
  december       | "Dec"            | false
  docket         | "Docket No"      | false
  wrapped_docket | "Docket\r\nNo"   | false
  register       | "Fed. Reg"       | false
  tight_register | "Fed.Reg"        | false
  loose_register | "Fed\u{a0}Reg"   | false
  may            | "May"            | true
  whole_month    | "March"          | true
  initial        | "John Q"         | true
  permit         | "permit No"      | true
  refusal        | "the docket, no" | true
  docket_alone   | "the docket"     | true
  fed_alone      | "are fed"        | true
  reg_alone      | "the reg"        | true
  other_pair     | "Docket Reg"     | true
}

test "only the listed periods keep a sentence whole, in either case" (items: List<Before>) {
  expected = items.map(item => "{item.text}.{if item.ends { "|" } else { " " }}5 x ").join("") + "y"
  text = expected.replace("|", " ")
  expect marked(text) == expected
  expect marked(text.upper_ascii()) == expected.upper_ascii()
  expect marked(text.lower_ascii()) == expected.lower_ascii()
}

test marked {
  "See 88 Fed. Reg 12 now"       => "See 88 Fed. Reg 12 now"
  "Read the docket. No. Stop"    => "Read the docket.|No.|Stop"
  "My docket\n\nNo. Stop"        => "My docket|No.|Stop"
  "They are fed.\n\nReg. 5"      => "They are fed.|Reg.|5"
  "(They are fed.) Reg. 5"       => "(They are fed.)|Reg.|5"
  "It was in Dec.\n\nSee (p). 5" => "It was in Dec.|See (p).|5"
}
