import ./helpers { assess, quotes_in }

fn marked(text: Str) -> Text {
  split(words.split(text)).map(sentence => text[sentence.bytes.start..sentence.bytes.end]).join("|")
}

test marked {
  ""                              => ""
  " One. Two!  Three? "           => "One.|Two!|Three?"
  "He said “no.” (I agree.) Fine" => "He said “no.”|(I agree.)|Fine"
  "A wrapped\r\nline.\r\nNext"    => "A wrapped\r\nline.|Next"
  "Dear Sir,\r\n \r\n- I object"  => "Dear Sir,|- I object"
  "Dr. Lee of the U.S. Census read Sec. 3.2. I don't. Go" => "Dr. Lee of the U.S. Census read Sec. 3.2.|I don't.|Go"
  "See example.org now"           => "See example.org now"
  "\u{a0}(A).\u{3000}- B ?\u{a0}" => "(A).|- B ?"
  "No! Why? لا؟ नहीं। 否！何？Ok"  => "No!|Why?|لا؟|नहीं।|否！|何？|Ok"
  "反对。研究表明"                => "反对。|研究表明"
  "See 88 Fed. Reg 12 now"        => "See 88 Fed. Reg 12 now"
  "Read the docket. No. Stop"     => "Read the docket.|No.|Stop"
  "My docket\n\nNo. Stop"         => "My docket|No.|Stop"
  "They are fed.\n\nReg. 5"       => "They are fed.|Reg.|5"
  "(They are fed.) Reg. 5"        => "(They are fed.)|Reg.|5"
  "It was in Dec.\n\nSee (p). 5"  => "It was in Dec.|See (p).|5"
}

test "sentences take each word once, and hold its bytes" (pieces: List<Text>, stop: Bool) {
  text = pieces.join(if stop { ". " } else { "\n\n" })
  letter = words.split(text)
  var done = 0
  for sentence in split(letter) {
    expect sentence.words.start == done
    inner = letter.bytes_of(sentence.words)
    expect sentence.bytes.start <= inner.start and inner.end <= sentence.bytes.end
    done = sentence.words.end
  }

  expect done == letter.size()
}

// A period right after one of these doesn't end a sentence.
const abbreviated: List<Text> = [
  "al",
  "approx",
  "cf",
  "Dr",
  "Fig",
  "Inc",
  "Mr",
  "Mrs",
  "Ms",
  "pp",
  "Prof",
  "Sec",
  "Secs",
  "St",
  "vol",
  "vs",
  "p",
  "Jan",
  "Feb",
  "Mar",
  "Apr",
  "Jun",
  "Jul",
  "Aug",
  "Sep",
  "Sept",
  "Oct",
  "Nov",
  "Dec",
  "Docket No",
  "Docket\r\nNo",
  "Fed. Reg",
  "Fed.Reg",
  "Fed\u{a0}Reg",
]

// A period after one of these does, though it may look like one of those.
const lookalikes: List<Text> = [
  "May", "March", "John Q", "permit No", "the docket, no", "the docket", "are fed", "the reg",
  "Docket Reg",
]

test "an abbreviation's period doesn't end a sentence, but a later one does" {
  for word in abbreviated {
    expect marked("See {word}. Lee") == "See {word}. Lee"
    expect marked("See ({word}.). Lee") == "See ({word}.).|Lee"
  }
}

test "only the listed periods keep a sentence whole, in either case" (picks: List<u8>) {
  choices = abbreviated.map(word => "{word}. 5 x ") + lookalikes.map(word => "{word}.|5 x ")

  // Some are drawn, and then each one is tried.
  expected = "{picks.map(at => choices[Int(at) % choices.size]).join("")}{choices.join("")}y"
  text = expected.replace("|", " ")
  expect marked(text) == expected
  expect marked(text.upper_ascii()) == expected.upper_ascii()
  expect marked(text.lower_ascii()) == expected.lower_ascii()
}

test "a reference is one passage" {
  text = "See Docket No. 5 and 88 Fed. Reg. 1234 (Jan. 5, 2026), where we measured it."
  expect assess(text).priority == :high and quotes_in(assess(text)) == [text]
  expect assess("I say no. Our cattle are fed. We measured it.").passages.size == 3
  expect assess("I am John Q. Public.").passages.size == 2
}
