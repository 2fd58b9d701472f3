fn marked(text: Str) -> Text {
  split(words.split(text)).map(sentence => text[sentence.bytes.start..sentence.bytes.end]).join("|")
}

test marked {
  ""                              => ""
  " One. Two!  Three? "           => "One.|Two!|Three?"
  "He said “no.” (I agree.) Fine" => "He said “no.”|(I agree.)|Fine"
  "A wrapped\r\nline.\r\nNext"    => "A wrapped\r\nline.|Next"
  "Dear Sir,\r\n \r\n- I object"  => "Dear Sir,|- I object"
  "Dr. Lee of the U.S. Census read Sec. 3.2. I don't. Go" => "Dr. Lee of the U.S. Census read Sec. 3.2.|I don't.|Go"
  "See example.org now"           => "See example.org now"
  "\u{a0}(A).\u{3000}- B ?\u{a0}" => "(A).|- B ?"
  "No! Why? لا؟ नहीं। 否！何？Ok"  => "No!|Why?|لا؟|नहीं।|否！|何？|Ok"
  "反对。研究表明"                => "反对。|研究表明"
}

test "sentences take each word once, and hold its bytes" (pieces: List<Text>, stop: Bool) {
  text = pieces.join(if stop { ". " } else { "\n\n" })
  letter = words.split(text)
  var done = 0
  for sentence in split(letter) {
    expect sentence.words.start == done
    inner = letter.bytes_of(sentence.words)
    expect sentence.bytes.start <= inner.start and inner.end <= sentence.bytes.end
    done = sentence.words.end
  }

  expect done == letter.size()
}

test "an abbreviation's period doesn't end a sentence, but a later one does" {
  word = each(
    "al",
    "approx",
    "cf",
    "Dr",
    "Fig",
    "Inc",
    "Mr",
    "Mrs",
    "Ms",
    "pp",
    "Prof",
    "Sec",
    "Secs",
    "St",
    "vol",
    "vs",
  )
  expect marked("See {word}. Lee") == "See {word}. Lee"
  expect marked("See ({word}.). Lee") == "See ({word}.).|Lee"
}
