test plain_of {
  ""                             => ""
  "a<br>b<br/>c<br />d"          => "a\nb\nc\nd"
  "<BR><Br/><bR />"              => "\n\n\n"
  "&amp;&lt;&gt;&quot;&#39;"     => "&<>\"'"
  "&lsquo;&rsquo;&ldquo;&rdquo;" => "\u{2018}\u{2019}\u{201c}\u{201d}"
  "&ndash;&mdash;&sect;&nbsp;"   => "\u{2013}\u{2014}\u{a7}\u{a0}"
  "é&&amp;;<<br>>é"              => "é&&;<\n>é"
}

test "markup is read once" {
  expect plain_of("&amp;sect; &amp;amp; &lt;br&gt; <br&gt; <br&nbsp;/>")
    == "&sect; &amp; <br> <br> <br\u{a0}/>"
}

test "a zero-width space is a space, and any other invisible character is dropped" {
  expect plain_of("\u{feff}a\u{200b}b\u{ad}c\u{200e}\u{e0041}é&amp;\u{2060}") == "a bcé&"
}

test "markup with an invisible character inside it is ordinary text" {
  expect plain_of("&se\u{200e}ct; <b\u{ad}r> <br\u{200b}/>") == "&sect; <br> <br />"
}

test "a text that's shown has its markup read, and keeps its invisible characters" {
  expect shown_of("é\u{200b}&amp;lt;<br>&se\u{200e}ct;") == "é\u{200b}&lt;\n&se\u{200e}ct;"
}

const lookalikes: List<Text> = [
  "<b>", "</br>", "<br", "<br/", "<br >", "< br>", "<br  />", "<br/ >", "<br\n/>", "<5 mg/L", "<",
  "&copy;", "&sect 4", "&sect", "&SECT;", "&Amp;", "&apos;", "&#039;", "&#x27;", "&#167;", "&",
]

test "anything else is ordinary text" {
  for text in lookalikes {
    expect plain_of(text) == text and not read(text).has_pieces()
  }
}

test "an offset is taken back to where the source has that character" {
  reading = read("é&sect;&nbsp;4<br/>")
  expect [0, 2, 4, 6, 7, 8].map(at => reading.source_offset(at)) == [0, 2, 8, 14, 15, 20]
}

// Some of these only make markup together.
const scraps: List<Text> = [
  "&",
  "amp;",
  "sect;",
  "&amp;",
  "&lt;",
  "&rdquo;",
  "&nbsp;",
  "<",
  "br",
  "<BR",
  " ",
  "/",
  ">",
  "é",
  "\u{200b}",
  "\u{200e}",
]

type Picks = List<u8> where it.size <= 12

test "any part of the plain text is what that part of the source stands for" (picks: Picks) {
  source = picks.map(at => scraps[Int(at) % scraps.size]).join("")
  reading = read(source)
  for end in 0..=reading.plain.size {
    for start in 0..=end {
      part = reading.plain.slice(start, end) else continue
      expect plain_of(source[reading.source_offset(start)..reading.source_offset(end)]) == part
    }
  }

  expect reading.last_source_offset(reading.plain.size) == source.size
}
