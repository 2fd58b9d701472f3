import ./citing { cited }

test "other numbers aren't citations" {
  expect cited(each("13.2", "3.25", "1.3.2", "section 30", "section 3,000", "3.9")) == ""
  expect cited(each("$3.2", "3.2%", "3.2 million", "PM2.5")) == ""
  expect cited("section 3, 4 percent") == "3=3"
}

test "a sign or a word in another clause doesn't make an amount" {
  expect cited(each("I pay 500 €. 3.2 is unfair", "Under 3.2, percent limits fail")) == "3.2=3.2"
  expect cited("I oppose 3.2. Million-dollar farms don't") == "3.2=3.2"
  expect cited(each("I pay 500 €\n\n3.2 is unfair", "Drop 3.2 (percent removal)")) == "3.2=3.2"
}

test "a number and its unit have only spaces or a hyphen between them" {
  space = each("", " ", "\u{a0}", "\r\n")
  expect cited("${space}3.2 or 3.2{space}% or 3.2-million") == ""
  for mark in ".,;:!?()[]/\"”—…。，".chars {
    expect cited("500 €{mark} 3.2{space}{mark} percent") == "3.2=3.2"
  }
}

test "each currency and unit makes an amount" {
  expect cited("{each("$", "€", "£")}3.2") == ""
  expect cited("3.2 {each("%", "percent", "thousand", "million", "billion", "trillion")}") == ""
}
