test "a setup that couldn't work as meant is refused" {
  template = Template { name: "a", text: "No." }
  expect Review.new(Setup { templates: [template, template] }) fails :repeated_template("a")
  expect Review.new(Setup { templates: [Template { name: "b", text: "…" }] }) fails :empty_template(
    "b"
  )
  expect Review.new(Setup { sections: ["§"] }) fails :empty_section("§")
  expect Review.new(Setup { evidence: [""] }) fails :empty_phrase("")
  expect Review.new(Setup { alternatives: ["-"] }) fails :empty_phrase("-")
}

test "a review keeps every section, and one that's listed twice only once" {
  numbers = List.filled_by(300, at => "{at / 10 + 1}.{at % 10}")
  review = Review.new(Setup { sections: numbers + ["§ 1.0", "Section 30.9"] })
  report = review.report(numbers.map(number => Comment { id: number, text: "Drop {number}." }))
  expect report.topics == List.filled_by(300, at => Topic { section: numbers[at], comments: [at] })
}
