6 comments: 2 form, 3 personalized, 1 original

Templates
  Family farms: 2 form, 3 personalized

Sections
  3.2: 0 comments
  4: 1 comment
  5.1(b): 1 comment

[high] C-3, personalized from Family farms
  topics: 5.1(b)
  "We measured nitrates above the limit in § 5.1(b) in 9 of 12 wells."
    evidence: "We measured"
    section: "5.1(b)"

[high] C-5, original
  "Clean water matters to me."
  "Phase in the tests over three years."
    alternative: "Phase in"

[medium] C-4, personalized from Family farms
  topics: 4
  "Please do adopt section 4 as it is written."
    nothing added: it was cut, reordered or split
    section: "4" (the template's words)

[low] C-2, personalized from Family farms
  "Ann Lee"
