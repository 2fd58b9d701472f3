// Uses the library directly, to find an objection inside a campaign letter.
import /src/triage/triage { Comment, Review, Setup, Template }

fn main() {
  letter = "I oppose the proposed rule. Studies show that it would hurt family farms."
  review = Review.new(Setup {
    templates: [Template { name: "Family farms", text: letter }],
    sections: ["3.2"],
    evidence: ["studies show", "we measured"],
    alternatives: ["instead"],
  })

  report = review.report([
    Comment { id: "C-1", text: letter },
    Comment { id: "C-2", text: "{letter} We measured lead above the limit in 3.2." },
  ])
  for at in report.reading_order {
    assessment = report.assessments[at]
    Console.print("{assessment.id} is {assessment.priority.name} priority")
    for passage in assessment.passages { Console.print("  {passage.quote.text}") }
  }

  digest = report.digest()
  Console.print("{digest.entries.size} to read, and {digest.nothing_new.size} with nothing new")
}
