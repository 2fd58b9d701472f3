// Describes the search for the first of each passage, as it goes.
part of triage

// Whether each passage so far has been given the id of one that's the same.
spec fn are_firsts(firsts: [List<PassageId>], assessments: [Assessment]) -> Bool {
  every comment, row in firsts {
    every at, first in row {
      is_own_first(first, firsts)
        and passage_at(assessments, comment, at) is some(passage)
        and passage_at(assessments, first.comment, first.passage) is some(same)
        and are_same(same, passage)
    }
  }
}

spec fn is_own_first(id: PassageId, firsts: [List<PassageId>]) -> Bool {
  firsts.get(id.comment) is some(row) and row.get(id.passage) == id
}

// Whether each gist so far is kept with the id of a passage that has it.
spec fn are_seen(
  seen: Map<Gist, PassageId>,
  firsts: [List<PassageId>],
  assessments: [Assessment],
) -> Bool {
  every gist, first in seen {
    is_own_first(first, firsts)
      and passage_at(assessments, first.comment, first.passage) is some(same)
      and gist.is_of(same)
  }
}

spec fn size_if_done(comment: Int, done: [Size], assessments: [Assessment]) -> Int {
  if assessments.get(comment) is some(assessment) and done.has(comment) {
    assessment.passages.size
  } else {
    0
  }
}
