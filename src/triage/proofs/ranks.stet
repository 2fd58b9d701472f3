// Shows that two texts which stand for the same plain text get the same place in the reading order.
part of triage

spec fn are_ranked_alike(a: Assessment, b: Assessment) -> Bool {
  a.priority == b.priority
    and a.passages.map(each => each.added_words) == b.passages.map(each => each.added_words)
    and every criterion: Criterion { meets(a.passages, criterion) == meets(b.passages, criterion) }
}

spec fn meets(passages: [Passage], criterion: Criterion) -> Bool {
  passages.any(passage => passage.findings.any(found => found.criterion == criterion))
}

proof fn ranked_as_plain(assessment: Assessment, plain: Assessment, source: Str) {
  require assessment.stands_for(plain, source)

  claim are_ranked_alike(assessment, plain)
}

proof fn assessed_alike(review: Review, a: Comment, b: Comment) {
  require a.reads_as(b), review.assess(a) returns _, review.assess(b) returns _

  claim review.assess(a).is_judged_as(review.assess(b))
  claim are_ranked_alike(review.assess(a), review.assess(b))

  plain = review.assess_plain(a.id, words_of(a.text))
  ranked_as_plain(review.assess(a), plain, a.text)
  ranked_as_plain(review.assess(b), plain, b.text)
}

proof fn ordered_alike(a: [Assessment], b: [Assessment]) {
  require a.size == b.size and every at in 0..a.size { are_ranked_alike(a[at], b[at]) }
  require in_reading_order(a) returns _, in_reading_order(b) returns _

  claim in_reading_order(a) == in_reading_order(b)

  prove every at in 0..a.size {
    rank_of(a[at].priority, a[at].passages) == rank_of(b[at].priority, b[at].passages)
  }
}
