// Shows that a comment's passages have a signal of the sender's own just when its sentences do.
part of triage

proof fn signals_are_own(
  review: Review,
  letter: words.Words,
  changed: [changes.Change],
  examined: [Passage],
) {
  require review.templates.origin_of(letter) returns _
  require examined.size == changed.size and every at, change in changed {
    in_template = review.phrases_in(review.templates.origin_of(letter))
    examined[at].has_own_signal()
      == passages.adds_phrase(letter, change, in_template, review.criteria.phrases)
  }

  require sentences.split(letter) returns _
  require every change in changed {
    change.fits(review.copying_in(letter, change.sentence))
      and sentences.split(letter).has(change.sentence)
      and not review.is_copied(letter, change.sentence)
  }

  require every sentence in sentences.split(letter) {
    review.is_copied(letter, sentence) or any change in changed { change.sentence == sentence }
  }

  claim examined.any(passage => passage.has_own_signal())
    == any sentence in sentences.split(letter) {
      not review.is_copied(letter, sentence) and review.has_own_phrase(letter, sentence)
    }

  in_template = review.phrases_in(review.templates.origin_of(letter))
  prove every change in changed {
    passages.adds_phrase(letter, change, in_template, review.criteria.phrases)
      == review.has_own_phrase(letter, change.sentence)
  } by {
    copying = review.copying_in(letter, change.sentence)
    passages.added_is_own(letter, change, copying, in_template, review.criteria)
  }
}
