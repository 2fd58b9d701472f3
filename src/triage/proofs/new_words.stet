// Follows a word that's in no template through one comment's assessment.
part of triage

proof fn new_word_is_own(
  review: Review,
  letter: words.Words,
  sentence: sentences.Sentence,
  word: Size,
) {
  require sentence.is_in(letter), sentence.words.has(word)
  require every keys in review.templates.keys { not keys.has(letter.keys[word]) }
  require review.templates.origin_of(letter) returns _

  claim not review.is_copied(letter, sentence)
  claim review.copying_in(letter, sentence).is_copied.get(word) == false

  if review.templates.origin_of(letter) is :form_letter(at) | :personalized(at)
      and review.templates.patterns.get(at) is some(patterns)
      and blanks.find_segments(patterns, letter, sentence.words) is some(segments) {
    prove not changes.cover(segments, word)
  }
}

proof fn new_word_is_quoted(review: Review, comment: Comment, word: Size) {
  require review.assess(comment) returns _
  require words_of(comment.text).keys.get(word) is some(key)
    and every keys in review.templates.keys { not keys.has(key) }

  claim review.assess(comment).priority is not :count_only
  claim any passage in review.assess(comment).passages {
    holds(passage.quote, comment.text, words_of(comment.text).spans[word])
  }

  letter = words_of(comment.text)
  prove any sentence in sentences.split(letter) { sentence.words.has(word) }
  if sentences.split(letter).first_where(each => each.words.has(word)) is some(sentence) {
    new_word_is_own(review, letter, sentence, word)
    prove any passage in review.assess_plain(comment.id, letter).passages {
      letter.are_between(sentence.words, passage.quote.start, passage.quote.end)
    }
  }

  quoted_as_written(review, comment, letter.spans[word])
}

// Whatever a passage of the plain text holds, the comment's own passage does.
proof fn quoted_as_written(review: Review, comment: Comment, bytes: words.Span) {
  require review.assess(comment) returns _
  require any passage in review.assess_plain(comment.id, words_of(comment.text)).passages {
    passage.quote.start <= bytes.start and bytes.end <= passage.quote.end
  }

  claim any passage in review.assess(comment).passages { holds(passage.quote, comment.text, bytes) }

  plain = review.assess_plain(comment.id, words_of(comment.text)).passages
  if plain.find_where(each => each.quote.start <= bytes.start and bytes.end <= each.quote.end)
      is some(at) {
    quote = review.assess(comment).passages[at].quote
    prove quote.stands_for(plain[at].quote, comment.text)
    markup.beginnings_agree(comment.text.bytes, quote.start, plain[at].quote.start)
    prove holds(quote, comment.text, bytes)
  }
}

proof fn new_phrase_is_high(
  review: Review,
  comment: Comment,
  phrase: phrases.Phrase,
  start: Size,
  word: Size,
) {
  require review.assess(comment) returns _
  require review.criteria.phrases.is_at(phrase, words_of(comment.text).keys, start, word),
    start <= word
  require every keys in review.templates.keys { not keys.has(words_of(comment.text).keys[word]) }

  claim review.assess(comment).priority is :high

  letter = words_of(comment.text)
  prove not review.templates.keys.has(letter.keys)
  if sentences.split(letter).first_where(each => each.words.has(word)) is some(sentence) {
    new_word_is_own(review, letter, sentence, word)
    prove review.has_own_phrase(letter, sentence)
  }
}
