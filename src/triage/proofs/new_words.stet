// Follows a word that's in no template through one comment's assessment.
part of triage

proof fn new_word_is_own(
  review: Review,
  letter: words.Words,
  sentence: sentences.Sentence,
  word: Size,
) {
  require sentence.is_in(letter), sentence.words.has(word)
  require every keys in review.templates.keys { not keys.has(letter.keys[word]) }
  require review.templates.origin_of(letter) returns _

  claim not review.is_copied(letter, sentence)
  claim review.copying_in(letter, sentence).is_copied.get(word) == false

  if review.templates.origin_of(letter) is :form_letter(at) | :personalized(at)
      and review.templates.forms.get(at) is some(forms)
      and blanks.find_pieces(forms, letter, sentence.words) is some(pieces) {
    prove not changes.cover(pieces, word)
  }
}

proof fn new_word_is_quoted(review: Review, comment: Comment, word: Size) {
  require review.assess(comment) returns _
  require words.split(comment.text).keys.get(word) is some(key)
    and every keys in review.templates.keys { not keys.has(key) }

  claim review.assess(comment).priority is not :count_only
  claim any passage in review.assess(comment).passages {
    span = words.split(comment.text).spans[word]
    passage.quote.start <= span.start and span.end <= passage.quote.end
  }

  letter = words.split(comment.text)
  if sentences.split(letter).first_where(each => each.words.has(word)) is some(sentence) {
    new_word_is_own(review, letter, sentence, word)
  }
}

proof fn new_phrase_is_high(
  review: Review,
  comment: Comment,
  phrase: phrases.Phrase,
  start: Size,
  word: Size,
) {
  require review.assess(comment) returns _
  require review.criteria.phrases.is_at(phrase, words.split(comment.text), start, word),
    start <= word
  require every keys in review.templates.keys { not keys.has(words.split(comment.text).keys[word]) }

  claim review.assess(comment).priority is :high

  letter = words.split(comment.text)
  prove not review.templates.keys.has(letter.keys)
  if sentences.split(letter).first_where(each => each.words.has(word)) is some(sentence) {
    new_word_is_own(review, letter, sentence, word)
    prove review.has_own_phrase(letter, sentence)
  }
}
