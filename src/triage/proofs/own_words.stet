// Shows that a phrase has a word that's marked as added just when it has one of the sender's own.
part of passages

pub proof fn added_is_own(
  letter: Words,
  change: Change,
  copying: Copying,
  in_template: Said,
  criteria: Criteria,
) {
  require change.fits(copying)

  claim adds_phrase(letter, change, in_template, criteria.phrases)
    == has_own_phrase(letter, change.sentence, copying, in_template, criteria)

  range = change.sentence.words
  if change.authorship is :edited {
    prove every phrase: phrases.Phrase {
      every start in 0..range.end {
        touches(change.added, start, start + phrase.keys.size)
          == any at in start..start + phrase.keys.size {
            range.has(at) and copying.is_copied.get(at) == false
          }
      }
    } by {
      touched_word_is_own(change, copying, start, start + phrase.keys.size)
    }
  }
}

proof fn touched_word_is_own(change: Change, copying: Copying, start: Int, end: Int) {
  require change.fits(copying), change.authorship is :edited, start < end

  claim touches(change.added, start, end) == any at in start..end {
    change.sentence.words.has(at) and copying.is_copied.get(at) == false
  }

  if change.added.first_where(span => span.start < end and start < span.end) is some(span) {
    prove changes.cover(change.added, max(start, span.start))
  }
}
