// What must never happen to a sender. These speak only of the setup, the comments and the report,
// and not of how the library tells what was copied, so a slip in those rules can't hide in them.
part of triage

// If a comment has a listed phrase with a word that's in no template, it's read with high priority,
// and the reader is shown that word.
pub proof fn a_new_phrase_is_never_buried(
  setup: Setup,
  comments: [Comment],
  at: Size,
  listed: Text,
  start: Size,
  word: Size,
) {
  require at < comments.size
  require setup.evidence.has(listed) or setup.alternatives.has(listed)

  claim if Review.new(setup) returns review {
    if review.report(comments) returns report {
      letter = words_of(comments[at].text)
      phrase = keys_of(listed)
      if letter.keys.slice(start, start + phrase.size) == phrase
          and start <= word < start + phrase.size
          and is_new(letter.keys[word], setup.templates) {
        report.assessments[at].priority is :high
          and is_shown(report, at, comments[at].text, letter.spans[word])
      }
    }
  }

  a_new_word_is_never_dropped(setup, comments, at, word)
  if Review.new(setup) returns review {
    if review.report(comments) returns report {
      letter = words_of(comments[at].text)
      keys = keys_of(listed)
      if letter.keys.slice(start, start + keys.size) == keys
          and start <= word < start + keys.size
          and is_new(letter.keys[word], setup.templates) {
        prove report.assessments[at] == review.assess(comments[at])
        prove every each in review.templates.keys { not each.has(letter.keys[word]) }
        signal = if setup.evidence.has(listed) { phrases.Signal.evidence } else { :alternative }
        phrase = phrases.Phrase { signal, listed, keys }
        prove review.criteria.phrases.has(phrase)
        new_phrase_is_high(review, comments[at], phrase, start, word)
      }
    }
  }
}

// A word that's in no template is always shown to a reader, whether or not it meets the criteria.
pub proof fn a_new_word_is_never_dropped(setup: Setup, comments: [Comment], at: Size, word: Size) {
  require at < comments.size

  claim if Review.new(setup) returns review {
    if review.report(comments) returns report {
      letter = words_of(comments[at].text)
      if letter.keys.get(word) is some(key) and is_new(key, setup.templates) {
        is_shown(report, at, comments[at].text, letter.spans[word])
      }
    }
  }

  if Review.new(setup) returns review {
    if review.report(comments) returns report {
      letter = words_of(comments[at].text)
      if letter.keys.get(word) is some(key) and is_new(key, setup.templates) {
        prove report.assessments[at] == review.assess(comments[at])
        new_word_is_quoted(review, comments[at], word)
      }
    }
  }
}

// A template is never credited with a phrase that it doesn't have. If one is found in a copy, it's
// called the sender's, and the copy is read with high priority.
pub proof fn a_template_gets_no_phrase_it_lacks(setup: Setup, comment: Comment) {
  claim if Review.new(setup) returns review {
    if review.assess(comment) returns assessment {
      every passage in assessment.passages {
        every finding in passage.findings {
          if finding.criterion is not :section
              and not says(assessment.template, finding.listed, setup) {
            finding.is_added and assessment.priority is :high
          }
        }
      }
    }
  }

  if Review.new(setup) returns review {
    if review.assess(comment) returns assessment {
      letter = words_of(comment.text)
      prove every passage in review.assess_plain(comment.id, letter).passages {
        every finding in passage.findings {
          if finding.criterion is not :section and not finding.is_added {
            says(assessment.template, finding.listed, setup)
          }
        }
      } by {
        credited_phrase_is_said(setup, review, comment.id, letter, passage, finding)
      }
    }
  }
}

// Whatever the digest folds away, it quotes each passage or one that's the same, in an entry of at
// least the priority that the passage earns.
pub proof fn a_digest_buries_no_passage(
  review: Review,
  comments: [Comment],
  comment: Size,
  at: Size,
) {
  claim if review.report(comments) returns report {
    if report.digest() returns digest {
      if passage_at(report.assessments, comment, at) is some(passage) {
        any entry in digest.entries {
          Int(entry.priority) <= Int(earned_by(passage)) and any quoted in entry.quoted {
            passage_at(report.assessments, entry.comment, quoted) is some(same)
              and are_same(same, passage)
          }
        }
      }
    }
  }

  if review.report(comments) returns report {
    if report.digest() returns digest {
      if passage_at(report.assessments, comment, at) is some(passage) {
        prove report.assessments[comment] == review.assess(comments[comment])
        prove report.reading_order.has(comment)
        if digest.numbers[comment][at] is some(number) {
          first = digest.shared[number]
          prove report.reading_order.has(first.comment)
          prove digest.numbers[first.comment][first.passage] == number
          prove not is_repeat_in(
            digest.numbers[first.comment][first.passage],
            first.comment,
            digest.shared,
          )
          prove any entry in digest.entries {
            entry.comment == first.comment and entry.quoted.has(first.passage)
          }

          same = report.assessments[first.comment].passages[first.passage]
          prove passage_at(report.assessments, first.comment, first.passage) == same
          prove are_same(same, passage)
          prove every entry in digest.entries {
            if entry.comment == first.comment and entry.quoted.has(first.passage) {
              Int(entry.priority) <= Int(earned_by(same))
            }
          }
        } else {
          prove any entry in digest.entries { entry.comment == comment and entry.quoted.has(at) }
          prove are_same(passage, passage)
        }
      }
    }
  }
}

// A digest names each comment exactly once, unless it's a form letter.
pub proof fn a_digest_drops_no_comment(review: Review, comments: [Comment], comment: Size) {
  require comment < comments.size

  claim if review.report(comments) returns report {
    if report.digest() returns digest {
      digest.entries.count(entry => entry.comment == comment) + digest.nothing_new.count_of(comment)
        == if report.assessments[comment].kind is :form_letter { 0 } else { 1 }
    }
  }
}

// Whatever markup and invisible characters a docket's texts have, each comment is judged alike and
// read in the same place.
pub proof fn markup_moves_no_comment(review: Review, exported: [Comment], cleaned: [Comment]) {
  require exported.size == cleaned.size
  require every at, comment in exported { comment.reads_as(cleaned[at]) }

  claim if review.report(exported) returns a {
    if review.report(cleaned) returns b {
      a.reading_order == b.reading_order
        and every at in 0..exported.size { a.assessments[at].is_judged_as(b.assessments[at]) }
    }
  }

  if review.report(exported) returns a {
    if review.report(cleaned) returns b {
      prove every at in 0..exported.size {
        a.assessments[at].is_judged_as(b.assessments[at])
          and are_ranked_alike(a.assessments[at], b.assessments[at])
      } by {
        prove a.assessments[at] == review.assess(exported[at])
        prove b.assessments[at] == review.assess(cleaned[at])
        assessed_alike(review, exported[at], cleaned[at])
      }

      ordered_alike(a.assessments, b.assessments)
    }
  }
}

spec fn Comment.reads_as(self, other: Comment) -> Bool {
  @id == other.id and markup.meaning_of(@text.bytes) == markup.meaning_of(other.text.bytes)
}

spec fn Assessment.is_judged_as(self, other: Assessment) -> Bool {
  @kind == other.kind
    and @template == other.template
    and @priority == other.priority
    and @topics == other.topics
}

// Whether the template with this name has the phrase's words in a row.
spec fn says(name: Text?, listed: Text, setup: Setup) -> Bool {
  any template in setup.templates {
    name == template.name and phrases.has_in_a_row(words_of(template.text).keys, keys_of(listed))
  }
}

spec fn is_new(key: Text, list: [Template]) -> Bool {
  every template in list { not words_of(template.text).keys.has(key) }
}

// Whether comment `at` is in the reading order, with a passage that holds these bytes of it.
spec fn is_shown(report: Report, at: Size, source: Str, bytes: words.Span) -> Bool {
  report.reading_order.has(at)
    and report.assessments.get(at) is some(assessment)
    and any passage in assessment.passages { holds(passage.quote, source, bytes) }
}

// The quote is from `source`, and the bytes are counted in the plain text that it stands for.
spec fn holds(quote: Quote, source: Str, bytes: words.Span) -> Bool {
  source.slice(0, quote.start) is some(before)
    and markup.meaning_of(before.bytes).size <= bytes.start
    and bytes.end <= markup.meaning_of(before.bytes).size + markup.meaning_of(quote.text.bytes).size
}
