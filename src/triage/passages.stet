// Quotes each sentence that a sender wrote or edited, and tests it against the review criteria.
part proofs/own_words, proofs/unchanged

import ./changes { Authorship, Change, Copying }
import ./markup { Reading }
import ./phrases { Said }
import ./sections
import ./sentences { Sentence }
import ./words { Span, Words }

// Part of a comment, with any markup and invisible characters as they were written. `start` and
// `end` count the bytes of its UTF-8 text.
pub data Quote { start: Size, end: Size, text: Text }

// The characters that the quote stands for, with its markup read. This is for showing to a person,
// so it keeps the invisible ones, unlike the plain text that was judged.
pub fn Quote.plain(self) -> Text {
  claim result.bytes == markup.meaning_keeping_invisible(@text.bytes)

  markup.plain_keeping_invisible(@text)
}

pub type Criterion = evidence | alternative | section

// A place where a passage meets a criterion.
pub data Finding {
  criterion: Criterion,
  listed: Text,  // the phrase or the section number, as the reviewers listed it
  quote: Quote,

  // Whether it's the sender's own: it has a word in the passage's `added`, or it's a phrase that
  // the copied template doesn't have.
  is_added: Bool,
}

// A sentence that the sender wrote or edited.
pub data Passage {
  quote: Quote,
  authorship: Authorship,
  added: List<Quote>,  // the sender's own words in it
  added_words: Int,
  findings: List<Finding>,
}

pub data Criteria { phrases: phrases.Index, sections: sections.Index }

// Whether every quote in the passage is exactly what `text` has at that place, and the passage
// holds each of its findings.
pub spec fn Passage.is_quoted_from(self, text: Str) -> Bool {
  @quote.is_from(text)
    and @added.all(quote => quote.is_from(text))
    and @findings.all(finding => finding.quote.is_from(text))
    and @findings.all(each => @quote.start <= each.quote.start and each.quote.end <= @quote.end)
}

pub spec fn Quote.is_from(self, text: Str) -> Bool { text.slice(@start, @end) == @text }

// Whether this is a passage of the plain text, with nothing changed but that each of its quotes is
// taken from the same place in `source`.
pub spec fn Passage.stands_for(self, plain: Passage, source: Str) -> Bool {
  @quote.stands_for(plain.quote, source)
    and @authorship == plain.authorship
    and @added_words == plain.added_words
    and @added.size == plain.added.size
    and @findings.size == plain.findings.size
    and (every at, quote in @added { quote.stands_for(plain.added[at], source) })
    and every at, finding in @findings {
      finding.criterion == plain.findings[at].criterion
        and finding.listed == plain.findings[at].listed
        and finding.is_added == plain.findings[at].is_added
        and finding.quote.stands_for(plain.findings[at].quote, source)
    }
}

pub spec fn Quote.stands_for(self, plain: Quote, source: Str) -> Bool {
  markup.lines_up(source.bytes, @start, plain.start)
    and markup.lines_up(source.bytes, @end, plain.end)
    and markup.meaning_of(@text.bytes) == plain.text.bytes
}

// Whether the passage quotes the whole sentence with every one of its words, and has a finding for
// each listed phrase and each citation in it, and for nothing else.
pub spec fn shows(passage: Passage, letter: Words, sentence: Sentence, criteria: Criteria) -> Bool {
  passage.quote.start <= sentence.bytes.start
    and sentence.bytes.end <= passage.quote.end
    and letter.are_between(sentence.words, passage.quote.start, passage.quote.end)
    and has_every_phrase(passage.findings, letter, sentence.words, criteria.phrases)
    and has_only_phrases(passage.findings, letter, sentence.words, criteria.phrases)
    and has_every_citation(passage.findings, letter, sentence.words, criteria.sections)
    and has_only_citations(passage.findings, letter, sentence.words, criteria.sections)
}

spec fn has_every_phrase(
  findings: [Finding],
  letter: Words,
  range: Span,
  index: phrases.Index,
) -> Bool {
  every phrase: phrases.Phrase {
    every start in 0..range.end {
      if index.is_at(phrase, letter.keys, start, range.start) {
        any finding in findings { finding.is_of(phrase, letter, start) }
      }
    }
  }
}

spec fn has_only_phrases(
  findings: [Finding],
  letter: Words,
  range: Span,
  index: phrases.Index,
) -> Bool {
  every finding in findings {
    finding.criterion is :section or any phrase: phrases.Phrase {
      any start in 0..range.end {
        index.is_at(phrase, letter.keys, start, range.start)
          and finding.is_of(phrase, letter, start)
      }
    }
  }
}

// A citation may also be inside a longer one that began before it, as 4.1 is in "Table 4.1", but
// not inside a less exact one, such as "Table 4".
spec fn has_every_citation(
  findings: [Finding],
  letter: Words,
  range: Span,
  index: sections.Index,
) -> Bool {
  every place: sections.Place {
    if range.start <= place.start < range.end and index.is_cited_at(letter, place) {
      word = letter.spans[place.start]
      any finding in findings {
        finding.criterion is :section
          and word.end <= finding.quote.end
          and ((finding.quote.start < word.start and index.takes_in(letter, finding.listed, place))
            or (finding.quote.start == word.start
              and index.section_at(letter, place) == finding.listed))
      }
    }
  }
}

spec fn has_only_citations(
  findings: [Finding],
  letter: Words,
  range: Span,
  index: sections.Index,
) -> Bool {
  every finding in findings {
    bytes = Span { start: finding.quote.start, end: finding.quote.end }
    finding.criterion is not :section
      or index.is_shorthand(letter, range, finding.listed, bytes)
      or any place: sections.Place {
        index.section_at(letter, place) == finding.listed
          and place.start < range.end
          and range.start < place.end
          and letter.spans.get(place.start)?.start == finding.quote.start
          and letter.spans.get(place.end - 1) is some(last)
          and last.end <= finding.quote.end
      }
  }
}

// Whether a listed phrase has a word in the sentence that's the sender's own, or has any word in a
// sentence and either they wrote the sentence or the template doesn't have the phrase.
pub spec fn has_own_phrase(
  letter: Words,
  sentence: Sentence,
  copying: Copying,
  in_template: Said,
  criteria: Criteria,
) -> Bool {
  opaque

  range = sentence.words
  any phrase: phrases.Phrase {
    any start in 0..range.end {
      criteria.phrases.is_at(phrase, letter.keys, start, range.start)
        and (copying.is_written(range)
          or not in_template.has(phrase.keys)
          or any at in start..start + phrase.keys.size {
            range.has(at) and copying.is_copied.get(at) == false
          })
    }
  }
}

// The same, by what a change says that the sender added.
pub spec fn adds_phrase(
  letter: Words,
  change: Change,
  in_template: Said,
  index: phrases.Index,
) -> Bool {
  opaque

  range = change.sentence.words
  any phrase: phrases.Phrase {
    any start in 0..range.end {
      index.is_at(phrase, letter.keys, start, range.start)
        and (change.authorship is :written
          or not in_template.has(phrase.keys)
          or touches(change.added, start, start + phrase.keys.size))
    }
  }
}

// Whether each phrase that's called the template's is one that it has.
pub spec fn credits_only(findings: [Finding], in_template: Said, index: phrases.Index) -> Bool {
  every finding in findings {
    finding.criterion is :section or finding.is_added or any phrase: phrases.Phrase {
      index.has(phrase) and phrase.listed == finding.listed and in_template.has(phrase.keys)
    }
  }
}

spec fn touches(spans: [Span], start: Int, end: Int) -> Bool {
  any span in spans { span.start < end and start < span.end }
}

// The template's own phrase doesn't count in a sentence that was only edited. If it did, every
// sender who filled in a blank there would rank with those who have something new to say.
pub fn Passage.has_own_signal(self) -> Bool {
  @findings.any(finding => {
    finding.criterion is not :section and (finding.is_added or @authorship is :written)
  })
}

// Whether this is a finding of the phrase that begins at word `start`, and quotes just its words.
spec fn Finding.is_of(self, phrase: phrases.Phrase, letter: Words, start: Int) -> Bool {
  @listed == phrase.listed
    and match phrase.signal {
      :evidence => @criterion is :evidence
      :alternative => @criterion is :alternative
    }
    and letter.spans.get(start)?.start == @quote.start
    and letter.spans.get(start + phrase.keys.size - 1)?.end == @quote.end
}

pub fn examine(letter: Words, change: Change, in_template: Said, criteria: Criteria) -> Passage {
  proved require change.sentence.is_in(letter) and words.are_in_order(change.added)

  claim result.is_quoted_from(letter.text)
  claim shows(result, letter, change.sentence, criteria)
  claim result.has_own_signal() == adds_phrase(letter, change, in_template, criteria.phrases)
  claim credits_only(result.findings, in_template, criteria.phrases)

  sentence = change.sentence
  signals = signals_in(letter, change, in_template, criteria.phrases)
  citations = citations_in(letter, change, criteria.sections)
  findings = signals + citations

  Passage {
    quote: quote_of(letter.text, widened(sentence.bytes, findings)),
    authorship: change.authorship,
    added: change.added.map(span => quote_of(letter.text, letter.bytes_of(span))),
    added_words: change.added.sum(span => span.size()),
    findings,
  }
}

fn signals_in(
  letter: Words,
  change: Change,
  in_template: Said,
  index: phrases.Index,
) -> List<Finding> {
  proved require change.sentence.is_in(letter) and words.are_in_order(change.added)

  claim result.all(
    finding => finding.quote.is_from(letter.text) and finding.criterion is not :section
  )
  claim has_every_phrase(result, letter, change.sentence.words, index)
  claim has_only_phrases(result, letter, change.sentence.words, index)
  claim result.any(finding => finding.is_added or change.authorship is :written)
    == adds_phrase(letter, change, in_template, index)
  claim credits_only(result, in_template, index)

  matches = index.find(letter.keys, change.sentence.words)
  signals = matches.map(found => Finding {
    criterion: if found.phrase.signal is :evidence { :evidence } else { :alternative },
    listed: found.phrase.listed,
    quote: quote_of(letter.text, letter.bytes_of(found.words)),
    is_added: overlaps(change.added, found.words) or not in_template.has(found.phrase.keys),
  })

  prove every at, found in matches {
    signals[at].is_of(found.phrase, letter, found.words.start)
      and signals[at].is_added
        == (touches(change.added, found.words.start, found.words.start + found.phrase.keys.size)
          or not in_template.has(found.phrase.keys))
  }

  signals
}

fn citations_in(letter: Words, change: Change, index: sections.Index) -> List<Finding> {
  proved require change.sentence.is_in(letter) and words.are_in_order(change.added)

  claim result.all(finding => finding.quote.is_from(letter.text) and finding.criterion is :section)
  claim has_every_citation(result, letter, change.sentence.words, index)
  claim has_only_citations(result, letter, change.sentence.words, index)

  index.find(letter, change.sentence.words).map(found => Finding {
    criterion: :section,
    listed: found.listed,
    quote: quote_of(letter.text, found.bytes),
    is_added: overlaps(change.added, found.words),
  })
}

fn quote_of(text: Str, bytes: Span) -> Quote {
  claim result.is_from(text)

  Quote { start: bytes.start, end: bytes.end, text: text[bytes.start..bytes.end] }
}

// Takes a passage of the plain text, whose words are `letter`, and quotes the same places from the
// source.
pub fn as_written(passage: Passage, letter: Words, reading: Reading) -> Passage {
  proved require passage.is_quoted_from(reading.plain)

  claim result.is_quoted_from(reading.source) and result.stands_for(passage, reading.source)

  // It takes in the invisible characters at either end.
  bytes = Span {
    start: reading.offset_before_invisible(passage.quote.start),
    end: reading.offset_after_invisible(passage.quote.end),
  }

  Passage {
    quote: passage.quote.at_source(bytes, reading),
    authorship: passage.authorship,
    added: passage.added.map(quote => quote.as_written(letter, reading)),
    added_words: passage.added_words,
    findings: passage.findings.map(finding => Finding {
      ..finding,
      quote: finding.quote.as_written(letter, reading),
    }),
  }
}

// An invisible character belongs to the word before it, as the one that colors an emoji does. So a
// quote only takes in those at its end if it ends with a word, which "3.2(a)" doesn't.
fn Quote.as_written(self, letter: Words, reading: Reading) -> Quote {
  proved require @is_from(reading.plain)

  claim result.is_from(reading.source) and result.stands_for(self, reading.source)

  ends_in_punctuation = @start < @end and not letter.has_word_ending_at(@end)
  end = if ends_in_punctuation {
    reading.offset_before_invisible(@end)
  } else {
    reading.offset_after_invisible(@end)
  }

  @at_source(Span { start: reading.offset_after_invisible(@start), end }, reading)
}

fn Quote.at_source(self, bytes: Span, reading: Reading) -> Quote {
  proved require @is_from(reading.plain) and bytes.start <= bytes.end
  proved require markup.lines_up(reading.source.bytes, bytes.start, @start)
  proved require markup.lines_up(reading.source.bytes, bytes.end, @end)

  claim result.is_from(reading.source) and result.stands_for(self, reading.source)

  proof markup.parts_agree(reading.source.bytes, bytes.start, bytes.end, @start, @end)
  quote_of(reading.source, bytes)
}

fn overlaps(spans: [Span], range: Span) -> Bool {
  proved require words.are_in_order(spans)

  claim result == touches(spans, range.start, range.end)

  next = spans.partition_point(span => span.end <= range.start)
  spans.get(next) is some(span) and span.start < range.end
}

// A phrase may run past either end of its sentence, and the reader has to see all of it.
fn widened(bytes: Span, findings: [Finding]) -> Span {
  claim result.start <= bytes.start and bytes.end <= result.end
  claim every finding in findings {
    result.start <= finding.quote.start and finding.quote.end <= result.end
  }

  var whole = bytes
  for finding in findings {
    whole.start = min(whole.start, finding.quote.start)
    whole.end = max(whole.end, finding.quote.end)
  }

  whole
}
