// Quotes each sentence that a sender wrote or edited, and tests it against the review criteria.
import ./changes { Authorship, Change }
import ./phrases
import ./sections
import ./sentences { Sentence }
import ./words { Span, Words }

// Part of a comment. `start` and `end` count the bytes of its UTF-8 text.
pub data Quote { start: Size, end: Size, text: Text }

pub type Criterion = evidence | alternative | section

// A place where a passage meets a criterion.
pub data Finding {
  criterion: Criterion,
  listed: Text,  // the phrase or the section number, as the reviewers listed it
  quote: Quote,
  is_added: Bool,  // false if the template has these words too
}

// A sentence that the sender wrote or edited.
pub data Passage {
  quote: Quote,
  authorship: Authorship,
  added: List<Quote>,  // the sender's own words in it
  added_words: Int,
  findings: List<Finding>,
}

pub data Criteria { phrases: phrases.Index, sections: sections.Index }

// Whether every quote in the passage is exactly what `text` has at that place, and the passage
// holds each of its findings.
pub spec fn Passage.is_quoted_from(self, text: Str) -> Bool {
  @quote.is_from(text)
    and @added.all(quote => quote.is_from(text))
    and @findings.all(finding => finding.quote.is_from(text))
    and @findings.all(each => @quote.start <= each.quote.start and each.quote.end <= @quote.end)
}

pub spec fn Quote.is_from(self, text: Str) -> Bool { text.slice(@start, @end) == @text }

// Whether the passage quotes the whole sentence with every one of its words, and has a finding for
// each listed phrase that has a word in it.
pub spec fn shows(passage: Passage, letter: Words, sentence: Sentence, criteria: Criteria) -> Bool {
  passage.quote.start <= sentence.bytes.start
    and sentence.bytes.end <= passage.quote.end
    and letter.are_between(sentence.words, passage.quote.start, passage.quote.end)
    and every phrase: phrases.Phrase {
      every start in 0..sentence.words.end {
        if criteria.phrases.is_at(phrase, letter, start, sentence.words.start) {
          any finding in passage.findings { finding.is_of(phrase, letter, start) }
        }
      }
    }
}

// Whether this is a finding of the phrase that begins at word `start`, and quotes just its words.
spec fn Finding.is_of(self, phrase: phrases.Phrase, letter: Words, start: Int) -> Bool {
  @listed == phrase.listed
    and match phrase.signal {
      :evidence => @criterion is :evidence
      :alternative => @criterion is :alternative
    }
    and letter.spans.get(start)?.start == @quote.start
    and letter.spans.get(start + phrase.keys.size - 1)?.end == @quote.end
}

pub fn examine(letter: Words, change: Change, criteria: Criteria) -> Passage {
  proved require change.sentence.is_in(letter)

  claim result.is_quoted_from(letter.text)
  claim shows(result, letter, change.sentence, criteria)

  sentence = change.sentence
  signals = criteria.phrases.find(letter, sentence.words).map(found => Finding {
    criterion: if found.phrase.signal is :evidence { :evidence } else { :alternative },
    listed: found.phrase.listed,
    quote: quote_of(letter.text, letter.bytes_of(found.words)),
    is_added: overlaps(change.added, found.words),
  })

  citations = criteria.sections.find(letter, sentence.words).map(found => Finding {
    criterion: :section,
    listed: found.listed,
    quote: quote_of(letter.text, found.bytes),
    is_added: overlaps(change.added, found.words),
  })

  findings = signals + citations

  Passage {
    quote: quote_of(letter.text, widened(sentence.bytes, findings)),
    authorship: change.authorship,
    added: change.added.map(span => quote_of(letter.text, letter.bytes_of(span))),
    added_words: change.added.sum(span => span.size()),
    findings,
  }
}

fn quote_of(text: Str, bytes: Span) -> Quote {
  claim result.is_from(text)

  Quote { start: bytes.start, end: bytes.end, text: text[bytes.start..bytes.end] }
}

// `spans` are in order, and don't overlap each other.
fn overlaps(spans: [Span], range: Span) -> Bool {
  next = spans.partition_point(span => span.end <= range.start)
  spans.get(next) is some(span) and span.start < range.end
}

// A phrase may run past either end of its sentence, and the reader has to see all of it.
fn widened(bytes: Span, findings: [Finding]) -> Span {
  claim result.start <= bytes.start and bytes.end <= result.end
  claim every finding in findings {
    result.start <= finding.quote.start and finding.quote.end <= result.end
  }

  var whole = bytes
  for finding in findings {
    whole.start = min(whole.start, finding.quote.start)
    whole.end = max(whole.end, finding.quote.end)
  }

  whole
}
