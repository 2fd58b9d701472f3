// Isolates the sentences that a sender wrote or edited, and the words that they added to each.
import ./sentences { Sentence }
import ./templates
import ./words { Span, Words }

pub type Authorship =
  | written  // At least half of the words are the sender's.
  | edited   // Most are the template's. The sender added a few, or dropped or moved some.

// `added` holds each stretch of the sender's own words.
pub data Change { sentence: Sentence, authorship: Authorship, added: List<Span> }

// Whether at least half of the words in `range` are the sender's own.
pub spec fn is_half_own(is_copied: [Bool], range: Span) -> Bool {
  is_copied.slice(range.start, range.end) is some(flags)
    and 2 * flags.count(flag => not flag) >= flags.size
}

// Whether the change is right about which words are the sender's. In a sentence that they wrote,
// copied words may be marked as theirs too.
pub spec fn Change.fits(self, is_copied: [Bool]) -> Bool {
  range = @sentence.words
  range.end <= is_copied.size
    and (@authorship is :written) == is_half_own(is_copied, range)
    and lie_within(@added, range)
    and every at in range.start..range.end {
      if is_copied[at] {
        @authorship is :written or not cover(@added, at)
      } else {
        cover(@added, at)
      }
    }
}

pub spec fn cover(spans: [Span], at: Int) -> Bool {
  any span in spans { span.start <= at < span.end }
}

spec fn lie_within(spans: [Span], range: Span) -> Bool {
  words.are_in_order(spans)
    and every span in spans { range.start <= span.start and span.end <= range.end }
}

pub fn in_original(letter: Words) -> List<Change> {
  // All of an original is its sender's.
  claim result.map(change => change.sentence) == sentences.split(letter)
  claim every change in result {
    change.sentence.is_in(letter) and change.fits(letter.keys.map(_ => false))
  }

  sentences.split(letter)
    .map(sentence => Change { sentence, authorship: :written, added: [sentence.words] })
}

// A sentence is compared as a whole, and not just by its runs of words. When a "not" is removed,
// every word that's left is still in a copied run.
pub fn in_copy(letter: Words, index: templates.Index, template: Size) -> List<Change> {
  // A sentence is passed over if, and only if, the template has it as a whole.
  claim every sentence in sentences.split(letter) {
    index.has_whole(template, sentence.keys_in(letter))
      or any change in result { change.sentence == sentence }
  }

  claim every change in result {
    sentences.split(letter).has(change.sentence)
      and not index.has_whole(template, change.sentence.keys_in(letter))
  }

  claim every change in result {
    change.sentence.is_in(letter) and change.fits(index.in_runs(template, letter))
  }

  is_copied = index.copied_words(template, letter)
  sentences.split(letter)
    .filter(sentence => not index.has_sentence(template, sentence.keys_in(letter)))
    .map(sentence => change_in(sentence, is_copied))
}

fn change_in(sentence: Sentence, is_copied: [Bool]) -> Change {
  proved require sentence.words.start < sentence.words.end <= is_copied.size

  claim result.sentence == sentence
  claim result.fits(is_copied)

  var copied = stretches(is_copied, sentence.words)
  is_written = 2 * copied.sum(span => span.size()) <= sentence.words.size()
  spec flags = is_copied[sentence.words.start..sentence.words.end]
  prove flags.count(flag => flag) + flags.count(flag => not flag) == flags.size

  // A run from the next or the last sentence can reach into a new one by chance, as when "I am a
  // nurse" is put in front of "I object".
  if is_written { copied.retain(span => span.size() >= templates.run_size) }

  Change {
    sentence,
    authorship: if is_written { :written } else { :edited },
    added: gaps_between(copied, sentence.words),
  }
}

// The stretches of `range` in which every flag is set.
fn stretches(flags: [Bool], range: Span) -> List<Span> {
  proved require range.start < range.end <= flags.size

  claim lie_within(result, range)
  claim every at in range.start..range.end { cover(result, at) == flags[at] }
  claim result.sum(span => span.end - span.start)
    == flags[range.start..range.end].count(flag => flag)

  var spans = List<Span>()
  for at in range.start..range.end {
    if not flags[at] { continue }
    if spans.last()?.end == at {
      spans[spans.size - 1].end += 1
    } else {
      spans.push(Span { start: at, end: at + 1 })
    }
  }

  spans
}

fn gaps_between(spans: [Span], range: Span) -> List<Span> {
  proved require lie_within(spans, range)

  claim lie_within(result, range)
  claim every at in range.start..range.end { cover(result, at) != cover(spans, at) }

  var gaps = List<Span>(), start = range.start
  for done, span in spans {
    invariant start == if done == 0 { range.start } else { spans[done - 1].end }
    invariant words.are_in_order(gaps)
    invariant every at in range.start..start { cover(gaps, at) != cover(spans, at) }

    if start < span.start { gaps.push(Span { start, end: span.start }) }
    start = span.end
  }

  if start < range.end { gaps.push(Span { start, end: range.end }) }
  gaps
}
