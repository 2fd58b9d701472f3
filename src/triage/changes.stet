// Isolates the sentences that a sender wrote or edited, and the words that they added to each.
import ./sentences { Sentence }
import ./templates
import ./words { Span, Words }

pub type Authorship =
  | written  // At least half of the words are the sender's.
  | edited   // Most are the template's. The sender added a few, or dropped or moved some.

// `added` holds each stretch of the sender's own words.
pub data Change { sentence: Sentence, authorship: Authorship, added: List<Span> }

pub fn in_original(letter: Words) -> List<Change> {
  // All of an original is its sender's.
  claim result.map(change => change.sentence) == sentences.split(letter)

  sentences.split(letter)
    .map(sentence => Change { sentence, authorship: :written, added: [sentence.words] })
}

// A sentence is compared as a whole, and not just by its runs of words. When a "not" is removed,
// every word that's left is still in a copied run.
pub fn in_copy(letter: Words, index: templates.Index, template: Size) -> List<Change> {
  // A sentence is passed over if, and only if, the template has it as a whole.
  claim every sentence in sentences.split(letter) {
    index.has_whole(template, sentence.keys_in(letter))
      or any change in result { change.sentence == sentence }
  }

  claim every change in result {
    sentences.split(letter).has(change.sentence)
      and not index.has_whole(template, change.sentence.keys_in(letter))
  }

  claim every change in result { change.sentence.is_in(letter) }

  is_copied = index.copied_words(template, letter)
  sentences.split(letter)
    .filter(sentence => not index.has_sentence(template, sentence.keys_in(letter)))
    .map(sentence => change_in(sentence, is_copied))
}

fn change_in(sentence: Sentence, is_copied: [Bool]) -> Change {
  claim result.sentence == sentence

  var copied = stretches(is_copied, sentence.words)
  is_written = 2 * copied.sum(span => span.size()) <= sentence.words.size()

  // A run from the next or the last sentence can reach into a new one by chance, as when "I am a
  // nurse" is put in front of "I object".
  if is_written { copied.retain(span => span.size() >= templates.run_size) }

  Change {
    sentence,
    authorship: if is_written { :written } else { :edited },
    added: gaps_between(copied, sentence.words),
  }
}

// The stretches of `range` in which every flag is set.
fn stretches(flags: [Bool], range: Span) -> List<Span> {
  var spans = List<Span>()
  for at in range.start..range.end {
    if not flags[at] { continue }
    if spans.last()?.end == at {
      spans[spans.size - 1].end += 1
    } else {
      spans.push(Span { start: at, end: at + 1 })
    }
  }

  spans
}

fn gaps_between(spans: [Span], range: Span) -> List<Span> {
  var gaps = List<Span>(), start = range.start
  for span in spans {
    if start < span.start { gaps.push(Span { start, end: span.start }) }
    start = span.end
  }

  if start < range.end { gaps.push(Span { start, end: range.end }) }
  gaps
}
