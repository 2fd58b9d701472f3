// Isolates the sentences that a sender wrote or edited, and the words that they added to each.
import ./blanks
import ./sentences { Sentence }
import ./templates
import ./words { Span, Words, lie_within }

pub type Authorship =
  | written  // At least half of the words are the sender's.
  | edited   // The sender filled in its blanks, or else added, dropped or moved a few words.

// `added` holds each stretch of the sender's own words.
pub data Change { sentence: Sentence, authorship: Authorship, added: List<Span> }

// What a sentence is judged by: whether each of the letter's words is the template's, and whether
// the sentence fills in blanks.
pub spec data Copying { is_copied: List<Bool>, is_filled: Bool }

// A filled sentence has the template's words in its segments, and any other has them in copied
// runs.
pub spec fn copying_in(
  letter: Words,
  sentence: Sentence,
  index: templates.Index,
  template: Int,
) -> Copying {
  if index.patterns.get(template) is some(patterns)
      and blanks.find_segments(patterns, letter, sentence.words) is some(segments) {
    return filling(letter, segments)
  }

  Copying { is_copied: index.in_runs(template, letter), is_filled: false }
}

spec fn filling(letter: Words, segments: [Span]) -> Copying {
  Copying {
    is_copied: range_list(0, letter.keys.size).map(at => cover(segments, at)),
    is_filled: true,
  }
}

pub spec fn no_copying(letter: Words) -> Copying {
  Copying { is_copied: letter.keys.map(_ => false), is_filled: false }
}

// Whether at least half of the words in `range` are the sender's own, and not by filling in blanks.
pub spec fn Copying.is_written(self, range: Span) -> Bool {
  not @is_filled
    and @is_copied.slice(range.start, range.end) is some(flags)
    and 2 * flags.count(flag => not flag) >= flags.size
}

// Whether the change is right about which words are the sender's. In a sentence that they wrote,
// copied words may be marked as theirs too.
pub spec fn Change.fits(self, copying: Copying) -> Bool {
  range = @sentence.words
  range.end <= copying.is_copied.size
    and (@authorship is :written) == copying.is_written(range)
    and lie_within(@added, range)
    and every at in range.start..range.end {
      if copying.is_copied[at] {
        @authorship is :written or not cover(@added, at)
      } else {
        cover(@added, at)
      }
    }
}

pub spec fn cover(spans: [Span], at: Int) -> Bool {
  any span in spans { span.start <= at < span.end }
}

pub fn in_original(letter: Words) -> List<Change> {
  // All of an original is its sender's.
  claim result.map(change => change.sentence) == sentences.split(letter)
  claim every change in result {
    change.sentence.is_in(letter) and change.fits(no_copying(letter))
  }

  sentences.split(letter)
    .map(sentence => Change { sentence, authorship: :written, added: [sentence.words] })
}

// A sentence is compared as a whole, and not just by its runs of words. When a "not" is removed,
// every word that's left is still in a copied run.
pub fn in_copy(letter: Words, index: templates.Index, template: Size) -> List<Change> {
  // A sentence is passed over if, and only if, the template has it as a whole.
  claim every sentence in sentences.split(letter) {
    index.has_whole(template, sentence.keys_in(letter))
      or any change in result { change.sentence == sentence }
  }

  claim every change in result {
    sentences.split(letter).has(change.sentence)
      and not index.has_whole(template, change.sentence.keys_in(letter))
  }

  claim every change in result {
    change.sentence.is_in(letter)
      and change.fits(copying_in(letter, change.sentence, index, template))
  }

  is_copied = index.copied_words(template, letter)
  sentences.split(letter)
    .filter(sentence => not index.has_sentence(template, sentence.keys_in(letter)))
    .map(sentence => match blanks.find_segments(index.patterns[template], letter, sentence.words) {
      some(segments) => filled_in(sentence, segments)
      none => change_in(sentence, is_copied)
    })
}

fn filled_in(sentence: Sentence, segments: [Span]) -> Change {
  proved require lie_within(segments, sentence.words)

  Change { sentence, authorship: :edited, added: gaps_between(segments, sentence.words) }
}

fn change_in(sentence: Sentence, is_copied: [Bool]) -> Change {
  proved require sentence.words.start < sentence.words.end <= is_copied.size

  claim result.sentence == sentence
  claim result.fits(Copying { is_copied, is_filled: false })

  var copied = stretches(is_copied, sentence.words)
  is_written = 2 * copied.sum(span => span.size()) <= sentence.words.size()
  spec flags = is_copied[sentence.words.start..sentence.words.end]
  prove flags.count(flag => flag) + flags.count(flag => not flag) == flags.size

  // A run from the next or the last sentence can reach into a new one by chance, as when "I am a
  // nurse" is put in front of "I object".
  if is_written { copied.retain(span => span.size() >= templates.run_size) }

  Change {
    sentence,
    authorship: if is_written { :written } else { :edited },
    added: gaps_between(copied, sentence.words),
  }
}

// The stretches of `range` in which every flag is set.
fn stretches(flags: [Bool], range: Span) -> List<Span> {
  proved require range.start < range.end <= flags.size

  claim lie_within(result, range)
  claim every at in range.start..range.end { cover(result, at) == flags[at] }
  claim result.sum(span => span.end - span.start)
    == flags[range.start..range.end].count(flag => flag)

  var spans = List<Span>()
  for at in range.start..range.end {
    if not flags[at] { continue }
    if spans.last()?.end == at {
      spans[spans.size - 1].end += 1
    } else {
      spans.push(Span { start: at, end: at + 1 })
    }
  }

  spans
}

fn gaps_between(spans: [Span], range: Span) -> List<Span> {
  proved require lie_within(spans, range)

  claim lie_within(result, range)
  claim every at in range.start..range.end { cover(result, at) != cover(spans, at) }

  var gaps = List<Span>(), start = range.start
  for done, span in spans {
    invariant start == if done == 0 { range.start } else { spans[done - 1].end }

    // Each word so far is in a gap or a span, and not in both.
    invariant every at in range.start..start { cover(gaps, at) != cover(spans, at) }

    if start < span.start { gaps.push(Span { start, end: span.start }) }
    start = span.end
  }

  if start < range.end { gaps.push(Span { start, end: range.end }) }
  gaps
}
