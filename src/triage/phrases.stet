// Finds the phrases that signal evidence or an alternative. Only the keys of a text's words matter.
import ./words { Span }

pub type Signal = evidence | alternative

// `listed` is the phrase as the reviewers wrote it.
pub data Phrase { signal: Signal, listed: Text, keys: List<Text> } where keys.size > 0
pub data Match { phrase: Phrase, words: Span }

// The words of each listed phrase that some text has.
pub type Said = Set<List<Text>>

pub type Index { by_first_word: Map<Text, List<Phrase>> = Map(), longest: Size = 0 }
  claim every first, phrases in @by_first_word {
    every phrase in phrases { phrase.keys[0] == first and phrase.keys.size <= @longest }
  }

pub fn Index.new() -> Index { Index {} }

pub spec fn Index.has(self, phrase: Phrase) -> Bool {
  @by_first_word.get(phrase.keys[0]) is some(phrases) and phrases.has(phrase)
}

pub fn Index.add(edit self, phrase: Phrase) {
  claim every other: Phrase { @has(other) == (other == phrase or (old self).has(other)) }

  @longest = max(@longest, phrase.keys.size)
  @by_first_word.get_or_insert(phrase.keys[0], []).push_unique(phrase)
}

// Finds each phrase that has a word in `range`. It may begin before the range or end after it, so
// a period that was mistaken for the end of a sentence can't hide one.
pub fn Index.find(self, keys: [Text], range: Span) -> List<Match> {
  require range.end <= keys.size

  // No phrase is missed, and none is made up.
  claim @has_found_all(keys, range.start, range.end, result)
  claim every found in result {
    @is_at(found.phrase, keys, found.words.start, range.start)
      and found.words.start < range.end
      and found.words.size() == found.phrase.keys.size
  }

  var matches = List<Match>()
  for start in max(range.start - @longest, 0)..range.end {
    candidates = @by_first_word.get(keys[start]) else continue
    matches.append(
      candidates
        .filter(phrase => start + phrase.keys.size > range.start and starts_at(phrase, keys, start))
        .map(phrase => Match { phrase, words: Span { start, end: start + phrase.keys.size } })
    )
  }

  matches
}

pub fn Index.said_in(self, keys: [Text]) -> Said {
  claim @is_said_in(result, keys)

  matches = @find(keys, Span { start: 0, end: keys.size })
  prove every found in matches { has_in_a_row(keys, found.phrase.keys) }
  Set.of(matches.map(found => found.phrase.keys))
}

// Whether `said` has just those of the listed phrases whose words `keys` has in a row.
pub spec fn Index.is_said_in(self, said: Said, keys: [Text]) -> Bool {
  every phrase: Phrase {
    if @has(phrase) { said.has(phrase.keys) == has_in_a_row(keys, phrase.keys) }
  }
}

pub spec fn has_in_a_row(keys: [Text], part: [Text]) -> Bool {
  any start in 0..keys.size { keys.slice(start, start + part.size) == part }
}

fn starts_at(phrase: Phrase, keys: [Text], start: Size) -> Bool {
  keys.slice(start, start + phrase.keys.size) == phrase.keys
}

// Whether the phrase is listed, is in `keys` at word `start`, and goes on to word `low` or
// past.
pub spec fn Index.is_at(self, phrase: Phrase, keys: [Text], start: Int, low: Int) -> Bool {
  end = start + phrase.keys.size
  @has(phrase) and 0 <= start and low < end <= keys.size and keys[start..end] == phrase.keys
}

// Whether `matches` has each phrase that ends after word `low` and starts before word `high`.
pub spec fn Index.has_found_all(self, keys: [Text], low: Int, high: Int, matches: [Match]) -> Bool {
  every phrase: Phrase {
    every start in 0..high {
      if @is_at(phrase, keys, start, low) {
        any found in matches { found.phrase == phrase and found.words.start == start }
      }
    }
  }
}
