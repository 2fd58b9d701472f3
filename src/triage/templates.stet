// Finds the template that a comment was copied from, by the runs of words that they share.
import ./blanks
import ./sentences
import ./words { Words }

// How many words in a row show copying. Unrelated letters often share three or four.
pub const run_size = 5

// Where a comment came from. A number is a template's position in the index.
pub type Origin = form_letter(Size) | personalized(Size) | original

// Where a template has a run of words.
data Occurrence { template: Size, start: Size }

pub type Index {
  pub readonly keys: List<List<Text>> = [],  // each template's words
  pub readonly breaks: List<Set<Size>> = [],  // where each one's sentences start and end
  pub readonly patterns: List<List<blanks.Pattern>> = [],  // each one's sentences that have blanks
  holders: Map<List<Text>, List<Size>> = Map(),  // the templates that have each run of words
  occurrences: List<List<Occurrence>> = [],  // where each run is, by its position in `holders`
}
  claim @breaks.size == @keys.size and @patterns.size == @keys.size
  claim every template, patterns in @patterns {
    every pattern in patterns { pattern.is_from(@keys[template]) }
  }

  claim every run: List<Text> {
    every template: Size {
      (@holders.get(run) is some(holders) and holders.has(template))
        == (@keys.get(template) is some(keys) and has_run(keys, run))
    }
  }

// Whether `run` has `run_size` words, and `keys` has them in a row.
spec fn has_run(keys: [Text], run: [Text]) -> Bool {
  any start in 0..keys.size - run_size + 1 { keys[start..start + run_size] == run }
}

pub fn Index.new() -> Index { Index {} }

pub fn Index.add(edit self, template: Words) {
  claim @keys == old @keys + [template.keys]
  claim @patterns == old @patterns + [blanks.patterns_in(template)]
  claim @has_breaks_of(@keys.size - 1, template)
  claim every earlier in 0..(old @keys).size { identical(@breaks[earlier], (old @breaks)[earlier]) }

  position = @keys.size
  for start in 0..run_count(template) {
    invariant every run: List<Text> {
      every each: Size {
        (@holders.get(run) is some(holders) and holders.has(each))
          == (((old @holders).get(run) is some(holders) and holders.has(each))
            or (each == position
              and any at in 0..start { template.keys[at..at + run_size] == run }))
      }
    }

    keys = template.keys[start..start + run_size]
    occurrence = Occurrence { template: position, start }
    if @holders.position(keys) is some(known) {
      @occurrences[known].push(occurrence)
    } else {
      @occurrences.push([occurrence])
    }

    edit holders = @holders.get_or_insert(keys, [])
    if holders.last() != position { holders.push(position) }
  }

  @keys.push(template.keys)
  @patterns.push(blanks.patterns_in(template))
  @breaks.push(Set.of([0] + sentences.split(template).map(sentence => sentence.words.end)))
}

// Whether this template's breaks are its start and the ends of the letter's sentences.
pub spec fn Index.has_breaks_of(self, template: Int, letter: Words) -> Bool {
  @breaks.get(template) is some(breaks) and every at: Size {
    breaks.has(at) == (at == 0 or sentences.split(letter).any(each => each.words.end == at))
  }
}

pub fn Index.origin_of(self, letter: Words) -> Origin {
  // A comment is a form letter if, and only if, it has exactly a template's words.
  claim (result is :form_letter(_)) == @keys.has(letter.keys)
  claim if result is :form_letter(template) { @keys.get(template) == letter.keys }

  if @keys.find(letter.keys) is some(template) { return :form_letter(template) }

  overlaps = @overlaps_with(letter)
  closest = List
    .filled_by(@keys.size, template => template)
    .filter(template => is_copy(overlaps[template], letter.size(), @keys[template].size))
    .min_by(template => (-overlaps[template].taken(), @keys[template].size))
  if closest is some(template) { :personalized(template) } else { :original }
}

// How many of a letter's words, and how many of a template's, are in runs that both have.
data Overlap { in_letter: Int, in_template: Int }

// Either text may repeat a run, such as the rule's name, and that takes nothing more.
fn Overlap.taken(self) -> Int { min(@in_letter, @in_template) }

// Half of either is enough, so that a long addition doesn't hide the letter that it was added to.
fn is_copy(overlap: Overlap, letter_size: Size, template_size: Size) -> Bool {
  overlap.in_letter > 0
    and (2 * overlap.in_letter >= letter_size or 2 * overlap.taken() >= template_size)
}

// Returns one for each template.
fn Index.overlaps_with(self, letter: Words) -> List<Overlap> {
  var letter_starts = List.filled(@keys.size, List<Size>())
  var template_starts = List.filled(@keys.size, List<Size>())
  var seen = Set<Int>()
  for start in 0..run_count(letter) {
    run = @holders.position(letter.keys[start..start + run_size]) else continue
    for template in @holders.value_at(run) { letter_starts[template].push(start) }
    if seen.add(run) {
      for each in @occurrences[run] { template_starts[each.template].push(each.start) }
    }
  }

  List.filled_by(@keys.size, template => Overlap {
    in_letter: count_covered(letter_starts[template]),
    in_template: count_covered(template_starts[template].sorted()),
  })
}

// Counts the words in the runs that begin at `starts`, which are in order.
fn count_covered(starts: [Size]) -> Int {
  var count = 0, counted_until = 0
  for start in starts {
    count += start + run_size - max(start, counted_until)
    counted_until = start + run_size
  }

  count
}

// For each of the letter's words, says whether it's in a run that this template has too.
pub fn Index.copied_words(self, template: Size, letter: Words) -> List<Bool> {
  claim result == @in_runs(template, letter)

  var is_copied = List.filled(letter.size(), false)
  for start in 0..run_count(letter) {
    invariant every at, flag in is_copied {
      flag == any first in 0..start {
        first <= at < first + run_size and @shares_run(template, letter, first)
      }
    }

    holders = @holders.get(letter.keys[start..start + run_size]) else continue
    if holders.has(template) { is_copied[start..start + run_size].fill(true) }
  }

  is_copied
}

// The same, with no index. A word that's in no such run is the sender's own.
pub spec fn Index.in_runs(self, template: Int, letter: Words) -> [Bool] {
  range_list(0, letter.keys.size).map(at => any first in 0..letter.keys.size {
    first <= at < first + run_size and @shares_run(template, letter, first)
  })
}

spec fn Index.shares_run(self, template: Int, letter: Words, first: Int) -> Bool {
  @keys.get(template) is some(keys)
    and letter.keys.slice(first, first + run_size) is some(run)
    and has_run(keys, run)
}

// Whether these words are one of the template's sentences, or several in a row, since pasting a
// letter often loses the breaks between its paragraphs.
pub fn Index.has_sentence(self, template: Size, sentence: [Text]) -> Bool {
  claim result == @has_whole(template, sentence)

  breaks = @breaks[template]
  breaks.any(start => {
    end = start + sentence.size
    @keys[template].slice(start, end) == sentence and breaks.has(end)
  })
}

// Whether these are all of the template's words from one break between sentences to another. Part
// of a sentence won't do: "Support the rule" isn't a copy of "We do not support the rule".
pub spec fn Index.has_whole(self, template: Int, sentence: [Text]) -> Bool {
  0 <= template < @keys.size and any start in @breaks[template] {
    any end in @breaks[template] { @keys[template].slice(start, end) == sentence }
  }
}

fn run_count(letter: Words) -> Size { max(letter.size() - run_size + 1, 0) }
