// Finds the passages that are the same, and numbers those that several comments have.
part of triage

// A passage that two or more comments have.
pub data SharedPassage {
  comment: Size,         // the first in the reading order that has it
  passage: Size,         // where that comment first has it
  comments: List<Size>,  // all that have it, in reading order
}

// `numbers` has a position in `passages` for each passage of each comment, if it's shared.
data Sharing { passages: List<SharedPassage>, numbers: List<List<Size?>> }

// Where a passage is in a report.
data Place { comment: Size, passage: Size }

// Two passages are the same if they have the same gist.
data Gist {
  wording: List<u8>,
  listed: List<(Int, Text)>,  // the criteria and listed names of its findings, each once and sorted
  priority: Priority,
}

// For each of a comment's passages, whether a comment earlier in the reading order has the same
// one.
fn Sharing.repeats_in(self, comment: Size) -> List<Bool> {
  @numbers[comment].map(number => number is some(at) and @passages[at].comment != comment)
}

fn Sharing.has_only_repeats(self, comment: Size) -> Bool {
  is_repeat = @repeats_in(comment)
  not is_repeat.is_empty() and not is_repeat.has(false)
}

fn sharing_in(assessments: [Assessment], order: [Size]) -> Sharing {
  firsts = firsts_in(assessments, order)
  repeated =
    Set.of(order.flat_map(comment => firsts[comment].filter(first => first.comment != comment)))

  // These are added in the order that the listing shows them, so a position is a passage's number.
  var holders = Map<Place, List<Size>>()
  for comment in order {
    for first in firsts[comment] {
      if not repeated.has(first) { continue }
      edit comments = holders.get_or_insert(first, [])
      if comments.last() != comment { comments.push(comment) }
    }
  }

  Sharing {
    passages: holders.map((first, comments) => SharedPassage {
      comment: first.comment,
      passage: first.passage,
      comments,
    }),
    numbers: firsts.map(row => row.map(first => holders.position(first).map(at => Size(at)))),
  }
}

// For each passage of each comment, where the listing first shows it or one that's the same.
fn firsts_in(assessments: [Assessment], order: [Size]) -> List<List<Place>> {
  var seen = Map<Gist, Place>(), firsts = assessments.map(_ => List<Place>())
  for comment in order {
    for at, passage in assessments[comment].passages {
      firsts[comment].push(seen.get_or_insert(gist_of(passage), Place { comment, passage: at }))
    }
  }

  firsts
}

fn gist_of(passage: Passage) -> Gist {
  var listed = passage.findings.map(finding => (Int(finding.criterion), finding.listed))
  listed.sort()
  listed.dedup()
  Gist {
    wording: packed(words.split(passage.quote.text).keys),
    listed,
    priority: priority_of([passage]),
  }
}

// A key may have a space in it, but no text has this byte.
const end_of_word: u8 = 0xff

// Keeping a Text for each word would double the memory that a large docket takes.
fn packed(keys: [Text]) -> List<u8> {
  var bytes = List<u8>()
  bytes.reserve(keys.sum(key => key.size + 1))
  for key in keys {
    bytes.extend(key)
    bytes.push(end_of_word)
  }

  bytes
}
