// Finds the passages that are the same, and numbers those that several comments have.
part of triage

// A passage that two or more comments have.
pub data SharedPassage {
  comment: Size,         // the first in the reading order that has it
  passage: Size,         // where that comment first has it
  comments: List<Size>,  // all that have it, in reading order
}

// `numbers` has a position in `passages` for each passage of each comment, if it's shared.
data Sharing { passages: List<SharedPassage>, numbers: List<List<Size?>> }

// Where a passage is in a report.
data PassageId { comment: Size, passage: Size }

// Two passages are the same if they have the same gist.
data Gist {
  wording: List<u8>,
  listed: List<(Int, Text)>,  // the criteria and listed names of its findings, each once and sorted
  priority: Priority,
}

// Whether they quote the same words, have findings of the same phrases and sections, and would each
// alone earn the same priority.
spec fn are_same(a: Passage, b: Passage) -> Bool {
  opaque

  words_of(a.quote.text).keys == words_of(b.quote.text).keys
    and finds_all_of(a, b)
    and finds_all_of(b, a)
    and earned_by(a) == earned_by(b)
}

spec fn finds_all_of(passage: Passage, other: Passage) -> Bool {
  every finding in other.findings {
    any each in passage.findings {
      each.criterion == finding.criterion and each.listed == finding.listed
    }
  }
}

spec fn earned_by(passage: Passage) -> Priority {
  if passage.has_own_signal() { :high } else if passage.findings.size > 0 { :medium } else { :low }
}

// For each of a comment's passages, whether a comment earlier in the reading order has the same
// one.
fn Sharing.repeats_in(self, comment: Size) -> List<Bool> {
  claim result.size == @numbers[comment].size
  claim every at, number in @numbers[comment] {
    result[at] == is_repeat_in(number, comment, @passages)
  }

  @numbers[comment].map(number => number is some(at) and @passages[at].comment != comment)
}

fn Sharing.has_only_repeats(self, comment: Size) -> Bool {
  is_repeat = @repeats_in(comment)
  not is_repeat.is_empty() and not is_repeat.has(false)
}

// Whether each number stands for a passage that's the same as the one it's given to, and which has
// that number too.
spec fn are_numbered(
  assessments: [Assessment],
  order: [Size],
  list: [SharedPassage],
  numbers: [List<Size?>],
) -> Bool {
  numbers.size == assessments.size and every comment in order {
    comment < assessments.size
      and numbers[comment].size == assessments[comment].passages.size
      and every at, passage in assessments[comment].passages {
        if numbers[comment][at] is some(number) {
          list.get(number) is some(first)
            and order.has(first.comment)
            and passage_at(assessments, first.comment, first.passage) is some(same)
            and are_same(same, passage)
            and numbers[first.comment].get(first.passage) is some(its)
            and its == number
        }
      }
  }
}

spec fn passage_at(assessments: [Assessment], comment: Int, at: Int) -> Passage? {
  (try assessments.get(comment)).passages.get(at)
}

fn sharing_in(assessments: [Assessment], order: [Size]) -> Sharing {
  proved require is_reading_order(order, assessments)

  claim are_numbered(assessments, order, result.passages, result.numbers)

  firsts = firsts_in(assessments, order)
  repeated =
    Set.of(order.flat_map(comment => firsts[comment].filter(first => first.comment != comment)))

  // These are added in the order that the listing shows them, so a position is a passage's number.
  var holders = Map<PassageId, List<Size>>()
  for comment in order {
    for first in firsts[comment] {
      if not repeated.has(first) { continue }
      edit comments = holders.get_or_insert(first, [])
      if comments.last() != comment { comments.push(comment) }
    }
  }

  Sharing {
    passages: holders.map((first, comments) => SharedPassage {
      comment: first.comment,
      passage: first.passage,
      comments,
    }),
    numbers: firsts.map(row => row.map(first => holders.position(first).map(at => Size(at)))),
  }
}

// For each passage of each comment, where the listing first shows it or one that's the same.
fn firsts_in(assessments: [Assessment], order: [Size]) -> List<List<PassageId>> {
  proved require is_reading_order(order, assessments)

  claim result.size == assessments.size
  claim every comment in order { result[comment].size == assessments[comment].passages.size }
  claim are_firsts(result, assessments)
  claim every comment, row in result { row.is_empty() or order.has(comment) }

  var seen = Map<Gist, PassageId>(), firsts = assessments.map(_ => List<PassageId>())
  for done, comment in order {
    invariant firsts.size == assessments.size and are_firsts(firsts, assessments)
    invariant are_seen(seen, firsts, assessments)
    invariant every other, row in firsts {
      row.size == size_if_done(other, order[..done], assessments)
    }

    prove not order[..done].has(comment)
    for at, passage in assessments[comment].passages {
      invariant firsts.size == assessments.size and are_firsts(firsts, assessments)
      invariant are_seen(seen, firsts, assessments)
      invariant every other, row in firsts {
        row.size
          == if other == comment { at } else { size_if_done(other, order[..done], assessments) }
      }

      gist = gist_of(passage)
      proof one_gist_is_same(gist, passage, passage)
      firsts[comment].push(seen.get_or_insert(gist, PassageId { comment, passage: at }))
    }
  }

  firsts
}

fn gist_of(passage: Passage) -> Gist {
  claim result.is_of(passage)

  var listed = passage.findings.map(finding => (Int(finding.criterion), finding.listed))
  listed.sort()
  listed.dedup()
  Gist { wording: packed(keys_of(passage.quote.text)), listed, priority: priority_of([passage]) }
}

// A key may have a space in it, but no text has this byte.
const end_of_word: u8 = 0xff

// Keeping a Text for each word would double the memory that a large docket takes.
fn packed(keys: [Text]) -> List<u8> {
  claim result == packing(keys)

  var bytes = List<u8>()
  bytes.reserve(keys.sum(key => key.size + 1))
  for key in keys {
    bytes.extend(key)
    bytes.push(end_of_word)
  }

  bytes
}
