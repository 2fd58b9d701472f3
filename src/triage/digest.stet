// Arranges a report so that text which several comments share is read once.
part of triage

// Its numbers are positions from 0, as in the report that it's of.
pub data Digest {
  entries: List<Entry>,         // the most pressing first
  shared: List<SharedPassage>,  // in the order that the listing first shows them
  nothing_new: List<Size>,      // the comments whose passages are all repeats, in reading order

  // For each passage of each assessment, its position in `shared`, if it's shared.
  numbers: List<List<Size?>> = [],
}

pub Digest is Json { skip numbers }

// A comment, judged by just the passages that the digest quotes from it.
pub data Entry { comment: Size, priority: Priority, topics: List<Text>, quoted: List<Size> }

data Ranked { entry: Entry, rank: Rank }

// The report has to have the reading order that `Review.report` gave it.
pub fn Report.digest(self) -> Digest {
  proved require is_reading_order(@reading_order, @assessments)

  // Each comment in the reading order is named once, and no other is.
  claim every comment in 0..@assessments.size {
    result.entries.count(entry => entry.comment == comment) + result.nothing_new.count_of(comment)
      == @reading_order.count_of(comment)
  }

  // Each passage is quoted or has a number, and a number stands for a passage that's the same.
  claim every entry in result.entries { entry.is_of(@assessments, result.numbers) }
  claim every comment in result.nothing_new {
    result.numbers.get(comment) is some(row) and row.all(number => number is not none)
  }

  claim are_numbered(@assessments, @reading_order, result.shared, result.numbers)

  // A passage is quoted from its own comment, unless it's a repeat of another comment's.
  claim every comment in @reading_order {
    every at, number in result.numbers[comment] {
      is_repeat_in(number, comment, result.shared)
        or any entry in result.entries { entry.comment == comment and entry.quoted.has(at) }
    }
  }

  // No entry comes after one of lower priority.
  claim are_by_priority(result.entries)

  sharing = sharing_in(@assessments, @reading_order)
  with_entries = @reading_order.filter(comment => not sharing.has_only_repeats(comment))
  nothing_new = @reading_order.filter(comment => sharing.has_only_repeats(comment))
  ranked = with_entries.map(
    comment => ranked_entry(comment, @assessments[comment].passages, sharing.repeats_in(comment))
  )
  spec unsorted = ranked.map(each => each.entry)
  prove unsorted.map(entry => entry.comment) == with_entries
  prove every comment in 0..@assessments.size {
    unsorted.count(entry => entry.comment == comment) == with_entries.count_of(comment)
  }

  prove every comment in 0..@assessments.size {
    with_entries.count_of(comment) + nothing_new.count_of(comment)
      == @reading_order.count_of(comment)
  }

  prove every position, comment in with_entries {
    unsorted[position].comment == comment and every at, number in sharing.numbers[comment] {
      is_repeat_in(number, comment, sharing.passages) or unsorted[position].quoted.has(at)
    }
  }

  entries = in_rank_order(ranked)
  prove every entry in unsorted { entries.has(entry) }

  Digest { entries, nothing_new, shared: sharing.passages, numbers: sharing.numbers }
}

// Whether the entry quotes or numbers each of its comment's passages, and has the priority and the
// topics that those which it quotes earn.
spec fn Entry.is_of(self, assessments: [Assessment], numbers: [List<Size?>]) -> Bool {
  assessments.get(@comment) is some(assessment)
    and @is_judged_by(assessment.passages)
    and numbers.get(@comment) is some(row)
    and every at, number in row { @quoted.has(at) or number is not none }
}

spec fn Entry.is_judged_by(self, passages: [Passage]) -> Bool {
  opaque

  (every at in @quoted {
    at < passages.size and Int(@priority) <= Int(earned_by(passages[at]))
  })
    and (@priority is :low or any at in @quoted { earned_by(passages[at]) == @priority })
    and every section: Text {
      @topics.has(section) == cites(@quoted.map(at => passages[at]), section)
    }
}

spec fn is_repeat_in(number: Size?, comment: Size, list: [SharedPassage]) -> Bool {
  number is some(at) and list.get(at) is some(first) and first.comment != comment
}

fn ranked_entry(comment: Size, passages: [Passage], is_repeat: [Bool]) -> Ranked {
  claim result.entry.comment == comment and result.rank.0 == Int(result.entry.priority)
  claim result.entry.is_judged_by(passages)
  claim every at, flag in is_repeat { flag or at >= passages.size or result.entry.quoted.has(at) }

  folded = is_folded(passages, is_repeat)
  quoted =
    List.filled_by(passages.size, at => Size(at)).filter(at => not (folded and is_repeat[at]))
  shown = quoted.map(at => passages[at])
  priority = priority_of(shown)
  Ranked {
    entry: Entry { comment, priority, topics: topics_of(shown), quoted },
    rank: rank_of(priority, shown),
  }
}

// A tie goes to the comment that was given first, wherever its repeats put it in the listing.
fn in_rank_order(take ranked: List<Ranked>) -> List<Entry> {
  proved require every each in ranked { each.rank.0 == Int(each.entry.priority) }

  claim is_permutation(result, (old ranked).map(each => each.entry))
  claim are_by_priority(result)

  ranked.sort_by(each => (each.rank, each.entry.comment))
  ranked.map(each => each.entry)
}

spec fn are_by_priority(entries: [Entry]) -> Bool {
  every later, entry in entries {
    every at in 0..later { Int(entries[at].priority) <= Int(entry.priority) }
  }
}

// Whether its repeats quote more words than its other passages add.
fn is_folded(passages: [Passage], is_repeat: [Bool]) -> Bool {
  var repeated_words = 0, added_words = 0
  for at, passage in passages {
    if is_repeat[at] {
      repeated_words += reader.count_words(passage.quote.text)
    } else {
      added_words += passage.added_words
    }
  }

  repeated_words > added_words
}
