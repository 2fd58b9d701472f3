// Arranges a report so that text which several comments share is read once.
part of triage

// Its numbers are positions from 0, as in the report that it's of.
pub data Digest {
  entries: List<Entry>,         // the most pressing first
  shared: List<SharedPassage>,  // in the order that the listing first shows them
  nothing_new: List<Size>,      // the comments whose passages are all repeats, in reading order

  // For each passage of each assessment, its position in `shared`, if it's shared.
  numbers: List<List<Size?>> = [],
}

pub Digest is Json { skip numbers }

// A comment, judged by just the passages that the digest quotes from it.
pub data Entry { comment: Size, priority: Priority, topics: List<Text>, quoted: List<Size> }

data Ranked { entry: Entry, rank: Rank }

pub fn Report.digest(self) -> Digest {
  sharing = sharing_in(@assessments, @reading_order)
  ranked = @reading_order
    .filter(comment => not sharing.has_only_repeats(comment))
    .map(
      comment => ranked_entry(comment, @assessments[comment].passages, sharing.repeats_in(comment))
    )

  Digest {
    // A tie goes to the comment that was given first, wherever its repeats put it in the listing.
    entries: ranked.sorted_by(each => (each.rank, each.entry.comment)).map(each => each.entry),
    nothing_new: @reading_order.filter(comment => sharing.has_only_repeats(comment)),
    shared: sharing.passages,
    numbers: sharing.numbers,
  }
}

fn ranked_entry(comment: Size, added: [Passage], is_repeat: [Bool]) -> Ranked {
  folded = is_folded(added, is_repeat)
  quoted = List.filled_by(added.size, at => Size(at)).filter(at => not (folded and is_repeat[at]))
  shown = quoted.map(at => added[at])
  priority = priority_of(shown)
  Ranked {
    entry: Entry { comment, priority, topics: topics_of(shown), quoted },
    rank: rank_of(priority, shown),
  }
}

// Whether its repeats quote more words than its other passages add.
fn is_folded(added: [Passage], is_repeat: [Bool]) -> Bool {
  var repeated_words = 0, added_words = 0
  for at, passage in added {
    if is_repeat[at] {
      repeated_words += words.count(passage.quote.text)
    } else {
      added_words += passage.added_words
    }
  }

  repeated_words > added_words
}
