// Arranges a report so that text which several comments share is read once.
part of triage

// Its numbers are positions from 0, as in the report that it's of.
pub data Digest {
  shared: List<SharedPassage>,  // in the order that the listing first shows them

  // For each passage of each assessment, its position in `shared`, if it's shared.
  numbers: List<List<Size?>>,
}

pub fn Report.digest(self) -> Digest {
  sharing = sharing_in(@assessments, @reading_order)
  Digest { shared: sharing.passages, numbers: sharing.numbers }
}
