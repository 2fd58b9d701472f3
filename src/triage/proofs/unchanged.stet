// Shows that the passages of a text with no markup and no invisible characters don't have to be
// quoted again.
part of passages

pub proof fn stands_for_itself(passage: Passage, source: Str) {
  require markup.is_unchanged(source.bytes), passage.is_quoted_from(source)

  claim passage.stands_for(passage, source)

  prove every quote: Quote {
    if quote.is_from(source) { quote.stands_for(quote, source) }
  } by {
    markup.parts_agree(source.bytes, quote.start, quote.end, quote.start, quote.end)
  }
}
