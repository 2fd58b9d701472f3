// Shows that passages with one gist are the same.
part of triage

proof fn one_gist_is_same(gist: Gist, a: Passage, b: Passage) {
  about gist.is_of(a), gist.is_of(b)

  claim if gist.is_of(a) and gist.is_of(b) { are_same(a, b) }

  if gist.is_of(a) and gist.is_of(b) {
    packing_is_unique(words.split(a.quote.text).keys, words.split(b.quote.text).keys)
  }
}

proof fn packing_is_unique(a: [Text], b: [Text]) {
  require packing(a) == packing(b)

  claim a == b

  if a.size > 0 {
    prove packing(a) == a[0].bytes + [end_of_word] + packing(a[1..])
  }

  if b.size > 0 {
    prove packing(b) == b[0].bytes + [end_of_word] + packing(b[1..])
  }

  if a.size > 0 and b.size > 0 {
    never_ends_a_word(a[0])
    never_ends_a_word(b[0])
    prove packing(a)[a[0].size] == end_of_word and packing(b)[b[0].size] == end_of_word
    prove a[0].size == b[0].size
    prove a[0].bytes == packing(a)[..a[0].size] and b[0].bytes == packing(b)[..b[0].size]
    prove packing(a[1..]) == packing(a)[a[0].size + 1..]
      and packing(b[1..]) == packing(b)[b[0].size + 1..]
    packing_is_unique(a[1..], b[1..])
  }
}

proof fn never_ends_a_word(text: Text) {
  claim every byte in text.bytes { byte != end_of_word }

  prove is_utf8(text.bytes)
  prove every at in 0..text.size { text.bytes[at] != end_of_word } by {
    cases is_continuation_byte(text.bytes, at)
  }
}
