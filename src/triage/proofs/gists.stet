// Shows that passages with one gist are the same.
part of triage

spec fn Gist.is_of(self, passage: Passage) -> Bool {
  opaque

  @wording == packing(words_of(passage.quote.text).keys)
    and @priority == earned_by(passage)
    and (every finding in passage.findings {
      @listed.has((Int(finding.criterion), finding.listed))
    })
    and every each in @listed {
      any finding in passage.findings {
        each.0 == Int(finding.criterion) and each.1 == finding.listed
      }
    }
}

spec fn packing(keys: [Text]) -> [u8] { keys.flat_map(key => key.bytes + [end_of_word]) }

proof fn one_gist_is_same(gist: Gist, a: Passage, b: Passage) {
  about gist.is_of(a), gist.is_of(b)

  claim if gist.is_of(a) and gist.is_of(b) { are_same(a, b) }

  if gist.is_of(a) and gist.is_of(b) {
    packing_is_unique(words_of(a.quote.text).keys, words_of(b.quote.text).keys)
  }
}

proof fn packing_is_unique(a: [Text], b: [Text]) {
  require packing(a) == packing(b)

  claim a == b

  if a.size > 0 {
    prove packing(a) == a[0].bytes + [end_of_word] + packing(a[1..])
  }

  if a.size > 0 and b.size > 0 {
    never_ends_a_word(a[0])
    never_ends_a_word(b[0])
    packing_is_unique(a[1..], b[1..])
  }
}

proof fn never_ends_a_word(text: Text) {
  claim every byte in text.bytes { byte != end_of_word }

  prove is_utf8(text.bytes)
  prove every at in 0..text.size { text.bytes[at] != end_of_word } by {
    cases is_continuation_byte(text.bytes, at)
  }
}
