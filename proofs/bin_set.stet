// What the searches of a BinSet's words find.

part of bin_set

// The bits that `used_word_after` looks at in a word of the summary, if it starts at this index.
spec fn wanted_in(at: Int, index: Size) -> u64 {
  if at == index >> 6 { bits_after(index) } else { u64.max_value() }
}

// One word of a search for the first bit after bit `n`.
proof fn scanning(words: [u64], n: Size, at: Int) {
  require n >> 6 <= at < words.size <= word_count

  spec found = words[at] & wanted_in(at, n)
  spec first = at * 64 + found.trailing_zeros()
  claim if found != 0 { n < first and is_set(words, first) }
  claim every other in at * 64..at * 64 + 64 {
    if n < other and is_set(words, other) { found != 0 and first <= other }
  }
}

proof fn members_are_in_used_words(set: BinSet) {
  claim every bin: Int {
    if set.is_member(bin) { is_set(set.summary, bin / 64) }
  }
}
