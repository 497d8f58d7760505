// What each level of a BitTree means, and what the operations on its words do.

part of bit_tree

// Whether bit `n` of a level is set.
pub spec fn is_set(words: [u64], n: Int) -> Bool {
  opaque

  claim if result { 0 <= n < 64 * words.size }

  0 <= n < 64 * words.size and has_bit(words[n / 64], n % 64)
}

spec fn is_used(words: [u64], index: Int) -> Bool { 0 <= index < words.size and words[index] != 0 }

pub spec fn summarizes(upper: [u64], lower: [u64]) -> Bool {
  every index: Int { is_set(upper, index) == is_used(lower, index) }
}

// One bit of one level may be out of date, as it is partway through a change.
spec fn is_summarized_except(levels: [List<u64>; depth], stale: Int, stale_index: Int) -> Bool {
  every level in 1..depth {
    every index: Int {
      (level == stale and index == stale_index)
        or is_set(levels[level], index) == is_used(levels[level - 1], index)
    }
  }
}

spec fn has_level_sizes(levels: [List<u64>; depth]) -> Bool {
  levels[depth - 1].size == 1 and every level in 1..depth {
    64 * (levels[level].size - 1) < levels[level - 1].size <= 64 * levels[level].size
  }
}

// The bit that stands for bit `n`, this many levels up.
spec fn above(n: Int, levels: Int) -> Int {
  claim if n >= 0 { 0 <= result <= n }

  if levels <= 0 { n } else { above(n, levels - 1) / 64 }
}

proof fn one_more_level(n: Int, levels: Int) {
  require levels >= 0
  claim above(n, levels + 1) == above(n / 64, levels)
}

proof fn above_keeps_order(a: Int, b: Int, levels: Int) {
  require 0 <= a <= b

  about above(a, levels), above(b, levels)
  claim above(a, levels) <= above(b, levels)
}

proof fn members_are_marked(tree: BitTree, level: Int) {
  require 0 <= level < depth
  claim every n: Int {
    if tree.is_member(n) { is_set(tree.levels[level], above(n, level)) }
  }

  if level > 0 { members_are_marked(tree, level - 1) }
}

proof fn setting_a_bit(words: [u64], n: Size) {
  require n < 64 * words.size

  spec word = words[n >> 6] | bit(n)
  claim word != 0
  claim every other: Int {
    is_set(words.with_item_at(n >> 6, word), other) == (other == n or is_set(words, other))
  }
}

proof fn clearing_a_bit(words: [u64], n: Size) {
  require n < 64 * words.size

  spec word = words[n >> 6] & ~bit(n)
  claim if word != 0 { words[n >> 6] != 0 }
  claim every other: Int {
    is_set(words.with_item_at(n >> 6, word), other) == (other != n and is_set(words, other))
  }
}

// The bits of the same word that come before bit `n`.
proof fn bits_before(words: [u64], n: Size) {
  require n < 64 * words.size

  spec earlier = words[n >> 6] & (bit(n) - 1)
  spec last = (n & ~63) + highest_bit(earlier)
  claim if earlier != 0 { is_set(words, last) and last < n }
  claim every other in n / 64 * 64..n {
    if is_set(words, other) { earlier != 0 and other <= last }
  } by {
    bit_before(words[n >> 6], n % 64, other % 64)
  }
}

proof fn bit_before(word: u64, n: Size, other: Size) {
  require other < n < 64

  spec earlier = word & (bit(n) - 1)
  claim if has_bit(word, other) { other <= highest_bit(earlier) } by bits
}

proof fn last_bit_of_word(words: [u64], index: Int) {
  require is_used(words, index)

  spec last = index * 64 + highest_bit(words[index])
  claim is_set(words, last) and last / 64 == index
  claim every other in last + 1..index * 64 + 64 { not is_set(words, other) }
}

// A tree keeps no trace of how it came by its members, so adding one undoes removing it.
pub proof fn members_decide_all(a: BitTree, b: BitTree) {
  require has_same_members(a, b)
  claim identical(a, b)

  prove every level in 0..depth { a.levels[level] == b.levels[level] } by {
    same_level(a, b, level)
  }
}

pub spec fn has_same_members(a: BitTree, b: BitTree) -> Bool {
  a.capacity() == b.capacity() and every n: Int { a.is_member(n) == b.is_member(n) }
}

proof fn same_level(a: BitTree, b: BitTree, level: Int) {
  require has_same_members(a, b) and 0 <= level < depth
  claim a.levels[level] == b.levels[level]

  if level > 0 { same_level(a, b, level - 1) }

  same_words(a.levels[level], b.levels[level])
}

proof fn same_words(a: [u64], b: [u64]) {
  require a.size == b.size and every n: Int { is_set(a, n) == is_set(b, n) }
  claim a == b

  prove every index in 0..a.size { a[index] == b[index] } by {
    prove every k in 0..64 { has_bit(a[index], k) == has_bit(b[index], k) } by {
      prove is_set(a, index * 64 + k) == is_set(b, index * 64 + k)
    }

    same_word(a[index], b[index])
  }
}

proof fn same_word(a: u64, b: u64) {
  require every k in 0..64 { has_bit(a, k) == has_bit(b, k) }
  claim a == b by bits
}
