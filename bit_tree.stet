// A set of numbers that finds the member before any number in constant time, however far back it
// is. Level 0 has a bit for each number, and each later level has a bit for each word of the level
// below that isn't zero.

part proofs/bit_tree

const depth = 5

pub type Limit = Int where 0 <= it < 1 << (6 * depth)

pub type BitTree { levels: [List<u64>; depth] }
  claim has_level_sizes(@levels)
  claim every level in 1..depth { summarizes(@levels[level], @levels[level - 1]) }

pub spec fn BitTree.is_member(self, n: Int) -> Bool {
  opaque

  claim if result { 0 <= n < @capacity() }

  is_set(@levels[0], n)
}

// The numbers below this can be members.
pub spec fn BitTree.capacity(self) -> Int { 64 * @levels[0].size }

// An empty set for the numbers from 0 to `limit`.
pub fn BitTree.new(limit: Limit) -> BitTree {
  claim result.capacity() > limit
  claim every n: Int { not result.is_member(n) }
  claim never panics

  var levels: [List<u64>; depth] = [[], [], [], [], []]
  for level in 0..depth {
    levels[level] = List.filled((limit >> (6 * (level + 1))) + 1, u64(0))
  }

  BitTree { levels }
}

pub fn bit(n: Size) -> u64 { u64(1) << (n & 63) }

fn highest_bit(word: u64) -> Int { word.bit_width() - 1 }

pub fn BitTree.has(self, n: Size) -> Bool {
  claim result == @is_member(n)
  claim never panics

  @levels[0].get(n >> 6) is some(word) and (word & bit(n)) != 0
}

pub fn BitTree.add(edit self, n: Size) {
  proved require n < @capacity()
  claim @capacity() == old @capacity()
  claim every other: Int {
    @is_member(other) == (other == n or (old self).is_member(other))
  }

  claim never panics

  var index = n
  for level in 0..depth {
    invariant has_level_sizes(@levels) and @levels[0].size == old @levels[0].size
    invariant level == depth or index < 64 * @levels[level].size
    invariant level == 0 or is_used(@levels[level - 1], index)
    invariant is_summarized_except(@levels, level, index)
    invariant every other: Int {
      is_set(@levels[0], other) == ((level > 0 and other == n) or is_set(old @levels[0], other))
    }

    proof setting_a_bit(@levels[level], index)
    before = @levels[level][index >> 6]
    @levels[level][index >> 6] = before | bit(index)
    if before != 0 { return }
    index >>= 6
  }
}

pub fn BitTree.remove(edit self, n: Size) {
  proved require n < @capacity()
  claim @capacity() == old @capacity()
  claim every other: Int {
    @is_member(other) == (other != n and (old self).is_member(other))
  }

  claim never panics

  var index = n
  for level in 0..depth {
    invariant has_level_sizes(@levels) and @levels[0].size == old @levels[0].size
    invariant level == depth or index < 64 * @levels[level].size
    invariant level == 0 or not is_used(@levels[level - 1], index)
    invariant is_summarized_except(@levels, level, index)
    invariant every other: Int {
      is_set(@levels[0], other) == ((level == 0 or other != n) and is_set(old @levels[0], other))
    }

    proof clearing_a_bit(@levels[level], index)
    after = @levels[level][index >> 6] & ~bit(index)
    @levels[level][index >> 6] = after
    if after != 0 { return }
    index >>= 6
  }
}

// The largest member that's less than `n`.
pub fn BitTree.last_before(self, n: Size) -> Size? {
  proved require n < @capacity()
  claim if result is some(last) { @is_member(last) and last < n }
  claim every other in 0..n {
    if @is_member(other) { result is some(last) and other <= last }
  }

  claim never panics

  var index = n
  for level in 0..depth {
    invariant index == above(n, level)
    invariant if level == depth { index == 0 } else { index < 64 * @levels[level].size }
    invariant every other in 0..n {
      if @is_member(other) { above(other, level) < index }
    }

    proof members_are_marked(self, level)
    proof bits_before(@levels[level], index)
    earlier = @levels[level][index >> 6] & (bit(index) - 1)
    if earlier != 0 {
      return @last_under(level, (index & ~63) + highest_bit(earlier))
    }

    index >>= 6
  }

  none
}

// The largest of the members that one bit of a level stands for.
fn BitTree.last_under(self, top: Size, top_index: Size) -> Size {
  require top < depth
  proved require is_set(@levels[top], top_index)
  claim @is_member(result) and above(result, top) == top_index
  claim every other: Int {
    if @is_member(other) and above(other, top) <= top_index { other <= result }
  }

  claim never panics

  var index = top_index
  for level in reverse 0..top {
    invariant is_set(@levels[level], index) and above(index, top - level) == top_index
    invariant every other: Int {
      if @is_member(other) and above(other, top) <= top_index { above(other, level) <= index }
    }

    proof members_are_marked(self, level)
    proof last_bit_of_word(@levels[level], index)
    proof one_more_level((index << 6) + highest_bit(@levels[level][index]), top - level - 1)
    index = (index << 6) + highest_bit(@levels[level][index])
  }

  index
}
