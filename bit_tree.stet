// A set of numbers that finds the member before any number in constant time, however far back it
// is. Level 0 has a bit for each number, and each later level has a bit for each word of the level
// below that isn't zero.

const depth = 5

pub type Limit = Int where 0 <= it < 1 << (6 * depth)

pub type BitTree { levels: [List<u64>; depth] }

// An empty set for the numbers from 0 to `limit`.
pub fn BitTree.new(limit: Limit) -> BitTree {
  var levels: [List<u64>; depth] = [[], [], [], [], []]
  for level in 0..depth {
    levels[level] = List.filled((limit >> (6 * (level + 1))) + 1, u64(0))
  }

  BitTree { levels }
}

fn bit(n: Size) -> u64 { u64(1) << (n & 63) }

fn highest_bit(word: u64) -> Int { word.bit_width() - 1 }

pub fn BitTree.has(self, n: Size) -> Bool {
  @levels[0].get(n >> 6) is some(word) and (word & bit(n)) != 0
}

pub fn BitTree.add(edit self, n: Size) {
  var index = n
  for level in 0..depth {
    before = @levels[level][index >> 6]
    @levels[level][index >> 6] = before | bit(index)
    if before != 0 { return }
    index >>= 6
  }
}

pub fn BitTree.remove(edit self, n: Size) {
  var index = n
  for level in 0..depth {
    after = @levels[level][index >> 6] & ~bit(index)
    @levels[level][index >> 6] = after
    if after != 0 { return }
    index >>= 6
  }
}

// The largest member that's less than `n`.
pub fn BitTree.last_before(self, n: Size) -> Size? {
  var index = n
  for level in 0..depth {
    earlier = @levels[level][index >> 6] & (bit(index) - 1)
    if earlier != 0 {
      return @last_under(level, (index & ~63) + highest_bit(earlier))
    }

    index >>= 6
  }

  none
}

// The largest of the members that one bit of a level stands for.
fn BitTree.last_under(self, top: Size, top_index: Size) -> Size {
  require top < depth

  var index = top_index
  for level in reverse 0..top { index = (index << 6) + highest_bit(@levels[level][index]) }
  index
}
