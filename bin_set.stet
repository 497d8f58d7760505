// A set of bins that finds the member after any bin in constant time. It has a bit for each bin,
// and a summary with a bit for each word of those that isn't zero. A BitTree has more levels than
// so few bins need, and every allocation and free would pay for them.

part proofs/bin_set

import ./bit_tree { bit, is_set, summarizes }

// This is enough for the bin of a block that fills the largest heap.
const word_count = 68
const summary_words = (word_count + 63) / 64

pub const bin_count = 64 * word_count

pub type Bin = Int where 0 <= it < bin_count

pub type BinSet {
  words: [u64; word_count] = [0; word_count],
  summary: [u64; summary_words] = [0; summary_words],
}
  claim summarizes(@summary, @words)

pub spec fn BinSet.is_member(self, bin: Int) -> Bool {
  opaque

  is_set(@words, bin)
}

pub fn BinSet.new() -> BinSet {
  claim every bin: Int { not result.is_member(bin) }

  BinSet {}
}

pub fn BinSet.add(edit self, bin: Bin) {
  claim every other: Int {
    @is_member(other) == (other == bin or (old self).is_member(other))
  }

  claim never panics

  index = bin >> 6
  @words[index] |= bit(bin)
  @summary[index >> 6] |= bit(index)
}

pub fn BinSet.remove(edit self, bin: Bin) {
  claim every other: Int {
    @is_member(other) == (other != bin and (old self).is_member(other))
  }

  claim never panics

  index = bin >> 6
  @words[index] &= ~bit(bin)
  if @words[index] == 0 { @summary[index >> 6] &= ~bit(index) }
}

// The smallest member that's greater than `bin`.
pub fn BinSet.first_after(self, bin: Bin) -> Bin? {
  claim if result is some(first) { @is_member(first) and bin < first }
  claim every other in bin + 1..bin_count {
    if @is_member(other) { result is some(first) and first <= other }
  }

  claim never panics

  proof scanning(@words, bin, bin >> 6)
  proof members_are_in_used_words(self)
  later = @words[bin >> 6] & bits_after(bin)
  if later != 0 { return (bin >> 6) * 64 + later.trailing_zeros() }
  index = try @used_word_after(bin >> 6)
  proof scanning(@words, bin, index)
  index * 64 + @words[index].trailing_zeros()
}

fn BinSet.used_word_after(self, index: Size) -> Size? {
  claim if result is some(first) { is_set(@summary, first) and index < first }
  claim every other in index + 1..word_count {
    if is_set(@summary, other) { result is some(first) and first <= other }
  }

  claim never panics

  var wanted = bits_after(index)
  for at in index >> 6..summary_words {
    invariant wanted == wanted_in(at, index)
    invariant every other in index + 1..at * 64 { not is_set(@summary, other) }

    proof scanning(@summary, index, at)
    found = @summary[at] & wanted
    if found != 0 { return at * 64 + found.trailing_zeros() }
    wanted = u64.max_value()
  }

  none
}

// The bits that come after bit `n`, in its word.
fn bits_after(n: Size) -> u64 { ~u64(1) <<% (n & 63) }
