// The header, which is the 4 bytes before a block's address. Both layouts give it the same size and
// place, so a block is converted without touching its contents. The low bits say which kind it is:
//
//     live, chain    | length: 31 bits                 |1|
//     live, binned   | length: 29 bits             |F|1|0|   F: the block before this one is free
//     free, chain    | size / 16: 28 bits        |0|0|0|0|
//     free, binned   | size / 16: 28 bits        |0|1|0|0|
//
// A block's length is the number of bytes that its owner asked for. Its size also counts the header
// and the padding.

pub const header_size = 4

// Every address and size is a multiple of this. It has room for a header, two links and a tag.
pub const granule = 16

// The largest heap in which the chain can describe every block.
pub const max_heap_size = 1 << 31

pub table Layout | max_length: Int {
  chain          | (1 << 31) - 1
  binned         | (1 << 29) - 1
}

pub type BlockSize = Int where 0 < it <= max_heap_size and it % granule == 0

pub type Header { pub readonly bits: u32 }

const chain_live_bit: u32 = 1
const binned_live_bit: u32 = 2
const follows_free_bit: u32 = 4
const binned_free_bit: u32 = 4

const live_bits = chain_live_bit | binned_live_bit
const kind_bits = live_bits | follows_free_bit

// A live header's length comes just above its kind.
const chain_length_shift = 1
const binned_length_shift = 3

// The size of the smallest block that holds `length` bytes.
pub fn size_for(length: Size) -> Int {
  claim result % granule == 0
  claim length + header_size <= result < length + header_size + granule

  (length + header_size + granule - 1) & ~(granule - 1)
}

pub fn Header.from_bits(bits: u32) -> Header { Header { bits } }

pub fn Header.chain_live(length: Size) -> Header {
  require length <= Layout.chain.max_length
  claim not result.is_free() and result.layout() == :chain and result.length() == length
  claim result.size() == size_for(length) and not result.follows_free()

  Header { bits: (u32(length) << chain_length_shift) | chain_live_bit }
}

pub fn Header.binned_live(length: Size, follows_free: Bool) -> Header {
  require length <= Layout.binned.max_length
  claim not result.is_free() and result.layout() == :binned and result.length() == length
  claim result.size() == size_for(length) and result.follows_free() == follows_free

  flag = if follows_free { follows_free_bit } else { 0 }
  Header { bits: (u32(length) << binned_length_shift) | flag | binned_live_bit }
}

pub fn Header.free(layout: Layout, size: BlockSize) -> Header {
  claim result.is_free() and result.layout() == layout and result.size() == size
  claim not result.follows_free()

  Header { bits: u32(size) | (if layout == :binned { binned_free_bit } else { 0 }) }
}

pub fn Header.is_free(self) -> Bool { (@bits & live_bits) == 0 }

pub fn Header.layout(self) -> Layout {
  is_binned = (@bits & chain_live_bit) == 0 and (@bits & (binned_live_bit | binned_free_bit)) != 0
  if is_binned { :binned } else { :chain }
}

pub fn Header.length(self) -> Size {
  require not @is_free()

  is_chain = (@bits & chain_live_bit) != 0
  Int(if is_chain { @bits >> chain_length_shift } else { @bits >> binned_length_shift })
}

pub fn Header.size(self) -> Int {
  if @is_free() { Int(@bits) & ~(granule - 1) } else { size_for(@length()) }
}

// The same live header with another length, which its layout has to be able to describe.
pub fn Header.with_length(self, length: Size) -> Header {
  require not @is_free() and length <= @layout().max_length
  claim not result.is_free() and result.layout() == @layout() and result.length() == length
  claim result.size() == size_for(length) and result.follows_free() == @follows_free()

  match @layout() {
    :chain => Header.chain_live(length)
    :binned => Header.binned_live(length, @follows_free())
  }
}

// Whether this is a live binned block that comes just after a free one.
pub fn Header.follows_free(self) -> Bool {
  (@bits & kind_bits) == (follows_free_bit | binned_live_bit)
}

// Only a live binned header has that flag, so any other is returned as it is.
pub fn Header.with_follows_free(self, follows_free: Bool) -> Header {
  claim result.is_free() == @is_free() and result.layout() == @layout() and result.size() == @size()
  claim @is_free() or result.length() == @length()
  claim result.follows_free() == (follows_free and not @is_free() and @layout() == :binned)

  if (@bits & live_bits) != binned_live_bit { return self }
  Header { bits: if follows_free { @bits | follows_free_bit } else { @bits & ~follows_free_bit } }
}
