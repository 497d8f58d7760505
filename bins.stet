// The binned layout. Its free blocks are sorted by size into doubly linked lists, and a bitmap says
// which of those aren't empty. Each free block ends in a tag, and the block after it has a flag
// that says so, which lets a freed block merge with both neighbors in constant time.

import ./arena { Arena, nowhere }
import ./header { BlockSize, Header, Layout, granule, size_for }

// Each doubling of the size is split into this many bins. Below 512 bytes, a bin has just one size.
const bins_per_doubling = 16
const bitmap_words = 7
const bin_count = 64 * bitmap_words

type Bin = Int where 0 <= it < bin_count

pub type Bins {
  heads: [u32; bin_count] = [0; bin_count],
  occupied: [u64; bitmap_words] = [0; bitmap_words],
  pub readonly free_bytes: Int = 0,
}

pub fn Bins.new() -> Bins { Bins {} }

// Like a float, a bin keeps the top five bits of the size, and how far they were shifted.
fn bin_of(size: BlockSize) -> Bin {
  granules = u32(size) / granule
  shift = (granules >> 5).bit_width()
  shift * bins_per_doubling + Int(granules >> shift)
}

// This is why `find_fit` can take a block from a later bin without looking at its size.
pub proof fn later_bins_have_larger_blocks(a: BlockSize, b: BlockSize) {
  claim if bin_of(a) < bin_of(b) { a < b } by bits
}

pub fn Bins.free_blocks(self, arena: Arena) -> List<Int> {
  @heads.flat_map(head => arena.list_from(head))
}

// Takes a free block that's large enough, and puts what isn't needed back in a bin.
pub fn Bins.allocate(edit self, edit arena: Arena, length: Size) -> Size? {
  if length > Layout.binned.max_length { return none }
  size = size_for(length)
  block = try @find_fit(arena, size)
  spare = @remove(edit arena, block) - size
  if spare > 0 {
    @insert(edit arena, block + size, spare)
  } else {
    arena.set_follows_free(block + size, false)
  }

  arena.add_live(block, Header.binned_live(length, follows_free: false))
  block
}

// Frees a live block, and merges it with its free neighbors, which have to be binned too.
pub fn Bins.free(edit self, edit arena: Arena, block: Size) {
  freed = arena.header(block)
  arena.remove_live(block)
  var start: Int = block, end = block + freed.size()
  if arena.header(end).is_free() { end += @remove(edit arena, end) }
  if freed.follows_free() {
    start -= @remove(edit arena, block - arena.tag_before(block))
  }

  @insert(edit arena, start, end - start)
}

// Makes a free block of this size, at the front of its bin.
pub fn Bins.insert(edit self, edit arena: Arena, block: Int, size: BlockSize) {
  bin = bin_of(size)
  next = Int(@heads[bin])
  arena.set_header(block, Header.free(:binned, size))
  arena.set_next_link(block, next)
  arena.set_back_link(block, nowhere)
  arena.set_back_link(next, block)
  arena.set_tag(block, size)
  arena.set_follows_free(block + size, true)
  @heads[bin] = u32(block)
  @occupied[bin >> 6] |= u64(1) << (bin & 63)
  @free_bytes += size
}

// Takes a free block out of its bin, and returns its size. The flag of the block after it is left
// for the caller to mend.
pub fn Bins.remove(edit self, edit arena: Arena, block: Int) -> Int {
  size = arena.header(block).size()
  next = arena.next_link(block)
  back = arena.back_link(block)
  arena.set_back_link(next, back)
  if back == nowhere {
    bin = bin_of(size)
    @heads[bin] = u32(next)
    @occupied[bin >> 6] &= ~(u64(next == nowhere) << (bin & 63))
  } else {
    arena.set_next_link(back, next)
  }

  arena.remove_free(block)
  @free_bytes -= size
  size
}

// This takes constant time, unless every later bin is empty. Then the size's own bin is searched,
// since giving up would refuse a request that there's room for.
fn Bins.find_fit(self, arena: Arena, size: BlockSize) -> Size? {
  bin = bin_of(size)
  var block: Size = Int(@heads[bin])
  if block != nowhere and arena.header(block).size() >= size { return block }
  if @occupied_after(bin) is some(later) { return Int(@heads[later]) }

  while block != nowhere {
    if arena.header(block).size() >= size { return block }
    block = arena.next_link(block)
  }

  none
}

fn Bins.occupied_after(self, bin: Bin) -> Bin? {
  var wanted = ~u64(1) <<% (bin & 63)
  for word in bin >> 6..bitmap_words {
    found = @occupied[word] & wanted
    if found != 0 { return word * 64 + found.trailing_zeros() }
    wanted = u64.max_value()
  }

  none
}
