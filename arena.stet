// The heap's memory, and what both layouts agree on about it. Blocks follow each other with no
// gaps, and two free ones are never neighbors. A block is known by its address, which is where its
// contents start, just after its header.
//
//     | 12 reserved bytes | header | contents | header | contents | … | end marker |
//                                  ^ first_block                                   ^ end

import ./bit_tree { BitTree }
import ./header { Header, granule, header_size, max_heap_size }

// Stands for no block in a link. The reserved bytes are here, so its own links can be written.
pub const nowhere = 0

pub const first_block = granule

pub type HeapSize = Int where first_block + granule <= it <= max_heap_size

// A block's owner can write bytes that look like a header, so the addresses of live blocks are also
// kept in `live`, out of the owner's reach.
pub type Arena { bytes: List<u8>, live: BitTree }

// The caller has to make a free block of everything from `first_block` to the end.
pub fn Arena.new(size: HeapSize) -> Arena {
  end = size.round_down(granule)
  var arena = Arena { bytes: List.filled(end, u8(0)), live: BitTree.new(end / granule) }

  // The end marker looks live, so that the last block never tries to merge with it.
  arena.set_header(end, Header.chain_live(0))
  arena
}

// The address that a block after the last one would have.
pub fn Arena.end(self) -> Size { @bytes.size }

pub fn Arena.header(self, block: Int) -> Header {
  Header.from_bits(@bytes.load_le32(block - header_size))
}

pub fn Arena.set_header(edit self, block: Int, value: Header) {
  @bytes.store_le32(block - header_size, value.bits)
}

pub fn Arena.contents(self, block: Int) -> edit [u8] {
  @bytes[block..block + @header(block).length()]
}

// In both layouts, a free block starts with a link to the next one in its list.
pub fn Arena.next_link(self, block: Int) -> Size { Int(@bytes.load_le32(block)) }

pub fn Arena.set_next_link(edit self, block: Int, next: Int) { @bytes.store_le32(block, u32(next)) }

// A free binned block also links to the one before it in its list.
pub fn Arena.back_link(self, block: Int) -> Size { Int(@bytes.load_le32(block + 4)) }

pub fn Arena.set_back_link(edit self, block: Int, back: Int) {
  @bytes.store_le32(block + 4, u32(back))
}

// And its last 4 bytes are a tag that repeats its size, where the block after it can find that.
pub fn Arena.tag_before(self, block: Int) -> Size { Int(@bytes.load_le32(block - header_size - 4)) }

pub fn Arena.set_tag_before(edit self, block: Int, size: Int) {
  @bytes.store_le32(block - header_size - 4, u32(size))
}

// The blocks of the free list that starts with `first`.
pub fn Arena.list_from(self, first: Int) -> List<Int> {
  var blocks = List<Int>(), block = first
  while block != nowhere {
    blocks.push(block)
    block = @next_link(block)
  }

  blocks
}

// Whether a live block has this address, which can be any number.
pub fn Arena.is_live(self, address: Int) -> Bool {
  0 <= address < @end() and address % granule == 0 and @live.has(address / granule)
}

pub fn Arena.mark_live(edit self, block: Size) { @live.add(block / granule) }

pub fn Arena.mark_free(edit self, block: Size) { @live.remove(block / granule) }

pub fn Arena.live_block_before(self, address: Size) -> Size? {
  (try @live.last_before(address / granule)) * granule
}

// The block that ends where this one begins. It's either the nearest live block, or the one free
// block after that. `block` may be the end.
pub fn Arena.block_before(self, block: Size) -> Size {
  require block > first_block

  live = @live_block_before(block) else return first_block
  after_live = live + @header(live).size()
  if after_live == block { live } else { after_live }
}

// Whether the block before this one is free. Unlike a header's flag, this works in either layout.
pub fn Arena.follows_free(self, block: Size) -> Bool {
  block > first_block and @header(@block_before(block)).is_free()
}
