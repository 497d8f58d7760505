// What allocating, freeing and resizing do to the blocks, in either layout.

import ../header { Layout, granule, header_size }
import ./model { Blocks, Shape, free_shape }

// The size of the smallest block that holds this many bytes.
pub spec fn needed(length: Int) -> Int {
  opaque

  require length >= 0
  claim result % granule == 0 and length + header_size <= result < length + header_size + granule

  (length + header_size + granule - 1) / granule * granule
}

pub spec fn has_fit(blocks: Blocks, layout: Layout, size: Int) -> Bool {
  any block: Int {
    blocks.is_free_in(layout, block) and blocks.size(block) >= size
  }
}

pub spec fn is_exact_fit(blocks: Blocks, block: Int, size: Int) -> Bool {
  blocks.is_free_in(:binned, block) and blocks.size(block) == size
}

pub spec fn has_exact_fit(blocks: Blocks, size: Int) -> Bool {
  any block: Int { is_exact_fit(blocks, block, size) }
}

// The front of a free block has become a live one, and any rest of it is still free.
pub spec fn is_allocation(before: Blocks, after: Blocks, block: Int, length: Int) -> Bool {
  opaque

  require length >= 0

  size = needed(length)
  layout = before.shape(block).layout
  spare = before.size(block) - size
  after.end == before.end
    and before.is_free(block)
    and spare >= 0
    and after.is_live_in(layout, block)
    and after.size(block) == size
    and after.shape(block).length == length
    and every other: Int {
      if other == block + size and spare > 0 {
        after.is_free_in(layout, other) and after.size(other) == spare
      } else {
        other == block or after.shapes.get(other) == before.shapes.get(other)
      }
    }
}

// Once a free block is out of the way, there's room for the rest of it.
pub proof fn rest_has_room(was: Blocks, block: Int, size: Int) {
  require was.is_free(block) and 0 < size < was.size(block) and size % granule == 0

  spec rest = free_shape(was.shape(block).layout, was.size(block) - size)
  claim was.without(block).has_room(block + size, rest) and not was.without(block).has(block + size)
}

// And then for the live block.
pub proof fn allocating(was: Blocks, split: Blocks, block: Int, live: Shape) {
  spec layout = was.shape(block).layout
  spec spare = was.size(block) - live.size

  require was.is_free(block) and not live.is_free and live.layout == layout
  require live.length >= 0 and live.size == needed(live.length) and spare >= 0
  require if spare > 0 {
    was.without(block).has_room(block + live.size, free_shape(layout, spare))
      and identical(
        split,
        was.without(block).with_block(block + live.size, free_shape(layout, spare)),
      )
  } else {
    identical(split, was.without(block))
  }

  claim split.has_room(block, live) and not split.has(block)
  claim is_allocation(was, split.with_block(block, live), block, live.length)
}

// Where a block starts and ends, once it's merged with its free neighbors.
pub spec fn merged_start(blocks: Blocks, block: Int) -> Int {
  if blocks.is_free(blocks.before(block)) { blocks.before(block) } else { block }
}

pub spec fn merged_end(blocks: Blocks, block: Int) -> Int {
  next = blocks.after(block)
  if blocks.is_free(next) { blocks.after(next) } else { next }
}

// A block's free neighbors are in the same layout as it is.
pub spec fn can_merge(blocks: Blocks, block: Int) -> Bool {
  every other: Int {
    if blocks.is_free(other) and (blocks.after(other) == block or other == blocks.after(block)) {
      blocks.shape(other).layout == blocks.shape(block).layout
    }
  }
}

// A live block and its free neighbors have become one free block.
pub spec fn is_merge(before: Blocks, after: Blocks, block: Int) -> Bool {
  opaque

  start = merged_start(before, block)
  end = merged_end(before, block)
  after.end == before.end
    and after.is_free_in(before.shape(block).layout, start)
    and after.after(start) == end
    and every other: Int {
      start <= other < end or after.shapes.get(other) == before.shapes.get(other)
    }
}

// Once a live block and its free neighbors are out of the way, there's room for the merged block.
// The first of them may be left, to be replaced.
pub proof fn merging(was: Blocks, cleared: Blocks, block: Int) {
  spec start = merged_start(was, block)
  spec next = was.after(block)
  spec merged = free_shape(was.shape(block).layout, merged_end(was, block) - start)

  require was.is_settled() and was.is_live(block) and cleared.end == was.end
  require every other: Int {
    is_gone = other == block or (other == next and was.is_free(next))
    other == start
      or cleared.shapes.get(other) == if is_gone { none } else { was.shapes.get(other) }
  }

  claim cleared.has_room(start, merged)
  claim is_merge(was, cleared.with_block(start, merged), block)

  if block > granule { blocks_cover_heap(was, block) }
}

pub spec fn resized_shape(blocks: Blocks, block: Int, length: Size) -> Shape {
  Shape { size: needed(length), length, layout: blocks.shape(block).layout, is_free: false }
}

// The block is live in this layout, as is any free one just after it, and the two of them have room
// for this length.
pub spec fn can_resize_in(blocks: Blocks, layout: Layout, block: Int, length: Size) -> Bool {
  next = blocks.after(block)
  blocks.is_live_in(layout, block)
    and (not blocks.is_free(next) or blocks.is_free_in(layout, next))
    and block + needed(length) <= merged_end(blocks, block)
    and length <= layout.max_length
}

// A live block has a new length. What's left of it and of any free block after it is one free
// block.
pub spec fn is_resize(before: Blocks, after: Blocks, block: Int, length: Size) -> Bool {
  opaque

  rest = block + needed(length)
  end = merged_end(before, block)
  after.end == before.end
    and after.has(block)
    and after.shape(block) == resized_shape(before, block, length)
    and (rest == end
      or (after.is_free_in(before.shape(block).layout, rest) and after.after(rest) == end))
    and every other: Int {
      block <= other < end or after.shapes.get(other) == before.shapes.get(other)
    }
}

// Once any free block after it is out of the way, there's room for the resized block and the rest.
pub proof fn resizing(was: Blocks, cleared: Blocks, block: Int, length: Size) {
  spec next = was.after(block)
  spec live = resized_shape(was, block, length)
  spec rest = block + live.size
  spec spare = free_shape(live.layout, merged_end(was, block) - rest)

  require was.is_settled() and was.is_live(block) and spare.size >= 0
  require identical(cleared, if was.is_free(next) { was.without(next) } else { was })

  claim was.is_boundary(next) and cleared.is_boundary(merged_end(was, block))
  claim cleared.has_room(block, live)
  claim if spare.size > 0 {
    resized = cleared.with_block(block, live)
    resized.has_room(rest, spare)
      and not resized.has(rest)
      and is_resize(was, resized.with_block(rest, spare), block, length)
  } else {
    is_resize(was, cleared.with_block(block, live), block, length)
  }

  end = merged_end(was, block)
  prove was.is_boundary(next) and was.is_boundary(end)
  prove end % granule == 0 and end <= was.end
  prove rest % granule == 0
  prove spare.size % granule == 0
  prove every other: Int {
    if cleared.has(other) and other != block { cleared.after(other) <= block or end <= other }
  }

  prove cleared.has_room(block, live)
  prove if spare.size > 0 { cleared.with_block(block, live).has_room(rest, spare) }
}

// The block before any address is the one that has the byte before it.
pub proof fn blocks_cover_heap(blocks: Blocks, address: Int) {
  require blocks.is_settled() and granule < address <= blocks.end
  claim blocks.has(blocks.before(address)) and blocks.after(blocks.before(address)) >= address
}
