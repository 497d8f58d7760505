// Why allocating, freeing and resizing keep the heap's rules.

import ../arena { first_block }
import ../header { Layout }
import ./changes {
  can_merge, has_fit, is_allocation, is_merge, merged_end, merged_start, needed, blocks_cover_heap,
  can_resize_in, is_resize, resized_shape,
}
import ./frontier { can_describe_all, is_frontier }
import ./model { Blocks, Model }

// No live block has any of these bytes. This doesn't depend on how free blocks are recorded.
pub spec fn is_gap(blocks: Blocks, start: Int, size: Int) -> Bool {
  opaque

  first_block <= start and start + size <= blocks.end and every block: Int {
    if blocks.is_live(block) { blocks.after(block) <= start or start + size <= block }
  }
}

// Since free neighbors merge, a gap is all in one free block.
proof fn gap_is_a_fit(blocks: Blocks, frontier: Int, start: Int, size: Int) {
  require blocks.is_settled() and is_frontier(blocks, frontier) and size > 0
  claim if is_gap(blocks, start, size) {
    has_fit(blocks, if start < frontier { :binned } else { :chain }, size)
  }

  // The block that has the gap's first byte is free, and what comes after that block isn't.
  if is_gap(blocks, start, size) {
    block = blocks.before(start + 1)
    blocks_cover_heap(blocks, start + 1)
    prove blocks.is_free(block) and start + size <= blocks.after(block)
  }
}

pub proof fn gaps_are_fits(blocks: Blocks, frontier: Int, size: Int) {
  require blocks.is_settled() and is_frontier(blocks, frontier) and size > 0
  claim every start: Int {
    if is_gap(blocks, start, size) {
      has_fit(blocks, if start < frontier { :binned } else { :chain }, size)
    }
  } by {
    gap_is_a_fit(blocks, frontier, start, size)
  }
}

pub proof fn after_allocation(was: Blocks, now: Blocks, frontier: Int, block: Int, length: Size) {
  require was.is_settled() and is_frontier(was, frontier) and is_allocation(was, now, block, length)
  claim now.is_settled() and is_frontier(now, frontier)
  claim is_gap(was, block, needed(length)) and not was.is_live(block)
  claim now.is_live(block) and now.shape(block).length == length
  claim every layout: Layout {
    if can_describe_all(layout, was) and length <= layout.max_length {
      can_describe_all(layout, now)
    }
  }
}

pub proof fn after_merge(was: Blocks, now: Blocks, frontier: Int, block: Int) {
  spec start = merged_start(was, block)
  spec end = merged_end(was, block)

  require was.is_settled() and is_frontier(was, frontier) and was.is_live(block)
  require can_merge(was, block) and is_merge(was, now, block)

  claim now.is_settled() and is_frontier(now, frontier) and not now.is_live(block)
  claim every layout: Layout {
    if can_describe_all(layout, was) { can_describe_all(layout, now) }
  }

  if block > first_block { blocks_cover_heap(was, block) }
  prove start <= block < end and was.has(start) and was.is_boundary(end) and not was.is_free(end)
  prove not (start < frontier < end) and was.shape(start).layout == was.shape(block).layout
  prove every other in start + 1..end { not now.has(other) }
  prove every other: Int {
    if was.has(other) and other < start {
      was.after(other) <= start and not (was.is_free(other) and was.after(other) == start)
    }
  }
}

// A block could have this size without leaving the heap or overlapping another live block. Like
// `is_gap`, this doesn't depend on how free blocks are recorded.
pub spec fn can_reach(blocks: Blocks, block: Int, size: Int) -> Bool {
  opaque

  block + size <= blocks.end
    and every other in block + 1..block + size { not blocks.is_live(other) }
}

// Since free neighbors merge, a block can reach just as far as the end of a free one after it.
pub proof fn reach_of(blocks: Blocks, block: Int) {
  spec end = merged_end(blocks, block)

  require blocks.is_settled() and blocks.is_live(block)

  claim blocks.is_boundary(blocks.after(block)) and end <= blocks.end
  claim every size: Int { can_reach(blocks, block, size) == (block + size <= end) }
}

pub proof fn after_resize(was: Blocks, now: Blocks, frontier: Int, block: Int, length: Size) {
  spec rest = block + needed(length)
  spec end = merged_end(was, block)

  require was.is_settled() and is_frontier(was, frontier) and is_resize(was, now, block, length)
  require can_resize_in(was, was.shape(block).layout, block, length)

  claim now.is_settled() and is_frontier(now, frontier)
  claim now.end == was.end and now.size(block) == needed(length)
  claim every layout: Layout {
    if can_describe_all(layout, was) and length <= layout.max_length {
      can_describe_all(layout, now)
    }
  }

  prove block < end and was.is_boundary(end) and not was.is_free(end)
  prove not (block < frontier < end)
  prove every other in block + 1..end { other == rest or not now.has(other) }
  prove every other: Int {
    if was.has(other) and other < block { was.after(other) <= block }
  }
}

// A new length that keeps a block's size changes nothing else.
pub proof fn keeping_size(was: Model, frontier: Int, block: Int, length: Size) {
  spec shape = resized_shape(was.blocks, block, length)
  spec now = was.with_block(block, shape, was.flagged.has(block))

  require was.blocks.is_settled() and is_frontier(was.blocks, frontier)
  require was.blocks.is_live(block) and was.blocks.size(block) == needed(length)

  claim was.blocks.has_room(block, shape)
  claim now.blocks.is_settled() and is_frontier(now.blocks, frontier) and now.keeps_binned(was)
}
