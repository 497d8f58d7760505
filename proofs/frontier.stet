// The frontier, and what moving it does to the blocks.

import ../arena { first_block }
import ../bins { are_flags_right }
import ../chain { is_chain_last }
import ../header { Layout }
import ./changes { can_merge }
import ./model { Blocks, Model, Shape }

// The blocks below the frontier are binned, and the rest are in the chain.
pub spec fn is_frontier(blocks: Blocks, frontier: Int) -> Bool {
  blocks.is_boundary(frontier) and every block: Int {
    if blocks.has(block) {
      (blocks.shape(block).layout == :binned) == (block < frontier)
    }
  }
}

pub spec fn can_describe_all(layout: Layout, blocks: Blocks) -> Bool {
  every block: Int { blocks.shape(block).length <= layout.max_length }
}

// The same blocks are at the same addresses, and only their layouts may differ.
pub spec fn same_places(before: Blocks, after: Blocks) -> Bool {
  opaque

  after.end == before.end and every block: Int {
    after.has(block) == before.has(block)
      and after.size(block) == before.size(block)
      and after.is_free(block) == before.is_free(block)
      and after.shape(block).length == before.shape(block).length
  }
}

pub proof fn places_stay_same(first: Blocks, second: Blocks, third: Blocks) {
  about same_places(first, second), same_places(second, third)
  claim if same_places(first, second) and same_places(second, third) { same_places(first, third) }
}

// How many blocks start below this address.
pub spec fn count_below(blocks: Blocks, address: Int) -> Int {
  if address <= 0 { return 0 }
  count_below(blocks, address - 1)
    + if address <= blocks.end and blocks.has(address - 1) { 1 } else { 0 }
}

pub proof fn passing_a_block(blocks: Blocks, block: Int) {
  require blocks.has(block)
  claim count_below(blocks, blocks.after(block)) == count_below(blocks, block) + 1
}

// One block has changed its layout, and nothing else has changed.
pub spec fn is_conversion(before: Blocks, after: Blocks, block: Int, layout: Layout) -> Bool {
  opaque

  after.end == before.end
    and before.has(block)
    and after.has(block)
    and after.shape(block) == Shape { ..before.shape(block), layout }
    and every other: Int {
      other == block or after.shapes.get(other) == before.shapes.get(other)
    }
}

// A block can be replaced with one of the same size, whether or not it's taken out first.
pub proof fn replacing(was: Blocks, block: Int, layout: Layout) {
  spec shape = Shape { ..was.shape(block), layout }

  require was.has(block)

  claim was.has_room(block, shape) and was.without(block).has_room(block, shape)
  claim is_conversion(was, was.with_block(block, shape), block, layout)
  claim is_conversion(was, was.without(block).with_block(block, shape), block, layout)
}

pub proof fn converting(was: Blocks, now: Blocks, block: Int, layout: Layout) {
  spec after = was.after(block)

  require is_conversion(was, now, block, layout) and was.is_settled()
  require is_frontier(was, if layout == :binned { block } else { after })

  claim same_places(was, now) and now.is_settled()
  claim is_frontier(now, if layout == :binned { after } else { block })
  claim if can_describe_all(layout, was) { can_describe_all(layout, now) }
}

// Only the converted block's own flag can be affected, since the block after it is in the chain.
pub proof fn flags_after_conversion(was: Model, now: Model, block: Int, layout: Layout) {
  require is_conversion(was.blocks, now.blocks, block, layout) and are_flags_right(was)
  require is_frontier(was.blocks, if layout == :binned { block } else { was.blocks.after(block) })
  require every other in 0..block {
    if now.blocks.is_live_in(:binned, other) { now.flagged.has(other) == was.flagged.has(other) }
  }

  require if now.blocks.is_live_in(:binned, block) {
    now.flagged.has(block) == was.blocks.has_free_block_before(block)
  }

  claim are_flags_right(now)
}

pub proof fn chain_is_last(blocks: Blocks, frontier: Int) {
  require is_frontier(blocks, frontier)
  claim is_chain_last(blocks)
}

// The frontier is between a block and a free neighbor.
pub spec fn splits_merge(blocks: Blocks, frontier: Int, block: Int) -> Bool {
  if block == frontier { return blocks.has_free_block_before(block) }
  splits_resize(blocks, frontier, block)
}

// The frontier is between a block and a free one just after it.
pub spec fn splits_resize(blocks: Blocks, frontier: Int, block: Int) -> Bool {
  blocks.after(block) == frontier and blocks.is_free(frontier)
}

pub proof fn neighbors_share_layout(blocks: Blocks, frontier: Int, block: Int) {
  require is_frontier(blocks, frontier) and blocks.has(block)
  require not splits_merge(blocks, frontier, block)
  claim can_merge(blocks, block)
}
