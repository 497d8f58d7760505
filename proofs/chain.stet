// What it means for the chain's list to be right.

part of chain

spec fn is_entry(blocks: Blocks, address: Int) -> Bool {
  address == nowhere or blocks.is_free_in(:chain, address)
}

// Each entry links to the next free block of the chain, or to `nowhere` if it's the last.
pub spec fn is_chained(model: Model) -> Bool {
  opaque

  every entry: Int {
    if is_entry(model.blocks, entry) {
      next = model.nexts.of(entry)
      is_entry(model.blocks, next) and (next == nowhere or entry < next) and every block: Int {
        if model.blocks.is_free_in(:chain, block) and entry < block { nowhere < next <= block }
      }
    }
  }
}

pub spec fn Chain.is_sound(self, model: Model) -> Bool {
  is_chained(model)
    and is_entry(model.blocks, @rover)
    and @free_bytes == model.blocks.free_bytes(:chain)
}

// A block at this address belongs just after this entry of the list.
spec fn goes_after(model: Model, entry: Int, block: Int) -> Bool {
  is_entry(model.blocks, entry)
    and entry < block
    and (model.nexts.of(entry) == nowhere or block < model.nexts.of(entry))
}

// None of the chain's free blocks is below this address.
pub spec fn is_before_list(blocks: Blocks, address: Int) -> Bool {
  every other in 0..address { not blocks.is_free_in(:chain, other) }
}

// No binned free block comes after one of the chain's.
pub spec fn is_chain_last(blocks: Blocks) -> Bool {
  opaque

  every a: Int {
    every b: Int {
      if blocks.is_free_in(:chain, a) and blocks.is_free_in(:binned, b) { b < a }
    }
  }
}

// How many of the chain's free blocks are smaller than this size, up to and including an address.
pub spec fn count_too_small(blocks: Blocks, size: Int, last: Int) -> Int {
  claim 0 <= result <= max(last, 0)

  if last <= 0 { return 0 }
  count_too_small(blocks, size, last - 1)
    + if blocks.is_free_in(:chain, last) and blocks.size(last) < size { 1 } else { 0 }
}

proof fn counts_rise(blocks: Blocks, size: Int, low: Int, high: Int) {
  claim if low <= high {
    count_too_small(blocks, size, low) <= count_too_small(blocks, size, high)
  }

  if max(low, 0) < high { counts_rise(blocks, size, low, high - 1) }
}

// A search has got to this entry without passing a block of this size. It goes from the rover to
// the end of the list, and then from its start to the rover.
pub spec fn Chain.is_search_at(self, blocks: Blocks, size: Int, entry: Int) -> Bool {
  is_entry(blocks, entry) and every block: Int {
    if blocks.is_free_in(:chain, block) and blocks.size(block) >= size {
      if entry < @rover { entry < block <= @rover } else { block <= @rover or entry < block }
    }
  }
}

// That took one move for each block that it passed, and one to get back to the start of the list.
pub spec fn Chain.moves_to(self, blocks: Blocks, size: Int, entry: Int) -> Int {
  count_too_small(blocks, size, entry)
    - count_too_small(blocks, size, @rover)
    + if entry < @rover { count_too_small(blocks, size, blocks.end) + 1 } else { 0 }
}

pub proof fn chain_stays_sound(chain: Chain, before: Model, after: Model) {
  require chain.is_sound(before) and after.keeps_lists(before, :chain)
  claim chain.is_sound(after)
}

// The list starts at the chain's lowest free block.
pub proof fn first_in_list(model: Model, block: Int) {
  require is_chained(model) and model.blocks.is_free_in(:chain, block)
  require every other in 0..block { not model.blocks.is_free_in(:chain, other) }
  claim model.nexts.of(nowhere) == block
}

// An entry's next block is a free one, and the one after that is past its end.
proof fn next_is_clear(model: Model, entry: Int) {
  spec block = model.nexts.of(entry)
  spec next = model.nexts.of(block)

  require is_chained(model) and is_entry(model.blocks, entry) and block != nowhere

  claim model.blocks.is_free_in(:chain, block) and entry < block
  claim next == nowhere or model.blocks.after(block) <= next
}

// A free block joins the list.
proof fn linking(was: Model, now: Model, before: Int, block: Int, size: Int) {
  require is_chained(was) and goes_after(was, before, block) and not was.blocks.has(block)
  require 0 < size <= was.blocks.end and was.blocks.has_room(block, free_shape(:chain, size))

  spec made = was.with_block(block, free_shape(:chain, size), false)

  require identical(now, made.with_next(block, was.nexts.of(before)).with_next(before, block))

  claim is_chained(now)
  claim now.keeps_binned(was)
}

// The block that follows `before` leaves the list.
proof fn unlinking(was: Model, now: Model, before: Int) {
  spec block = was.nexts.of(before)

  require is_chained(was) and is_entry(was.blocks, before) and block != nowhere
  require identical(now, was.with_next(before, was.nexts.of(block)).without(block))

  claim is_chained(now)
  claim now.keeps_binned(was)
}

// A block of the list takes in what comes after it.
proof fn growing(was: Model, now: Model, block: Int, size: Int) {
  require is_chained(was) and was.blocks.is_free_in(:chain, block)
  require 0 < size <= was.blocks.end and was.blocks.has_room(block, free_shape(:chain, size))
  require identical(now, was.with_block(block, free_shape(:chain, size), false))
  claim is_chained(now)
  claim now.keeps_binned(was)
}

proof fn nearest_free_block(model: Model, entry: Int, nearest: Int, block: Int) {
  spec blocks = model.blocks

  require is_chained(model) and is_chain_last(blocks) and blocks.is_live(block)
  require blocks.is_free_in(:chain, entry) and blocks.is_free(nearest) and entry <= nearest < block
  require every passed in nearest + 1..block { not blocks.is_free(passed) }

  claim goes_after(model, nearest, block)
}

// A live block's free neighbors, if it has any, are the entries on either side of it.
proof fn neighbors_in_list(model: Model, before: Int, block: Int) {
  spec blocks = model.blocks

  require is_chained(model) and blocks.is_settled() and goes_after(model, before, block)
  require blocks.is_live_in(:chain, block) and can_merge(blocks, block)

  claim (model.nexts.of(before) == blocks.after(block)) == blocks.is_free(blocks.after(block))
  claim changes.merged_start(blocks, block)
    == if before != nowhere and blocks.after(before) == block { before } else { block }

  if block > first_block { changes.blocks_cover_heap(blocks, block) }
}

// A free block just after a live one is the next in the list, and the one after that is past them.
proof fn next_in_list(model: Model, before: Int, block: Int) {
  spec blocks = model.blocks
  spec next = blocks.after(block)

  require is_chained(model) and goes_after(model, before, block) and blocks.is_live(block)

  claim (model.nexts.of(before) == next) == blocks.is_free_in(:chain, next)
  claim model.nexts.of(before) == nowhere or next <= model.nexts.of(before)
  claim if blocks.is_free_in(:chain, next) {
    model.nexts.of(next) == nowhere or blocks.after(next) <= model.nexts.of(next)
  }
}

// Following the list from one of its blocks visits that one and each later one, once.
proof fn list_has_later_blocks(model: Model, first: Int, blocks: [Int]) {
  require is_chained(model) and is_entry(model.blocks, first) and model.nexts.is_list(first, blocks)
  decreases blocks.size
  claim every block: Int {
    is_later = model.blocks.is_free_in(:chain, block) and nowhere < first <= block
    blocks.count_of(block) == if is_later { 1 } else { 0 }
  }

  rest_of_list(model.nexts, first, blocks)
  if first != nowhere {
    list_has_later_blocks(model, model.nexts.of(first), blocks[1..])
  }
}
