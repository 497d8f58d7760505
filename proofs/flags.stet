// The flags in live binned headers, which say whether the block before is free.

part of bins

spec fn has_binned_free_before(blocks: Blocks, address: Int) -> Bool {
  any block: Int {
    blocks.is_free_in(:binned, block) and blocks.after(block) == address
  }
}

pub spec fn are_flags_right(model: Model) -> Bool {
  opaque

  every block: Int {
    if model.blocks.is_live_in(:binned, block) {
      model.flagged.has(block) == has_binned_free_before(model.blocks, block)
    }
  }
}

pub proof fn flags_stay_right(before: Model, after: Model) {
  require are_flags_right(before) and after.keeps_binned(before)
  claim are_flags_right(after)
}

proof fn flags_after_allocation(was: Model, now: Model, block: Int, length: Size) {
  spec next = was.blocks.after(block)

  require are_flags_right(was) and was.blocks.is_settled() and was.blocks.is_free_in(:binned, block)
  require is_allocation(was.blocks, now.blocks, block, length) and not now.flagged.has(block)
  require every other: Int {
    if now.blocks.is_live_in(:binned, other) and other != block {
      now.flagged.has(other)
        == if other == next {
          was.blocks.size(block) > needed(length)
        } else {
          was.flagged.has(other)
        }
    }
  }

  claim are_flags_right(now)

  prove every a: Int {
    if now.blocks.is_free_in(:binned, a) {
      if a == block + needed(length) and a < next {
        now.blocks.after(a) == next
      } else {
        was.blocks.is_free_in(:binned, a)
          and a != block
          and now.blocks.after(a) == was.blocks.after(a)
      }
    }
  }

  prove not has_binned_free_before(now.blocks, block)
  prove if block + needed(length) < next { now.blocks.is_free_in(:binned, block + needed(length)) }
  prove has_binned_free_before(now.blocks, next) == (block + needed(length) < next)
  prove every other: Int {
    if other != block and now.blocks.is_live_in(:binned, other) {
      was.blocks.is_live_in(:binned, other)
    }
  }

  prove every other: Int {
    if other != next {
      has_binned_free_before(now.blocks, other) == has_binned_free_before(was.blocks, other)
    }
  }
}

proof fn flags_after_merge(was: Model, now: Model, block: Int) {
  require are_flags_right(was) and was.blocks.is_settled() and was.blocks.is_live_in(:binned, block)
  require is_merge(was.blocks, now.blocks, block)
  require now.has_flags_of(was, changes.merged_end(was.blocks, block), true)
  claim are_flags_right(now)

  if block > first_block { changes.blocks_cover_heap(was.blocks, block) }
}

proof fn flags_after_resize(was: Model, now: Model, block: Int, length: Size) {
  spec rest = block + needed(length)
  spec end = changes.merged_end(was.blocks, block)

  require are_flags_right(was) and was.blocks.is_settled()
  require changes.can_resize_in(was.blocks, :binned, block, length)
  require changes.is_resize(was.blocks, now.blocks, block, length)
  require now.has_flags_of(was, end, rest < end)

  claim are_flags_right(now)

  prove every other in block + 1..end { other == rest or not now.blocks.has(other) }
  prove every other in block + 1..end {
    other == was.blocks.after(block) or not was.blocks.has(other)
  }

  prove has_binned_free_before(now.blocks, end) == (rest < end)
  prove every other: Int {
    if other <= block or end < other {
      has_binned_free_before(now.blocks, other) == has_binned_free_before(was.blocks, other)
    }
  }
}

// A live block's flag says whether a merge starts before it.
proof fn flag_finds_neighbor(model: Model, block: Int) {
  spec blocks = model.blocks
  spec start = changes.merged_start(blocks, block)

  require are_flags_right(model) and blocks.is_settled()
  require blocks.is_live_in(:binned, block) and can_merge(blocks, block)

  claim if model.flagged.has(block) {
    blocks.is_free_in(:binned, start) and blocks.after(start) == block
  } else {
    start == block
  }

  if block > first_block { changes.blocks_cover_heap(blocks, block) }
}
