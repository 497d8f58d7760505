// What it means for the bins' lists and flags to be right.

part of bins

// The blocks that have been put in a bin, oldest first. Each list goes from newer blocks to older
// ones, so it can't have a cycle.
spec data History { inserted: [Int] = [] }

spec fn last_position(blocks: [Int], block: Int) -> Int {
  claim 0 <= result <= blocks.size

  last = blocks.last() else return 0
  if last == block { blocks.size } else { last_position(blocks[..blocks.size - 1], block) }
}

// A newer block has a higher rank.
spec fn History.rank(self, block: Int) -> Int {
  opaque

  claim 0 <= result <= @inserted.size

  last_position(@inserted, block)
}

spec fn History.with_newest(self, block: Int) -> History {
  opaque

  claim every other: Int {
    result.rank(other) == if other == block { @inserted.size + 1 } else { @rank(other) }
  }

  History { inserted: @inserted + [block] }
}

// This is `bin_of` for any number, so that a claim can ask about any address without first showing
// that a block is there. What isn't a block's size gets bin 1, only so that the answer is always a
// bin that a size could have. No block is ever filed that way.
spec fn bin_for(size: Int) -> Int {
  opaque

  claim 0 < result < bin_count

  if 0 < size <= max_heap_size and size % granule == 0 { bin_of(size) } else { 1 }
}

spec fn is_in_bin(blocks: Blocks, bin: Int, block: Int) -> Bool {
  blocks.is_free_in(:binned, block) and bin_for(blocks.size(block)) == bin
}

// A bin starts at one of its own blocks.
spec fn are_heads_right(model: Model, heads: [u32; bin_count]) -> Bool {
  every bin in 0..bin_count {
    head = Int(heads[bin])
    head == nowhere or (is_in_bin(model.blocks, bin, head) and model.backs.of(head) == nowhere)
  }
}

// A block links to an older one in the same bin, which links back.
spec fn are_nexts_right(model: Model, history: History) -> Bool {
  every block: Int {
    next = model.nexts.of(block)
    if model.blocks.is_free_in(:binned, block) and next != nowhere {
      is_in_bin(model.blocks, bin_for(model.blocks.size(block)), next)
        and model.backs.of(next) == block
        and history.rank(next) < history.rank(block)
    }
  }
}

// Every block is at the head of its bin, or is linked to by another. And it ends in a tag.
spec fn are_backs_right(model: Model, heads: [u32; bin_count]) -> Bool {
  every block: Int {
    back = model.backs.of(block)
    if model.blocks.is_free_in(:binned, block) {
      model.tagged.has(block)
        and if back == nowhere {
          heads[bin_for(model.blocks.size(block))] == block
        } else {
          model.blocks.is_free_in(:binned, back) and model.nexts.of(back) == block
        }
    }
  }
}

spec fn are_linked(model: Model, heads: [u32; bin_count], history: History) -> Bool {
  opaque

  are_heads_right(model, heads)
    and are_nexts_right(model, history)
    and are_backs_right(model, heads)
}

pub spec fn Bins.is_sound(self, model: Model) -> Bool {
  are_linked(model, @heads, @history) and @free_bytes == model.blocks.free_bytes(:binned)
}

pub proof fn bins_stay_sound(bins: Bins, before: Model, after: Model) {
  require bins.is_sound(before) and after.keeps_lists(before, :binned)
  claim bins.is_sound(after)
}

// What the lists say about one block and its neighbors in them.
proof fn links_of(model: Model, heads: [u32; bin_count], history: History, block: Int) {
  spec next = model.nexts.of(block)
  spec back = model.backs.of(block)

  require are_linked(model, heads, history) and model.blocks.is_free_in(:binned, block)

  claim model.tagged.has(block) and next != block and back != block
  claim next == nowhere
    or (is_in_bin(model.blocks, bin_for(model.blocks.size(block)), next)
      and history.rank(next) < history.rank(block))
  claim back == nowhere or model.blocks.is_free_in(:binned, back)
}

proof fn head_of(model: Model, heads: [u32; bin_count], history: History, bin: Bin) {
  require are_linked(model, heads, history)
  claim heads[bin] == nowhere or is_in_bin(model.blocks, bin, heads[bin])
}

// A free block joins the front of its bin.
proof fn inserting(was: Model, now: Model, before: Bins, heads: [u32; bin_count], block: u32) {
  spec size = now.blocks.size(block)
  spec bin = bin_for(size)
  spec next = Int(before.heads[bin])

  require are_linked(was, before.heads, before.history) and not was.blocks.has(block)
  require was.blocks.has_room(block, free_shape(:binned, size))
  require identical(now.blocks, was.blocks.with_block(block, free_shape(:binned, size)))
  require identical(now.nexts, was.nexts.with_link(block, next))
  require identical(now.backs, was.backs.with_link(block, nowhere).with_link(next, block))
  require identical(now.tagged, was.tagged.without(block).with_key(block))
  require heads == before.heads.with_item_at(bin, block)

  claim are_linked(now, heads, before.history.with_newest(block))

  head_of(was, before.heads, before.history, bin)
  prove are_heads_right(now, heads)
  prove are_nexts_right(now, before.history.with_newest(block))
  prove are_backs_right(now, heads)
}

// A free block leaves its bin.
proof fn removing(was: Model, now: Model, before: Bins, heads: [u32; bin_count], block: Int) {
  spec next = was.nexts.of(block)
  spec back = was.backs.of(block)
  spec bin = bin_for(was.blocks.size(block))
  spec nexts = if back == nowhere { was.nexts } else { was.nexts.with_link(back, next) }

  require are_linked(was, before.heads, before.history) and was.blocks.is_free_in(:binned, block)
  require identical(now.blocks, was.blocks.without(block))
  require identical(now.nexts, nexts.without(block))
  require identical(now.backs, was.backs.with_link(next, back).without(block))
  require identical(now.tagged, was.tagged.without(block))
  require every other in 0..bin_count {
    Int(heads[other])
      == if other == bin and back == nowhere { next } else { Int(before.heads[other]) }
  }

  claim are_linked(now, heads, before.history)

  links_of(was, before.heads, before.history, block)
  prove are_heads_right(now, heads)
  prove are_nexts_right(now, before.history)
  prove are_backs_right(now, heads)
}

// Following the links from one block leads to another.
spec fn reaches(nexts: Links, history: History, from: Int, block: Int) -> Bool {
  decreases history.rank(from)

  next = nexts.of(from)
  from != nowhere
    and (from == block
      or (history.rank(next) < history.rank(from) and reaches(nexts, history, next, block)))
}

proof fn reaches_next(nexts: Links, history: History, from: Int, block: Int) {
  require reaches(nexts, history, from, block) and nexts.of(block) != nowhere
  require history.rank(nexts.of(block)) < history.rank(block)
  decreases history.rank(from)
  claim reaches(nexts, history, from, nexts.of(block))

  if from != block { reaches_next(nexts, history, nexts.of(from), block) }
}

// No block is lost: its bin's list leads to it.
proof fn head_reaches(model: Model, heads: [u32; bin_count], history: History, block: Int) {
  spec head = Int(heads[bin_for(model.blocks.size(block))])
  spec back = model.backs.of(block)

  require are_linked(model, heads, history) and model.blocks.is_free_in(:binned, block)
  decreases history.inserted.size - history.rank(block)

  claim reaches(model.nexts, history, head, block)

  if back != nowhere {
    head_reaches(model, heads, history, back)
    reaches_next(model.nexts, history, head, back)
  }
}

// Following a list visits each block that it reaches once, and stays in one bin.
proof fn list_has_reached(
  model: Model,
  heads: [u32; bin_count],
  history: History,
  first: Int,
  blocks: [Int],
) {
  require are_linked(model, heads, history) and model.nexts.is_list(first, blocks)
  require first == nowhere or model.blocks.is_free_in(:binned, first)
  decreases blocks.size
  claim every block: Int {
    if reaches(model.nexts, history, first, block) {
      blocks.count_of(block) == 1
        and history.rank(block) <= history.rank(first)
        and is_in_bin(model.blocks, bin_for(model.blocks.size(first)), block)
    } else {
      blocks.count_of(block) == 0
    }
  }

  if first != nowhere {
    links_of(model, heads, history, first)
    list_has_reached(model, heads, history, model.nexts.of(first), blocks[1..])
  }
}

proof fn list_has_its_bin(
  model: Model,
  heads: [u32; bin_count],
  history: History,
  bin: Bin,
  blocks: [Int],
) {
  require are_linked(model, heads, history) and model.nexts.is_list(heads[bin], blocks)
  claim every block: Int {
    blocks.count_of(block) == if is_in_bin(model.blocks, bin, block) { 1 } else { 0 }
  }

  list_has_reached(model, heads, history, heads[bin], blocks)
  prove every block: Int {
    if is_in_bin(model.blocks, bin, block) { reaches(model.nexts, history, heads[bin], block) }
  } by {
    head_reaches(model, heads, history, block)
  }
}

spec fn are_later_bins_empty(heads: [u32; bin_count], size: BlockSize) -> Bool {
  every bin in bin_for(size) + 1..bin_count { heads[bin] == nowhere }
}

// A block that's large enough is in the list of the size's own bin, or else in a later bin.
proof fn fits_are_listed(model: Model, heads: [u32; bin_count], history: History, size: BlockSize) {
  require are_linked(model, heads, history) and are_later_bins_empty(heads, size)
  claim every block: Int {
    if model.blocks.is_free_in(:binned, block) and model.blocks.size(block) >= size {
      reaches(model.nexts, history, heads[bin_for(size)], block)
    }
  } by {
    head_reaches(model, heads, history, block)
    later_bins_have_larger_blocks(model.blocks.size(block), size)
  }
}

proof fn empty_bins_have_no_blocks(model: Model, heads: [u32; bin_count], history: History) {
  require are_linked(model, heads, history)
  claim every block: Int {
    if model.blocks.is_free_in(:binned, block) {
      heads[bin_for(model.blocks.size(block))] != nowhere
    }
  } by {
    head_reaches(model, heads, history, block)
  }
}

// If a size has a bin to itself, that starts with an exact fit, unless there's none anywhere.
proof fn head_fits_exactly(
  model: Model,
  heads: [u32; bin_count],
  history: History,
  size: BlockSize,
) {
  spec head = Int(heads[bin_for(size)])

  require are_linked(model, heads, history) and size <= largest_exact_size

  claim if head == nowhere {
    not has_exact_fit(model.blocks, size)
  } else {
    is_exact_fit(model.blocks, head, size)
  }

  empty_bins_have_no_blocks(model, heads, history)

  // The head is in this size's bin, so it can't have another size.
  if head != nowhere { small_sizes_share_no_bin(size, model.blocks.size(head)) }
}
