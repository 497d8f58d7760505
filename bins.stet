// The binned layout. Its free blocks are sorted by size into doubly linked lists, and a bitmap says
// which of those aren't empty. Each free block ends in a tag, and the block after it has a flag
// that says so, which lets a freed block merge with both neighbors in constant time.

part proofs/bins, proofs/flags

import ./arena { Arena, first_block, is_resized, nowhere, worked_at_most }
import ./bin_set { Bin, BinSet, bin_count }
import ./chain { Chain, count_too_small }
import ./header { BlockSize, Header, Layout, granule, max_heap_size, size_for }
import ./proofs/model { Blocks, Links, Model, free_shape, no_free_bytes, rest_of_list, shape_of }
import ./proofs/changes {
  can_merge, has_exact_fit, has_fit, is_allocation, is_exact_fit, is_merge, needed,
}

// Each size up to this has a bin to itself, so that any block in that bin is an exact fit.
const largest_exact_size = size_for(65_536)

// Larger sizes share a bin if this many of their top bits are the same. The first of those is
// always 1, so the rest say which of a doubling's bins it is.
const class_bits = 5
const bins_per_doubling = 1 << (class_bits - 1)
const first_shared_bin = largest_exact_size / granule + 1
const first_shared_class = class_of(largest_exact_size + granule)

pub type Bins {
  heads: [u32; bin_count] = [0; bin_count],
  occupied: BinSet = BinSet.new(),
  pub readonly free_bytes: Int = 0,
  history: ProofOnly<History> = proof_only(History {}),
}
  claim every bin in 0..bin_count { @occupied.is_member(bin) == (@heads[bin] != nowhere) }

pub fn Bins.new() -> Bins {
  claim every model: Model {
    if every block: Int { not model.blocks.is_free_in(:binned, block) } { result.is_sound(model) }
  }

  Bins {}
}

fn bin_of(size: BlockSize) -> Bin {
  if size <= largest_exact_size { return size / granule }
  first_shared_bin + class_of(size) - first_shared_class
}

// Like a float, a class keeps the top bits of the size, and how far they were shifted.
fn class_of(size: BlockSize) -> Int {
  granules = u32(size) / granule
  shift = (granules >> class_bits).bit_width()
  shift * bins_per_doubling + Int(granules >> shift)
}

// This is why `quick_fit` can take a block from a later bin without looking at its size.
pub proof fn later_bins_have_larger_blocks(a: BlockSize, b: BlockSize) {
  claim if bin_of(a) < bin_of(b) { a < b } by bits
}

// And why a size that has a bin to itself never needs a search.
pub proof fn small_sizes_share_no_bin(a: BlockSize, b: BlockSize) {
  claim if a <= largest_exact_size and bin_of(a) == bin_of(b) { a == b } by bits
}

pub fn Bins.free_blocks(self, arena: Arena) -> List<Int> {
  spec model = arena.model
  proved require @is_sound(model)
  claim model.blocks.are_free_blocks(:binned, result)

  // No size belongs in bin 0.
  var blocks = List<Int>(), bin: Bin = 0
  loop {
    invariant every block: Int {
      is_done = model.blocks.is_free_in(:binned, block) and bin_for(model.blocks.size(block)) <= bin
      blocks.count_of(block) == if is_done { 1 } else { 0 }
    }

    proof empty_bins_have_no_blocks(model, @heads, @history)
    bin = @occupied.first_after(bin) else return blocks
    listed = arena.list_from(@heads[bin])
    proof list_has_its_bin(model, @heads, @history, bin, listed)
    blocks.append(listed)
  }
}

// Takes a free block that's large enough, and puts what isn't needed back in a bin. It returns none
// to leave the job to the chain, which it only does if the bins can't serve it or the chain can.
pub fn Bins.allocate(edit self, edit arena: Arena, length: Size, chain: Chain) -> Size? {
  spec was = old arena.model
  proved require @is_sound(was) and are_flags_right(was) and was.blocks.is_settled()
  proved require chain.is_sound(was)

  spec chain_has_room = has_fit(was.blocks, :chain, needed(length))
  spec can_serve =
    length <= Layout.binned.max_length and has_fit(was.blocks, :binned, needed(length))
  claim if result is none { chain_has_room or not can_serve } else { can_serve }
  claim if result is some(block) {
    was.blocks.is_free_in(:binned, block)
      and is_allocation(was.blocks, arena.model.blocks, block, length)
      and arena.holds_same_except(old arena, block)
      and arena.model.keeps_lists(was, :chain)
  } else {
    identical(self, old self) and identical(arena, old arena)
  }

  claim @is_sound(arena.model) and are_flags_right(arena.model)

  spec too_small = count_too_small(was.blocks, needed(length), was.blocks.end)
  claim if succeeds and chain_has_room {
    if result is none {
      worked_at_most(reads: 9 + 4 * too_small, writes: 0, searches: 0)
    } else {
      worked_at_most(reads: 13 + 4 * too_small, writes: 9, searches: 0)
    }
  }

  spec has_own_bin = needed(length) <= largest_exact_size
  claim if has_own_bin and can_serve { result is not none }
  claim if succeeds and has_own_bin { worked_at_most(reads: 5, writes: 9, searches: 0) }
  claim if has_own_bin and has_exact_fit(was.blocks, needed(length)) {
    result is some(block) and is_exact_fit(was.blocks, block, needed(length))
  }

  claim never panics

  if length > Layout.binned.max_length { return none }
  size = size_for(length)
  prove size == needed(length)
  :found(block) = @find_fit(arena, size, chain) else return none
  prove was.blocks.is_boundary(was.blocks.after(block))
  spare = @remove(edit arena, block) - size
  if spare > 0 {
    proof changes.rest_has_room(was.blocks, block, size)
    @insert(edit arena, block + size, spare)
  } else {
    spec removed = arena.model
    arena.set_follows_free(block + size, false)
    proof bins_stay_sound(self, removed, arena.model)
  }

  spec split = arena.model
  prove split.has_flags_of(was, was.blocks.after(block), spare > 0)
  live = Header.binned_live(length, follows_free: false)
  proof changes.allocating(was.blocks, split.blocks, block, shape_of(live))
  arena.add_live(block, live)
  proof bins_stay_sound(self, split, arena.model)
  proof flags_after_allocation(was, arena.model, block, length)
  block
}

// Frees a live block, and merges it with its free neighbors, which have to be binned too.
pub fn Bins.free(edit self, edit arena: Arena, block: Size) {
  spec was = old arena.model
  proved require @is_sound(was) and are_flags_right(was) and was.blocks.is_settled()
  proved require was.blocks.is_live_in(:binned, block) and can_merge(was.blocks, block)
  claim is_merge(was.blocks, arena.model.blocks, block)
  claim @free_bytes == old @free_bytes + was.blocks.size(block)
  claim @is_sound(arena.model) and are_flags_right(arena.model)
  claim arena.model.keeps_lists(was, :chain) and arena.holds_same_except(old arena, block)
  claim never panics

  proof flag_finds_neighbor(was, block)
  prove was.blocks.is_boundary(was.blocks.after(block))
  prove was.blocks.is_boundary(changes.merged_end(was.blocks, block))
  freed = arena.header(block)
  arena.remove_live(block)
  proof bins_stay_sound(self, was, arena.model)
  var start: Int = block, end = block + freed.size()
  if arena.header(end).is_free() { end += @remove(edit arena, end) }
  prove end == changes.merged_end(was.blocks, block)
  if freed.follows_free() {
    proof links_of(arena.model, @heads, @history, changes.merged_start(was.blocks, block))
    start -= @remove(edit arena, block - arena.tag_before(block))
  }

  prove start == changes.merged_start(was.blocks, block)
  proof changes.merging(was.blocks, arena.model.blocks, block)
  @insert(edit arena, start, end - start)
  proof flags_after_merge(was, arena.model, block)
}

// Resizes a live block into its own bytes and those of any free block just after it, which has to
// be binned too. What's left of them becomes one free block.
pub fn Bins.resize(edit self, edit arena: Arena, block: Size, length: Size) {
  spec was = old arena.model
  proved require @is_sound(was) and are_flags_right(was) and was.blocks.is_settled()
  proved require changes.can_resize_in(was.blocks, :binned, block, length)
  claim changes.is_resize(was.blocks, arena.model.blocks, block, length)
  claim @is_sound(arena.model) and are_flags_right(arena.model)
  claim arena.model.keeps_lists(was, :chain) and arena.holds_same_except(old arena, block)
  claim is_resized((old arena).held(block), arena.held(block), length)
  claim if succeeds { worked_at_most(reads: 7, writes: 9, searches: 0) }
  claim never panics

  prove was.blocks.is_boundary(was.blocks.after(block))
  var end = block + arena.header(block).size()
  if arena.header(end).is_free() { end += @remove(edit arena, end) }

  spec cleared = arena.model
  prove end == changes.merged_end(was.blocks, block)
  proof changes.resizing(was.blocks, cleared.blocks, block, length)
  arena.set_length(block, length)

  spec resized = arena.model
  proof bins_stay_sound(self, cleared, resized)
  rest = block + size_for(length)
  prove rest == block + needed(length)
  if rest < end {
    @insert(edit arena, rest, end - rest)
  } else {
    arena.set_follows_free(end, false)
    proof bins_stay_sound(self, resized, arena.model)
  }

  proof flags_after_resize(was, arena.model, block, length)
}

// Makes a free block of this size, at the front of its bin.
pub fn Bins.insert(edit self, edit arena: Arena, block: Int, size: BlockSize) {
  spec was = old arena.model
  proved require @is_sound(was)
    and was.blocks.is_boundary(block + size)
    and not was.blocks.has(block)
  proved require was.blocks.has_room(block, free_shape(:binned, size))
  claim identical(arena.model.blocks, was.blocks.with_block(block, free_shape(:binned, size)))
  claim arena.model.has_flags_of(was, block + size, true)
  claim @is_sound(arena.model) and arena.model.keeps_lists(was, :chain)
  claim arena.holds_same(old arena)
  claim if succeeds { worked_at_most(reads: 1, writes: 6, searches: 0) }
  claim never panics

  bin = bin_of(size)
  next = Int(@heads[bin])
  prove bin == bin_for(size)
  proof head_of(was, @heads, @history, bin)
  arena.set_header(block, Header.free(:binned, size))
  arena.set_next_link(block, next)
  arena.set_back_link(block, nowhere)
  arena.set_back_link(next, block)
  arena.set_tag(block, size)
  arena.set_follows_free(block + size, true)
  @heads[bin] = u32(block)
  @occupied.add(bin)
  @free_bytes += size
  @history = proof_only(@history.with_newest(block))
  proof inserting(was, arena.model, old self, @heads, u32(block))
}

// Takes a free block out of its bin, and returns its size. The flag of the block after it is left
// for the caller to mend.
pub fn Bins.remove(edit self, edit arena: Arena, block: Int) -> Int {
  spec was = old arena.model
  proved require @is_sound(was) and was.blocks.is_free_in(:binned, block)
  claim result == was.blocks.size(block)
    and identical(arena.model.blocks, was.blocks.without(block))
  claim identical(arena.model.flagged, was.flagged)
  claim @is_sound(arena.model) and arena.model.keeps_lists(was, :chain)
  claim arena.holds_same(old arena)
  claim if succeeds { worked_at_most(reads: 3, writes: 2, searches: 0) }
  claim never panics

  proof links_of(was, @heads, @history, block)
  size = arena.header(block).size()
  next = arena.next_link(block)
  back = arena.back_link(block)
  arena.set_back_link(next, back)
  if back == nowhere {
    bin = bin_of(size)
    @heads[bin] = u32(next)
    if next == nowhere { @occupied.remove(bin) }
    prove bin == bin_for(size)
  } else {
    arena.set_next_link(back, next)
  }

  arena.remove_free(block)
  @free_bytes -= size
  proof removing(was, arena.model, old self, @heads, block)
  size
}

// How a search of the bins ended. With `chain_has_room` it stopped early, so the bins may have room
// too.
type Fit = found(Size) | nothing_fits | chain_has_room

spec fn is_right_fit(fit: Fit, blocks: Blocks, size: Int) -> Bool {
  match fit {
    :found(block) => blocks.is_free_in(:binned, block) and blocks.size(block) >= size
    :nothing_fits => not has_fit(blocks, :binned, size)
    :chain_has_room => has_fit(blocks, :chain, size)
  }
}

// This takes constant time, unless the size shares its bin and there's no quick fit. Then that bin
// is searched, since giving up would refuse a request that there's room for.
fn Bins.find_fit(self, arena: Arena, size: BlockSize, chain: Chain) -> Fit {
  spec model = arena.model
  proved require @is_sound(model) and chain.is_sound(model)
  claim is_right_fit(result, model.blocks, size)

  spec too_small = count_too_small(model.blocks, size, model.blocks.end)
  claim if succeeds and has_fit(model.blocks, :chain, size) {
    worked_at_most(reads: 9 + 4 * too_small, writes: 0, searches: 0)
  }

  spec has_own_bin = size <= largest_exact_size
  claim if has_own_bin and has_fit(model.blocks, :binned, size) { result is :found(_) }
  claim if succeeds and has_own_bin { worked_at_most(reads: 1, writes: 0, searches: 0) }
  claim if has_own_bin and has_exact_fit(model.blocks, size) {
    result is :found(block) and is_exact_fit(model.blocks, block, size)
  }

  claim never panics
  claim terminates

  if @quick_fit(arena, size) is some(block) { return :found(block) }
  if size <= largest_exact_size { :nothing_fits } else { @search_shared_bin(arena, size, chain) }
}

// The first block in the size's bin if that's large enough, or else the first in any later bin.
fn Bins.quick_fit(self, arena: Arena, size: BlockSize) -> Size? {
  spec model = arena.model
  spec has_own_bin = size <= largest_exact_size
  proved require @is_sound(model)
  claim if result is some(block) {
    is_right_fit(:found(block), model.blocks, size)
  } else {
    are_later_bins_empty(@heads, size)
  }

  claim if has_own_bin and has_fit(model.blocks, :binned, size) { result is not none }
  claim if has_own_bin and has_exact_fit(model.blocks, size) {
    result is some(block) and is_exact_fit(model.blocks, block, size)
  }

  claim if succeeds { worked_at_most(reads: 1, writes: 0, searches: 0) }
  claim never panics

  bin = bin_of(size)
  prove bin == bin_for(size)
  proof head_of(model, @heads, @history, bin)
  proof if has_own_bin { head_fits_exactly(model, @heads, @history, size) }
  head = Int(@heads[bin])
  if head != nowhere and arena.header(head).size() >= size { return head }
  if @occupied.first_after(bin) is some(later) {
    proof head_of(model, @heads, @history, later)
    proof later_bins_have_larger_blocks(size, model.blocks.size(@heads[later]))
    return Int(@heads[later])
  }

  proof fits_are_listed(model, @heads, @history, size)
  none
}

// Midway through a conversion the chain may have room instead, and either list may be long. So this
// goes along the size's bin and the chain in step, and stops at the first fit in either.
fn Bins.search_shared_bin(self, arena: Arena, size: BlockSize, chain: Chain) -> Fit {
  spec model = arena.model
  spec chain_has_room = has_fit(model.blocks, :chain, size)
  proved require @is_sound(model) and chain.is_sound(model) and are_later_bins_empty(@heads, size)
  claim is_right_fit(result, model.blocks, size)

  spec too_small = count_too_small(model.blocks, size, model.blocks.end)
  claim if succeeds and chain_has_room {
    worked_at_most(reads: 8 + 4 * too_small, writes: 0, searches: 0)
  }

  claim never panics
  claim terminates

  bin = bin_of(size)
  prove bin == bin_for(size)
  proof head_of(model, @heads, @history, bin)
  proof fits_are_listed(model, @heads, @history, size)
  var block: Size = Int(@heads[bin]), entry = chain.rover
  while block != nowhere {
    invariant block == nowhere or model.blocks.is_free_in(:binned, block)
    invariant every fit: Int {
      if model.blocks.is_free_in(:binned, fit) and model.blocks.size(fit) >= size {
        reaches(model.nexts, @history, block, fit)
      }
    }

    spec moves = chain.moves_to(model.blocks, size, entry)

    invariant chain.is_search_at(model.blocks, size, entry)
    invariant if chain_has_room {
      moves <= too_small + 1 and worked_at_most(reads: 4 * moves, writes: 0, searches: 0)
    }

    decreases if block == nowhere { 0 } else { 1 + @history.rank(block) }

    proof links_of(model, @heads, @history, block)
    if arena.header(block).size() >= size { return :found(block) }
    block = arena.next_link(block)
    entry = chain.pass_too_small(arena, size, entry) else return :chain_has_room
  }

  :nothing_fits
}
