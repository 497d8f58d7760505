// The chain layout. Its free blocks are in one singly linked list, in order of address, and
// allocating or freeing has to search that list.
//
// The list is a ring through `nowhere`, whose own link leads to the first free block.

part proofs/chain

import ./arena { Arena, first_block, is_resized, nowhere, worked_at_most }
import ./header { Header, size_for }
import ./proofs/changes { can_merge, has_fit, is_allocation, is_merge, needed }
import ./proofs/model { Blocks, Model, free_shape, no_free_bytes, rest_of_list, shape_of }

// The next search starts after `rover`, so that it doesn't pass the same small blocks every time.
pub type Chain { pub readonly rover: Size = nowhere, pub readonly free_bytes: Int = 0 }

pub fn Chain.new(edit arena: Arena) -> Chain {
  proved require every block: Int { not arena.model.blocks.has(block) }
  claim result.is_sound(arena.model) and identical(arena.model.blocks, old arena.model.blocks)

  arena.set_next_link(nowhere, nowhere)
  proof no_free_bytes(arena.model.blocks, :chain)
  Chain {}
}

pub fn Chain.free_blocks(self, arena: Arena) -> List<Int> {
  proved require @is_sound(arena.model)
  claim arena.model.blocks.are_free_blocks(:chain, result)

  first = arena.next_link(nowhere)
  blocks = arena.list_from(first)
  proof list_has_later_blocks(arena.model, first, blocks)
  blocks
}

// Makes a free block that's at a lower address than any other in the chain.
pub fn Chain.push_first(edit self, edit arena: Arena, block: Size, size: Int) {
  spec was = old arena.model
  proved require @is_sound(was) and not was.blocks.has(block)
  proved require 0 < size <= was.blocks.end and was.blocks.has_room(block, free_shape(:chain, size))
  proved require every other in 0..block { not was.blocks.is_free_in(:chain, other) }
  claim identical(arena.model.blocks, was.blocks.with_block(block, free_shape(:chain, size)))
  claim @is_sound(arena.model) and arena.model.keeps_binned(was) and arena.holds_same(old arena)
  claim if succeeds { worked_at_most(reads: 1, writes: 3, searches: 0) }
  claim never panics

  @link_after(edit arena, nowhere, block, size)
}

// Takes the free block with the lowest address out of the list, and returns its size.
pub fn Chain.pop_first(edit self, edit arena: Arena) -> Int {
  spec was = old arena.model
  spec block = was.nexts.of(nowhere)
  proved require @is_sound(was) and block != nowhere
  claim result == was.blocks.size(block)
    and identical(arena.model.blocks, was.blocks.without(block))
  claim @is_sound(arena.model) and arena.model.keeps_binned(was) and arena.holds_same(old arena)
  claim if succeeds { worked_at_most(reads: 3, writes: 1, searches: 0) }
  claim never panics

  @unlink_after(edit arena, nowhere)
}

// Takes the next free block that's large enough, and leaves what isn't needed in the list.
pub fn Chain.allocate(edit self, edit arena: Arena, length: Size) -> Size? {
  spec was = old arena.model
  proved require @is_sound(was)
  claim (result is not none) == has_fit(was.blocks, :chain, needed(length))
  claim if result is some(block) {
    was.blocks.is_free_in(:chain, block)
      and is_allocation(was.blocks, arena.model.blocks, block, length)
      and arena.holds_same_except(old arena, block)
  } else {
    identical(self, old self) and identical(arena, old arena)
  }

  claim @is_sound(arena.model) and arena.model.keeps_binned(was)

  spec too_small = count_too_small(was.blocks, needed(length), was.blocks.end)
  claim if succeeds {
    worked_at_most(reads: 9 + 2 * too_small, writes: 5, searches: 0)
  }

  claim never panics

  size = size_for(length)
  prove size == needed(length)
  before = try @find_before_fit(arena, size)
  block = arena.next_link(before)
  proof next_is_clear(was, before)
  prove size <= was.blocks.size(block) <= was.blocks.end
  spare = @unlink_after(edit arena, before) - size
  proof if spare > 0 { changes.rest_has_room(was.blocks, block, size) }
  if spare > 0 { @link_after(edit arena, before, block + size, spare) }
  @rover = before

  spec split = arena.model
  proof changes.allocating(was.blocks, split.blocks, block, shape_of(Header.chain_live(length)))
  arena.add_live(block, Header.chain_live(length))
  proof chain_stays_sound(self, split, arena.model)
  block
}

// Frees a live block, and merges it with its free neighbors, which have to be in the chain too.
pub fn Chain.free(edit self, edit arena: Arena, block: Size) {
  spec was = old arena.model
  proved require @is_sound(was) and was.blocks.is_settled() and is_chain_last(was.blocks)
  proved require was.blocks.is_live_in(:chain, block) and can_merge(was.blocks, block)
  claim is_merge(was.blocks, arena.model.blocks, block)
  claim @free_bytes == old @free_bytes + was.blocks.size(block)
  claim @is_sound(arena.model) and arena.model.keeps_binned(was)
  claim arena.holds_same_except(old arena, block)
  claim never panics

  before = free_block_before(arena, block)
  var size = arena.header(block).size()
  arena.remove_live(block)
  proof chain_stays_sound(self, was, arena.model)
  proof neighbors_in_list(was, before, block)
  if arena.next_link(before) == block + size { size += @unlink_after(edit arena, before) }

  spec cleared = arena.model
  prove block + size == changes.merged_end(was.blocks, block)
  proof changes.merging(was.blocks, cleared.blocks, block)
  if before != nowhere and before + arena.header(before).size() == block {
    arena.set_header(before, Header.free(:chain, block + size - before))
    proof growing(cleared, arena.model, before, block + size - before)
    @free_bytes += size
  } else {
    @link_after(edit arena, before, block, size)
  }
}

// Resizes a live block into its own bytes and those of any free block just after it, which has to
// be in the chain too. What's left of them becomes one free block.
pub fn Chain.resize(edit self, edit arena: Arena, block: Size, length: Size) {
  spec was = old arena.model
  proved require @is_sound(was) and was.blocks.is_settled() and is_chain_last(was.blocks)
  proved require changes.can_resize_in(was.blocks, :chain, block, length)
  claim changes.is_resize(was.blocks, arena.model.blocks, block, length)
  claim @is_sound(arena.model) and arena.model.keeps_binned(was)
  claim arena.holds_same_except(old arena, block)
  claim is_resized((old arena).held(block), arena.held(block), length)
  claim if succeeds and is_before_list(was.blocks, block) {
    worked_at_most(reads: 8, writes: 5, searches: 0)
  }

  claim never panics

  before = free_block_before(arena, block)
  proof next_in_list(was, before, block)
  var end = block + arena.header(block).size()
  if arena.next_link(before) == end { end += @unlink_after(edit arena, before) }

  spec cleared = arena.model
  prove end == changes.merged_end(was.blocks, block)
  prove goes_after(cleared, before, end - 1)
  proof changes.resizing(was.blocks, cleared.blocks, block, length)
  arena.set_length(block, length)
  proof chain_stays_sound(self, cleared, arena.model)
  rest = block + size_for(length)
  prove rest == block + needed(length)
  if rest < end { @link_after(edit arena, before, rest, end - rest) }
}

// Returns the list entry whose link leads to a block of at least this size.
fn Chain.find_before_fit(self, arena: Arena, size: Int) -> Size? {
  spec model = arena.model
  proved require @is_sound(model)
  claim if result is some(before) {
    block = model.nexts.of(before)
    is_entry(model.blocks, before) and block != nowhere and model.blocks.size(block) >= size
  } else {
    not has_fit(model.blocks, :chain, size)
  }

  spec too_small = count_too_small(model.blocks, size, model.blocks.end)
  claim if succeeds {
    worked_at_most(reads: 4 + 2 * too_small, writes: 0, searches: 0)
  }

  claim never panics
  claim terminates

  var before = @rover
  loop {
    spec moves = @moves_to(model.blocks, size, before)

    invariant @is_search_at(model.blocks, size, before) and moves <= too_small + 1
    invariant worked_at_most(reads: 2 * moves, writes: 0, searches: 0)
    decreases too_small + 1 - moves

    before = @pass_too_small(arena, size, before) else return before
    if before == @rover { return none }
  }
}

// One move of a search that began at the rover. It returns the entry after `before`, or none if
// that's a block of at least this size.
pub fn Chain.pass_too_small(self, arena: Arena, size: Int, before: Size) -> Size? {
  spec blocks = arena.model.blocks
  proved require @is_sound(arena.model) and @is_search_at(blocks, size, before)
  claim if result is some(next) {
    @is_search_at(blocks, size, next)
      and if next == @rover {
        not has_fit(blocks, :chain, size)
      } else {
        @moves_to(blocks, size, before) < @moves_to(blocks, size, next)
          and @moves_to(blocks, size, next) <= count_too_small(blocks, size, blocks.end) + 1
      }
  } else {
    block = arena.model.nexts.of(before)
    blocks.is_free_in(:chain, block) and blocks.size(block) >= size
  }

  claim if succeeds { worked_at_most(reads: 2, writes: 0, searches: 0) }
  claim never panics

  next = arena.next_link(before)
  proof counts_rise(blocks, size, before, next - 1)
  proof counts_rise(blocks, size, before, blocks.end)
  proof counts_rise(blocks, size, next, blocks.end)
  proof counts_rise(blocks, size, next, @rover)
  if next != nowhere and arena.header(next).size() >= size { none } else { next }
}

// Returns the last list entry below a live block. Following the list is slow if many blocks are
// free, and walking back through the heap is slow if few are, so this does both in step.
fn free_block_before(arena: Arena, block: Size) -> Size {
  spec model = arena.model
  proved require is_chained(model) and model.blocks.is_settled() and is_chain_last(model.blocks)
  proved require model.blocks.is_live(block)
  claim goes_after(model, result, block)
  claim if succeeds and is_before_list(model.blocks, block) {
    worked_at_most(reads: 1, writes: 0, searches: 0)
  }

  claim never panics
  claim terminates

  var entry: Size = nowhere, behind = block
  loop {
    invariant is_entry(model.blocks, entry) and entry < block
    invariant model.blocks.has(behind) and behind <= block
    invariant every passed in behind..block { not model.blocks.is_free(passed) }
    invariant if is_before_list(model.blocks, block) {
      worked_at_most(reads: 0, writes: 0, searches: 0)
    }

    decreases behind

    next = arena.next_link(entry)
    if next == nowhere or next > block { return entry }
    entry = next

    // The list has an entry below the block, so this walk can't leave the chain.
    behind = arena.block_before(behind)
    if arena.header(behind).is_free() {
      proof nearest_free_block(model, entry, behind, block)
      return behind
    }
  }
}

fn Chain.link_after(edit self, edit arena: Arena, before: Size, block: Size, size: Int) {
  spec was = old arena.model
  proved require @is_sound(was) and goes_after(was, before, block) and not was.blocks.has(block)
  proved require 0 < size <= was.blocks.end and was.blocks.has_room(block, free_shape(:chain, size))
  claim identical(arena.model.blocks, was.blocks.with_block(block, free_shape(:chain, size)))
  claim @is_sound(arena.model) and arena.model.keeps_binned(was) and arena.holds_same(old arena)
  claim if succeeds { worked_at_most(reads: 1, writes: 3, searches: 0) }
  claim never panics

  arena.set_header(block, Header.free(:chain, size))
  arena.set_next_link(block, arena.next_link(before))
  arena.set_next_link(before, block)
  proof linking(was, arena.model, before, block, size)
  @free_bytes += size
}

// Takes the block after `before` out of the list, and returns its size.
fn Chain.unlink_after(edit self, edit arena: Arena, before: Size) -> Int {
  spec was = old arena.model
  spec taken = was.nexts.of(before)
  proved require @is_sound(was) and is_entry(was.blocks, before) and taken != nowhere
  claim result == was.blocks.size(taken)
    and identical(arena.model.blocks, was.blocks.without(taken))
  claim arena.model.nexts.of(before) == was.nexts.of(taken)
  claim @is_sound(arena.model) and arena.model.keeps_binned(was) and arena.holds_same(old arena)
  claim if succeeds { worked_at_most(reads: 3, writes: 1, searches: 0) }
  claim never panics

  block = arena.next_link(before)
  size = arena.header(block).size()
  arena.set_next_link(before, arena.next_link(block))
  arena.remove_free(block)
  proof unlinking(was, arena.model, before)
  if @rover == block { @rover = before }
  @free_bytes -= size
  size
}
