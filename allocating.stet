// Makes a live block, in whichever layout has room for it.

part of heapshift

// A block of this length would fit at this address, without overlapping a live block.
pub spec fn Heap.has_room_at(self, address: Address, length: Size) -> Bool {
  calls.is_gap(@arena.model.blocks, address, needed(length))
}

// There's no gap for a block of this length, on a side that could describe it.
pub spec fn Heap.has_no_room(self, length: Size) -> Bool {
  every address: Address {
    if @has_room_at(address, length) { address < @frontier and length > Layout.binned.max_length }
  }
}

// The bins promise more to an allocation of such a length.
pub spec fn is_short(length: Int) -> Bool { length <= 65_536 }

// There's a gap for a block of this length, on the binned side of the frontier.
pub spec fn Heap.bins_have_room(self, length: Size) -> Bool {
  any address in 0..@frontier { @has_room_at(address, length) }
}

// The block at this address is binned and free, and has just the size that this length needs.
pub spec fn Heap.is_exact_fit(self, address: Address, length: Size) -> Bool {
  changes.is_exact_fit(@arena.model.blocks, address, needed(length))
}

pub spec fn Heap.has_exact_fit(self, length: Size) -> Bool {
  any address: Address { @is_exact_fit(address, length) }
}

// Returns the address of a new block of `length` bytes, which hold whatever was there before.
pub fn Heap.allocate(edit self, length: Size) -> Address fails AllocateError {
  claim if succeeds {
    (old self).has_room_at(result, length)
      and @held(result) is some(contents)
      and contents.size == length
      and @holds_same_except(old self, result)
  }

  claim if succeeds { (old self).held(result) is none } else { identical(self, old self) }
  claim (fails :too_long(_)) == (length > old @target.max_length)
  claim if fails :too_long(layout) { layout == @target }
  claim if fails :no_room { (old self).has_no_room(length) }

  // While the chain has room, nothing in the bins can slow it down. Its work depends only on how
  // many of the chain's own free blocks are too small.
  spec too_small = count_too_small(old @arena.model.blocks, needed(length), old @arena.end())
  claim if succeeds
      and any address in @frontier..@arena.end() { (old self).has_room_at(address, length) } {
    arena.worked_at_most(reads: 18 + 6 * too_small, writes: 9, searches: 0)
  }

  // While the bins have room for a short block, its work has a fixed limit.
  spec is_quick = is_short(length) and (old self).bins_have_room(length)
  claim if is_quick { succeeds }
  claim if succeeds and is_quick { arena.worked_at_most(reads: 5, writes: 9, searches: 0) }

  // A short block goes in a binned hole of just its size, if there is one.
  claim if is_short(length) and (old self).has_exact_fit(length) {
    succeeds and (old self).is_exact_fit(result, length)
  }

  claim @frontier == old @frontier and @target == old @target
  claim never allocates
  claim never panics
  claim terminates

  // Even on the chain's side, a block has to suit the target, or a step would get stuck at it.
  if length > @target.max_length { fail :too_long(@target) }

  spec was = @arena.model
  proof calls.gaps_are_fits(was.blocks, @frontier, needed(length))
  if @bins.allocate(edit @arena, length, @chain) is some(block) {
    proof chain_stays_sound(@chain, was, @arena.model)
    proof calls.after_allocation(was.blocks, @arena.model.blocks, @frontier, block, length)
    return block
  }

  if @chain.allocate(edit @arena, length) is some(block) {
    proof bins_stay_sound(@bins, was, @arena.model)
    proof flags_stay_right(was, @arena.model)
    proof calls.after_allocation(was.blocks, @arena.model.blocks, @frontier, block, length)
    return block
  }

  fail :no_room
}
