// Changes the length of a live block.

part of heapshift

// This block is live, and at this length it would neither overlap another live block nor leave the
// heap. Both its own layout and the target could describe it.
pub spec fn Heap.can_resize(self, address: Address, length: Size) -> Bool {
  @held(address) is not none
    and calls.can_reach(@arena.model.blocks, address, needed(length))
    and length <= @layout_at(address).max_length
    and length <= @target.max_length
}

// The block at `to` has this length, and the size of a new block of that length. Up to the shorter
// of their lengths, it has the bytes of an earlier heap's block at `from`.
pub spec fn Heap.has_resized(self, before: Heap, from: Address, to: Address, length: Size) -> Bool {
  arena.is_resized(before.held(from), @held(to), length)
    and @arena.model.blocks.size(to) == needed(length)
}

// A resize only converts a block if it changes a size, and the frontier lies between the resized
// block and a free one just after it. Then it converts one of those two, toward the target.
pub spec fn Heap.frontier_after_resize(self, address: Address, length: Size) -> Int {
  blocks = @arena.model.blocks
  if needed(length) == blocks.size(address) or not sides.splits_resize(blocks, @frontier, address) {
    return @frontier
  }

  if @target == :binned { blocks.after(@frontier) } else { address }
}

// The greatest length that `resize` would accept for this block now. It takes constant time.
pub fn Heap.longest_length(self, address: Address) -> Size fails NotLive {
  claim fails == (@held(address) is none)
  claim if fails refusal { refusal.address == address }
  claim if succeeds {
    every length: Size { @can_resize(address, length) == (length <= result) }
  }

  claim if succeeds { @held(address) is some(contents) and contents.size <= result }
  claim if succeeds { arena.worked_at_most(reads: 2, writes: 0, searches: 0) }
  claim never allocates
  claim never panics
  claim terminates

  if not @is_live(address) { fail NotLive { address } }

  proof calls.reach_of(@arena.model.blocks, address)
  block = @arena.header(address)
  next = @arena.header(address + block.size())
  room = block.size() + if next.is_free() { next.size() } else { 0 }
  min(room - header_size, min(block.layout().max_length, @target.max_length))
}

// Gives a live block this length, without moving it. It keeps its bytes up to the shorter of the
// two lengths, and any that it gains hold whatever was there before.
pub fn Heap.resize(edit self, address: Address, length: Size) fails NotLive | ResizeError {
  spec is_live = (old self).held(address) is not none
  claim succeeds == (old self).can_resize(address, length)
  claim succeeds == (is_live and length <= (old self).longest_length(address))
  claim (fails NotLive(_)) == not is_live
  claim (fails ResizeError(:too_long(_))) == (is_live and length > old @target.max_length)
  claim if fails NotLive(refusal) { refusal.address == address }
  claim if fails ResizeError(:too_long(layout)) { layout == @target }
  claim if fails { identical(self, old self) }
  claim if succeeds {
    @has_resized(old self, address, address, length)
      and @frontier == (old self).frontier_after_resize(address, length)
  }

  claim @holds_same_except(old self, address)
  claim @unconverted_bytes() <= (old self).unconverted_bytes() and @target == old @target

  // In the bins it takes constant time, even if it first converts the block to the chain.
  claim if succeeds and address < old @frontier {
    arena.worked_at_most(reads: 20, writes: 16, searches: 1)
  }

  claim never allocates
  claim never panics
  claim terminates

  longest = @longest_length(address)
  if length > @target.max_length { fail ResizeError.too_long(@target) }
  if length > longest { fail ResizeError.cant_grow }
  @resize_in_place(address, length)
}

// Resizes a live block if it can, and otherwise moves its bytes to a new block of this length and
// frees it. Returns the address that the bytes now have.
pub fn Heap.reallocate(edit self, address: Address, length: Size) -> Address
    fails NotLive | AllocateError {
  spec is_live = (old self).held(address) is not none
  claim (fails NotLive(_)) == not is_live
  claim (fails AllocateError(:too_long(_))) == (is_live and length > old @target.max_length)
  claim if fails NotLive(refusal) { refusal.address == address }
  claim if fails AllocateError(:too_long(layout)) { layout == @target }
  claim if fails AllocateError(:no_room) { (old self).has_no_room(length) }
  claim if fails { identical(self, old self) }

  // The block stays where it is just if a resize would succeed.
  claim (old self).can_resize(address, length) == (succeeds and result == address)
  claim if succeeds { @has_resized(old self, address, result, length) }
  claim if succeeds {
    if result == address {
      @frontier == (old self).frontier_after_resize(address, length)
    } else {
      (old self).has_room_at(result, length)
        and (old self).held(result) is none
        and @held(address) is none
        and Heap.convert_block.calls.size <= 2
    }
  }

  // If a short block has to move, it goes in a binned hole of just its size, if there is one.
  claim if is_live and is_short(length) and (old self).has_exact_fit(length) {
    succeeds and (result == address or (old self).is_exact_fit(result, length))
  }

  claim if succeeds {
    every other: Address {
      other == address or other == result or @held(other) == (old self).held(other)
    }
  }

  claim @unconverted_bytes() <= (old self).unconverted_bytes() and @target == old @target
  claim never allocates
  claim never panics
  claim terminates

  if length <= @longest_length(address) {
    @resize_in_place(address, length)
    return address
  }

  moved = @allocate(length)
  @arena.copy_contents(address, moved)
  @free(address)
  proof arena.size_follows_length(@arena, moved)
  moved
}

fn Heap.resize_in_place(edit self, address: Size, length: Size) {
  proved require @can_resize(address, length)
  claim @has_resized(old self, address, address, length) and @holds_same_except(old self, address)
  claim @frontier == (old self).frontier_after_resize(address, length)
  claim @target == old @target and @arena.model.blocks.end == old @arena.model.blocks.end
  claim if succeeds and address < old @frontier {
    arena.worked_at_most(reads: 18, writes: 16, searches: 1)
  }

  claim never panics

  spec first = @arena.model
  proof calls.reach_of(first.blocks, address)
  prove size_for(length) == needed(length)
  if size_for(length) == @arena.header(address).size() {
    proof calls.keeping_size(first, @frontier, address, length)
    @arena.set_length(address, length)
    proof bins_stay_sound(@bins, first, @arena.model)
    proof chain_stays_sound(@chain, first, @arena.model)
    proof flags_stay_right(first, @arena.model)
    return
  }

  // In either direction, this leaves the block and the free one after it in the same layout.
  if @frontier_splits_resize(address) { @convert_block() }

  // Nothing after this moves the frontier.
  prove @frontier == (old self).frontier_after_resize(address, length)

  spec was = @arena.model
  prove changes.can_resize_in(was.blocks, was.blocks.shape(address).layout, address, length)
  match @arena.header(address).layout() {
    :chain => {
      proof sides.chain_is_last(was.blocks, @frontier)
      @chain.resize(edit @arena, address, length)
      proof bins_stay_sound(@bins, was, @arena.model)
      proof flags_stay_right(was, @arena.model)
    }
    :binned => {
      @bins.resize(edit @arena, address, length)
      proof chain_stays_sound(@chain, was, @arena.model)
    }
  }

  proof calls.after_resize(was.blocks, @arena.model.blocks, @frontier, address, length)
}
