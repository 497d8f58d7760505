// Frees a live block, or a list of them.

part of heapshift

// None of these addresses is live, and every other holds what it did before.
pub spec fn Heap.has_freed(self, before: Heap, addresses: [Address]) -> Bool {
  every address: Address {
    @held(address) == if addresses.has(address) { none } else { before.held(address) }
  }
}

// The sum of both layouts' `free_bytes`.
pub spec fn Heap.all_free_bytes(self) -> Int { @arena.model.blocks.all_free_bytes() }

pub fn Heap.free(edit self, address: Address) fails NotLive {
  claim fails == ((old self).held(address) is none)
  claim if fails refusal { refusal.address == address and identical(self, old self) }
  claim @held(address) is none and @holds_same_except(old self, address)
  claim if succeeds {
    @all_free_bytes() == (old self).all_free_bytes() + (old @arena.model.blocks).size(address)
  }

  // No budget pays for what it converts, so that's at most two blocks, and never undoes any work.
  claim 0 <= @converted_since(old self) <= 2 and Heap.convert_block.calls.size <= 2
  claim @unconverted_bytes() <= (old self).unconverted_bytes() and @target == old @target
  claim never allocates
  claim never panics
  claim terminates

  if not @is_live(address) { fail NotLive { address } }
  @move_frontier_clear_of(address)

  spec was = @arena.model
  proof model.same_free_bytes(old @arena.model.blocks, was.blocks)
  prove was.blocks.size(address) == (old @arena.model.blocks).size(address)
  proof sides.neighbors_share_layout(was.blocks, @frontier, address)
  match @arena.header(address).layout() {
    :chain => {
      proof sides.chain_is_last(was.blocks, @frontier)
      @chain.free(edit @arena, address)
      proof bins_stay_sound(@bins, was, @arena.model)
      proof flags_stay_right(was, @arena.model)
    }
    :binned => {
      @bins.free(edit @arena, address)
      proof chain_stays_sound(@chain, was, @arena.model)
    }
  }

  proof calls.after_merge(was.blocks, @arena.model.blocks, @frontier, address)
}

// The heap that's left by calling `free` on each of these addresses in turn.
pub spec fn Heap.after_single_frees(self, addresses: [Address]) -> Heap {
  last = addresses.last() else return self
  after_free(@after_single_frees(addresses[..addresses.size - 1]), last)
}

// This only serves the spec function above, so it never runs. It can ignore a refusal, which leaves
// the heap as it was. If it's made a spec function too, the prover can't finish `free_many`.
fn after_free(take heap: Heap, address: Address) -> Heap {
  heap.free(address) catch _ {}
  heap
}

// Frees all of these blocks, in order, or none of them. Returns how many bytes became free,
// counting headers and padding. It fails with `NotLive` for the first address that isn't live, or
// if they all are, with `ListedTwice` for the first that comes a second time.
pub fn Heap.free_many(edit self, addresses: [Address]) -> ignorable Size
    fails NotLive | ListedTwice {
  spec was = old @arena.model.blocks
  spec not_live = addresses.find_where(address => (old self).held(address) is none)
  claim succeeds == (not_live is none and arena.are_distinct(addresses, addresses.size))
  claim if fails { identical(self, old self) }
  claim (fails NotLive(_)) == (not_live is not none)
  claim (fails ListedTwice(_))
    == (not_live is none and not arena.are_distinct(addresses, addresses.size))
  claim if fails NotLive(refusal) { not_live is some(at) and refusal.address == addresses[at] }
  claim if fails ListedTwice(refusal) {
    any at in 0..addresses.size {
      arena.is_first_repeat(addresses, at) and refusal.address == addresses[at]
    }
  }

  claim if succeeds {
    @has_freed(old self, addresses)
      and result == addresses.sum(address => was.size(address))
      and @all_free_bytes() == (old self).all_free_bytes() + result
      and identical(self, (old self).after_single_frees(addresses))
  }

  claim @unconverted_bytes() <= (old self).unconverted_bytes() and @target == old @target
  claim never allocates
  claim never panics
  claim terminates

  for address in addresses {
    if not @is_live(address) { fail NotLive { address } }
  }

  if @arena.find_repeat(addresses) is some(at) { fail ListedTwice { address: addresses[at] } }

  var freed = 0
  for at, address in addresses {
    invariant @has_freed(old self, addresses[..at])
    invariant freed == addresses[..at].sum(block => was.size(block)) and 0 <= freed <= was.end
    invariant @all_free_bytes() == (old self).all_free_bytes() + freed
    invariant identical(self, (old self).after_single_frees(addresses[..at]))
    invariant @arena.model.blocks.end == was.end

    prove not addresses[..at].has(address)
    prove @held(address) == (old self).held(address) and @held(address) is not none
    proof arena.size_follows_length(old @arena, address)
    proof arena.size_follows_length(@arena, address)
    size = @arena.header(address).size()
    @free(address)
    proof model.free_bytes_fit(@arena.model.blocks)
    freed += size
  }

  freed
}
