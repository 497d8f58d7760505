// Chooses the layout to convert to, and finds the blocks that would stop that.

part of heapshift

// The live block at this address is longer than this layout's header can describe.
pub spec fn Heap.is_misfit(self, address: Address, layout: Layout) -> Bool {
  @held(address) is some(contents) and contents.size > layout.max_length
}

// This names such a block, and gives its real length.
pub spec fn Heap.has_misfit(self, misfit: Misfit, layout: Layout) -> Bool {
  misfit.layout == layout
    and @is_misfit(misfit.address, layout)
    and @held(misfit.address) is some(contents)
    and contents.size == misfit.length
}

// The blocks that would stop a conversion to this layout, in order of address. It takes constant
// time, so it's safe to ask a busy heap.
pub fn Heap.misfits(self, layout: Layout) -> List<Misfit> {
  claim every misfit in result { @has_misfit(misfit, layout) }
  claim every address: Address {
    if @is_misfit(address, layout) {
      any misfit in result { misfit.address == address }
    }
  }

  claim every j in 0..result.size {
    every i in 0..j { result[i].address < result[j].address }
  }

  claim never panics
  claim if succeeds { arena.worked_at_most(reads: 4, writes: 0, searches: 4) }

  // Cut the heap into zones as long as the shortest misfit. A misfit then runs to the end of the
  // zone that it starts in, so only the last live block to start in each zone can be one.
  zone = layout.max_length + 1
  var found = List<Misfit>()
  for index in 0..@arena.end() / zone {
    invariant found.size <= index
    invariant arena.worked_at_most(reads: index, writes: 0, searches: index)
    invariant every misfit in found {
      @has_misfit(misfit, layout) and misfit.address < index * zone
    }

    invariant every other in 0..index * zone {
      if @is_misfit(other, layout) {
        any misfit in found { misfit.address == other }
      }
    }

    invariant every j in 0..found.size {
      every i in 0..j { found[i].address < found[j].address }
    }

    prove index * zone + zone <= @arena.end() and (index * zone) % granule == 0 by { cases layout }
    address = @arena.live_block_before((index + 1) * zone) else continue
    length = @arena.header(address).length()
    if address >= index * zone and length > layout.max_length {
      found.push(Misfit { address, length, layout })
    }
  }

  found
}

// Starts a conversion, or reverses one that's under way. This only sets the direction, so it takes
// constant time, and `step` does the work. It fails with the first of `misfits`, if there are any.
pub fn Heap.convert_to(edit self, layout: Layout) fails Misfit {
  claim fails == not (old self).misfits(layout).is_empty()
  claim fails == any address: Address { (old self).is_misfit(address, layout) }
  claim if fails misfit {
    (old self).has_misfit(misfit, layout)
      and every address in 0..misfit.address { not (old self).is_misfit(address, layout) }
  }

  claim identical(self, if fails { old self } else { Heap { ..old self, target: layout } })
  claim never panics

  if @misfits(layout).first() is some(misfit) { fail misfit }
  proof all_can_be_described(self, layout)
  @target = layout
}
