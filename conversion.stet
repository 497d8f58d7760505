// Moves the frontier. Every block below it is binned, and every block from it on is in the chain.
//
// That makes both directions cheap. The chain's list is in order of address, so a free block always
// leaves or joins it at the front, and a bin can give up any of its blocks in constant time.

part of heapshift

// Starts a conversion, or reverses one that's under way. This only sets the direction, so it takes
// constant time, and `step` does the work. It fails with the first of `misfits`, if there are any.
pub fn Heap.convert_to(edit self, layout: Layout) fails Misfit {
  claim fails == not (old self).misfits(layout).is_empty()
  claim identical(self, if fails { old self } else { Heap { ..old self, target: layout } })

  if @misfits(layout).first() is some(misfit) { fail misfit }
  @target = layout
}

// Converts up to `budget` blocks, and returns how many it converted. Each takes constant time,
// whatever its size and however large the heap is.
pub fn Heap.step(edit self, budget: Size) -> ignorable Size {
  claim result <= budget
  claim result == budget or not @is_converting()
  claim Heap.convert_block.calls.size == result
  claim terminates
  claim never allocates

  for done in 0..budget {
    if not @is_converting() { return done }
    @convert_block()
  }

  budget
}

pub fn Heap.is_converting(self) -> Bool { @unconverted_bytes() > 0 }

// The total size of the blocks that aren't in the target layout yet. Only `convert_to` raises it.
pub fn Heap.unconverted_bytes(self) -> Int {
  match @target {
    :binned => @arena.end() - @frontier
    :chain => @frontier - first_block
  }
}

// Moves the frontier out from between a live block and its free neighbors, so that one layout can
// merge them all. It goes at most two blocks, and toward the target, so no progress is ever lost.
fn Heap.move_frontier_clear_of(edit self, block: Size) {
  while @is_converting() and @frontier_splits_merge(block) { @convert_block() }
}

fn Heap.frontier_splits_merge(self, block: Size) -> Bool {
  if block == @frontier { return @arena.follows_free(block) }
  block + @arena.header(block).size() == @frontier and @arena.header(@frontier).is_free()
}

fn Heap.convert_block(edit self) {
  match @target {
    :binned => @advance()
    :chain => @retreat()
  }
}

// Converts the first block of the chain.
fn Heap.advance(edit self) {
  block = @frontier
  before = @arena.header(block)
  if before.is_free() {
    @bins.insert(edit @arena, block, @chain.pop_first(edit @arena))
  } else {
    @arena.set_header(block, Header.binned_live(before.length(), @arena.follows_free(block)))
  }

  @frontier = block + before.size()
}

// Converts the last binned block.
fn Heap.retreat(edit self) {
  block = @arena.block_before(@frontier)
  before = @arena.header(block)
  if before.is_free() {
    @chain.push_first(edit @arena, block, @bins.remove(edit @arena, block))
  } else {
    @arena.set_header(block, Header.chain_live(before.length()))
  }

  @frontier = block
}
