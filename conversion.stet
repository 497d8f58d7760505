// Moves the frontier. Every block below it is binned, and every block from it on is in the chain.
//
// That makes both directions cheap. The chain's list is in order of address, so a free block always
// leaves or joins it at the front, and a bin can give up any of its blocks in constant time.

part of heapshift

// Converts up to `budget` blocks, and returns how many it converted. Each takes constant time,
// whatever its size and however large the heap is.
pub fn Heap.step(edit self, budget: Size) -> ignorable Size {
  claim result <= budget
  claim result == budget or not @is_converting()
  claim @converted_since(old self) == result and Heap.convert_block.calls.size == result
  claim @unconverted_bytes() <= (old self).unconverted_bytes() - granule * result
  claim @holds_same(old self) and @has_blocks_of(old self) and @target == old @target
  claim if succeeds { did_work_of(result) }
  claim terminates
  claim never allocates
  claim never panics

  for done in 0..budget {
    // Each pass converts one more block, and does one block's work.
    invariant @converted_since(old self) == done and did_work_of(done)

    if not @is_converting() { return done }
    spec last = self
    @convert_block()
    proof one_more_converted(old self, last, self)
  }

  budget
}

// For each block, it has read at most 6 words of the heap, written at most 7, and searched the
// index of live blocks at most once. So it can't have walked a list, or gone through a block.
spec fn did_work_of(blocks: Int) -> Bool {
  arena.worked_at_most(reads: 6 * blocks, writes: 7 * blocks, searches: blocks)
}

// How many of an earlier heap's blocks the frontier has passed, on its way to the target. Those are
// the ones whose layout has changed.
pub spec fn Heap.converted_since(self, before: Heap) -> Int {
  blocks = before.arena.model.blocks
  passed = sides.count_below(blocks, @frontier) - sides.count_below(blocks, before.frontier)
  if before.target == :binned { passed } else { -passed }
}

// No block has moved or been resized, whether it's live or free.
pub spec fn Heap.has_blocks_of(self, before: Heap) -> Bool {
  sides.same_places(before.arena.model.blocks, @arena.model.blocks)
}

// The frontier has passed exactly one block, toward the target.
spec fn Heap.is_one_block_past(self, before: Heap) -> Bool {
  blocks = before.arena.model.blocks
  (low, high) = if @target == :binned {
    (before.frontier, @frontier)
  } else {
    (@frontier, before.frontier)
  }

  @target == before.target
    and @has_blocks_of(before)
    and blocks.has(low)
    and blocks.after(low) == high
}

pub fn Heap.is_converting(self) -> Bool {
  spec blocks = @arena.model.blocks
  claim result == any block: Int { blocks.has(block) and blocks.shape(block).layout != @target }

  @unconverted_bytes() > 0
}

// The total size of the blocks that aren't in the target layout yet. Only `convert_to` raises it.
pub fn Heap.unconverted_bytes(self) -> Int {
  match @target {
    :binned => @arena.end() - @frontier
    :chain => @frontier - first_block
  }
}

// Moves the frontier out from between a live block and its free neighbors, so that one layout can
// merge them all. It goes at most two blocks, and toward the target, so no progress is ever lost.
fn Heap.move_frontier_clear_of(edit self, block: Size) {
  spec was = old @arena.model.blocks
  proved require was.is_live(block)
  claim not sides.splits_merge(@arena.model.blocks, @frontier, block)
  claim @converted_since(old self) == Heap.convert_block.calls.size
  claim Heap.convert_block.calls.size <= 2
  claim if not sides.splits_merge(was, old @frontier, block) { @frontier == old @frontier }
  claim @unconverted_bytes() <= (old self).unconverted_bytes()
  claim @holds_same(old self) and @has_blocks_of(old self) and @target == old @target
  claim never panics
  claim terminates

  while @is_converting() and @frontier_splits_merge(block) {
    spec done = Heap.convert_block.calls.size

    // Each pass takes the frontier beyond another of the block's two edges.
    invariant done <= @passed_near(block)
    decreases @unconverted_bytes()

    spec last = self
    @convert_block()
    proof one_more_converted(old self, last, self)
  }
}

fn Heap.frontier_splits_merge(self, block: Size) -> Bool {
  proved require @arena.model.blocks.is_live(block)
  claim result == sides.splits_merge(@arena.model.blocks, @frontier, block)

  if block == @frontier {
    @arena.has_free_block_before(block)
  } else {
    @frontier_splits_resize(block)
  }
}

// Whether the frontier is between a live block and a free one just after it.
fn Heap.frontier_splits_resize(self, block: Size) -> Bool {
  proved require @arena.model.blocks.is_live(block)
  claim result == sides.splits_resize(@arena.model.blocks, @frontier, block)
  claim if succeeds { arena.worked_at_most(reads: 2, writes: 0, searches: 0) }

  block + @arena.header(block).size() == @frontier and @arena.header(@frontier).is_free()
}

fn Heap.convert_block(edit self) {
  proved require @is_converting()
  claim @is_one_block_past(old self) and @holds_same(old self)
  claim if succeeds { did_work_of(1) }
  claim never panics

  match @target {
    :binned => @advance()
    :chain => @retreat()
  }
}

// Converts the first block of the chain.
fn Heap.advance(edit self) {
  spec was = old @arena.model
  proved require @target == :binned and @is_converting()
  claim @is_one_block_past(old self) and @holds_same(old self)
  claim if succeeds { did_work_of(1) }
  claim never panics

  block = @frontier
  old_header = @arena.header(block)
  proof sides.replacing(was.blocks, block, :binned)
  prove was.blocks.is_boundary(was.blocks.after(block))
  if old_header.is_free() {
    proof first_in_list(was, block)
    size = @chain.pop_first(edit @arena)
    spec popped = @arena.model
    proof bins_stay_sound(@bins, was, popped)
    @bins.insert(edit @arena, block, size)
    proof chain_stays_sound(@chain, popped, @arena.model)
    proof sides.flags_after_conversion(was, @arena.model, block, :binned)
  } else {
    follows_free = @arena.has_free_block_before(block)
    @arena.set_header(block, Header.binned_live(old_header.length(), follows_free))
    proof bins_stay_sound(@bins, was, @arena.model)
    proof chain_stays_sound(@chain, was, @arena.model)
    proof sides.flags_after_conversion(was, @arena.model, block, :binned)
  }

  proof sides.converting(was.blocks, @arena.model.blocks, block, :binned)
  @frontier = block + old_header.size()
}

// Converts the last binned block.
fn Heap.retreat(edit self) {
  spec was = old @arena.model
  proved require @target == :chain and @is_converting()
  claim @is_one_block_past(old self) and @holds_same(old self)
  claim if succeeds { did_work_of(1) }
  claim never panics

  block = @arena.block_before(@frontier)
  old_header = @arena.header(block)
  proof sides.replacing(was.blocks, block, :chain)
  if old_header.is_free() {
    size = @bins.remove(edit @arena, block)
    spec removed = @arena.model
    proof chain_stays_sound(@chain, was, removed)
    @chain.push_first(edit @arena, block, size)
    proof bins_stay_sound(@bins, removed, @arena.model)
    proof sides.flags_after_conversion(was, @arena.model, block, :chain)
  } else {
    @arena.set_header(block, Header.chain_live(old_header.length()))
    proof bins_stay_sound(@bins, was, @arena.model)
    proof chain_stays_sound(@chain, was, @arena.model)
    proof sides.flags_after_conversion(was, @arena.model, block, :chain)
  }

  proof sides.converting(was.blocks, @arena.model.blocks, block, :chain)
  @frontier = block
}
