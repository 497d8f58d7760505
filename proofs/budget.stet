// Why a conversion keeps to its budget, and never gets stuck.

part of heapshift

proof fn all_can_be_described(heap: Heap, layout: Layout) {
  require every address: Address { not heap.is_misfit(address, layout) }
  claim sides.can_describe_all(layout, heap.arena.model.blocks)
}

proof fn one_more_converted(first: Heap, last: Heap, now: Heap) {
  require last.has_blocks_of(first) and last.target == first.target and now.is_one_block_past(last)
  claim now.converted_since(first) == last.converted_since(first) + 1
  claim now.unconverted_bytes() <= last.unconverted_bytes() - granule

  sides.passing_a_block(first.arena.model.blocks, min(last.frontier, now.frontier))
}

// How many of a block's two edges the frontier has gone beyond, toward the target.
spec fn Heap.passed_near(self, block: Int) -> Int {
  end = @arena.model.blocks.after(block)
  if @target == :binned {
    if @frontier > end { 2 } else if @frontier > block { 1 } else { 0 }
  } else {
    if @frontier < block { 2 } else if @frontier < end { 1 } else { 0 }
  }
}
