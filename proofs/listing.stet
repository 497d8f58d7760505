// From lists of free blocks to the bytes in them.

part of heapshift

proof fn are_blocks(heap: Heap, layout: Layout, addresses: [Int]) {
  require heap.arena.model.blocks.are_free_blocks(layout, addresses)
  claim every address in addresses { heap.arena.model.blocks.has(address) }
}

// The one block that has this byte, or else `nowhere`.
spec fn Heap.owner_of(self, byte: Int) -> Int {
  blocks = @arena.model.blocks
  if first_block <= byte < blocks.end { blocks.before(byte + 1) } else { arena.nowhere }
}

proof fn one_owner(heap: Heap, byte: Int) {
  spec blocks = heap.arena.model.blocks
  spec owner = heap.owner_of(byte)
  claim every block: Int {
    if blocks.has(block) { (block <= byte < blocks.after(block)) == (block == owner) }
  }

  claim heap.is_free_byte(byte) == blocks.is_free(owner)
  claim if blocks.has(owner) { blocks.shape(owner).layout == heap.layout_at(byte) }

  if first_block <= byte < blocks.end { blocks_cover_heap(blocks, byte + 1) }
}

spec fn Heap.describes(self, addresses: [Int], blocks: [Block]) -> Bool {
  blocks.size == addresses.size and every index, address in addresses {
    @arena.model.blocks.has(address)
      and blocks[index].address == address
      and blocks[index].size == @arena.model.blocks.size(address)
  }
}

proof fn byte_is_listed_with_owner(heap: Heap, addresses: [Int], blocks: [Block], byte: Int) {
  require heap.describes(addresses, blocks)
  claim times_listed(blocks, byte) == addresses.count_of(heap.owner_of(byte))

  one_owner(heap, byte)
}

proof fn bytes_of_free_blocks(heap: Heap, layout: Layout, addresses: [Int], blocks: [Block]) {
  require heap.arena.model.blocks.are_free_blocks(layout, addresses)
  require heap.describes(addresses, blocks)
  claim every byte: Int {
    is_listed = heap.is_free_byte(byte) and heap.layout_at(byte) == layout
    times_listed(blocks, byte) == if is_listed { 1 } else { 0 }
  } by {
    one_owner(heap, byte)
    byte_is_listed_with_owner(heap, addresses, blocks, byte)
  }
}
