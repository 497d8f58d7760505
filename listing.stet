// Says what's in a heap: how much is free, and for diagnosis, which blocks it has.

part of heapshift

// This byte isn't reserved, and isn't a live block's. Bytes are counted as addresses are, so a
// block has those from its address up to the next block's.
pub spec fn Heap.is_free_byte(self, byte: Int) -> Bool {
  calls.is_gap(@arena.model.blocks, byte, 1)
}

pub spec fn Heap.layout_at(self, byte: Int) -> Layout {
  if byte < @frontier { :binned } else { :chain }
}

// How many of these blocks have this byte.
pub spec fn times_listed(blocks: [Block], byte: Int) -> Int {
  blocks.count(block => block.address <= byte < block.address + block.size)
}

// The total size of the blocks in one layout's free lists.
pub fn Heap.free_bytes(self, layout: Layout) -> Size {
  claim result == @arena.model.blocks.free_bytes(layout)

  match layout {
    :chain => @chain.free_bytes
    :binned => @bins.free_bytes
  }
}

// Every block, in order of address. This visits the whole heap, so it's for diagnosis.
pub fn Heap.blocks(self) -> List<Block> {
  var blocks = List<Block>(), address = first_block
  while address < @arena.end() {
    block = @block_at(address)
    blocks.push(block)
    address += block.size
  }

  blocks
}

// The blocks that one layout's free lists lead to. This is for diagnosis too.
pub fn Heap.free_blocks(self, layout: Layout) -> List<Block> {
  claim every byte: Int {
    times_listed(result, byte)
      == if @is_free_byte(byte) and @layout_at(byte) == layout { 1 } else { 0 }
  }

  addresses = match layout {
    :chain => @chain.free_blocks(@arena)
    :binned => @bins.free_blocks(@arena)
  }

  proof are_blocks(self, layout, addresses)
  blocks = addresses.map(address => @block_at(address))
  proof bytes_of_free_blocks(self, layout, addresses, blocks)
  blocks
}

// Every free byte is in exactly one layout's lists, once, and no other byte is in any.
pub proof fn every_free_byte_is_listed_once(heap: Heap, byte: Size) {
  claim times_listed(heap.free_blocks(:chain), byte) + times_listed(heap.free_blocks(:binned), byte)
    == if heap.is_free_byte(byte) { 1 } else { 0 }
}

fn Heap.block_at(self, address: Address) -> Block {
  proved require @arena.model.blocks.has(address)
  claim result.address == address and result.size == @arena.model.blocks.size(address)

  found = @arena.header(address)
  Block { address, size: found.size(), layout: found.layout(), is_free: found.is_free() }
}
