// The chain layout. Its free blocks are in one singly linked list, in order of address, and
// allocating or freeing has to search that list.
//
// The list is a ring through `nowhere`, whose own link leads to the first free block.

import ./arena { Arena, nowhere }
import ./header { Header, size_for }

// The next search starts after `rover`, so that it doesn't pass the same small blocks every time.
pub type Chain { rover: Size = nowhere, pub readonly free_bytes: Int = 0 }

pub fn Chain.new() -> Chain { Chain {} }

pub fn Chain.free_blocks(self, arena: Arena) -> List<Int> {
  arena.list_from(arena.next_link(nowhere))
}

// Makes a free block that's at a lower address than any other in the chain.
pub fn Chain.push_first(edit self, edit arena: Arena, block: Size, size: Int) {
  @link_after(edit arena, nowhere, block, size)
}

// Takes the free block with the lowest address out of the list, and returns its size.
pub fn Chain.pop_first(edit self, edit arena: Arena) -> Int { @unlink_after(edit arena, nowhere) }

// Takes the next free block that's large enough, and leaves what isn't needed in the list.
pub fn Chain.allocate(edit self, edit arena: Arena, length: Size) -> Size? {
  size = size_for(length)
  before = try @find_before_fit(arena, size)
  block = arena.next_link(before)
  spare = @unlink_after(edit arena, before) - size
  if spare > 0 { @link_after(edit arena, before, block + size, spare) }
  @rover = before
  arena.add_live(block, Header.chain_live(length))
  block
}

// Frees a live block, and merges it with its free neighbors, which have to be in the chain too.
pub fn Chain.free(edit self, edit arena: Arena, block: Size) {
  before = free_block_before(arena, block)
  var size = arena.header(block).size()
  arena.remove_live(block)
  if arena.next_link(before) == block + size { size += @unlink_after(edit arena, before) }

  if before != nowhere and before + arena.header(before).size() == block {
    arena.set_header(before, Header.free(:chain, block + size - before))
    @free_bytes += size
  } else {
    @link_after(edit arena, before, block, size)
  }
}

// Returns the list entry whose link leads to a block of at least this size.
fn Chain.find_before_fit(self, arena: Arena, size: Int) -> Size? {
  var before = @rover
  loop {
    block = arena.next_link(before)
    if block != nowhere and arena.header(block).size() >= size { return before }
    if block == @rover { return none }
    before = block
  }
}

// Returns the last list entry below a live block. Following the list is slow if many blocks are
// free, and walking back through the heap is slow if few are, so this does both in step.
fn free_block_before(arena: Arena, block: Size) -> Size {
  var entry: Size = nowhere, behind = block
  loop {
    next = arena.next_link(entry)
    if next == nowhere or next > block { return entry }
    entry = next

    // The list has an entry below the block, so this walk can't leave the chain.
    behind = arena.block_before(behind)
    if arena.header(behind).is_free() { return behind }
  }
}

fn Chain.link_after(edit self, edit arena: Arena, before: Size, block: Size, size: Int) {
  arena.set_header(block, Header.free(:chain, size))
  arena.set_next_link(block, arena.next_link(before))
  arena.set_next_link(before, block)
  @free_bytes += size
}

// Takes the block after `before` out of the list, and returns its size.
fn Chain.unlink_after(edit self, edit arena: Arena, before: Size) -> Int {
  block = arena.next_link(before)
  size = arena.header(block).size()
  arena.set_next_link(before, arena.next_link(block))
  arena.remove_free(block)
  if @rover == block { @rover = before }
  @free_bytes -= size
  size
}
