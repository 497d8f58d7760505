// Ways in which a program might write to its blocks. Wherever it does, it has to prove that the
// heap stays sound, so this checks that the prover needs no help with that.

import heapshift { Address, Heap }

fn scramble(edit bytes: [u8]) {
  for edit byte in bytes { byte ^= 7 }
}

fn write_parts(edit heap: Heap, block: Address) {
  heap.bytes(block)[0] = 1
  heap.bytes(block)[1..3].copy_from("ab")
  heap.bytes(block).store_le32(4, 9)
}

fn pass_to_helper(edit heap: Heap, block: Address) { scramble(edit heap.bytes(block)) }

fn borrow_once(edit heap: Heap, block: Address) {
  edit bytes = heap.bytes(block)
  bytes[2..].fill(4)
  for index in 0..bytes.size { bytes[index] +%= 1 }
}

fn borrow_in_loop(edit heap: Heap, block: Address) {
  for index in 0..heap.bytes(block).size { heap.bytes(block)[index] = 1 }
}

fn fill_each(edit heap: Heap, blocks: [Address]) {
  for block in blocks { heap.bytes(block).fill(1) }
}

fn append(edit heap: Heap, block: Address, more: [u8]) -> Address {
  length = heap.bytes(block).size
  grown = heap.reallocate(block, length + more.size)
  heap.bytes(grown)[length..].copy_from(more)
  grown
}

fn main() {
  var heap = Heap.new(1024, :chain)
  block = heap.allocate(50)
  heap.bytes(block).fill(0)
  write_parts(edit heap, block)
  pass_to_helper(edit heap, block)
  heap.convert_to(:binned)
  heap.step(1)
  borrow_once(edit heap, block)
  borrow_in_loop(edit heap, block)
  fill_each(edit heap, [block, heap.allocate(5)])
  heap.free_many([heap.allocate(5), heap.allocate(20)])
  heap.resize(block, heap.longest_length(block))
  heap.free(append(edit heap, block, "more"))
}
