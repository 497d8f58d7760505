// Fills a heap of the largest size, and converts it back and forth while blocks come and go. Then
// it checks every byte of every live block, and that all the space comes back in one piece.

import heapshift { Address, Heap, Layout }
import random

const heap_size = 1 << 31

data Allocation { address: Address, length: Size, fill: u8 }

type Load { heap: Heap, live: List<Allocation>, rng: random.Rng }

fn Load.allocate(edit self) -> Allocation {
  length = @rng.below(1 << @rng.between(4, 14))
  allocation = Allocation { address: @heap.allocate(length), length, fill: u8(@rng.below(256)) }
  @heap.bytes(allocation.address).fill(allocation.fill)
  allocation
}

fn Load.check_and_free(edit self, allocation: Allocation) {
  expected = List.filled(allocation.length, allocation.fill)
  if @heap.bytes(allocation.address) != expected { panic("block {allocation.address} changed") }
  @heap.free(allocation.address)
}

fn Load.free_any(edit self) { @check_and_free(@live.swap_remove(@rng.below(@live.size))) }

fn Load.convert(edit self, layout: Layout, bytes_to_leave: Size) {
  @heap.convert_to(layout)
  while @heap.unconverted_bytes() > bytes_to_leave {
    @heap.step(16)
    @free_any()
    @live.push(@allocate())
  }

  free = @heap.blocks().filter(block => block.is_free)
  listed = @heap.free_blocks(:binned).sorted_by(block => block.address) + @heap.free_blocks(:chain)
  if listed != free { panic("the lists don't hold each free block exactly once") }
}

fn main() {
  var load = Load { heap: Heap.new(heap_size, :chain), live: [], rng: random.new(1) }
  while load.heap.free_bytes(:chain) > 1 << 15 { load.live.push(load.allocate()) }
  for _ in 0..load.live.size / 3 { load.free_any() }

  load.convert(:binned, heap_size / 3)
  load.convert(:chain, heap_size / 3)
  load.convert(:binned, 0)
  load.convert(:chain, heap_size / 2)

  while not load.live.is_empty() { load.free_any() }
  if load.heap.blocks().size != 1 { panic("the free blocks didn't all merge") }
}
