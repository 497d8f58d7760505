// Checks the heap against the model, for each kind of call in every heap of five blocks.

import heapshift { Heap, Layout }
import ./model { Call, Listed, NewLength, Trial }

// Merges at the frontier have many cases, so this makes them all in a heap of five blocks: any of
// them free, the frontier anywhere, and either direction.
fn each_small_heap(block_size: Size) -> Trial {
  var trial = Trial.new(16 + 5 * block_size, :chain)
  for _ in 0..5 { trial.allocate(block_size - 4) }
  holes = each(0..32)
  for index in 0..5 {
    if ((holes >> index) & 1) == 1 { trial.free(16 + block_size * index) }
  }

  trial.convert_to(:binned)
  trial.step(each(0..=5))
  trial.convert_to(each(Layout.all))
  trial
}

// Makes a call in a copy of the heap, which then has at most this many blocks.
fn Trial.try_call(self, call: Call, blocks: u8) {
  var branch = copy self
  branch.call(call)
  branch.call(:step(blocks))
  expect not branch.heap.is_converting()

  // Freeing the rest follows every tag, flag and link that the call left.
  while not branch.allocations.is_empty() { branch.call(:free(255)) }
}

// Every list of at most this many of a small heap's five addresses, including those with repeats.
fn small_lists(longest: Size) -> List<List<Int>> {
  if longest == 0 { return [[]] }
  shorter = small_lists(longest - 1)
  [List<Int>()] + shorter.flat_map(list => [16, 32, 48, 64, 80].map(address => list + [address]))
}

// For a block of 32 bytes, these shrink it, keep its size, and take part, all and too much of a
// gap.
const new_lengths: List<NewLength> = [:small(12), :small(13), :small(29), :longest, :past_longest]

fn reallocate_plainly(edit heap: Heap, address: Int, length: Size) -> Int? {
  heap.resize(address, length) catch :cant_grow {
    moved = heap.allocate(length) catch :no_room { return none }
    heap.free(address)
    return moved
  }

  address
}

test "the rules hold for every free in a small heap" {
  trial = each_small_heap(16)
  for index in 0..trial.allocations.size { trial.try_call(:free(u8(index)), 5) }
}

test "in a small heap, freeing a list does what single frees would, or else nothing" {
  trial = each_small_heap(16)
  for addresses in small_lists(3) {
    var together = copy trial, singly = copy trial
    together.call(:free_many(addresses.map(address => Listed.raw(u8(address / 8)))))
    if trial.list_refusal(addresses) is none {
      for address in addresses { singly.free(address) }
    }

    expect together.heap.blocks() == singly.heap.blocks()
    expect together.heap.frontier == singly.heap.frontier
  }
}

test "the rules hold for every resize in a small heap" {
  trial = each_small_heap(32)
  for index in 0..trial.allocations.size {
    for wanted in new_lengths { trial.try_call(:resize(u8(index), wanted), 6) }
  }
}

test "a reallocation in a small heap is a resize, or else an allocation and then a free" {
  trial = each_small_heap(32)
  for index, allocation in trial.allocations {
    for wanted in new_lengths {
      trial.try_call(:reallocate(u8(index), wanted), 6)

      length = trial.length_for(index, wanted)
      var plain = copy trial.heap, heap = copy trial.heap
      expected = reallocate_plainly(edit plain, allocation.address, length)
      expect (heap.reallocate(allocation.address, length) catch _ { none }) == expected
      expect heap.blocks() == plain.blocks()
    }
  }
}
