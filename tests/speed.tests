// These tests make so many calls that they'd fail by their time limit if the calls were slow.

import heapshift { Address, Heap, Layout, convert_partway }
import random

// These holes are just too small for the blocks that are wanted, and the longer ones share a bin
// with them. If each allocation passed them all, this would fail by its time limit.
test "allocations midway aren't slowed by holes in the bins, while the chain has room" {
  (size, count, length) = each((1 << 30, 100_000, 4096), (2047 << 20, 16_000, 65_568))
  (from, to, budget) = each((Layout.chain, Layout.binned, count * 18 / 10), (:binned, :chain, 1))
  var heap = Heap.new(size, from), holes = List<Address>()
  for _ in 0..count {
    holes.push(heap.allocate(length - 4))
    _ = heap.allocate(40)
  }

  for hole in holes { heap.free(hole) }
  convert_partway(edit heap, blocks: budget, target: to)
  for _ in 0..count { expect heap.allocate(length) >= heap.frontier }
}

// And the other way around: here only the bins have room, just behind a hole that's too small.
test "allocations midway aren't slowed by holes in the chain, while the bins have room" {
  (count, wanted) = each((100_000, 524), (10_000, 65_580))
  lengths = List.filled(count, wanted) + [wanted - 16] + List.filled(100_000, 12)
  var heap = Heap.new(16 + lengths.sum(length => length + 4 + 16), :chain), holes = List<Address>()
  for length in lengths {
    holes.push(heap.allocate(length))
    _ = heap.allocate(0)
  }

  for hole in holes { heap.free(hole) }
  convert_partway(edit heap, blocks: 2 * (count + 1), target: :binned)
  for _ in 0..count { expect heap.allocate(wanted) < heap.frontier }
}

// If a resize went through the block's bytes, this would fail by its time limit.
test "a resize's time doesn't depend on either length" {
  var heap = Heap.new(1 << 29, each(Layout.all))
  block = heap.allocate(0)
  for _ in 0..100_000 {
    heap.resize(block, 500 << 20)
    heap.resize(block, 1)
  }

  expect heap.bytes(block).size == 1
}

// If each reallocation copied the table, this would fail by its time limit.
test "a table that fills most of its heap grows a byte at a time, and never moves" {
  var heap = Heap.new(1 << 29, :binned)
  expect heap.allocate(300 << 20) == 16
  for added in 1..=1_000_000 { expect heap.reallocate(16, (300 << 20) + added) == 16 }
  expect heap.bytes(16).size == (300 << 20) + 1_000_000
}

// If each address were compared with all those before it, this would fail by its time limit.
test "a million blocks are freed in one call, in a shuffled order" {
  var heap = Heap.new(64 << 20, :binned), addresses = List<Address>(), rng = random.new(1)
  for _ in 0..1_000_000 { addresses.push(heap.allocate(40)) }
  rng.shuffle(edit addresses)
  expect heap.free_many(addresses) == 48_000_000
  holes = heap.free_blocks(:binned).map(block => (block.address, block.size))
  expect holes == [(16, (64 << 20) - 16)]
}
