// Which allocations are refused, and which gap the others take.

fn six_blocks(layout: Layout) -> Heap {
  heap_with(1 << 20, layout, [(500, 16), (0, 528), (520, 544), (0, 1072), (10, 1088), (0, 1104)])
}

test "one block can fill the heap, whose size is rounded down" {
  layout = each(Layout.all)
  var heap = Heap.new(each(160, 175), layout)
  expect heap.allocate(each(141, layout.max_length)) fails :no_room
  expect heap.allocate(each(layout.max_length + 1, 1 << 56)) fails :too_long(layout)
  _ = heap.allocate(140)
  expect heap.free_bytes(layout) == 0
  expect heap.allocate(0) fails :no_room
}

test "the smallest heap has room for one block of 12 bytes, and converts in one step" {
  (layout, other) = each((Layout.chain, Layout.binned), (:binned, :chain))
  var heap = Heap.new(47, layout)
  expect heap.allocate(13) fails :no_room
  expect heap.allocate(12) == 16
  expect heap.allocate(0) fails :no_room
  heap.convert_to(other)
  expect heap.step(9) == 1 and not heap.is_converting()
}

test "both sides give out blocks midway" {
  var heap = full_heap(4, :chain)
  convert_partway(edit heap, blocks: 2, target: each(Layout.all))
  heap.free(16)
  heap.free(64)
  expect heap.allocate(1) == 16 and heap.allocate(1) == 64
  expect heap.picture() == "B1 B1 C1 C1"
}

test "on the way back, a binned gap is no room for a block that only the chain can describe" {
  var heap = Heap.new(1 << 30, :binned)
  heap.convert_to(:chain)
  expect heap.free_blocks(:binned)[0].size > half_gib
  expect heap.allocate(half_gib) fails :no_room
}

// Only the longer of these lengths shares a bin with the one that's 16 bytes shorter.
test "a block that fits is found behind one that's just too small" {
  length = each(524, 65_580)
  var heap = Heap.new(16 + (length + 4) + 16 + (length - 12), :binned)
  larger = heap.allocate(length)
  _ = heap.allocate(0)
  smaller = heap.allocate(length - 16)
  heap.free(larger)
  heap.free(smaller)
  expect heap.allocate(length + 1) fails :no_room
  expect heap.allocate(length) == larger
}

test "the bins give out a hole of the right size, and spare a larger one" {
  var heap = full_heap(6, :binned)
  for address in [16, 32, 48, 80] { heap.free(address) }
  expect heap.allocate(12) == 80
}

test "two holes of nearly the same size each go to a block of just that size" {
  var heap = six_blocks(:binned)
  for address in [544, 16] { heap.free(address) }
  expect heap.allocate(520) == 544 and heap.allocate(500) == 16
}

test "the bins' exact fit holds for a length of up to 65,536 bytes" {
  blocks = [(65_532, 16), (0, 65_552), (65_536, 65_568), (0, 131_120)]
  var heap = heap_with(1 << 20, :binned, blocks)
  for address in [65_568, 16] { heap.free(address) }
  expect heap.allocate(65_536) == 65_568
}

test "every hole that fits exactly is refilled, even beside a slightly smaller one" {
  var heap = Heap.new(64 << 20, :binned), records = List<Address>(), holes = Set<Address>()
  smaller = heap.allocate(500)
  _ = heap.allocate(0)
  for _ in 0..60_000 { records.push(heap.allocate(520)) }
  for at in 0..records.size by 2 {
    heap.free(records[at])
    holes.add(records[at])
  }

  heap.free(smaller)
  for _ in 0..30_000 {
    is_refilled = holes.has(heap.allocate(520))
    expect is_refilled
  }

  expect heap.allocate(30 << 20) == 31_680_544
}

test "midway, a binned hole of just the size is taken before the chain's room" {
  var heap = six_blocks(:chain)
  convert_partway(edit heap, blocks: 4, target: each(Layout.all))
  expect heap.frontier == 1088
  for address in [544, 16] { heap.free(address) }
  expect heap.allocate(520) == 544 and heap.frontier == 1088
}

test "a reallocation moves to a binned hole of just its size" {
  var heap = six_blocks(:binned)
  for address in [544, 16] { heap.free(address) }
  heap.bytes(1088).copy_from("0123456789")
  expect heap.reallocate(1088, 520) == 544 and heap.bytes(544).starts_with("0123456789")
}

// This test and the next record which gap is taken today. No rule promises either choice.
test "the chain's search goes on from where the last one ended" {
  var heap = heap_with(1024, :chain, [(12, 16), (12, 32), (100, 48), (12, 160)])
  for address in [16, 48] { heap.free(address) }
  expect heap.allocate(60) == 48
  expect heap.allocate(12) == 112 and not heap.is_live(16)
}

test "the bins give out the newest hole of the smallest size that fits" {
  var heap = heap_with(1024, :binned, [(40, 16), (0, 64), (40, 80), (0, 128), (100, 144), (0, 256)])
  for address in [16, 80, 144] { heap.free(address) }
  expect (heap.allocate(40), heap.allocate(20), heap.allocate(0)) == (80, 16, 48)
}
