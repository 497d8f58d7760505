// A block's longest length, then resizing, and then reallocating.

// The longest length of a roomy chain's one block, once this many blocks are binned.
fn longest_midway(binned: Size, target: Layout) -> Size {
  var heap = roomy_heap(:chain)
  convert_partway(edit heap, blocks: binned, target)
  heap.longest_length(16)
}

// No two of the first 256 bytes are the same, so a copy that's out of place would show.
fn counting(length: Size) -> List<u8> { List.filled_by(length, index => u8.wrap(index + 1)) }

test "the longest length counts a block's padding and the free block after it, but none before" {
  var heap = full_heap(6, each(Layout.all))
  for address in [16, 64, 80] { heap.free(address) }
  expect [32, 48, 96].map(address => heap.longest_length(address)) == [12, 44, 12]
}

// Both the block's own layout and the target have to describe it.
test longest_midway {
  0, :chain  => 1_073_741_804
  1, :chain  => 536_870_911
  0, :binned => 536_870_911
  2, :binned => 536_870_911
}

test "a block grows until it fills the heap, and shrinks to nothing" {
  layout = each(Layout.all)
  var heap = Heap.new(1024, layout)
  expect heap.allocate(5) == 16
  heap.bytes(16).copy_from("hello")
  expect heap.longest_length(16) == 1004

  heap.resize(16, 100)
  expect heap.bytes(16).size == 100 and heap.bytes(16).starts_with("hello")
  expect heap.free_bytes(layout) == 896
  expect heap.resize(16, 1005) fails :cant_grow
  heap.resize(16, 1004)
  expect heap.free_bytes(layout) == 0
  heap.resize(16, 0)
  expect heap.holes(layout) == [(32, 992)]
}

test "a resize at the frontier converts the free block after it, but only if its size changes" {
  var heap = Heap.new(1024, :chain)
  block = heap.allocate(100)
  convert_partway(edit heap, blocks: 1, target: :binned)
  expect heap.frontier == 128
  heap.resize(block, 101)
  expect heap.frontier == 128
  expect heap.resize(block, 2000) fails :cant_grow
  expect heap.frontier == 128

  (length, hole) = each((200, (224, 800)), (10, (32, 992)))
  heap.resize(block, length)
  expect not heap.is_converting() and heap.holes(:binned) == [hole] and heap.holes(:chain) == []
}

test "on the way back, a resize at the frontier converts the block itself" {
  var heap = Heap.new(1024, :binned)
  a = heap.allocate(100)
  b = heap.allocate(100)
  convert_partway(edit heap, blocks: 1, target: :chain)
  expect heap.frontier == 240
  heap.resize(a, 10)
  expect heap.holes(:binned) == [(32, 96)] and heap.frontier == 240
  heap.resize(b, 200)
  expect heap.frontier == 128 and heap.holes(:chain) == [(336, 688)]
  expect heap.picture() == "B1 b6 C13 c43"
}

test "on the way back, a block can't outgrow a binned header until it's converted" {
  var heap = roomy_heap(:binned)
  convert_partway(edit heap, blocks: 1, target: :chain)
  expect heap.frontier == 128 and heap.longest_length(16) == 536_870_911
  expect heap.resize(16, 600 << 20) fails :cant_grow

  heap = roomy_heap(:binned)
  convert_partway(edit heap, blocks: 2, target: :chain)
  expect heap.longest_length(16) == 1_073_741_804
  heap.resize(16, 600 << 20)
  expect heap.misfits(:binned) == [Misfit { address: 16, length: 600 << 20, layout: :binned }]
}

test "a block that can't grow is reallocated elsewhere, if there's room while it's still live" {
  layout = each(Layout.all)
  var heap = Heap.new(1024, layout)
  (a, b, c) = (heap.allocate(100), heap.allocate(100), heap.allocate(100))
  expect (a, b, c) == (16, 128, 240)
  heap.free(a)
  expect heap.longest_length(b) == 108
  expect heap.resize(b, 109) fails :cant_grow
  heap.resize(b, 108)
  heap.bytes(b).copy_from(counting(108))

  expect heap.reallocate(b, 200) == 352
  expect heap.bytes(352).size == 200 and heap.bytes(352).starts_with(counting(108))
  expect heap.holes(layout) == [(16, 224), (560, 464)]
  expect heap.longest_length(128) fails NotLive { address: 128 }
  expect heap.resize(128, 1) fails NotLive { address: 128 }
  expect heap.reallocate(128, 1) fails NotLive { address: 128 }

  before = heap.blocks()
  expect heap.reallocate(c, 500) fails :no_room
  expect heap.blocks() == before and heap.holes(layout) == [(16, 224), (560, 464)]
}

test "a block that's reallocated from the frontier leaves a hole that merges across it" {
  var heap = heap_with(1024, :chain, [(100, 16), (100, 128), (100, 240)])
  heap.bytes(128).copy_from(counting(100))
  heap.free(16)
  convert_partway(edit heap, blocks: 1, target: :binned)
  expect heap.frontier == 128
  expect heap.reallocate(128, 200) == 352 and heap.bytes(352).starts_with(counting(100))
  expect heap.frontier == 240
  expect heap.holes(:binned) == [(16, 224)] and heap.holes(:chain) == [(560, 464)]
}

test "on the way back, a block that outgrows a binned header is reallocated in the chain" {
  var heap = roomy_heap(:binned)
  convert_partway(edit heap, blocks: 1, target: :chain)
  heap.bytes(16).copy_from(counting(100))
  expect heap.reallocate(16, 600 << 20) == 128
  expect heap.bytes(128).starts_with(counting(100))
  expect heap.holes(:binned) == [(16, 112)] and heap.frontier == 128
  expect heap.convert_to(:binned) fails Misfit { address: 128, .. }
}

test "a reallocation that finds no room on the way back succeeds after more steps" {
  var heap = roomy_heap(:binned)
  heap.convert_to(:chain)
  expect heap.reallocate(16, 600 << 20) fails :no_room
  heap.step(2)
  expect heap.reallocate(16, 600 << 20) == 16
}
