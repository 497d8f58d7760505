// Freeing one block, and then freeing a list.

// Frees the second and the fourth of five blocks, and then the third.
fn after_merge(binned: Size, target: Layout) -> Text {
  var heap = full_heap(5, :chain)
  convert_partway(edit heap, blocks: binned, target)
  for address in [32, 64, 48] { heap.free(address) }
  heap.picture()
}

// Four blocks of 100 bytes, each filled with a byte of its own.
fn four_blocks(layout: Layout) -> Heap {
  var heap = Heap.new(1024, layout)
  for address in [16, 128, 240, 352] {
    expect heap.allocate(100) == address
    heap.bytes(address).fill(u8(address / 16))
  }

  heap
}

fn Heap.are_still_filled(self, addresses: [Address]) -> Bool {
  addresses.all(address => @bytes(address) == List.filled(100, u8(address / 16)))
}

test "a freed block merges with free neighbors on either side" {
  var heap = full_heap(6, :chain)
  heap.free(32)
  heap.free(96)
  expect heap.picture() == "C1 c1 C1 C1 C1 c1"
  heap.free(48)
  heap.free(80)
  expect heap.picture() == "C1 c2 C1 c2"
  heap.free(64)
  expect heap.picture() == "C1 c5"
  expect heap.free_blocks(:chain).map(block => block.address) == [32]
    and heap.free_bytes(:chain) == 80
}

test "a freed binned block finds its neighbors by their tags and headers" {
  var heap = full_heap(6, :binned)
  for address in [32, 96, 48, 80] { heap.free(address) }
  expect heap.picture() == "B1 b2 B1 b2"
  heap.free(64)
  expect heap.picture() == "B1 b5" and heap.free_bytes(:binned) == 80
}

// A block that's merged across the frontier goes to the target's side.
test after_merge {
  2, :binned => "B1 b3 C1"
  3, :binned => "B1 b3 C1"
  2, :chain  => "B1 c3 C1"
  3, :chain  => "B1 c3 C1"
}

test "a free at the frontier leaves it alone if there's nothing to merge" {
  var heap = full_heap(4, :chain)
  convert_partway(edit heap, blocks: 2, target: each(Layout.all))
  heap.free(each(32, 48))
  expect heap.frontier == 48
}

test "a free can finish a conversion, with no further step" {
  var heap = heap_with(1024, :chain, [(100, 16), (100, 128)])
  convert_partway(edit heap, blocks: 1, target: :binned)
  heap.free(16)
  expect heap.frontier == 128 and heap.unconverted_bytes() == 896
  heap.free(128)
  expect not heap.is_converting() and heap.frontier == 1024
  expect heap.holes(:binned) == [(16, 1008)]
}

test "freeing a list returns the size of its blocks, and spares the others" {
  layout = each(Layout.all)
  var heap = four_blocks(layout)
  expect heap.free_many([240, 16]) == 224
  expect heap.holes(layout) == [(16, 112), (240, 112), (464, 560)]
  expect heap.are_still_filled([128, 352])
  expect heap.free_many([352, 128]) == 224
  expect heap.holes(layout) == [(16, 1008)]
}

test "an empty list frees nothing, and small blocks count their headers and padding" {
  layout = each(Layout.all)
  var heap = heap_with(1024, layout, [(0, 16), (12, 32), (13, 48)])
  expect heap.free_many([]) == 0 and heap.free_bytes(layout) == 944
  expect heap.free_many([48, 16, 32]) == 64
}

test "an address that has been given out again is the new block's, in a list too" {
  layout = each(Layout.all)
  var heap = heap_with(1024, layout, [(100, 16), (100, 128)])
  heap.free(128)
  expect heap.allocate(50) == 128
  expect heap.free_many([16, 128]) == 176 and heap.free_bytes(layout) == 1008
}

test "a list is refused by its first address that isn't live, even if it has a repeat" {
  layout = each(Layout.all)
  var heap = four_blocks(layout)
  heap.free(128)
  refusals: List<(List<Address>, Address)> = [
    ([16, 128, 7, 240], 128),
    ([16, 240, 7, 128], 7),
    ([16, 16, 7], 7),
    ([128, 128], 128),
  ]
  before = heap.blocks()
  for (addresses, address) in refusals {
    expect heap.free_many(addresses) fails NotLive { address }
    expect heap.blocks() == before and heap.free_bytes(layout) == 672
    expect heap.are_still_filled([16, 240, 352])
  }

  expect heap.free_many([16, 240, 352]) == 336
}

test "a list of live blocks is refused by the first to come a second time, and all stay live" {
  layout = each(Layout.all)
  var heap = four_blocks(layout)
  refusals: List<(List<Address>, Address)> = [
    ([16, 16], 16),
    ([16, 128, 16], 16),
    ([16, 128, 128, 16], 128),
    ([16, 240, 128, 240, 16], 240),
  ]
  before = heap.blocks()
  for (addresses, address) in refusals {
    expect heap.free_many(addresses) fails ListedTwice { address }
    expect heap.blocks() == before and heap.free_bytes(layout) == 560
    expect heap.is_live(address) and heap.are_still_filled([16, 128, 240, 352])
  }

  expect heap.free_many([16, 240, 128]) == 336
}

test "a list merges across the frontier, which only moves if the list is accepted" {
  var heap = four_blocks(:chain)
  convert_partway(edit heap, blocks: 2, target: :binned)
  expect heap.frontier == 240
  expect heap.free_many([128, 240, 1000]) fails NotLive { address: 1000 }
  expect heap.frontier == 240
  expect heap.free_many([128, 240, 128]) fails ListedTwice { address: 128 }
  expect heap.frontier == 240
  expect heap.free_many([128, 240]) == 224 and heap.frontier == 352
  expect heap.holes(:binned) == [(128, 224)] and heap.holes(:chain) == [(464, 560)]
}

test "on the way back, a list merges across the frontier into the chain" {
  var heap = four_blocks(:binned)
  convert_partway(edit heap, blocks: 3, target: :chain)
  expect heap.frontier == 240
  expect heap.free_many([128, 240]) == 224 and heap.frontier == 128
  expect heap.holes(:chain) == [(128, 224), (464, 560)] and heap.holes(:binned) == []
}
