import random

// Draws each block as its layout's initial and its size in units of 16 bytes, with a capital letter
// if it's live. "C1 c3" is a live block of 16 bytes and a free one of 48, both in the chain.
fn Heap.picture(self) -> Text {
  words = @blocks().map(block => {
    initial = block.layout.name[..1]
    "{if block.is_free { initial } else { initial.upper_ascii() }}{block.size / 16}"
  })

  words.join(" ")
}

// A heap with no room left, whose blocks have 16 bytes each and are at 16, 32 and so on.
fn full_heap(count: Size, layout: Layout) -> Heap {
  var heap = Heap.new(16 + 16 * count, layout)
  for _ in 0..count { _ = heap.allocate(12) }
  heap
}

test "a block has exactly the bytes that were asked for" {
  var heap = Heap.new(160, :chain)
  word = heap.allocate(5)
  empty = heap.allocate(0)
  heap.bytes(word).copy_from("hello")
  expect heap.bytes(word) == "hello".bytes and heap.bytes(empty).is_empty()
  expect (word, empty) == (16, 32) and heap.picture() == "C1 C1 c7"
}

test "one block can fill the heap, whose size is rounded down" {
  layout = each(Layout.all)
  var heap = Heap.new(each(160, 175), layout)
  expect heap.allocate(each(141, layout.max_length)) fails :no_room
  expect heap.allocate(each(layout.max_length + 1, 1 << 56)) fails :too_long(layout)
  _ = heap.allocate(140)
  expect heap.free_bytes(layout) == 0
  expect heap.allocate(0) fails :no_room
}

test "a freed block merges with free neighbors on either side" {
  var heap = full_heap(6, :chain)
  heap.free(32)
  heap.free(96)
  expect heap.picture() == "C1 c1 C1 C1 C1 c1"
  heap.free(48)
  heap.free(80)
  expect heap.picture() == "C1 c2 C1 c2"
  heap.free(64)
  expect heap.picture() == "C1 c5"
  expect heap.free_blocks(:chain).map(block => block.address) == [32]
    and heap.free_bytes(:chain) == 80
}

test "an address that isn't a live block's is refused" {
  var heap = full_heap(3, :chain)
  heap.free(32)
  address = each(32, 0, 17, 64, -16, Int.min_value(), Int.max_value())
  expect heap.free(address) fails NotLive { address }
  expect heap.free_many([16, address, 48]) fails NotLive { address }
  expect heap.bytes(address) fails NotLive { address }
  expect heap.longest_length(address) fails NotLive { address }
  length = each(0, 1 << 56)
  expect heap.resize(address, length) fails NotLive { address }
  expect heap.reallocate(address, length) fails NotLive { address }
  expect heap.picture() == "C1 c1 C1"
}

test "contents that look like a header don't make a block" {
  var heap = Heap.new(160, :chain)
  block = heap.allocate(60)
  heap.bytes(block).store_le32(12, header.Header.chain_live(12).bits)
  expect heap.free(block + 16) fails NotLive { .. }
}

test "a freed binned block finds its neighbors by their tags and headers" {
  var heap = full_heap(6, :binned)
  for address in [32, 96, 48, 80] { heap.free(address) }
  expect heap.picture() == "B1 b2 B1 b2"
  heap.free(64)
  expect heap.picture() == "B1 b5" and heap.free_bytes(:binned) == 80
}

test "the bins give out a hole of the right size, and spare a larger one" {
  var heap = full_heap(6, :binned)
  for address in [16, 32, 48, 80] { heap.free(address) }
  expect heap.allocate(12) == 80
}

// Only the longer of these lengths shares a bin with the one that's 16 bytes shorter.
test "a block that fits is found behind one that's just too small" {
  length = each(524, 65_580)
  var heap = Heap.new(16 + (length + 4) + 16 + (length - 12), :binned)
  larger = heap.allocate(length)
  _ = heap.allocate(0)
  smaller = heap.allocate(length - 16)
  heap.free(larger)
  heap.free(smaller)
  expect heap.allocate(length + 1) fails :no_room
  expect heap.allocate(length) == larger
}

test "a slightly smaller hole doesn't hide the many that fit exactly" {
  var heap = Heap.new(64 << 20, :binned), records = List<Address>(), holes = Set<Address>()
  smaller = heap.allocate(500)
  _ = heap.allocate(0)
  for _ in 0..60_000 { records.push(heap.allocate(520)) }
  for at in 0..records.size by 2 {
    heap.free(records[at])
    holes.add(records[at])
  }

  heap.free(smaller)
  for _ in 0..30_000 {
    is_refilled = holes.has(heap.allocate(520))
    expect is_refilled
  }

  expect heap.allocate(30 << 20) == 31_680_544
}

fn six_blocks(layout: Layout) -> Heap {
  var heap = Heap.new(1 << 20, layout)
  for (length, address) in [(500, 16), (0, 528), (520, 544), (0, 1072), (10, 1088), (0, 1104)] {
    expect heap.allocate(length) == address
  }

  heap
}

test "two holes of nearly the same size each go to a block of just that size" {
  var heap = six_blocks(:binned)
  for address in [544, 16] { heap.free(address) }
  expect heap.allocate(520) == 544 and heap.allocate(500) == 16
}

test "a reallocation moves to a binned hole of just its size" {
  var heap = six_blocks(:binned)
  for address in [544, 16] { heap.free(address) }
  heap.bytes(1088).copy_from("0123456789")
  expect heap.reallocate(1088, 520) == 544 and heap.bytes(544).starts_with("0123456789")
}

test "midway, a binned hole of just the size is taken before the chain's room" {
  var heap = six_blocks(:chain)
  heap.convert_to(:binned)
  heap.step(4)
  expect heap.frontier == 1088
  heap.convert_to(each(Layout.all))
  for address in [544, 16] { heap.free(address) }
  expect heap.allocate(520) == 544 and heap.frontier == 1088
}

test "a block of 65,536 bytes still gets a hole of just its size" {
  var heap = Heap.new(1 << 20, :binned)
  for (length, address) in [(65_532, 16), (0, 65_552), (65_536, 65_568), (0, 131_120)] {
    expect heap.allocate(length) == address
  }

  for address in [65_568, 16] { heap.free(address) }
  expect heap.allocate(65_536) == 65_568
}

const half_gib = 1 << 29

test "a block is a misfit from one byte past what a binned header can describe" {
  var heap = Heap.new(1 << 31, :chain)
  _ = heap.allocate(half_gib - 1)
  expect heap.misfits(:binned) == []
  address = heap.allocate(half_gib)
  expect heap.misfits(:binned) == [Misfit { address, length: half_gib, layout: :binned }]
  expect heap.misfits(:chain) == []
  heap.free(address)
  expect heap.misfits(:binned) == []
}

test "each misfit is listed once, wherever it starts and however many zones it crosses" {
  var heap = Heap.new(1 << 31, :chain)
  _ = heap.allocate(each(0, half_gib - 36, half_gib - 20, half_gib - 4))
  lengths = each([half_gib], [half_gib, half_gib], [3 * half_gib - 20])
  var addresses = List<Int>()
  for length in lengths { addresses.push(heap.allocate(length)) }
  expect heap.misfits(:binned).map(misfit => misfit.address) == addresses
}

test "a misfit's message names the block and the limit" {
  misfit = Misfit { address: 48, length: half_gib, layout: :binned }
  expect "{misfit}"
    == "the block at 48 holds 536870912 bytes, and a binned block holds at most 536870911 bytes"
}

// A heap of `count` live blocks, of which the first `binned` are below the frontier.
fn heap_midway(count: Size, binned: Size, target: Layout) -> Heap {
  var heap = full_heap(count, :chain)
  heap.convert_to(:binned)
  heap.step(binned)
  heap.convert_to(target)
  heap
}

test "each step converts as many blocks as its budget allows, in either direction" {
  var heap = full_heap(6, :chain)
  for address in [32, 48, 96] { heap.free(address) }
  heap.convert_to(:binned)
  expect heap.step(0) == 0 and heap.picture() == "C1 c2 C1 C1 c1"
  expect heap.step(3) == 3 and heap.picture() == "B1 b2 B1 C1 c1"
  expect heap.frontier == 80 and heap.unconverted_bytes() == 32

  heap.convert_to(:chain)
  expect heap.step(2) == 2 and heap.picture() == "B1 c2 C1 C1 c1"

  heap.convert_to(:binned)
  expect heap.step(9) == 4 and heap.picture() == "B1 b2 B1 B1 b1"
  expect heap.step(9) == 0 and not heap.is_converting()
}

test "converting to the layout that a heap is already in does nothing" {
  layout = each(Layout.all)
  var heap = full_heap(2, layout)
  heap.convert_to(layout)
  expect not heap.is_converting() and heap.step(9) == 0
}

// Frees the second and the fourth of five blocks, and then the third.
fn after_merge(binned: Size, target: Layout) -> Text {
  var heap = heap_midway(5, binned, target)
  for address in [32, 64, 48] { heap.free(address) }
  heap.picture()
}

// A block that's merged across the frontier goes to the target's side.
test after_merge {
  2, :binned => "B1 b3 C1"
  3, :binned => "B1 b3 C1"
  2, :chain  => "B1 c3 C1"
  3, :chain  => "B1 c3 C1"
}

test "a free at the frontier leaves it alone if there's nothing to merge" {
  var heap = heap_midway(4, 2, each(Layout.all))
  heap.free(each(32, 48))
  expect heap.frontier == 48
}

test "both sides give out blocks midway" {
  var heap = heap_midway(4, 2, each(Layout.all))
  heap.free(16)
  heap.free(64)
  expect heap.allocate(1) == 16 and heap.allocate(1) == 64
  expect heap.picture() == "B1 B1 C1 C1"
}

// These holes are just too small for the blocks that are wanted, and the longer ones share a bin
// with them. If each allocation passed them all, this would fail by its time limit.
test "allocations midway aren't slowed by holes in the bins, while the chain has room" {
  (size, count, length) = each((1 << 30, 100_000, 4096), (2047 << 20, 16_000, 65_568))
  (from, to, budget) = each((Layout.chain, Layout.binned, count * 18 / 10), (:binned, :chain, 1))
  var heap = Heap.new(size, from), holes = List<Address>()
  for _ in 0..count {
    holes.push(heap.allocate(length - 4))
    _ = heap.allocate(40)
  }

  for hole in holes { heap.free(hole) }
  heap.convert_to(to)
  heap.step(budget)
  for _ in 0..count { expect heap.allocate(length) >= heap.frontier }
}

// And the other way around: here only the bins have room, just behind a hole that's too small.
test "allocations midway aren't slowed by holes in the chain, while the bins have room" {
  (count, wanted) = each((100_000, 524), (10_000, 65_580))
  lengths = List.filled(count, wanted) + [wanted - 16] + List.filled(100_000, 12)
  var heap = Heap.new(16 + lengths.sum(length => length + 4 + 16), :chain), holes = List<Address>()
  for length in lengths {
    holes.push(heap.allocate(length))
    _ = heap.allocate(0)
  }

  for hole in holes { heap.free(hole) }
  heap.convert_to(:binned)
  heap.step(2 * (count + 1))
  for _ in 0..count { expect heap.allocate(wanted) < heap.frontier }
}

test "a conversion is refused until the block that it names is freed" {
  var heap = Heap.new(1 << 30, :chain)
  _ = heap.allocate(1)
  address = heap.allocate(half_gib)
  expect heap.convert_to(:binned) fails Misfit { address, length: half_gib, layout: :binned }
  expect heap.target == :chain and heap.step(9) == 0

  heap.free(address)
  heap.convert_to(:binned)
  expect heap.allocate(half_gib) fails :too_long(:binned)
  expect heap.step(9) == 2 and not heap.is_converting()
}

test "a misfit that's allocated on the way back stops a second reversal" {
  var heap = Heap.new(1 << 30, :binned)
  _ = heap.allocate(1)
  heap.convert_to(:chain)
  expect heap.allocate(half_gib) fails :no_room  // The only free block is still binned.

  heap.step(1)
  address = heap.allocate(half_gib)
  expect heap.convert_to(:binned) fails Misfit { address, .. }
  expect heap.target == :chain and heap.is_converting()
}

test "a refusal on the way back doesn't deny that a free block is large enough" {
  var heap = Heap.new(1 << 30, :binned)
  heap.convert_to(:chain)
  expect heap.free_blocks(:binned)[0].size > half_gib
  _ = heap.allocate(half_gib) catch refusal {
    expect "{refusal}" == "no free block is large enough, in a layout that can describe that length"
    return
  }

  panic("a binned block can't be that long")
}

test "the other failures say what was wrong" {
  expect "{AllocateError.no_room}"
    == "no free block is large enough, in a layout that can describe that length"
  expect "{AllocateError.too_long(:binned)}" == "a binned block holds at most 536870911 bytes"
  expect "{ResizeError.cant_grow}" == "the block can't grow to that length where it is"
  expect "{ResizeError.too_long(:binned)}" == "a binned block holds at most 536870911 bytes"
  expect "{NotLive { address: 17 }}" == "no live block has the address 17"
}

test "the longest length counts a block's padding and the free block after it, but none before" {
  var heap = full_heap(6, each(Layout.all))
  for address in [16, 64, 80] { heap.free(address) }
  expect [32, 48, 96].map(address => heap.longest_length(address)) == [12, 44, 12]
}

// The longest length of a small block at the start of a heap of 1 GiB, which is otherwise free.
fn longest_midway(binned: Size, target: Layout) -> Size {
  var heap = Heap.new(1 << 30, :chain)
  block = heap.allocate(100)
  heap.convert_to(:binned)
  heap.step(binned)
  heap.convert_to(target)
  heap.longest_length(block)
}

// Both the block's own layout and the target have to describe it.
test longest_midway {
  0, :chain  => 1_073_741_804
  1, :chain  => 536_870_911
  0, :binned => 536_870_911
  2, :binned => 536_870_911
}

// The address and the size of each block in one layout's free lists, in order of address.
fn Heap.holes(self, layout: Layout) -> List<(Address, Size)> {
  @free_blocks(layout).map(block => (block.address, block.size)).sorted()
}

test "a block grows until it fills the heap, and shrinks to nothing" {
  layout = each(Layout.all)
  var heap = Heap.new(1024, layout)
  expect heap.allocate(5) == 16
  heap.bytes(16).copy_from("hello")
  expect heap.longest_length(16) == 1004

  heap.resize(16, 100)
  expect heap.bytes(16).size == 100 and heap.bytes(16).starts_with("hello")
  expect heap.free_bytes(layout) == 896
  expect heap.resize(16, 1005) fails :cant_grow
  heap.resize(16, 1004)
  expect heap.free_bytes(layout) == 0
  heap.resize(16, 0)
  expect heap.holes(layout) == [(32, 992)]
}

test "a resize at the frontier converts the free block after it, but only if its size changes" {
  var heap = Heap.new(1024, :chain)
  block = heap.allocate(100)
  heap.convert_to(:binned)
  heap.step(1)
  expect heap.frontier == 128
  heap.resize(block, 101)
  expect heap.frontier == 128
  expect heap.resize(block, 2000) fails :cant_grow
  expect heap.frontier == 128

  (length, hole) = each((200, (224, 800)), (10, (32, 992)))
  heap.resize(block, length)
  expect not heap.is_converting() and heap.holes(:binned) == [hole] and heap.holes(:chain) == []
}

test "on the way back, a resize at the frontier converts the block itself" {
  var heap = Heap.new(1024, :binned)
  a = heap.allocate(100)
  b = heap.allocate(100)
  heap.convert_to(:chain)
  heap.step(1)
  expect heap.frontier == 240
  heap.resize(a, 10)
  expect heap.holes(:binned) == [(32, 96)] and heap.frontier == 240
  heap.resize(b, 200)
  expect heap.frontier == 128 and heap.holes(:chain) == [(336, 688)]
  expect heap.picture() == "B1 b6 C13 c43"
}

test "shrinking a misfit lets the upgrade start, and then it can't become one again" {
  var heap = Heap.new(1 << 30, :chain)
  expect heap.allocate(600 << 20) == 16
  heap.resize(16, 536_870_912)
  expect heap.convert_to(:binned) fails Misfit { address: 16, length: 536_870_912, layout: :binned }
  heap.resize(16, 536_870_911)
  expect heap.misfits(:binned) == []
  heap.convert_to(:binned)
  expect heap.longest_length(16) == 536_870_911
  expect heap.resize(16, 536_870_912) fails :too_long(:binned)
  expect heap.reallocate(16, 536_870_912) fails :too_long(:binned)
}

// A block of 100 bytes at 16, in a binned heap of 1 GiB that has gone some way back to the chain.
fn heap_going_back(budget: Size) -> Heap {
  var heap = Heap.new(1 << 30, :binned)
  _ = heap.allocate(100)
  heap.convert_to(:chain)
  heap.step(budget)
  heap
}

test "on the way back, a block can't outgrow a binned header until it's converted" {
  var heap = heap_going_back(1)
  expect heap.frontier == 128 and heap.longest_length(16) == 536_870_911
  expect heap.resize(16, 600 << 20) fails :cant_grow

  heap = heap_going_back(2)
  expect heap.longest_length(16) == 1_073_741_804
  heap.resize(16, 600 << 20)
  expect heap.misfits(:binned) == [Misfit { address: 16, length: 600 << 20, layout: :binned }]
}

// If a resize went through the block's bytes, this would fail by its time limit.
test "a resize's time doesn't depend on either length" {
  var heap = Heap.new(1 << 29, each(Layout.all))
  block = heap.allocate(0)
  for _ in 0..100_000 {
    heap.resize(block, 500 << 20)
    heap.resize(block, 1)
  }

  expect heap.bytes(block).size == 1
}

// No two of the first 256 bytes are the same, so a copy that's out of place would show.
fn counting(length: Size) -> List<u8> { List.filled_by(length, index => u8.wrap(index + 1)) }

test "a block that can't grow is reallocated elsewhere, if there's room while it's still live" {
  layout = each(Layout.all)
  var heap = Heap.new(1024, layout)
  (a, b, c) = (heap.allocate(100), heap.allocate(100), heap.allocate(100))
  expect (a, b, c) == (16, 128, 240)
  heap.free(a)
  expect heap.longest_length(b) == 108
  expect heap.resize(b, 109) fails :cant_grow
  heap.resize(b, 108)
  heap.bytes(b).copy_from(counting(108))

  expect heap.reallocate(b, 200) == 352
  expect heap.bytes(352).size == 200 and heap.bytes(352).starts_with(counting(108))
  expect heap.holes(layout) == [(16, 224), (560, 464)]
  expect heap.longest_length(128) fails NotLive { address: 128 }
  expect heap.resize(128, 1) fails NotLive { address: 128 }
  expect heap.reallocate(128, 1) fails NotLive { address: 128 }

  before = heap.blocks()
  expect heap.reallocate(c, 500) fails :no_room
  expect heap.blocks() == before and heap.holes(layout) == [(16, 224), (560, 464)]
}

test "on the way back, a block that outgrows a binned header is reallocated in the chain" {
  var heap = heap_going_back(1)
  heap.bytes(16).copy_from(counting(100))
  expect heap.reallocate(16, 600 << 20) == 128
  expect heap.bytes(128).starts_with(counting(100))
  expect heap.holes(:binned) == [(16, 112)] and heap.frontier == 128
  expect heap.convert_to(:binned) fails Misfit { address: 128, .. }
}

test "a reallocation that finds no room on the way back succeeds after more steps" {
  var heap = heap_going_back(0)
  expect heap.reallocate(16, 600 << 20) fails :no_room
  heap.step(2)
  expect heap.reallocate(16, 600 << 20) == 16
}

test "a table that fills most of its heap grows a byte at a time, and never moves" {
  var heap = Heap.new(1 << 29, :binned)
  expect heap.allocate(300 << 20) == 16
  for added in 1..=1_000_000 { expect heap.reallocate(16, (300 << 20) + added) == 16 }
  expect heap.bytes(16).size == (300 << 20) + 1_000_000
}

// Four blocks of 100 bytes, each filled with a byte of its own.
fn four_blocks(layout: Layout) -> Heap {
  var heap = Heap.new(1024, layout)
  for address in [16, 128, 240, 352] {
    expect heap.allocate(100) == address
    heap.bytes(address).fill(u8(address / 16))
  }

  heap
}

fn Heap.are_still_filled(self, addresses: [Address]) -> Bool {
  addresses.all(address => @bytes(address) == List.filled(100, u8(address / 16)))
}

test "freeing a list returns the size of its blocks, and spares the others" {
  layout = each(Layout.all)
  var heap = four_blocks(layout)
  expect heap.free_many([240, 16]) == 224
  expect heap.holes(layout) == [(16, 112), (240, 112), (464, 560)]
  expect heap.are_still_filled([128, 352])
  expect heap.free_many([352, 128]) == 224
  expect heap.holes(layout) == [(16, 1008)]
}

test "a list is refused by its first address that isn't live, and nothing is freed" {
  layout = each(Layout.all)
  var heap = four_blocks(layout)
  heap.free(128)
  for (addresses, address) in [([16, 128, 7, 240], 128), ([16, 240, 7, 128], 7)] {
    expect heap.free_many(addresses) fails NotLive { address }
    expect heap.are_still_filled([16, 240, 352]) and heap.free_bytes(layout) == 672
  }
}

test "a list that has a block twice is refused, and nothing is freed" {
  var heap = four_blocks(each(Layout.all))
  before = heap.blocks()
  expect heap.free_many([16, 16]) fails ListedTwice { address: 16 }
  expect heap.free_many([16, 240, 128, 240, 16]) fails ListedTwice { address: 240 }
  expect heap.free_many([16, 16, 7]) fails NotLive { address: 7 }
  expect heap.blocks() == before and heap.are_still_filled([16, 128, 240, 352])
  expect heap.free_many([16, 240, 128]) == 336
}

test "a list is only told of a repeat if all of its addresses are live" {
  layout = each(Layout.all)
  var heap = Heap.new(1024, layout)
  expect (heap.allocate(100), heap.allocate(100)) == (16, 128)
  for address in [16, 128] { heap.bytes(address).fill(u8(address / 16)) }
  repeats: List<(List<Address>, Address)> = [([16, 128, 16], 16), ([16, 128, 128, 16], 128)]
  for (addresses, address) in repeats {
    expect heap.free_many(addresses) fails ListedTwice { address }
    expect heap.are_still_filled([16, 128]) and heap.free_bytes(layout) == 784
  }

  expect heap.free_many([16, 16, 7]) fails NotLive { address: 7 }
  expect heap.are_still_filled([16, 128]) and heap.free_bytes(layout) == 784
  heap.free(128)
  expect heap.free_many([128, 128]) fails NotLive { address: 128 }
}

test "a refusal for a repeat doesn't say that a live block isn't live" {
  var heap = four_blocks(each(Layout.all))
  heap.free_many([16, 128, 16]) catch refusal {
    expect heap.is_live(16) and "{refusal}" == "the address 16 is listed twice"
    return
  }

  panic("a repeat has to be refused")
}

test "an empty list frees nothing, and small blocks count their headers and padding" {
  layout = each(Layout.all)
  var heap = Heap.new(1024, layout)
  expect (heap.allocate(0), heap.allocate(12), heap.allocate(13)) == (16, 32, 48)
  expect heap.free_many([]) == 0 and heap.free_bytes(layout) == 944
  expect heap.free_many([48, 16, 32]) == 64
}

test "a list merges across the frontier, which only moves if the list is accepted" {
  var heap = four_blocks(:chain)
  heap.convert_to(:binned)
  heap.step(2)
  expect heap.frontier == 240
  expect heap.free_many([128, 240, 1000]) fails NotLive { address: 1000 }
  expect heap.frontier == 240
  expect heap.free_many([128, 240, 128]) fails ListedTwice { address: 128 }
  expect heap.frontier == 240
  expect heap.free_many([128, 240]) == 224 and heap.frontier == 352
  expect heap.holes(:binned) == [(128, 224)] and heap.holes(:chain) == [(464, 560)]
}

test "on the way back, a list merges across the frontier into the chain" {
  var heap = four_blocks(:binned)
  heap.convert_to(:chain)
  heap.step(3)
  expect heap.frontier == 240
  expect heap.free_many([128, 240]) == 224 and heap.frontier == 128
  expect heap.holes(:chain) == [(128, 224), (464, 560)] and heap.holes(:binned) == []
}

test "freeing a list that has the misfit lets the upgrade start" {
  var heap = Heap.new(1 << 30, :chain)
  expect (heap.allocate(600 << 20), heap.allocate(100)) == (16, 629_145_632)
  expect heap.convert_to(:binned) fails Misfit { address: 16, .. }
  expect heap.free_many([16, 629_145_632]) == 629_145_728
  heap.convert_to(:binned)
  expect heap.is_converting()
}

// If each address were compared with all those before it, this would fail by its time limit.
test "a million blocks are freed in one call, in a shuffled order" {
  var heap = Heap.new(64 << 20, :binned), addresses = List<Address>(), rng = random.new(1)
  for _ in 0..1_000_000 { addresses.push(heap.allocate(40)) }
  rng.shuffle(edit addresses)
  expect heap.free_many(addresses) == 48_000_000
  expect heap.holes(:binned) == [(16, (64 << 20) - 16)]
}

test "the smallest heap has room for one block of 12 bytes, and converts in one step" {
  (layout, other) = each((Layout.chain, Layout.binned), (:binned, :chain))
  var heap = Heap.new(47, layout)
  expect heap.allocate(13) fails :no_room
  expect heap.allocate(12) == 16
  expect heap.allocate(0) fails :no_room
  heap.convert_to(other)
  expect heap.step(9) == 1 and not heap.is_converting()
}

// This test and the next record which gap is taken today. No rule promises either choice.
test "the chain's search goes on from where the last one ended" {
  var heap = Heap.new(1024, :chain)
  for (length, address) in [(12, 16), (12, 32), (100, 48), (12, 160)] {
    expect heap.allocate(length) == address
  }

  for address in [16, 48] { heap.free(address) }
  expect heap.allocate(60) == 48
  expect heap.allocate(12) == 112 and not heap.is_live(16)
}

test "the bins give out the newest hole of the smallest size that fits" {
  var heap = Heap.new(1024, :binned)
  for (length, address) in [(40, 16), (0, 64), (40, 80), (0, 128), (100, 144), (0, 256)] {
    expect heap.allocate(length) == address
  }

  for address in [16, 80, 144] { heap.free(address) }
  expect (heap.allocate(40), heap.allocate(20), heap.allocate(0)) == (80, 16, 48)
}

test "a block that's reallocated from the frontier leaves a hole that merges across it" {
  var heap = Heap.new(1024, :chain)
  for address in [16, 128, 240] { expect heap.allocate(100) == address }
  heap.bytes(128).copy_from(counting(100))
  heap.free(16)
  heap.convert_to(:binned)
  heap.step(1)
  expect heap.frontier == 128
  expect heap.reallocate(128, 200) == 352 and heap.bytes(352).starts_with(counting(100))
  expect heap.frontier == 240
  expect heap.holes(:binned) == [(16, 224)] and heap.holes(:chain) == [(560, 464)]
}

test "a free can finish a conversion, with no further step" {
  var heap = Heap.new(1024, :chain)
  for address in [16, 128] { expect heap.allocate(100) == address }
  heap.convert_to(:binned)
  heap.step(1)
  heap.free(16)
  expect heap.frontier == 128 and heap.unconverted_bytes() == 896
  heap.free(128)
  expect not heap.is_converting() and heap.frontier == 1024
  expect heap.holes(:binned) == [(16, 1008)]
}

test "each refusal names the first misfit that's left" {
  var heap = Heap.new(1 << 31, :chain)
  (a, b, c) = (heap.allocate(half_gib), heap.allocate(half_gib), heap.allocate(half_gib))
  expect (a, b, c) == (16, 536_870_944, 1_073_741_872)
  expect heap.misfits(:binned).map(misfit => misfit.address) == [a, b, c]
  expect heap.convert_to(:binned) fails Misfit { address: 16, .. }
  heap.free(a)
  expect heap.convert_to(:binned) fails Misfit { address: 536_870_944, .. }
  heap.resize(b, half_gib - 1)
  expect heap.convert_to(:binned) fails Misfit { address: 1_073_741_872, .. }
  expect heap.reallocate(c, 0) == c
  heap.convert_to(:binned)
  expect heap.is_converting()
}

test "an address that has been given out again is the new block's, in a list too" {
  layout = each(Layout.all)
  var heap = Heap.new(1024, layout)
  for address in [16, 128] { expect heap.allocate(100) == address }
  heap.free(128)
  expect heap.allocate(50) == 128
  expect heap.free_many([16, 128]) == 176 and heap.free_bytes(layout) == 1008
}

fn Heap.allocation_refusal(edit self, length: Size) -> Text? {
  _ = @allocate(length) catch refusal { return "{refusal}" }
  none
}

test "a length that's too long is told the target's limit, from the start of a conversion" {
  var heap = Heap.new(1024, :binned)
  expect heap.allocation_refusal(2_147_483_648) == "a binned block holds at most 536870911 bytes"
  heap.convert_to(:chain)
  expect heap.allocation_refusal(2_147_483_648) == "a chain block holds at most 2147483647 bytes"
  expect heap.allocate(2_147_483_647) fails :no_room
}
