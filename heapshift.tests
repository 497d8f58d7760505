// The helpers that several parts' tests share, and the tests of the heap as a whole. Each part has
// its own tests beside it. The timed tests and the slow model are in tests/.

const half_gib = 1 << 29

// A new heap, in which a block of each of these lengths has been given the address beside it.
fn heap_with(size: HeapSize, layout: Layout, blocks: [(Int, Address)]) -> Heap {
  var heap = Heap.new(size, layout)
  for (length, address) in blocks { expect heap.allocate(length) == address }
  heap
}

// A heap with no room left, whose blocks have 16 bytes each and are at 16, 32 and so on.
fn full_heap(count: Size, layout: Layout) -> Heap {
  var heap = Heap.new(16 + 16 * count, layout)
  for _ in 0..count { _ = heap.allocate(12) }
  heap
}

// A heap of 1 GiB, which is all free but for a block of 100 bytes at 16.
fn roomy_heap(layout: Layout) -> Heap { heap_with(1 << 30, layout, [(100, 16)]) }

// Starts a conversion to the other layout, converts this many blocks, and then heads for `target`.
// So if that's the layout that the heap began in, the conversion is reversed.
pub fn convert_partway(edit heap: Heap, blocks: Size, target: Layout) fails Misfit {
  heap.convert_to(if heap.target == :chain { :binned } else { :chain })
  heap.step(blocks)
  heap.convert_to(target)
}

// Draws each block as its layout's initial and its size in units of 16 bytes, with a capital letter
// if it's live. "C1 c3" is a live block of 16 bytes and a free one of 48, both in the chain.
fn Heap.picture(self) -> Text {
  words = @blocks().map(block => {
    initial = block.layout.name[..1]
    "{if block.is_free { initial } else { initial.upper_ascii() }}{block.size / 16}"
  })

  words.join(" ")
}

// The address and the size of each block in one layout's free lists, in order of address.
fn Heap.holes(self, layout: Layout) -> List<(Address, Size)> {
  @free_blocks(layout).map(block => (block.address, block.size)).sorted()
}

test "a block has exactly the bytes that were asked for" {
  var heap = Heap.new(160, :chain)
  word = heap.allocate(5)
  empty = heap.allocate(0)
  heap.bytes(word).copy_from("hello")
  expect heap.bytes(word) == "hello".bytes and heap.bytes(empty).is_empty()
  expect (word, empty) == (16, 32) and heap.picture() == "C1 C1 c7"
}

test "an address that isn't a live block's is refused" {
  var heap = full_heap(3, :chain)
  heap.free(32)
  address = each(32, 0, 17, 64, -16, Int.min_value(), Int.max_value())
  expect heap.free(address) fails NotLive { address }
  expect heap.free_many([16, address, 48]) fails NotLive { address }
  expect heap.bytes(address) fails NotLive { address }
  expect heap.longest_length(address) fails NotLive { address }
  length = each(0, 1 << 56)
  expect heap.resize(address, length) fails NotLive { address }
  expect heap.reallocate(address, length) fails NotLive { address }
  expect heap.picture() == "C1 c1 C1"
}

test "contents that look like a header don't make a block" {
  var heap = Heap.new(160, :chain)
  block = heap.allocate(60)
  heap.bytes(block).store_le32(12, header.Header.chain_live(12).bits)
  expect heap.free(block + 16) fails NotLive { .. }
}
