// Resizes and reallocates the largest blocks that a heap can hold, and times a table that grows.

import heapshift { Heap, Layout }

const heap_size = 1 << 31

// Every 4 bytes of a block hold their own offset, so a copy that's out of place would show.
fn number(edit bytes: [u8]) {
  for at in 0..bytes.size - 3 by 4 { bytes.store_le32(at, u32(at)) }
}

fn check_numbered(bytes: [u8]) {
  for at in 0..bytes.size - 3 by 4 {
    if bytes.load_le32(at) != at { panic("the bytes at offset {at} changed") }
  }
}

// The old block and the new one have to fit side by side, so this is the most that can be copied.
fn move_largest(layout: Layout) {
  var heap = Heap.new(heap_size, layout)
  length = min(heap_size / 2 - 36, layout.max_length - 3)
  first = heap.allocate(length)
  neighbor = heap.allocate(12)
  number(edit heap.bytes(first))
  number(edit heap.bytes(neighbor))

  moved = heap.reallocate(first, length + 1)
  if moved == first or heap.is_live(first) { panic("the block didn't move") }
  check_numbered(heap.bytes(moved)[..length])
  check_numbered(heap.bytes(neighbor))
}

fn grow_to_longest(layout: Layout) {
  var heap = Heap.new(heap_size, layout)
  block = heap.allocate(100)
  number(edit heap.bytes(block))
  heap.resize(block, min(heap_size - 20, layout.max_length))
  if heap.longest_length(block) != heap.bytes(block).size { panic("it could still grow") }

  heap.resize(block, 100)
  check_numbered(heap.bytes(block))
  if heap.free_bytes(layout) != heap_size - 128 { panic("the spare bytes didn't come back") }
}

fn time_growth(layout: Layout) {
  var heap = Heap.new(1 << 29, layout)
  block = heap.allocate(300 << 20)
  start = Clock.monotonic()
  for added in 1..=1_000_000 {
    if heap.reallocate(block, (300 << 20) + added) != block { panic("the table moved") }
  }

  time = Clock.monotonic() - start
  Console.print("{layout}: a million reallocations took {time}")
  if time > 5s { panic("they should take well under 10 s") }
}

fn main() {
  for layout in Layout.all {
    move_largest(layout)
    grow_to_longest(layout)
    time_growth(layout)
  }
}
