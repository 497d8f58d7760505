// Frees the longest list that a heap can accept, and times a shuffled list beside single frees.

import heapshift { Address, Heap, Layout, ListedTwice }
import random

const heap_size = 1 << 31

fn allocate_many(edit heap: Heap, count: Size, length: Size) -> List<Address> {
  var addresses = List<Address>()
  for _ in 0..count { addresses.push(heap.allocate(length)) }
  addresses
}

fn check_refused(edit heap: Heap, addresses: [Address], named: Address) {
  heap.free_many(addresses) catch ListedTwice(refusal) {
    if refusal.address != named { panic("the refusal named {refusal.address}") }
    return
  }

  panic("a list that ends in {named} was accepted")
}

// A repeat at the very end is the most that a refusal ever has to undo.
fn free_longest(layout: Layout) {
  var heap = Heap.new(heap_size, layout)
  var addresses = allocate_many(edit heap, heap_size / 16 - 1, 0)
  addresses.push(16)
  check_refused(edit heap, addresses, 16)
  if heap.free_bytes(layout) != 0 { panic("a refusal freed something") }

  _ = addresses.pop()
  if heap.free_many(addresses) != heap_size - 16 { panic("it returned the wrong total") }
  if heap.blocks().size != 1 { panic("the free blocks didn't all merge") }
}

fn time_shuffled(layout: Layout) {
  var together = Heap.new(64 << 20, layout), rng = random.new(1)
  var addresses = allocate_many(edit together, 1_000_000, 40)
  rng.shuffle(edit addresses)
  var singly = copy together

  start = Clock.monotonic()
  together.free_many(addresses)
  middle = Clock.monotonic()
  for address in addresses { singly.free(address) }
  (time, single_time) = (middle - start, Clock.monotonic() - middle)

  Console.print("{layout}: a list of a million took {time}, and single frees took {single_time}")
  if together.blocks() != singly.blocks() { panic("single frees left other blocks") }
  if time > 5s { panic("it should take well under 10 s") }
}

fn main() {
  for layout in Layout.all {
    free_longest(layout)
    time_shuffled(layout)
  }
}
