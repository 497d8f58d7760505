// Fills a chain with records of two nearly equal lengths, frees every other one, and upgrades it.
// Refilling the longer records' holes has to be quick, though as many others are just too small.

import heapshift { Address, Heap, HeapSize }

data Case { size: HeapSize, shorter: Size, longer: Size, records: Size, bytes_left: Size }

const cases = [
  Case { size: 512 << 20, shorter: 500, longer: 520, records: 1_032_444, bytes_left: 132_152_848 },
  Case { size: 1 << 30, shorter: 4092, longer: 4096, records: 261_632, bytes_left: 267_915_248 },
]

fn Case.upgraded_heap(self) -> Heap {
  var heap = Heap.new(@size, :chain), records = List<Address>()
  loop {
    length = if records.size % 4 < 2 { @shorter } else { @longer }
    records.push(heap.allocate(length) catch :no_room { break })
  }

  if records.size != @records { panic("the heap held {records.size} records") }
  for at in 0..records.size by 2 { heap.free(records[at]) }
  heap.convert_to(:binned)
  while heap.is_converting() { heap.step(256) }
  heap
}

fn Case.refill(self) {
  var heap = @upgraded_heap()
  start = Clock.monotonic()
  for done in 0..@records / 4 {
    _ = heap.allocate(@longer)
    if Clock.monotonic() - start >= 1s { panic("only {done} holes were refilled in a second") }
  }

  Console.print("{@records / 4} records of {@longer} bytes took {Clock.monotonic() - start}")
  free = heap.free_bytes(:binned)
  if free != @bytes_left { panic("{free} bytes are left") }
  _ = heap.allocate(@longer) catch :no_room { return }
  panic("there was room for one more")
}

fn main() {
  for case in cases { case.refill() }
}
