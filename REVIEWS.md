# Reviews

## 2027-01-09, of commit 620ca26
One bug, of speed. I found no wrong answer, lost byte or panic on allowed input.

### Bug: refilling a binned heap's holes takes minutes, where the chain takes milliseconds
**Input.** Fill a heap of 512 MiB with records of 500 and 520 bytes, free every other one, and
finish the upgrade. Half of the heap is then free. Allocate as many records of 520 bytes as were
freed. Save this in a subfolder, and build it with `stet build`:

```stet
import heapshift { Address, Heap, Layout }

fn main() {
  for layout in Layout.all {
    var heap = Heap.new(512 << 20, :chain), blocks = List<Address>()
    loop {
      length = if blocks.size % 4 < 2 { 500 } else { 520 }
      blocks.push(heap.allocate(length) catch :no_room { break })
    }

    for at in 0..blocks.size by 2 { heap.free(blocks[at]) }
    heap.convert_to(layout)
    while heap.is_converting() { heap.step(256) }

    start = Clock.monotonic()
    for _ in 0..blocks.size / 4 { _ = heap.allocate(520) }
    Console.print("{layout}: {blocks.size / 4} allocations took {Clock.monotonic() - start}")
  }
}
```

**The right answer.** All 258,111 allocations succeed within a second or so, in either layout. Each
has a hole of just its size, and SPEC.md calls the binned heap the better allocator.

**What it did.** They all succeed, in 24 ms in the chain, but in **84 s** after the upgrade. Twice
the heap takes four or five times as long: 0.2 s at 32 MiB, 1.2 s at 64 MiB and 21 s at 256 MiB.

It needs neither that order nor a conversion. In a heap of 512 MiB that's binned from the start,
with either length chosen at random and a random quarter of the blocks freed, the 146,980
allocations that there's room for took **148 s** on a busy machine. The chain took 65 ms.

README.md does say that an allocation in the bins may search a list. But what the owner has
accepted is the slow chain and the search before a refusal, and these calls are neither.

### For the owner to decide
1. **A repeat in `free_many` is reported as something untrue.** With a live block at 16, the list
   16, 16 fails with "no live block has the address 16", and `is_live(16)` is still true. A caller
   who believes that, drops the address and tries again leaks the block. This is NOTES.md's first
   open question.
2. **Do two accepted gaps stay accepted for `free_many`?** Both were settled before it existed.
   - One call can hold up the server for a long time in the chain. With 100,000 holes lower in a
     heap of 64 MiB, a list of 100,000 neighbors took 34 s newest first, as its single frees did.
     Oldest first, or in the bins, it took 2 ms.
   - A list doesn't catch a stale address that has been given out again. Allocate A and B, free B,
     and allocate C, which gets B's address and its bytes. The list A, B then succeeds, and frees C.

### What I tried
- 5,000 random runs of 1,000 calls, against a model of my own, in heaps of 32 bytes to 64 KiB. They
  mixed allocations, frees, reallocations, lists, steps and reversals, and filled the blocks with
  bytes that look like headers and links. Each accepted list was compared with single frees.
- Lists with a repeat, 0, a negative address, the heap's end, 2^32 + 16, and Int's two extremes.
- The smallest and largest heaps, lengths around 512 MiB, 2 GiB and 2^56, three misfits at once,
  budgets of 0 and 2^56, and asking for 600 MiB on the way back, before and after a step.
- Writing past a block's end, a negative length and too large a heap. Each stops the program.
- From another project: the README's example, slow/importer.sh, and ten more ways of writing to a
  block. They all prove with no steps. The "1 unproved guard" that an importer is told of is the
  range in `Arena.contents`, and none of my calls made it fail.
