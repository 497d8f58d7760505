# Reviews

## 2027-01-09, of commit 620ca26
One bug, of speed. I found no wrong answer, lost byte or panic on allowed input.

### Bug: refilling a binned heap's holes takes minutes, where the chain takes milliseconds
**Input.** Fill a heap of 512 MiB with records of 500 and 520 bytes, free every other one, and
finish the upgrade. Half of the heap is then free. Allocate as many records of 520 bytes as were
freed. Save this in a subfolder, and build it with `stet build`:

```stet
import heapshift { Address, Heap, Layout }

fn main() {
  for layout in Layout.all {
    var heap = Heap.new(512 << 20, :chain), blocks = List<Address>()
    loop {
      length = if blocks.size % 4 < 2 { 500 } else { 520 }
      blocks.push(heap.allocate(length) catch :no_room { break })
    }

    for at in 0..blocks.size by 2 { heap.free(blocks[at]) }
    heap.convert_to(layout)
    while heap.is_converting() { heap.step(256) }

    start = Clock.monotonic()
    for _ in 0..blocks.size / 4 { _ = heap.allocate(520) }
    Console.print("{layout}: {blocks.size / 4} allocations took {Clock.monotonic() - start}")
  }
}
```

**The right answer.** All 258,111 allocations succeed within a second or so, in either layout. Each
has a hole of just its size, and SPEC.md calls the binned heap the better allocator.

**What it did.** They all succeed, in 24 ms in the chain, but in **84 s** after the upgrade. Twice
the heap takes four or five times as long: 0.2 s at 32 MiB, 1.2 s at 64 MiB and 21 s at 256 MiB.

It needs neither that order nor a conversion. In a heap of 512 MiB that's binned from the start,
with either length chosen at random and a random quarter of the blocks freed, the 146,980
allocations that there's room for took **148 s** on a busy machine. The chain took 65 ms.

README.md does say that an allocation in the bins may search a list. But what the owner has
accepted is the slow chain and the search before a refusal, and these calls are neither.

### For the owner to decide
1. **A repeat in `free_many` is reported as something untrue.** With a live block at 16, the list
   16, 16 fails with "no live block has the address 16", and `is_live(16)` is still true. A caller
   who believes that, drops the address and tries again leaks the block. This is NOTES.md's first
   open question.
2. **Do two accepted gaps stay accepted for `free_many`?** Both were settled before it existed.
   - One call can hold up the server for a long time in the chain. With 100,000 holes lower in a
     heap of 64 MiB, a list of 100,000 neighbors took 34 s newest first, as its single frees did.
     Oldest first, or in the bins, it took 2 ms.
   - A list doesn't catch a stale address that has been given out again. Allocate A and B, free B,
     and allocate C, which gets B's address and its bytes. The list A, B then succeeds, and frees C.

### What I tried
- 5,000 random runs of 1,000 calls, against a model of my own, in heaps of 32 bytes to 64 KiB. They
  mixed allocations, frees, reallocations, lists, steps and reversals, and filled the blocks with
  bytes that look like headers and links. Each accepted list was compared with single frees.
- Lists with a repeat, 0, a negative address, the heap's end, 2^32 + 16, and Int's two extremes.
- The smallest and largest heaps, lengths around 512 MiB, 2 GiB and 2^56, three misfits at once,
  budgets of 0 and 2^56, and asking for 600 MiB on the way back, before and after a step.
- Writing past a block's end, a negative length and too large a heap. Each stops the program.
- From another project: the README's example, slow/importer.sh, and ten more ways of writing to a
  block. They all prove with no steps. The "1 unproved guard" that an importer is told of is the
  range in `Arena.contents`, and none of my calls made it fail.

## 2027-01-09, a second review, of commit ab47d81
I found no new bug. The code hasn't changed since the review above, so its bug is still open.

### For the owner to decide
1. **Should one small hole hide all the holes that fit?** In the bins it does, and a large
   allocation can then be refused where the chain serves it. In a new heap of 64 MiB, allocate 500
   bytes, then 0 bytes, and then 60,000 records of 520. Free every other record, from the first, and
   then the block of 500. Allocate 30,000 records again, and then 30 MiB.
   - The chain refills all 30,000 holes, and has room for the 30 MiB. So do the bins, if the block
     of 500 isn't freed.
   - With it freed, the bins refill **none** of them, and refuse the 30 MiB with `:no_room`, though
     33.8 MiB are free.

   No rule promises which gap is taken, and this choice keeps those allocations quick. It's also far
   milder with random lengths and frees, where 85% or more of the new records went into holes.
2. **Is growing in place allowed to be this slow in the chain?** The ticket for resizing let it
   search as a free does, but a table that grows pays for that search each time that its size
   changes. In 64 MiB, allocate 300,000 blocks of 40 bytes and then an empty table, and free every
   other one of the first 200,000. Growing the table by 16 bytes, 100,000 times, took **68 s** in
   the chain and 1 ms in the bins, though nothing but free space came after it.
3. **Does the package have to run as JavaScript or Wasm?** README.md allows a heap of 2 GiB, and
   names no target. Under `stet test --js` and `--wasm`, making one runs out of memory, so three
   tests fail. The other 54 pass, and a heap of 2,047 MiB works. In JavaScript, that's the
   toolchain's limit on the size of a list.

### What I tried
- Large heaps, since the last review's random runs stopped at 64 KiB. I made 3,000 runs of 1,500
  calls against a model of my own, in heaps of 128 KiB to 2 GiB, with lengths near each power of two
  and each gap's size. They checked the refusals, both layouts' lists, `blocks()`, `misfits`,
  `unconverted_bytes` and both ends of each block's contents.
- The speed of 30 loads like a server's, in each layout, and with a conversion running either way,
  paused halfway or reversed again and again. A free and an allocation together averaged at most
  3 µs, or 17 µs in a heap so crowded that it refused some.
- Tables that grow by `reallocate`, up to eight in turn or among short-lived blocks. The chain
  copied up to 5.4 GiB where the bins copied 84 MiB, but no run took a second.
- `free_many` of 4 million blocks, oldest first, newest first and shuffled. It took at most 1.8
  times as long as single frees. Steps across gaps of 290 MiB took 12 ns a block.
- 99 tasks sharing one heap, while another stepped and reversed it. No block was damaged.
- A caller's slips, such as writing through a borrow after a free, editing a copy of the heap,
  replacing a block's slice and setting `frontier`. The compiler refuses each.
- The demo, the benchmark at six sizes, and `stet release`, which passes.
