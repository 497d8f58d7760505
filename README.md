# heapshift
A heap that converts its headers and free lists to a new layout a little at a time, while live
blocks stay put and calls continue.

It has two layouts. The **chain** keeps its free blocks in one list, which it has to search. The
**binned** layout sorts them by size and tags them, and merges a freed block in constant time. While
a conversion runs, the blocks below a frontier are binned and the rest are in the chain.

## Using it
Add it with `stet add DIR local/heapshift`, where DIR is this folder.

```stet
import local/heapshift { Heap }

fn main() {
  var heap = Heap.new(1 << 20, :chain)
  greeting = heap.allocate(5)
  heap.bytes(greeting).copy_from("hello")

  heap.convert_to(:binned)  // If a block is in the way, this fails and names it.
  while heap.is_converting() {
    heap.step(64)  // This converts at most 64 blocks.
    scratch = heap.allocate(100)  // Calls go on between steps.
    heap.free(scratch)
  }

  Console.print(heap.bytes(greeting).utf8_lossy())
}
```

| Call | What it does |
|-|-|
| `Heap.new(size, layout)` | Makes an empty heap of 32 bytes to 2 GiB. |
| `allocate(length)` | Returns a new block's address, or fails with `:no_room` or `:too_long`. The block isn't zeroed. |
| `bytes(address)` | Lends a block's contents, to read or to change. |
| `free(address)` | Frees a block. This and `bytes` fail with `NotLive` unless `is_live(address)`. |
| `misfits(layout)` | Warns which blocks that layout can't describe, in constant time. |
| `convert_to(layout)` | Starts or reverses a conversion, in constant time, or fails with the first `Misfit`. |
| `step(budget)` | Converts at most `budget` blocks, and returns how many it did. |
| `target`, `frontier`, `is_converting()`, `unconverted_bytes()`, `free_bytes(layout)` | Say how far it has got. |
| `blocks()`, `free_blocks(layout)` | List the blocks, for diagnosis. These aren't budgeted. |

A binned header can't describe a live block of 512 MiB or more. The chain can describe any block, so
going back to it is never refused. As with `malloc`, a freed address may be given out again, and a
stale copy of it then refers to the new block.

`stet run demo/main.stet` draws an upgrade that's refused, started, reversed and finished.

## Speed
A block costs a header of 4 bytes, and is rounded up to 16. An index of live blocks adds 0.8% to the
heap. These times are from bench/main.stet (`stet build bench/main.stet -o tmp/bench`, and then
`tmp/bench 2048`), in a half-free heap of small blocks. Larger heaps miss the cache more.

| Heap | Free and allocate, chain | Free and allocate, binned | Median step of 256, to binned | To chain |
|-|-|-|-|-|
| 1 MiB | 160 ns | 85 ns | 6 µs | 8 µs |
| 2 GiB, 11 million blocks | 890 ns | 620 ns | 14 µs | 26 µs |

A call in the chain may pass every free block. In the bins, only an allocation that finds no larger
bin to take from searches a list.

## What's proved
- A step always ends, makes exactly as many block conversions as it reports, and never more than its
  budget. It stops short only if the conversion is over. That each takes constant time is only
  measured.
- `convert_to` is refused exactly when `misfits` lists a block, and then changes nothing. Otherwise
  it changes only the target. That `misfits` finds every such block is only tested.
- A header gives back the length or size, the layout and the flags that it was made with.
- Every size that belongs in a later bin is larger than every size in an earlier one.

The compiler also checks that `allocate`, `free` and `step` never call the system's allocator.

## What's only tested
The rest of the rules in NOTES.md are tested and not proved: live blocks keep their place and their
contents, every free byte is in exactly one layout's lists, free neighbors merge, a refusal names
the right block, each conversion changes just one block, progress is never lost, and a bad
address is refused.

tests/model.tests checks them against a plain list after every call, for generated calls and for
every merge in a heap of five blocks. test/largest_heap.stet converts a full heap of 2 GiB back and
forth. At run time, every access to the heap's memory is checked to be in bounds.
