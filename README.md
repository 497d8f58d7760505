# heapshift
A heap that converts its headers and free lists to a new layout a little at a time, while live
blocks stay put and calls continue.

It has two layouts. The **chain** keeps its free blocks in one list, which it has to search. The
**binned** layout sorts them by size and tags them, and merges a freed block in constant time. While
a conversion runs, the blocks below a frontier are binned and the rest are in the chain.

## Using it
Add it with `stet add DIR local/heapshift`, where DIR is this folder.

```stet
import local/heapshift { Heap }

fn main() {
  var heap = Heap.new(1 << 20, :chain)
  greeting = heap.allocate(5)
  heap.bytes(greeting).copy_from("hello")

  heap.convert_to(:binned)  // If a block is in the way, this fails and names it.
  while heap.is_converting() {
    heap.step(64)  // This converts at most 64 blocks.
    scratch = heap.allocate(100)  // Calls go on between steps.
    heap.free(scratch)
  }

  longer = heap.reallocate(greeting, 12)  // This only moves the block if it can't grow in place.
  heap.bytes(longer)[5..].copy_from(", world")
  Console.print(heap.bytes(longer).utf8_lossy())

  reply = heap.allocate(100)
  freed = heap.free_many([longer, reply])  // This frees both, or fails and frees neither.
  Console.print("{freed} bytes came back")
}
```

| Call | What it does |
|-|-|
| `Heap.new(size, layout)` | Makes an empty heap of 32 bytes to 2 GiB. |
| `allocate(length)` | Returns a new block's address, or fails with `:no_room` or `:too_long`. The block isn't zeroed. |
| `bytes(address)` | Lends a block's contents, to read or to change. |
| `free(address)` | Frees a block. This, `bytes` and the next three fail with `NotLive` unless `is_live(address)`. |
| `resize(address, length)` | Changes a block's length in place, or fails with `:too_long` or `:cant_grow`. It grows only into a free block just after it, and can always shrink. Added bytes aren't zeroed. |
| `longest_length(address)` | Gives the greatest length that `resize` would accept now, in constant time. |
| `reallocate(address, length)` | Resizes a block if it can, and otherwise copies it to a new block and frees the old one. Returns its address, or fails with `:too_long` or `:no_room`. |
| `free_many(addresses)` | Frees all the listed blocks, and returns how many bytes became free, counting headers and padding. Or it fails with `NotLive` or `ListedTwice`, and frees none. |
| `misfits(layout)` | Warns which blocks that layout can't describe, in constant time. |
| `convert_to(layout)` | Starts or reverses a conversion, in constant time, or fails with the first `Misfit`. |
| `step(budget)` | Converts at most `budget` blocks, and returns how many it did. |
| `target`, `frontier`, `is_converting()`, `unconverted_bytes()`, `free_bytes(layout)` | Say how far it has got. |
| `blocks()`, `free_blocks(layout)` | List the blocks, for diagnosis. These aren't budgeted. |

Only a native build is promised the full 2 GiB. As JavaScript or Wasm, making such a heap runs out
of memory.

For a length of up to 65,536 bytes, the bins promise two things. If they have room, an allocation's
work has a fixed limit. If one of their free blocks has exactly the size that's needed, it takes
such a block. Longer blocks share bins with others of nearly their size, and get neither promise.

A binned header can't describe a live block of 512 MiB or more. The chain can describe any block, so
going back to it is never refused. If a block of 512 MiB or more finds no room on the way back to
the chain, it's worth asking for again after more steps, since only the chain's side can hold it.

`free_many` takes addresses in any order, and `NotLive` names the first one that isn't live. If they
all are but one repeats, that's a double free, and is refused with `ListedTwice`. It names the first
address to come a second time, whose block is still live, as all the others are.

As with `malloc`, a freed address may be given out again, and a stale copy of it then refers to the
new block. That includes the old address of a block that `reallocate` has moved.

If your program writes to a block, its own `stet prove` or release proves again that the heap stays
sound, which takes about a minute the first time. Ordinary writes need no proof steps from you, and
proofs/owner.stet has the ones that were tried.

`stet run demo/main.stet` draws an upgrade that's refused, started, reversed and finished.

## Speed
A block costs a header of 4 bytes, and is rounded up to 16. An index of live blocks adds 0.8% to the
heap, and the table of bins adds 18 KB, in either layout. These times are from bench/main.stet
(`stet build bench/main.stet -o tmp/bench`, and then `tmp/bench 2048`), in a half-free heap of small
blocks. Larger heaps miss the cache more.

| Heap | Free and allocate, chain | Free and allocate, binned | Median step of 256, to binned | To chain |
|-|-|-|-|-|
| 1 MiB | 160 ns | 85 ns | 6 µs | 8 µs |
| 2 GiB, 11 million blocks | 890 ns | 620 ns | 14 µs | 26 µs |

In the bins, refilling 258,111 holes of 520 bytes takes about 10 ms (test/refill.stet). Only an
allocation of more than 65,536 bytes that finds no larger bin to take from searches a list, and it
stops as soon as the chain turns out to have room.

**A call in the chain may pass every free block.** So may each address in a list, and each resize
that changes a block's size. With 100,000 holes lower in the heap, freeing a list of 100,000 took
40 s, and 100,000 resizes took 78 s.

A resize's time doesn't depend on either length. It's constant in the bins, and in the chain it may
search as a free does. Growing a block of 300 MiB by a byte takes about 8 ns in either layout, in an
otherwise empty heap (test/largest_resize.stet). A reallocation that moves a block copies its bytes.

`free_many` takes about as long as the single frees would. A million small blocks in a shuffled
order take about 0.2 s in the bins and 0.5 s in the chain, either way (slow/largest_list.stet).

## What's proved
These hold for every size of heap, after any calls, wherever the frontier is, and whatever owners
write in their blocks. They're proved of the real bytes, links and bitmaps.

- **Live blocks stay put.** A block keeps its address, its length and its contents until you free,
  write to, resize or reallocate that very block. Steps and calls on other blocks don't change it.
- **Resizing and reallocating keep your bytes,** up to the shorter length. The block gets exactly
  the length that was asked for, and the size of a new block of that length. A refusal changes
  nothing, not even the frontier.
- **A resize succeeds exactly when its length is at most `longest_length`.** That's the greatest
  length at which the block would stay in the heap and overlap no live block, and that both its own
  layout and the target can describe. So a block can always shrink. A live block's resize is refused
  with `:too_long` exactly when the target can't describe the length, and otherwise `:cant_grow`.
- **A reallocation keeps the address exactly when a resize would succeed.** Otherwise the new block
  overlaps none that was live, and the old one is freed. A live block's reallocation is only refused
  for an allocation's two reasons, and the block's own bytes don't count as room to move to.
- **Every free byte is in exactly one layout's lists,** once, and no live byte is in any. That's the
  layout on its side of the frontier. `free_bytes` is the size of a layout's free blocks, and two
  free blocks are never neighbors.
- **An allocation is refused for just two reasons.** `:too_long` means exactly that the target can't
  describe the block. `:no_room` means that no gap between live blocks is large enough, on a side
  that could describe it. A refusal changes nothing. A new block has the length that was asked for,
  and overlaps no other.
- **A bad address is refused.** `free`, `bytes`, `resize`, `longest_length` and `reallocate` fail
  with `NotLive` exactly when no live block has the address, and then change nothing. No call's
  `NotLive` ever names a live block.
- **`free_many` frees every listed block, or changes nothing,** not even the frontier. It fails with
  `NotLive` exactly when an address isn't live, and names the first. It fails with `ListedTwice`
  exactly when all are live and one repeats, and names the first to come a second time. A success
  leaves the same heap as single frees in the list's order would, and every block that wasn't listed
  keeps its address, its length and its bytes. It returns the total size of the listed blocks, and
  the free bytes rise by exactly that.
- **A step keeps to its budget.** It converts exactly as many blocks as it reports, and never more
  than its budget. It only stops short if every block is converted. For each block, it reads at most
  6 of the heap's words, writes at most 7, and searches the index of live blocks at most once.
- **A free or a reallocation converts at most two blocks,** and an allocation converts none. A
  resize converts one block if the size changes and the frontier lies between the resized block and
  a free one just after it, and otherwise none.
- **A conversion ends if you keep stepping,** unless you reverse it. Allocating, freeing, resizing
  and reallocating never undo its progress.
- **Resizing a binned block takes constant work.** A resize that succeeds there reads at most 20 of
  the heap's words, writes at most 16, and searches the index at most once. `longest_length` reads
  at most 2, in either layout.
- **If the bins have room for an allocation of up to 65,536 bytes, its work has a fixed limit.** It
  succeeds, reads at most 5 of the heap's words and writes at most 9, however many holes either
  layout has.
- **If a binned free block has exactly the size for up to 65,536 bytes, an allocation takes such a
  block.** So does a reallocation that moves.
- **While the chain has room for an allocation, holes in the bins can't stall it.** It reads at most
  18 of the heap's words, and 6 more for each of the chain's free blocks that's too small.
- **A refused conversion names the right block.** `misfits` lists exactly the live blocks that are
  too long for a layout, in order, and reads at most 4 headers. `convert_to` is refused exactly when
  there's such a block, names the first, and changes nothing. Otherwise it changes only the target.
- **Calls finish.** `allocate`, `free`, `free_many`, `step`, `resize`, `longest_length` and
  `reallocate` always end. Given arguments in range, they never panic, and nor do `new`, `misfits`
  and `convert_to`.

The compiler also checks that those seven calls never call the system's allocator.

The claims are in heapshift.stet and its parts, and those about several calls are in
proved.stet. They rest on a model of the memory (proofs/model.stet), which costs nothing at
run time. `stet doc FILE --code` prints a file without its proofs.

### Where the proofs stop
- No claim limits the work of an allocation that's refused, or of one of more than 65,536 bytes that
  only the bins have room for. Such a long one may pass every hole of about its size.
- Nor does a claim limit the work of `free`, `free_many`, `reallocate` or `convert_to` in either
  layout, or of `resize` in the chain. So it isn't proved that the bins merge in constant time.
- Work is counted in reads, writes and searches, and times are only measured. The index has five
  levels, and finding the next bin with a block reads at most four words of a bitmap, but no claim
  counts those.
- Reads and writes are counted at `load` and `store` in arena.stet. Nothing stops new code in that
  file from going around them, as the copy in `reallocate` does.
- That a write spares other blocks is proved of `copy_from` on a whole block. Other writes rest on
  `bytes` lending just that block's contents, which is proved.
- The answers of `free_blocks` and `free_bytes` are proved right, but it isn't proved that those two
  calls always end without a panic.
- The proofs take each layout's longest block from the table in header.stet. They show that a header
  can hold that length. That it couldn't hold more is only tested.
- A stale address that has been given out again is a live block's, so no call refuses it. Freeing
  it, alone or in a list, frees the new owner's block.

## What's only tested
- What `blocks()` lists, and the `layout` and `is_free` of what `free_blocks` lists.
- That `unconverted_bytes` is the total size of the blocks that are left to convert.
- That a free only converts blocks that it merges across the frontier.
- That a resize's time in the chain doesn't depend on either length.
- That a reallocation which moves a block takes the very gap that an allocation would, and converts
  the blocks that a free would.
- That holes in the chain don't slow an allocation of over 65,536 bytes that the bins can serve.
- Which gap an allocation takes where no exact fit is promised, and the failures' messages.

tests/model.tests checks the heap against a plain list after every call: for generated calls, for
every merge, each kind of resize and every list of up to three addresses in a heap of five blocks,
for blocks of nearly one size, and for free lists of up to 300 blocks. test/largest_heap.stet
converts a full heap of 2 GiB back and forth, test/largest_resize.stet grows and moves the largest
blocks, and test/refill.stet times the refilling of an upgraded heap's holes.

The gate doesn't run the scripts in slow/. slow/largest_list.stet frees 134 million blocks in one
call (`stet build slow/largest_list.stet -o tmp/list`, and then `tmp/list`). slow/importer.sh proves
a program that uses the package from another project. Run it after you change a claim or a lemma.
