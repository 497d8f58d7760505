# heapshift
This package is for a program that manages its own memory and can't be restarted, such as a standby
server. It gives the program a heap that can move to a better allocator while it's in use. The heap
converts itself a little at a time, every live block stays where it is, and the program goes on
allocating and freeing meanwhile.

The heap has two **layouts**, which are ways of keeping track of its blocks. The **chain** keeps its
free blocks in one list, which it has to search. The **binned** layout sorts them into bins by size,
and tags them so that a freed block merges with its neighbors in constant time. Converting from the
chain to the bins is an **upgrade**, and you can also convert back.

This page uses a few more words in a particular way.
- A **block** is a piece of the heap, and is known by its **address**, which is an offset into the
  heap. It's **live** from when you allocate it until you free it.
- A block's **length** is the number of bytes that you asked for. Its **size** is what it takes up,
  which is its length and a header of 4 bytes, rounded up to a multiple of 16.
- A **gap** is a run of bytes that no live block has. A **hole** is a free block. Free neighbors
  always merge, so each whole gap is one hole.
- The **target** is the layout that the heap is converting to, or that it's already all in.
- The **frontier** is the address that divides the two layouts. The blocks below it are binned, and
  the rest are in the chain.
- A layout can **describe** a block if its header can hold the block's length. A live block that it
  can't describe is a **misfit**.

## Upgrading a heap
Add the package with `stet add DIR local/heapshift`, where DIR is this folder.

To upgrade a heap, call `convert_to(:binned)`, and then call `step` whenever you have time to spare,
until `is_converting()` is false. Each step has a budget, which is the most blocks that it may
convert. To turn back at any point, call `convert_to(:chain)` and keep stepping.

```stet
import local/heapshift { Heap }

fn main() {
  var heap = Heap.new(1 << 20, :chain)
  greeting = heap.allocate(5)
  heap.bytes(greeting).copy_from("hello")
  for _ in 0..150 { _ = heap.allocate(40) }

  heap.convert_to(:binned)  // If there's a misfit, this fails and names it.
  while heap.is_converting() {
    converted = heap.step(64)
    Console.print("Converted {converted} blocks, and the frontier is at {heap.frontier}.")

    scratch = heap.allocate(100)  // Calls go on between steps.
    heap.free(scratch)
  }

  Console.print("The block at {greeting} still says {heap.bytes(greeting).utf8_lossy()}.")
}
```

It prints this:

```text
Converted 64 blocks, and the frontier is at 3056.
Converted 64 blocks, and the frontier is at 6128.
Converted 24 blocks, and the frontier is at 1048576.
The block at 16 still says hello.
```

For a longer example, `stet run demo/main.stet` draws an upgrade that's refused, started, reversed
and finished.

## The calls
| Call | What it does |
|-|-|
| `Heap.new(size, layout)` | Makes an empty heap of 32 bytes to 2 GiB. |
| `allocate(length)` | Returns a new block's address, or fails with `:no_room` or `:too_long`. The block isn't zeroed. |
| `bytes(address)` | Lends a block's contents, to read or to change. |
| `free(address)` | Frees a block. This, `bytes` and the next three fail with `NotLive` unless `is_live(address)`. |
| `resize(address, length)` | Changes a block's length in place, or fails with `:too_long` or `:cant_grow`. It grows only into a free block just after it, and can always shrink. Added bytes aren't zeroed. |
| `longest_length(address)` | Gives the greatest length that `resize` would accept now, in constant time. |
| `reallocate(address, length)` | Resizes a block if it can, and otherwise copies it to a new block and frees the old one. Returns its address, or fails with `:too_long` or `:no_room`. |
| `free_many(addresses)` | Frees all the listed blocks, and returns how many bytes became free, counting headers and padding. Or it fails with `NotLive` or `ListedTwice`, and frees none. |
| `misfits(layout)` | Lists the live blocks that are now too long for that layout, in constant time. |
| `convert_to(layout)` | Starts or reverses a conversion, in constant time, or fails with the first `Misfit`. |
| `step(budget)` | Converts at most `budget` blocks, and returns how many it did. |
| `target`, `frontier`, `is_converting()`, `unconverted_bytes()`, `free_bytes(layout)` | Say how far a conversion has got. |
| `blocks()`, `free_blocks(layout)` | List the blocks, for diagnosis. These aren't budgeted. |

`free_many` takes addresses in any order, and `NotLive` names the first one that isn't live. If they
all are but one repeats, that's a double free, and is refused with `ListedTwice`. It names the first
address to come a second time, whose block is still live, as all the others are.

## What's proved
The proofs cover the real bytes, links and bitmaps. They hold for every size of heap, after any
calls, wherever the frontier is, and whatever you write in your blocks.

### The main promises
- **Live blocks stay put.** A block keeps its address, its length and its contents until you free,
  write to, resize or reallocate that very block. Steps and calls on other blocks don't change it.
- **A conversion is refused exactly when there's a misfit.** The refusal names the first one, and
  changes nothing. Otherwise `convert_to` changes only the target. `misfits` warns you beforehand,
  and lists exactly those blocks, in order.
- **A step keeps to its budget.** It converts exactly as many blocks as it reports, and never more
  than its budget. It only stops short if every block is converted.
- **A conversion ends if you keep stepping,** unless you reverse it. Allocating, freeing, resizing
  and reallocating never undo its progress.
- **Every free byte is in exactly one layout's lists,** once, and no live byte is in any. That's the
  layout on its side of the frontier. `free_bytes` is the size of a layout's free blocks, and two
  free blocks are never neighbors.
- **Calls finish.** `allocate`, `free`, `free_many`, `step`, `resize`, `longest_length` and
  `reallocate` always end. Given arguments in range, they never panic, and nor do `new`, `misfits`
  and `convert_to`.

The compiler also checks that the first seven of those calls never call the system's allocator.

### What each call does
- **An allocation is refused for just two reasons.** `:too_long` means exactly that the target can't
  describe the block. `:no_room` means that no gap between live blocks is large enough, on a side
  that could describe it. A refusal changes nothing. A new block has the length that was asked for,
  and overlaps no other.
- **If a binned free block has exactly the size for up to 65,536 bytes, an allocation takes such a
  block.** So does a reallocation that moves.
- **A bad address is refused.** `free`, `bytes`, `resize`, `longest_length` and `reallocate` fail
  with `NotLive` exactly when no live block has the address, and then change nothing. No call's
  `NotLive` ever names a live block.
- **`free_many` frees every listed block, or changes nothing,** not even the frontier. It fails with
  `NotLive` exactly when an address isn't live, and names the first. It fails with `ListedTwice`
  exactly when all are live and one repeats, and names the first to come a second time. A success
  leaves the same heap as single frees in the list's order would, and every block that wasn't listed
  keeps its address, its length and its bytes. It returns the total size of the listed blocks, and
  the free bytes rise by exactly that.
- **Resizing and reallocating keep your bytes,** up to the shorter length. The block gets exactly
  the length that was asked for, and the size of a new block of that length. A refusal changes
  nothing, not even the frontier.
- **A resize succeeds exactly when its length is at most `longest_length`.** That's the greatest
  length at which the block would stay in the heap and overlap no live block, and that both its own
  layout and the target can describe. So a block can always shrink. A live block's resize is refused
  with `:too_long` exactly when the target can't describe the length, and otherwise `:cant_grow`.
- **A reallocation keeps the address exactly when a resize would succeed.** Otherwise the new block
  overlaps none that was live, and the old one is freed. A live block's reallocation is only refused
  for an allocation's two reasons, and the block's own bytes don't count as room to move to.
- **A free or a reallocation converts at most two blocks,** and an allocation converts none. A
  resize converts one block if the size changes and the frontier lies between the resized block and
  a free one just after it, and otherwise none.

### How much work a call does
Work is counted in reads and writes of the heap's words, which have 4 bytes each, and in searches of
an index that the heap keeps of its live blocks.

- **A step does constant work for each block.** It reads at most 6 words, writes at most 7, and
  searches the index at most once.
- **If the bins have room for an allocation of up to 65,536 bytes, its work has a fixed limit.** It
  succeeds, reads at most 5 of the heap's words and writes at most 9, however many holes either
  layout has.
- **While the chain has room for an allocation, holes in the bins can't stall it.** It reads at most
  18 of the heap's words, and 6 more for each of the chain's free blocks that's too small.
- **Resizing a binned block takes constant work.** A resize that succeeds there reads at most 20 of
  the heap's words, writes at most 16, and searches the index at most once. `longest_length` reads
  at most 2, in either layout.
- **`misfits` takes constant work.** It reads at most 4 headers.

The claims are in heapshift.stet and its parts, and those about several calls are in proved.stet.
They rest on a model of the memory (proofs/model.stet), which costs nothing at run time.
`stet doc FILE --code` prints a file without its proofs.

## What's only tested
- Tests check what `blocks()` lists, and the `layout` and `is_free` of what `free_blocks` lists.
- They check that `unconverted_bytes` is the total size of the blocks that are left to convert.
- They check that a free only converts blocks that it merges across the frontier.
- They check that a reallocation which moves a block takes the very gap that an allocation would,
  and converts the blocks that a free would.
- They record which gap an allocation takes where no exact fit is promised, and the failures'
  messages.
- They check that a header couldn't hold more than its layout's longest length. The proofs take that
  length from the table in header.stet, and only show that a header can hold it.
- Timed tests check that a resize's time in the chain doesn't depend on either length, and that
  holes in the chain don't slow an allocation of over 65,536 bytes that the bins can serve.

Each part's tests are beside it, and the timed ones are in tests/speed.tests. tests/model.tests is a
slow model, which checks the heap against a plain list after every call. It's run on generated
calls, on blocks of nearly one size, and on free lists of up to 300 blocks. It's also run on every
merge, each kind of resize and every list of up to three addresses in a heap of five blocks.

Three scripts try the real sizes. test/largest_heap.stet converts a full heap of 2 GiB back and
forth, test/largest_resize.stet grows and moves the largest blocks, and test/refill.stet times the
refilling of an upgraded heap's holes.

The gate doesn't run the scripts in slow/. slow/largest_list.stet frees 134 million blocks in one
call (`stet build slow/largest_list.stet -o tmp/list`, and then `tmp/list`). slow/importer.sh proves
a program that uses the package from another project. Run it after you change a claim or a lemma.

## Limits
### Sizes
- A heap has from 32 bytes to 2 GiB, and never grows. Its size is rounded down to a multiple of 16,
  and 16 of those bytes are reserved.
- Only a native build is promised the full 2 GiB. As JavaScript or Wasm, making such a heap runs out
  of memory.
- A heap size that's out of range is the caller's bug, and panics. So is a length or a budget that's
  negative or over 2^56.
- A binned header can't describe a live block of 512 MiB or more. The chain can describe any block,
  so going back to it is never refused.
- While the target is binned, such a length is refused with `:too_long`, even if the chain's side
  has room. So an upgrade that has started can't get stuck.
- If a block of 512 MiB or more finds no room on the way back to the chain, it's worth asking for
  again after more steps, since only the chain's side can hold it. Once you have it, it's a misfit,
  so you can't turn toward the bins again until you free or shrink it.

### Memory is reused
- As with `malloc`, a freed address may be given out again, and a stale copy of it then refers to
  the new block. That includes the old address of a block that `reallocate` has moved. No call
  refuses such an address, so freeing it, alone or in a list, frees the new owner's block.
- A new block isn't zeroed, and nor are the bytes that a block gains, so they may show what an
  earlier owner wrote.

### Some calls can be slow
- **A call in the chain may pass every free block.** So may each address in a list, and each resize
  that changes a block's size. With 100,000 holes lower in the heap, freeing a list of 100,000 took
  40 s, and 100,000 resizes took 78 s.
- Blocks of more than 65,536 bytes share bins with others of nearly their size, so they're promised
  neither an exact fit nor a fixed limit on the work. If no larger bin has a hole, such an
  allocation may pass every hole of about its size. It stops as soon as the chain turns out to have
  room. An allocation of up to 65,536 bytes never searches a bin.
- `:no_room` only comes after a whole search, and each retry searches again.

### Where the proofs stop
- No claim limits the work of an allocation that's refused, or of one of more than 65,536 bytes that
  only the bins have room for.
- Nor does a claim limit the work of `free`, `free_many`, `reallocate` or `convert_to` in either
  layout, or of `resize` in the chain. So it isn't proved that the bins merge in constant time.
- Work is counted in reads, writes and searches, and times are only measured. The index has five
  levels, and finding the next bin with a block reads at most four words of a bitmap, but no claim
  counts those.
- Reads and writes are counted at `load` and `store` in arena.stet. Nothing stops new code in that
  file from going around them, as the copy in `reallocate` does.
- That a write spares other blocks is proved of `copy_from` on a whole block. Other writes rest on
  `bytes` lending just that block's contents, which is proved.
- The answers of `free_blocks` and `free_bytes` are proved right, but it isn't proved that those two
  calls always end without a panic.

### What Stet tells an importer
A guard is a check at run time, such as that an index is in range, and it panics if it fails.
`stet add` reports that this package has 60 unproved guards, and 7 loops that may not end. It counts
those without using the package's claims, and "Calls finish" above says which calls are proved safe
from them. The others that have such a guard or loop are `bytes`, `free_bytes`, `blocks` and
`free_blocks`. It's only tested that those four end without a panic.

Your own `stet prove` may then report "1 unproved guard". That's the check in `Arena.contents` that
the range which `bytes` lends is inside the heap. `bytes` refuses a bad address before it gets
there, and it's proved that every live block is inside the heap, so only a bug in this package could
make that guard fail. You needn't do anything about it. An index of your own that's past the end of
a block does panic, as it would in any slice.

If your program writes to a block, its own `stet prove` or release proves again that the heap stays
sound, which takes about a minute the first time. Ordinary writes need no proof steps from you, and
proofs/owner.stet has the ones that were tried.

## Speed
Besides each block's header and padding, the index of live blocks adds 0.8% to the heap, and the
table of bins adds 18 KB, in either layout. These times are from bench/main.stet
(`stet build bench/main.stet -o tmp/bench`, and then `tmp/bench 2048`), in a half-free heap of small
blocks. Larger heaps miss the cache more.

| Heap | Free and allocate, chain | Free and allocate, binned | Median step of 256, to binned | To chain |
|-|-|-|-|-|
| 1 MiB | 160 ns | 85 ns | 6 µs | 8 µs |
| 2 GiB, 11 million blocks | 890 ns | 620 ns | 14 µs | 26 µs |

In the bins, refilling 258,111 holes of 520 bytes takes about 10 ms (test/refill.stet).

A resize's time doesn't depend on either length. It's constant in the bins, and in the chain it may
search as a free does. Growing a block of 300 MiB by a byte takes about 8 ns in either layout, in an
otherwise empty heap (test/largest_resize.stet). A reallocation that moves a block copies its bytes.

`free_many` takes about as long as the single frees would. A million small blocks in a shuffled
order take about 0.2 s in the bins and 0.5 s in the chain, either way (slow/largest_list.stet).
