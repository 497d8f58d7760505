# Notes

## Open questions about the spec
- **Which blocks can't a layout describe?** The spec doesn't say. Here both layouts have a header of
  4 bytes, since a live block can't move to make room for a larger one. The binned header spends
  two more bits on flags, so it can't describe a live block of 512 MiB or more. The chain can
  describe every block, so going back to it is never refused.
- **What is a unit of work?** The spec doesn't say. Here it's one block, live or free, which takes
  constant time whatever its size. A budget isn't a length of time.
- **How slow may the simple chain be?** A free there searches a list. With 100,000 holes lower in
  the heap, freeing 100,000 neighbors newest first takes about a minute, where the bins take 2 ms.
  An index of the chain's free blocks would end that, for another 0.8% of the heap and more work in
  each step.
- **Should a refusal be quick?** `:no_room` only comes after a whole search, which takes 1 to 3 ms
  with 100,000 holes, and again on each retry. Giving up sooner would break rule 5.
- **Should a caller be told to wait?** On the way back to the chain, a block of 512 MiB or more gets
  `:no_room` while the only gap for it is still binned, even in an empty heap. More steps would make
  room, but the caller can't tell that from a full heap. A third failure could say so, and callers
  would have to handle it.
- **Is it enough to be as safe as `malloc`?** A new block may show its last owner's bytes, and
  freeing a stale address that has been given out again frees the new owner's block. Zeroing would
  cost time for each byte, and telling addresses apart would need handles.

## Rules that must always hold
1. My live blocks never move, and their bytes change only when I write them.
2. A conversion doesn't start while there's a block that the target layout can't describe. The
   refusal names that block, and changes nothing.
3. No step does more work than the budget that I gave it.
4. Every free byte is in exactly one layout's lists, and no live byte is in any.
5. I can allocate and free at any point of a conversion. Free neighbors always merge, even across
   the frontier, so I'm only told that there's no room if no gap is large enough, on a side that
   could describe the block.
6. If I keep stepping, the conversion ends, whatever is allocated or freed meanwhile. I can reverse
   it at any point, subject to rule 2.
7. An address that isn't a live block's is refused, so a second free can't damage the heap.

## Other rules
- While the target is binned, a block that it couldn't describe is refused with `:too_long`, even if
  the chain's side has room. So a conversion that has started can't get stuck.
- On the way back to the chain, such a block can only come from the chain's side. It gets `:no_room`
  until a large enough free block has been converted, and while it's live it stops a second reversal.
- A free that merges across the frontier first converts up to two blocks toward the target. That's
  part of the free, and no step's budget pays for it. It can finish a conversion.
- An allocation tries the bins before the chain, whichever way the conversion is going. If it has to
  search a bin, it searches the chain in step, and takes the first fit that either has. It converts
  no blocks.
- A block can have a length of 0, and gets an address of its own. A budget of 0 does nothing.
- A length or a budget that's negative or over 2^56, or a heap size that's out of range, is the
  caller's bug, and panics.
- A heap never grows. Its size is rounded down to a multiple of 16, and 16 bytes are reserved.
