# Notes

## Open questions about the spec
None.

## Rules that must always hold
1. My live blocks never move unless I reallocate them, and their bytes change only when I write
   them. Only my resizing or reallocating a block changes its length. That keeps its bytes up to the
   shorter length, and no other live block moves or changes.
2. A conversion doesn't start while there's a block that the target layout can't describe. The
   refusal names that block, and changes nothing.
3. No step does more work than the budget that I gave it.
4. Every free byte is in exactly one layout's lists, and no live byte is in any.
5. I can allocate, free, resize and reallocate at any point of a conversion. Free neighbors always
   merge, even across the frontier, so I'm only told that there's no room if no gap is large enough,
   on a side that could describe the block.
6. If I keep stepping, the conversion ends, whatever is allocated, freed, resized or reallocated
   meanwhile. None of those loses any progress. I can reverse it at any point, subject to rule 2.
7. An address that isn't a live block's is refused, so a second free can't damage the heap.
8. A resize succeeds exactly when its length is at most the block's longest length, so a live block
   can always shrink.
9. A resize or a reallocation that's refused changes nothing, not even the frontier.
10. Freeing a list frees every block that I listed, or it's refused and changes nothing, not even
    the frontier. A live block that I didn't list keeps its address, its length and its bytes.
11. Freeing a list raises the heap's free bytes by exactly the number that it returns.
12. If the bins have room for my allocation of up to 65,536 bytes, its work has a fixed limit,
    however many holes there are.
13. If a binned free block is exactly the size for my allocation of up to 65,536 bytes, I get such a
    block. So does a reallocation that moves, and at any point of a conversion.
14. I'm only told that an address isn't live if it isn't. I'm told that one is listed twice exactly
    when all are live and one of them repeats.

## Other rules
- While the target is binned, a block that it couldn't describe is refused with `:too_long`, even if
  the chain's side has room. So a conversion that has started can't get stuck.
- On the way back to the chain, such a block can only come from the chain's side. It gets `:no_room`
  until a large enough free block has been converted, and while it's live it stops a second
  reversal.
- A free that merges across the frontier first converts up to two blocks toward the target. That's
  part of the free, and no step's budget pays for it. It can finish a conversion.
- Freeing a list leaves the blocks and the frontier that single frees in the list's order would. So
  it can convert up to two blocks for each address.
- An allocation tries the bins before the chain, whichever way the conversion is going. Only one of
  more than 65,536 bytes may have to search a bin. Then it searches the chain in step, and takes the
  first fit that either has. It converts no blocks.
- `:no_room` only comes after a whole search, and each retry searches again.
- A resized block has the size of a new block of that length. Growing takes bytes only from the
  front of the free block just after it. Shrinking frees the spare bytes at once, and they merge
  with a free block just after it, or else become a free block in its own layout.
- If a resize changes a block's size, and the frontier lies between it and a free block just after
  it, one of those two is first converted toward the target. No step's budget pays for that, and it
  can finish a conversion. Nothing else is converted.
- A resize is refused for the first reason that applies: `NotLive`, then `:too_long` if the target
  can't describe the length, then `:cant_grow`. That last one means that too few bytes are free just
  after the block, or that the layout that it's in at the call can't describe the length.
- Warnings about misfits, and refusals to convert, go by a block's new length at once.
- A reallocation that can't resize makes an ordinary allocation while the old block is still live,
  and then an ordinary free. So the old block's own bytes never count as room for the new one.
- A block can have a length of 0, and gets an address of its own. A budget of 0 does nothing.
- A length or a budget that's negative or over 2^56, or a heap size that's out of range, is the
  caller's bug, and panics.
- A heap never grows. Its size is rounded down to a multiple of 16, and 16 bytes are reserved.
