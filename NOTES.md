# Notes

## Rules that must always hold
1. A live block keeps its address, its length and its bytes until I free, write to, resize or
   reallocate that very block. Only reallocating can move it, and only resizing or reallocating can
   change its length. Both keep its bytes up to the shorter length.
2. A call that's refused changes nothing, not even the frontier.
3. A conversion doesn't start while there's a block that the target layout can't describe, and the
   refusal names that block.
4. No step does more work than the budget that I gave it.
5. Every free byte is in exactly one layout's lists, and no live byte is in any.
6. I can allocate, free, resize and reallocate at any point of a conversion. Free neighbors always
   merge, even across the frontier, so I'm only told that there's no room if no gap is large enough,
   on a side that could describe the block.
7. If I keep stepping, the conversion ends, whatever is allocated, freed, resized or reallocated
   meanwhile. None of those loses any progress. I can reverse it at any point, subject to rule 3.
8. An address is refused as not live exactly when it isn't a live block's, so a second free can't
   damage the heap. I'm told that one is listed twice exactly when all in the list are live and one
   of them repeats.
9. A resize succeeds exactly when its length is at most the block's longest length, so a live block
   can always shrink.
10. Freeing a list is either refused, or frees every block that I listed and raises the heap's free
    bytes by exactly the number that it returns.
11. If the bins have room for my allocation of up to 65,536 bytes, its work has a fixed limit,
    however many holes there are. If a binned hole is exactly its size, I get such a hole, and so
    does a reallocation that moves. Both hold at any point of a conversion.

## Other rules
- A free or a resize that has to convert blocks does so first, and toward the target. No step's
  budget pays for that, and it can finish a conversion. Freeing a list can convert up to two blocks
  for each address.
- An allocation tries the bins before the chain, whichever way the conversion is going. If it has to
  search a bin, it searches the chain in step, and takes the first fit that either has.
- Growing a block takes bytes only from the front of the free block just after it. Shrinking frees
  the spare bytes at once, and they merge with a free block just after it, or else become a free
  block in its own layout.
- A block can have a length of 0, and gets an address of its own. A budget of 0 does nothing.
