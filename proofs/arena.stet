// How an arena's bytes have to agree with its model.

part of arena

// The 4 bytes at this offset.
spec fn word(bytes: [u8], at: Int) -> u32 {
  opaque

  if 0 <= at <= bytes.size - 4 <= max_heap_size { bytes.load_le32(at) } else { 0 }
}

spec fn header_at(bytes: [u8], block: Int) -> Header {
  Header.from_bits(word(bytes, block - header_size))
}

spec fn headers_agree(bytes: [u8], blocks: Blocks, flagged: SpecSet<Int>) -> Bool {
  every block: Int {
    if blocks.is_boundary(block) {
      shape_of(header_at(bytes, block)) == blocks.shape(block)
        and header_at(bytes, block).follows_free() == flagged.has(block)
    }
  }
}

// Each link is `offset` bytes into its block, and no live block has one.
spec fn links_agree(bytes: [u8], blocks: Blocks, links: Links, offset: Int) -> Bool {
  every block: Int {
    if links.of(block) >= 0 {
      (block == nowhere or blocks.is_free(block)) and word(bytes, block + offset) == links.of(block)
    }
  }
}

spec fn tags_agree(bytes: [u8], blocks: Blocks, tagged: SpecSet<Int>) -> Bool {
  every block: Int {
    if tagged.has(block) {
      blocks.is_free(block) and word(bytes, blocks.after(block) - tag_offset) == blocks.size(block)
    }
  }
}

spec fn agrees(bytes: [u8], model: Model) -> Bool {
  opaque

  headers_agree(bytes, model.blocks, model.flagged)
    and links_agree(bytes, model.blocks, model.nexts, 0)
    and links_agree(bytes, model.blocks, model.backs, back_link_offset)
    and tags_agree(bytes, model.blocks, model.tagged)
}

// What a live block holds, or none if there's no such block.
spec fn contents_at(bytes: [u8], blocks: Blocks, block: Int) -> [u8]? {
  opaque

  claim (result is not none) == (blocks.is_live(block) and bytes.size == blocks.end)
  claim if result is some(contents) { contents.size == blocks.shape(block).length }

  if not blocks.is_live(block) or bytes.size != blocks.end { return none }
  bytes[block..block + blocks.shape(block).length]
}

spec fn same_outside(before: [u8], after: [u8], start: Int, end: Int) -> Bool {
  after.size == before.size
    and every at in 0..before.size { start <= at < end or after[at] == before[at] }
}

proof fn other_words_stay(before: [u8], after: [u8], start: Int, end: Int) {
  require same_outside(before, after, start, end)
  claim every at: Int {
    if at + 4 <= start or end <= at { word(after, at) == word(before, at) }
  }
}

// A write that's outside every live block's contents leaves them all as they were.
proof fn contents_stay(before: [u8], after: [u8], blocks: Blocks, at: Int) {
  require same_outside(before, after, at, at + 4)
  require every block: Int {
    if blocks.is_live(block) { at + 4 <= block or block + blocks.shape(block).length <= at }
  }

  claim every block: Int {
    contents_at(after, blocks, block) == contents_at(before, blocks, block)
  }
}

spec fn is_write(before: [u8], after: [u8], at: Int, value: u32) -> Bool {
  word(after, at) == value and every other: Int {
    if other + 4 <= at or at + 4 <= other { word(after, other) == word(before, other) }
  }
}

// Headers, links and tags are at different offsets in a granule, so a write to one spares the rest.
proof fn writing_a_header(before: [u8], after: [u8], model: Model, block: Int, value: Header) {
  spec now = model.with_header(block, value)

  require agrees(before, model) and is_write(before, after, block - header_size, value.bits)
  require model.blocks.has_room(block, shape_of(value))
  require value.is_free() or not model.blocks.is_free(block)

  claim agrees(after, now)

  prove headers_agree(after, now.blocks, now.flagged)
  prove links_agree(after, now.blocks, now.nexts, 0)
  prove links_agree(after, now.blocks, now.backs, back_link_offset)
  prove tags_agree(after, now.blocks, now.tagged)
}

proof fn writing_a_flag(before: [u8], after: [u8], model: Model, block: Int, value: Header) {
  spec now = model.with_flag(block, value.follows_free())

  require agrees(before, model) and is_write(before, after, block - header_size, value.bits)
  require model.blocks.is_boundary(block) and shape_of(value) == model.blocks.shape(block)

  claim agrees(after, now)

  prove headers_agree(after, now.blocks, now.flagged)
  prove links_agree(after, now.blocks, now.nexts, 0)
  prove links_agree(after, now.blocks, now.backs, back_link_offset)
  prove tags_agree(after, now.blocks, now.tagged)
}

spec fn lent_length(model: Model, block: Int) -> Int {
  opaque

  model.blocks.shape(block).length
}

// Code that writes to a block has to show that the heap is still sound, even in another package.
// The prover finds this lemma by itself, so that such code needs no proof steps.
proof fn owners_writes_are_harmless(before: [u8], after: [u8], model: Model, block: Int) {
  about agrees(before, model), agrees(after, model), lent_length(model, block)
  spec end = block + lent_length(model, block)
  claim if before.size == model.blocks.end
      and agrees(before, model)
      and model.blocks.is_live(block)
      and same_outside(before, after, block, end) {
    agrees(after, model)
  }

  if same_outside(before, after, block, end) { other_words_stay(before, after, block, end) }
}

// A write inside one live block's contents spares the heap's own words, and every other block.
proof fn writing_contents(before: [u8], after: [u8], model: Model, block: Int) {
  spec end = block + lent_length(model, block)

  require before.size == model.blocks.end and agrees(before, model) and model.blocks.is_live(block)
  require same_outside(before, after, block, end)

  claim agrees(after, model)
  claim every other: Int {
    other == block
      or contents_at(after, model.blocks, other) == contents_at(before, model.blocks, other)
  }
}

// A live header only records a length, so every block of one length has the same size.
pub proof fn size_follows_length(arena: Arena, block: Int) {
  spec blocks = arena.model.blocks

  require blocks.is_live(block)

  claim blocks.size(block) == changes.needed(blocks.shape(block).length)
}

// The blocks from `start` up to `end` of this list have been taken out of an index, and no others.
spec fn lacks_just(live: BitTree, before: BitTree, blocks: [Int], start: Int, end: Int) -> Bool {
  0 <= start <= end <= blocks.size and live.capacity() == before.capacity() and every index: Int {
    live.is_member(index)
      == (before.is_member(index) and every at in start..end { blocks[at] / granule != index })
  }
}
