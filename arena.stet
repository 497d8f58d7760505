// The heap's memory, and what both layouts agree on about it. Each block ends where the next
// begins, and two free ones are never neighbors. A block is known by its address, which is where
// its contents start, just after its header.
//
//     | 12 reserved bytes | header | contents | header | contents | … | end marker |
//                                  ^ first_block                                   ^ end

part proofs/arena

import ./bit_tree { BitTree }
import ./header { Header, granule, header_size, max_heap_size }
import ./proofs/changes { resized_shape }
import ./proofs/model { Blocks, Links, Model, shape_of }

// Stands for no block in a link. The reserved bytes are here, so its own links can be written.
pub const nowhere = 0

pub const first_block = granule

// How far a back link is into its block, and how far a tag is before the next block.
const back_link_offset = 4
const tag_offset = header_size + 4

pub type HeapSize = Int where first_block + granule <= it <= max_heap_size

// A block's owner can write bytes that look like a header, so the addresses of live blocks are also
// kept in `live`, out of the owner's reach.
pub type Arena { bytes: List<u8>, live: BitTree, pub readonly model: ProofOnly<Model> }
  claim @bytes.size == @model.blocks.end and @live.capacity() > @bytes.size / granule
  claim agrees(@bytes, @model)
  claim every index: Int {
    @live.is_member(index) == @model.blocks.is_live(index * granule)
  }

// What the live block at this address holds, or none if there's no such block.
pub spec fn Arena.held(self, block: Int) -> [u8]? { contents_at(@bytes, @model.blocks, block) }

// Every live block is where it was, and holds what it did. No block has become live either.
pub spec fn Arena.holds_same(self, before: Arena) -> Bool {
  every block: Int { @held(block) == before.held(block) }
}

pub spec fn Arena.holds_same_except(self, before: Arena, changed: Int) -> Bool {
  every block: Int { block == changed or @held(block) == before.held(block) }
}

// These contents have this length, and the earlier ones' bytes up to the shorter of the two.
pub spec fn is_resized(before: [u8]?, after: [u8]?, length: Int) -> Bool {
  opaque

  before is some(was)
    and after is some(now)
    and now.size == length
    and every at in 0..min(was.size, length) { now[at] == was[at] }
}

// A call has read and written at most this many words, and searched the index this often. Claims
// put this inside `if succeeds`, so that a caller's proof only has to add up the totals.
pub spec fn worked_at_most(reads: Int, writes: Int, searches: Int) -> Bool {
  load.calls.size <= reads
    and store.calls.size <= writes
    and BitTree.last_before.calls.size <= searches
}

// The heap reads and writes every header, link and tag through these two, so that claims can count
// them.
fn load(bytes: [u8], at: Int) -> u32 {
  proved require 0 <= at <= bytes.size - 4 <= max_heap_size
  claim result == word(bytes, at)

  bytes.load_le32(at)
}

fn store(edit bytes: [u8], at: Int, value: u32) {
  proved require 0 <= at <= bytes.size - 4 <= max_heap_size
  claim is_write(old bytes, bytes, at, value) and same_outside(old bytes, bytes, at, at + 4)

  bytes.store_le32(at, value)
  proof other_words_stay(old bytes, bytes, at, at + 4)
}

// The caller has to make a free block of everything from `first_block` to the end.
pub fn Arena.new(size: HeapSize) -> Arena {
  claim identical(result.model, Model { blocks: Blocks.new(size - size % granule) })
  claim never panics

  end = size.round_down(granule)
  var bytes = List.filled(end, u8(0))

  // The end marker looks live, so that the last block never tries to merge with it.
  store(edit bytes, end - header_size, Header.chain_live(0).bits)
  Arena {
    bytes,
    live: BitTree.new(end / granule),
    model: proof_only(Model { blocks: Blocks.new(end) }),
  }
}

// The address that a block after the last one would have.
pub fn Arena.end(self) -> Size {
  claim result == @model.blocks.end

  @bytes.size
}

pub fn Arena.header(self, block: Int) -> Header {
  proved require @model.blocks.is_boundary(block)
  claim shape_of(result) == @model.blocks.shape(block)
  claim result.follows_free() == @model.flagged.has(block)
  claim if succeeds { worked_at_most(reads: 1, writes: 0, searches: 0) }
  claim never panics

  Header.from_bits(load(@bytes, block - header_size))
}

// Makes a free block, or changes a block without changing what it holds.
pub fn Arena.set_header(edit self, block: Int, value: Header) {
  spec before = old @model
  proved require before.blocks.has_room(block, shape_of(value))
  proved require value.is_free() != before.blocks.is_live(block)
  proved require shape_of(value).length == before.blocks.shape(block).length
  claim identical(@model, before.with_header(block, value))
  claim @holds_same(old self)
  claim if succeeds { worked_at_most(reads: 0, writes: 1, searches: 0) }
  claim never panics

  store(edit @bytes, block - header_size, value.bits)
  proof contents_stay(old @bytes, @bytes, before.blocks, block - header_size)
  proof writing_a_header(old @bytes, @bytes, before, block, value)
  @model = proof_only(before.with_header(block, value))
}

// Makes a live block, where there's no block.
pub fn Arena.add_live(edit self, block: Size, value: Header) {
  spec before = old @model
  proved require before.blocks.has_room(block, shape_of(value))
  proved require not value.is_free() and not before.blocks.has(block)
  claim identical(@model, before.with_header(block, value))
  claim @holds_same_except(old self, block)
  claim if succeeds { worked_at_most(reads: 0, writes: 1, searches: 0) }
  claim never panics

  store(edit @bytes, block - header_size, value.bits)
  proof contents_stay(old @bytes, @bytes, before.blocks, block - header_size)
  proof writing_a_header(old @bytes, @bytes, before, block, value)
  @live.add(block / granule)
  @model = proof_only(before.with_header(block, value))
}

// Gives a live block another length, and leaves its bytes where they are. If its size changes, the
// caller has to see to the bytes that it gains or gives up.
pub fn Arena.set_length(edit self, block: Size, length: Size) {
  spec before = old @model
  spec shape = resized_shape(before.blocks, block, length)
  proved require before.blocks.is_live(block) and length <= shape.layout.max_length
  proved require before.blocks.has_room(block, shape)
  claim identical(@model, before.with_block(block, shape, before.flagged.has(block)))
  claim @holds_same_except(old self, block)
  claim is_resized((old self).held(block), @held(block), length)
  claim if succeeds { worked_at_most(reads: 1, writes: 1, searches: 0) }
  claim never panics

  value = @header(block).with_length(length)
  prove shape_of(value) == shape
  store(edit @bytes, block - header_size, value.bits)
  proof contents_stay(old @bytes, @bytes, before.blocks, block - header_size)
  proof writing_a_header(old @bytes, @bytes, before, block, value)
  @model = proof_only(before.with_header(block, value))
}

// Ends a live block's life. The caller has to make its bytes part of a free block.
pub fn Arena.remove_live(edit self, block: Size) {
  proved require @model.blocks.is_live(block)
  claim identical(@model, (old @model).without(block))
  claim @holds_same_except(old self, block)
  claim never panics

  @live.remove(block / granule)
  @model = proof_only(@model.without(block))
}

// The same for a free block. It's only for the proofs, and does nothing at run time.
pub fn Arena.remove_free(edit self, block: Int) {
  proved require @model.blocks.is_free(block)
  claim identical(@model, (old @model).without(block))
  claim @holds_same(old self)

  @model = proof_only(@model.without(block))
}

// Only a live binned block has this flag, so any other is left as it is.
pub fn Arena.set_follows_free(edit self, block: Int, follows_free: Bool) {
  spec before = old @model
  spec is_flagged = follows_free and before.blocks.is_live_in(:binned, block)
  proved require before.blocks.is_boundary(block)
  claim identical(@model, before.with_flag(block, is_flagged))
  claim @holds_same(old self)
  claim if succeeds { worked_at_most(reads: 1, writes: 1, searches: 0) }
  claim never panics

  value = @header(block).with_follows_free(follows_free)
  store(edit @bytes, block - header_size, value.bits)
  proof contents_stay(old @bytes, @bytes, before.blocks, block - header_size)
  proof writing_a_flag(old @bytes, @bytes, before, block, value)
  @model = proof_only(before.with_flag(block, is_flagged))
}

// Lends what the live block at this address holds, if there is one.
pub fn Arena.contents(self, address: Int) -> edit [u8]? {
  if @is_live(address) { @bytes[address..address + @length_of(address)] } else { none }
}

// Copies all that one live block holds to the start of another, which is at least as long.
pub fn Arena.copy_contents(edit self, from: Int, to: Int) {
  spec blocks = old @model.blocks
  spec length = blocks.shape(to).length
  proved require blocks.is_live(from) and blocks.is_live(to) and blocks.shape(from).length <= length
  claim identical(@model, old @model) and @holds_same_except(old self, to)
  claim is_resized((old self).held(from), @held(to), length)
  claim never panics

  @bytes.copy_items(from, to, @length_of(from))
  proof writing_contents(old @bytes, @bytes, @model, to)
}

fn Arena.length_of(self, block: Int) -> Size {
  proved require @model.blocks.is_live(block)
  claim result == lent_length(@model, block) and block + result <= @bytes.size

  @header(block).length()
}

// In both layouts, a free block starts with a link to the next one in its list.
pub fn Arena.next_link(self, block: Int) -> Size {
  proved require @model.nexts.of(block) >= 0
  claim result == @model.nexts.of(block)
  claim if succeeds { worked_at_most(reads: 1, writes: 0, searches: 0) }
  claim never panics

  Int(load(@bytes, block))
}

pub fn Arena.set_next_link(edit self, block: Int, next: Int) {
  proved require (block == nowhere or @model.blocks.is_free(block)) and 0 <= next <= max_heap_size
  claim identical(@model, (old @model).with_next(block, next))
  claim @holds_same(old self)
  claim if succeeds { worked_at_most(reads: 0, writes: 1, searches: 0) }
  claim never panics

  store(edit @bytes, block, u32(next))
  proof contents_stay(old @bytes, @bytes, @model.blocks, block)
  @model = proof_only(@model.with_next(block, next))
}

// A free binned block also links to the one before it in its list.
pub fn Arena.back_link(self, block: Int) -> Size {
  proved require @model.backs.of(block) >= 0
  claim result == @model.backs.of(block)
  claim if succeeds { worked_at_most(reads: 1, writes: 0, searches: 0) }
  claim never panics

  Int(load(@bytes, block + back_link_offset))
}

pub fn Arena.set_back_link(edit self, block: Int, back: Int) {
  proved require (block == nowhere or @model.blocks.is_free(block)) and 0 <= back <= max_heap_size
  claim identical(@model, (old @model).with_back(block, back))
  claim @holds_same(old self)
  claim if succeeds { worked_at_most(reads: 0, writes: 1, searches: 0) }
  claim never panics

  store(edit @bytes, block + back_link_offset, u32(back))
  proof contents_stay(old @bytes, @bytes, @model.blocks, block + back_link_offset)
  @model = proof_only(@model.with_back(block, back))
}

// And its last 4 bytes are a tag that repeats its size, where the block after it can find that.
pub fn Arena.tag_before(self, block: Int) -> Size {
  proved require any tagged: Int {
    @model.tagged.has(tagged) and @model.blocks.after(tagged) == block
  }

  claim @model.tagged.has(block - result) and @model.blocks.size(block - result) == result
  claim never panics

  Int(load(@bytes, block - tag_offset))
}

pub fn Arena.set_tag(edit self, block: Int, size: Int) {
  proved require @model.blocks.is_free(block) and size == @model.blocks.size(block)
  claim identical(@model, (old @model).with_tag(block))
  claim @holds_same(old self)
  claim if succeeds { worked_at_most(reads: 0, writes: 1, searches: 0) }
  claim never panics

  store(edit @bytes, block + size - tag_offset, u32(size))
  proof contents_stay(old @bytes, @bytes, @model.blocks, block + size - tag_offset)
  @model = proof_only(@model.with_tag(block))
}

// The blocks of the free list that starts with `first`.
pub fn Arena.list_from(self, first: Int) -> List<Int> {
  spec layout = @model.blocks.shape(first).layout
  proved require first == nowhere or (@model.blocks.is_free(first) and @model.links_stay_in(layout))
  claim @model.nexts.is_list(first, result)

  var blocks = List<Int>(), block = first
  while block != nowhere {
    invariant block == nowhere or (first != nowhere and @model.blocks.is_free_in(layout, block))
    invariant @model.nexts.is_path(first, blocks, block)

    blocks.push(block)
    block = @next_link(block)
  }

  blocks
}

// Whether a live block has this address, which can be any number.
pub fn Arena.is_live(self, address: Int) -> Bool {
  claim result == @model.blocks.is_live(address)

  0 <= address < @end() and address % granule == 0 and @live.has(address / granule)
}

// No two of the first `count` blocks are the same.
pub spec fn are_distinct(blocks: [Int], count: Int) -> Bool {
  every j in 0..min(count, blocks.size) {
    every i in 0..j { blocks[i] != blocks[j] }
  }
}

pub spec fn is_first_repeat(blocks: [Int], at: Int) -> Bool {
  are_distinct(blocks, at) and not are_distinct(blocks, at + 1)
}

// The first position at which one of these live blocks comes a second time. To need no memory of
// its own, it takes each block out of `live` as it passes it, and then puts them all back.
pub fn Arena.find_repeat(edit self, blocks: [Int]) -> Size? {
  proved require every block in blocks { @model.blocks.is_live(block) }
  claim if result is some(at) {
    at < blocks.size and is_first_repeat(blocks, at)
  } else {
    are_distinct(blocks, blocks.size)
  }

  claim identical(self, old self)
  claim never panics
  claim terminates

  prove every block in blocks {
    block % granule == 0 and (old @live).is_member(block / granule)
  }

  var passed: Size = 0
  while passed < blocks.size and @live.has(blocks[passed] / granule) {
    invariant passed <= blocks.size and are_distinct(blocks, passed)
    invariant lacks_just(@live, old @live, blocks, 0, passed)
    decreases blocks.size - passed

    @live.remove(blocks[passed] / granule)
    passed += 1
  }

  for at in 0..passed {
    invariant lacks_just(@live, old @live, blocks, at, passed)

    @live.add(blocks[at] / granule)
  }

  proof bit_tree.members_decide_all(old @live, @live)
  if passed < blocks.size { passed } else { none }
}

pub fn Arena.live_block_before(self, address: Size) -> Size? {
  proved require address % granule == 0 and address <= @model.blocks.end
  claim if result is some(last) { @model.blocks.is_live(last) and last < address }
  claim every block in 0..address {
    if @model.blocks.is_live(block) { result is some(last) and block <= last }
  }

  claim never panics

  (try @live.last_before(address / granule)) * granule
}

// The block that ends where this one begins. It's either the nearest live block, or the one free
// block after that. `block` may be the end.
pub fn Arena.block_before(self, block: Size) -> Size {
  require block > first_block
  proved require @model.blocks.is_settled() and @model.blocks.is_boundary(block)
  claim @model.blocks.has(result) and @model.blocks.after(result) == block
  claim if succeeds { worked_at_most(reads: 1, writes: 0, searches: 1) }
  claim never panics

  live = @live_block_before(block) else return first_block
  after_live = live + @header(live).size()
  if after_live == block { live } else { after_live }
}

// This searches the index, so unlike a header's `follows_free` flag, it works in either layout.
pub fn Arena.has_free_block_before(self, block: Size) -> Bool {
  proved require @model.blocks.is_settled() and @model.blocks.is_boundary(block)
  claim result == @model.blocks.has_free_block_before(block)
  claim if succeeds { worked_at_most(reads: 2, writes: 0, searches: 1) }
  claim never panics

  block > first_block and @header(@block_before(block)).is_free()
}
