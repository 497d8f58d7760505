// What a heap's memory means. None of this exists at run time. An Arena carries a Model, and claims
// that its bytes agree with it, so the other modules' proofs never have to mention a byte.

import ../arena { first_block, nowhere }
import ../header { Header, Layout, granule, header_size, max_heap_size }
import ./frontier { same_places }

// What a header says about its own block. A free block's length is 0.
pub data Shape { size: Int, length: Int, layout: Layout, is_free: Bool }

pub spec fn shape_of(header: Header) -> Shape {
  opaque

  claim result.is_free == header.is_free() and result.layout == header.layout()
  claim result.size == header.size() and result.size % granule == 0
  claim if result.is_free { result.length == 0 } else { result.length == header.length() }

  is_free = header.is_free()
  length = if is_free { 0 } else { header.length() }
  Shape { size: header.size(), length, layout: header.layout(), is_free }
}

pub spec fn free_shape(layout: Layout, size: Int) -> Shape {
  Shape { size, length: 0, layout, is_free: true }
}

// The blocks, by address. Partway through a call, some bytes may belong to no block.
pub spec type Blocks { pub readonly end: Int, pub readonly shapes: SpecMap<Int, Shape> }
  claim first_block < @end <= max_heap_size and @end % granule == 0
  claim every block, shape in @shapes { can_hold(@end, block, shape) }
  // No two blocks overlap.
  claim every a, shape in @shapes {
    every b, _ in @shapes { b <= a or a + shape.size <= b }
  }

pub spec fn Blocks.new(end: Int) -> Blocks {
  require first_block < end <= max_heap_size and end % granule == 0

  Blocks { end, shapes: SpecMap<Int, Shape>() }
}

// This shows the prover that the claims above can be met.
pub spec fn smallest_blocks() -> Blocks { Blocks.new(first_block + granule) }

pub spec fn Blocks.has(self, block: Int) -> Bool { @shapes.has(block) }

// Where there's no block, this gives the shape of the end marker.
pub spec fn Blocks.shape(self, block: Int) -> Shape {
  @shapes.get(block) else Shape { size: granule, length: 0, layout: :chain, is_free: false }
}

pub spec fn Blocks.size(self, block: Int) -> Int { @shape(block).size }

pub spec fn Blocks.after(self, block: Int) -> Int { block + @size(block) }

pub spec fn Blocks.is_free(self, block: Int) -> Bool { @shape(block).is_free }

pub spec fn Blocks.is_live(self, block: Int) -> Bool { @has(block) and not @is_free(block) }

pub spec fn Blocks.is_free_in(self, layout: Layout, block: Int) -> Bool {
  @is_free(block) and @shape(block).layout == layout
}

pub spec fn Blocks.is_live_in(self, layout: Layout, block: Int) -> Bool {
  @is_live(block) and @shape(block).layout == layout
}

pub spec fn Blocks.is_boundary(self, address: Int) -> Bool { @has(address) or address == @end }

// A block has to be aligned and inside the heap, and have room for its contents and a header.
pub spec fn can_hold(end: Int, block: Int, shape: Shape) -> Bool {
  block % granule == 0
    and shape.size % granule == 0
    and first_block <= block
    and block + shape.size <= end
    and 0 <= shape.length <= shape.size - header_size
    and (shape.length == 0 or not shape.is_free)
}

// Whether a block of this shape would overlap no block, except one that it replaces.
pub spec fn Blocks.has_room(self, block: Int, shape: Shape) -> Bool {
  can_hold(@end, block, shape) and every other: Int {
    if @has(other) and other != block { @after(other) <= block or block + shape.size <= other }
  }
}

pub spec fn Blocks.with_block(self, block: Int, shape: Shape) -> Blocks {
  require @has_room(block, shape)
  claim every layout: Layout {
    result.free_bytes(layout)
      == @free_bytes(layout) - @free_size(layout, block) + result.free_size(layout, block)
  } by {
    one_block_changes(self, result, layout, block, @end)
  }

  Blocks { end: @end, shapes: @shapes.with_entry(block, shape) }
}

pub spec fn Blocks.without(self, block: Int) -> Blocks {
  claim every layout: Layout {
    result.free_bytes(layout) == @free_bytes(layout) - @free_size(layout, block)
  } by {
    one_block_changes(self, result, layout, block, @end)
  }

  Blocks { end: @end, shapes: @shapes.without(block) }
}

pub spec fn Blocks.free_size(self, layout: Layout, block: Int) -> Int {
  if @is_free_in(layout, block) { @size(block) } else { 0 }
}

// This list has each of one layout's free blocks once, and nothing else.
pub spec fn Blocks.are_free_blocks(self, layout: Layout, listed: [Int]) -> Bool {
  every block: Int {
    listed.count_of(block) == if @is_free_in(layout, block) { 1 } else { 0 }
  }
}

// The total size of one layout's free blocks.
pub spec fn Blocks.free_bytes(self, layout: Layout) -> Int {
  opaque

  claim 0 <= result <= max_heap_size * max_heap_size

  @free_bytes_below(layout, @end)
}

spec fn Blocks.free_bytes_below(self, layout: Layout, limit: Int) -> Int {
  claim 0 <= result <= max(limit, 0) * max_heap_size

  if limit <= 0 {
    0
  } else {
    @free_bytes_below(layout, limit - 1) + @free_size(layout, limit - 1)
  }
}

pub proof fn no_free_bytes(blocks: Blocks, layout: Layout) {
  require every block: Int { not blocks.is_free_in(layout, block) }
  claim blocks.free_bytes(layout) == 0
}

proof fn one_block_changes(a: Blocks, b: Blocks, layout: Layout, block: Int, limit: Int) {
  require every other: Int { other == block or a.shape(other) == b.shape(other) }

  spec change = b.free_size(layout, block) - a.free_size(layout, block)
  claim b.free_bytes_below(layout, limit)
    == a.free_bytes_below(layout, limit) + if 0 <= block < limit { change } else { 0 }

  if limit > 0 { one_block_changes(a, b, layout, block, limit - 1) }
}

pub spec fn Blocks.all_free_bytes(self) -> Int { @free_bytes(:chain) + @free_bytes(:binned) }

spec fn Blocks.all_free_below(self, limit: Int) -> Int {
  @free_bytes_below(:chain, limit) + @free_bytes_below(:binned, limit)
}

// The total doesn't depend on which layout each free block is in.
pub proof fn same_free_bytes(a: Blocks, b: Blocks) {
  require same_places(a, b)
  claim a.all_free_bytes() == b.all_free_bytes()

  same_free_below(a, b, a.end)
}

proof fn same_free_below(a: Blocks, b: Blocks, limit: Int) {
  require same_places(a, b)
  claim a.all_free_below(limit) == b.all_free_below(limit)

  if limit > 0 { same_free_below(a, b, limit - 1) }
}

// Since blocks don't overlap, the free ones can't add up to more than the heap.
pub proof fn free_bytes_fit(blocks: Blocks) {
  claim blocks.all_free_bytes() <= blocks.end

  free_below_fits(blocks, blocks.end, blocks.end)
}

proof fn free_below_fits(blocks: Blocks, limit: Int, end: Int) {
  require end >= 0
    and every block in 0..limit { not blocks.has(block) or blocks.after(block) <= end }
  claim blocks.all_free_below(limit) <= end

  if limit > 0 {
    free_below_fits(blocks, limit - 1, if blocks.has(limit - 1) { limit - 1 } else { end })
  }
}

// Between calls, each block ends where the next begins, and two free ones are never neighbors.
pub spec fn Blocks.is_settled(self) -> Bool {
  opaque

  @has(first_block) and every block: Int {
    if @has(block) {
      @is_boundary(@after(block)) and not (@is_free(block) and @is_free(@after(block)))
    }
  }
}

pub spec fn Blocks.has_free_block_before(self, address: Int) -> Bool {
  any block: Int { @is_free(block) and @after(block) == address }
}

// The last block that starts before this address, or else `nowhere`.
pub spec fn Blocks.before(self, address: Int) -> Int {
  claim result == nowhere or (@has(result) and result < address)
  claim every block in result + 1..address { not @has(block) }

  if address <= first_block { return nowhere }
  if address <= @end and @has(address - 1) { address - 1 } else { @before(address - 1) }
}

// The links that have been written in free blocks, by the block's address.
pub spec data Links { targets: SpecMap<Int, Int> = SpecMap<Int, Int>() }

// A link that hasn't been written is negative.
pub spec fn Links.of(self, block: Int) -> Int { @targets.get(block) else -1 }

pub spec fn Links.with_link(self, block: Int, target: Int) -> Links {
  Links { targets: @targets.with_entry(block, target) }
}

pub spec fn Links.without(self, block: Int) -> Links { Links { targets: @targets.without(block) } }

// Following the links from `first` visits just these blocks, and then gets to `end`.
pub spec fn Links.is_path(self, first: Int, blocks: [Int], end: Int) -> Bool {
  (blocks.first() else end) == first and every index, block in blocks {
    block != nowhere and @of(block) == (blocks.get(index + 1) else end)
  }
}

pub spec fn Links.is_list(self, first: Int, blocks: [Int]) -> Bool {
  @is_path(first, blocks, nowhere)
}

pub proof fn rest_of_list(nexts: Links, first: Int, blocks: [Int]) {
  require nexts.is_list(first, blocks)
  claim if first == nowhere {
    blocks.size == 0
  } else {
    blocks.size > 0
      and blocks == [first] + blocks[1..]
      and nexts.is_list(nexts.of(first), blocks[1..])
  }
}

pub spec data Model {
  blocks: Blocks,
  nexts: Links = Links {},
  backs: Links = Links {},
  // The free blocks that end in a tag with their size.
  tagged: SpecSet<Int> = SpecSet<Int>(),
  // The blocks whose header says that they follow a free one.
  flagged: SpecSet<Int> = SpecSet<Int>(),
}

spec fn set_if(set: SpecSet<Int>, block: Int, is_member: Bool) -> SpecSet<Int> {
  if is_member { set.with_key(block) } else { set.without(block) }
}

spec fn is_offset(n: Int) -> Bool { 0 <= n <= max_heap_size }

// Each way to change a model says which lists it can't have harmed.

pub spec fn Model.without(self, block: Int) -> Model {
  require @blocks.has(block)
  claim every layout: Layout {
    @blocks.is_free_in(layout, block) or result.keeps_lists(self, layout)
  }

  claim result.keeps_flags(self)

  Model {
    ..self,
    blocks: @blocks.without(block),
    nexts: @nexts.without(block),
    backs: @backs.without(block),
    tagged: @tagged.without(block),
  }
}

pub spec fn Model.with_block(self, block: Int, shape: Shape, is_flagged: Bool) -> Model {
  require @blocks.has_room(block, shape)
  claim every layout: Layout {
    @blocks.is_free_in(layout, block)
      or result.blocks.is_free_in(layout, block)
      or result.keeps_lists(self, layout)
  }

  claim result.blocks.is_live_in(:binned, block) or result.keeps_flags(self)

  Model {
    ..self,
    blocks: @blocks.with_block(block, shape),
    tagged: @tagged.without(block),
    flagged: set_if(@flagged, block, is_flagged),
  }
}

pub spec fn Model.with_header(self, block: Int, header: Header) -> Model {
  require @blocks.has_room(block, shape_of(header))

  @with_block(block, shape_of(header), header.follows_free())
}

pub spec fn Model.with_next(self, block: Int, next: Int) -> Model {
  require is_offset(block) and is_offset(next)
  claim @blocks.is_free_in(:binned, block) or result.keeps_lists(self, :binned)
  claim @blocks.is_free_in(:chain, block) or block == nowhere or result.keeps_lists(self, :chain)
  claim result.keeps_flags(self)

  Model { ..self, nexts: @nexts.with_link(block, next) }
}

pub spec fn Model.with_back(self, block: Int, back: Int) -> Model {
  require is_offset(block) and is_offset(back)
  claim result.keeps_lists(self, :chain)

  Model { ..self, backs: @backs.with_link(block, back) }
}

pub spec fn Model.with_tag(self, block: Int) -> Model {
  require is_offset(block)
  claim result.keeps_lists(self, :chain)

  Model { ..self, tagged: @tagged.with_key(block) }
}

pub spec fn Model.with_flag(self, block: Int, is_flagged: Bool) -> Model {
  require is_offset(block)
  claim every layout: Layout { result.keeps_lists(self, layout) }

  Model { ..self, flagged: set_if(@flagged, block, is_flagged) }
}

// One layout's free blocks are the same as before, and so are their links and tags.
pub spec fn Model.keeps_lists(self, before: Model, layout: Layout) -> Bool {
  opaque

  @blocks.end == before.blocks.end
    and @blocks.free_bytes(layout) == before.blocks.free_bytes(layout)
    and (layout == :binned or @nexts.of(nowhere) == before.nexts.of(nowhere))
    and every block: Int {
      if @blocks.is_free_in(layout, block) or before.blocks.is_free_in(layout, block) {
        @blocks.shape(block) == before.blocks.shape(block)
          and @nexts.of(block) == before.nexts.of(block)
          and (layout == :chain or @backs.of(block) == before.backs.of(block))
          and (layout == :chain or @tagged.has(block) == before.tagged.has(block))
      }
    }
}

// There's no new live binned block, and each has the flag that it had.
pub spec fn Model.keeps_flags(self, before: Model) -> Bool {
  opaque

  every block: Int {
    if @blocks.is_live_in(:binned, block) {
      before.blocks.is_live_in(:binned, block) and @flagged.has(block) == before.flagged.has(block)
    }
  }
}

// The links of one layout's free blocks only lead to others of them.
pub spec fn Model.links_stay_in(self, layout: Layout) -> Bool {
  every block: Int {
    if @blocks.is_free_in(layout, block) {
      @nexts.of(block) == nowhere or @blocks.is_free_in(layout, @nexts.of(block))
    }
  }
}

// One block's flag has been set to this, if it has a flag, and the others are as they were.
pub spec fn Model.has_flags_of(self, before: Model, changed: Int, is_flagged: Bool) -> Bool {
  every block: Int {
    if @blocks.is_live_in(:binned, block) {
      @flagged.has(block) == if block == changed { is_flagged } else { before.flagged.has(block) }
    }
  }
}

// Nothing that the binned layout relies on has changed.
pub spec fn Model.keeps_binned(self, before: Model) -> Bool {
  @keeps_lists(before, :binned) and @keeps_flags(before)
}

pub proof fn lists_stay_kept(first: Model, second: Model, third: Model, layout: Layout) {
  about second.keeps_lists(first, layout), third.keeps_lists(second, layout)
  claim if second.keeps_lists(first, layout) and third.keeps_lists(second, layout) {
    third.keeps_lists(first, layout)
  }
}

pub proof fn flags_stay_kept(first: Model, second: Model, third: Model) {
  about second.keeps_flags(first), third.keeps_flags(second)
  claim if second.keeps_flags(first) and third.keeps_flags(second) { third.keeps_flags(first) }
}
