// A heap that converts its headers and free lists to a new layout a little at a time, while live
// blocks stay put and calls continue.

pub module

part conversion, resizing, proofs/budget, proofs/listing

import ./arena { Arena, first_block }
import ./bins { Bins, are_flags_right, bins_stay_sound, flags_stay_right }
import ./chain { Chain, chain_stays_sound, count_too_small, first_in_list }
import ./header { Header, granule, header_size, size_for }
import ./proofs/calls
import ./proofs/changes { needed, no_holes }
import ./proofs/frontier as sides
import ./proofs/model

pub type Layout = header.Layout

// From 32 bytes to 2 GiB, which is as much as a chain header can describe.
pub type HeapSize = arena.HeapSize

// The offset of a block's contents in its heap, which is a multiple of 16 and never 0.
pub type Address = Int

// A block's size counts its header and its padding.
pub data Block { address: Address, size: Size, layout: Layout, is_free: Bool }

// `too_long` means that the target layout couldn't describe such a block, however much room it had.
pub type AllocateError = no_room | too_long(Layout)

AllocateError is Shown {
  fn text(self) -> Text {
    match self {
      :no_room => "no free block is large enough, in a layout that can describe that length"
      :too_long(layout) => limit_text(layout)
    }
  }
}

// `cant_grow` means that too few bytes are free just after the block, or that the layout that it's
// in couldn't describe the length.
pub type ResizeError = cant_grow | too_long(Layout)

ResizeError is Shown {
  fn text(self) -> Text {
    match self {
      :cant_grow => "the block can't grow to that length where it is"
      :too_long(layout) => limit_text(layout)
    }
  }
}

pub data NotLive { address: Address }

NotLive is Shown {
  fn text(self) -> Text { "no live block has the address {@address}" }
}

// A list has this address more than once, though all of its addresses are live.
pub data ListedTwice { address: Address }

ListedTwice is Shown {
  fn text(self) -> Text { "the address {@address} is listed twice" }
}

// A live block that's longer than a layout's header can describe.
pub data Misfit { address: Address, length: Size, layout: Layout }

Misfit is Shown {
  fn text(self) -> Text {
    "the block at {@address} holds {@length} bytes, and {limit_text(@layout)}"
  }
}

fn limit_text(layout: Layout) -> Text { "a {layout} block holds at most {layout.max_length} bytes" }

pub type Heap {
  arena: Arena,
  chain: Chain,
  bins: Bins,
  // The layout that the heap is converting to, or that it's all in.
  pub readonly target: Layout,
  // Blocks below this address are binned, and the rest are in the chain.
  pub readonly frontier: Size,
}
  // The blocks fill the heap, and no two free ones are neighbors.
  claim @arena.model.blocks.is_settled()
  claim sides.is_frontier(@arena.model.blocks, @frontier)
  // Each layout's lists have its own free blocks, and no others.
  claim @chain.is_sound(@arena.model)
  claim @bins.is_sound(@arena.model)
  claim are_flags_right(@arena.model)
  // A conversion never comes to a block that it can't convert.
  claim sides.can_describe_all(@target, @arena.model.blocks)
  // Only its owner can change a live block or end its life, whatever methods are added later.
  claim every pub method except [free, free_many, bytes, resize, reallocate] {
    every address: Address {
      (old self).held(address) is none or @held(address) == (old self).held(address)
    }
  }
  // No call says that a live block isn't live, since an owner who believed it would leak the block.
  // proved.stet says so of `bytes`, and the other three can't fail that way.
  claim every pub method except [bytes, allocate, convert_to, step] {
    if fails NotLive(refusal) { (old self).held(refusal.address) is none }
  }
  // The heap never grows or shrinks.
  claim every pub method except [bytes] { @arena.model.blocks.end == old @arena.model.blocks.end }

// What the live block at this address holds, or none if there's no such block.
pub spec fn Heap.held(self, address: Address) -> [u8]? { @arena.held(address) }

// The same addresses are live as before, and each holds the same bytes.
pub spec fn Heap.holds_same(self, before: Heap) -> Bool {
  every address: Address { @held(address) == before.held(address) }
}

pub spec fn Heap.holds_same_except(self, before: Heap, changed: Address) -> Bool {
  every address: Address { address == changed or @held(address) == before.held(address) }
}

// None of these addresses is live, and every other holds what it did before.
pub spec fn Heap.has_freed(self, before: Heap, addresses: [Address]) -> Bool {
  every address: Address {
    @held(address) == if addresses.has(address) { none } else { before.held(address) }
  }
}

// The sum of both layouts' `free_bytes`.
pub spec fn Heap.all_free_bytes(self) -> Int { @arena.model.blocks.all_free_bytes() }

// A block of this length would fit at this address, without overlapping a live block.
pub spec fn Heap.has_room_at(self, address: Address, length: Size) -> Bool {
  calls.is_gap(@arena.model.blocks, address, needed(length))
}

// There's no gap for a block of this length, on a side that could describe it.
pub spec fn Heap.has_no_room(self, length: Size) -> Bool {
  every address: Address {
    if @has_room_at(address, length) { address < @frontier and length > Layout.binned.max_length }
  }
}

// The bins promise more to an allocation of such a length.
pub spec fn is_short(length: Int) -> Bool { length <= 65_536 }

// There's a gap for a block of this length, on the binned side of the frontier.
pub spec fn Heap.bins_have_room(self, length: Size) -> Bool {
  any address in 0..@frontier { @has_room_at(address, length) }
}

// The block at this address is binned and free, and has just the size that this length needs.
pub spec fn Heap.is_exact_fit(self, address: Address, length: Size) -> Bool {
  changes.is_exact_fit(@arena.model.blocks, address, needed(length))
}

pub spec fn Heap.has_exact_fit(self, length: Size) -> Bool {
  any address: Address { @is_exact_fit(address, length) }
}

// An empty heap. Its size is rounded down to a multiple of 16, and 16 of those bytes are reserved.
pub fn Heap.new(size: HeapSize, layout: Layout) -> Heap {
  claim every address: Address { result.held(address) is none }
  claim result.target == layout and not result.is_converting()
  claim result.free_bytes(layout) == size - size % granule - first_block
  claim never panics

  var memory = Arena.new(size)
  var chained = Chain.new(edit memory), binned = Bins.new()
  end = memory.end()
  spec empty = memory.model
  prove binned.is_sound(empty)
  match layout {
    :chain => chained.push_first(edit memory, first_block, end - first_block)
    :binned => binned.insert(edit memory, first_block, end - first_block)
  }

  proof if layout == :chain {
    bins_stay_sound(binned, empty, memory.model)
  } else {
    chain_stays_sound(chained, empty, memory.model)
  }

  frontier = if layout == :binned { end } else { first_block }
  Heap { arena: memory, chain: chained, bins: binned, target: layout, frontier }
}

// Returns the address of a new block of `length` bytes, which hold whatever was there before.
pub fn Heap.allocate(edit self, length: Size) -> Address fails AllocateError {
  claim if succeeds {
    (old self).has_room_at(result, length)
      and @held(result) is some(contents)
      and contents.size == length
      and @holds_same_except(old self, result)
  }

  claim if succeeds { (old self).held(result) is none } else { identical(self, old self) }
  claim (fails :too_long(_)) == (length > old @target.max_length)
  claim if fails :too_long(layout) { layout == @target }
  claim if fails :no_room { (old self).has_no_room(length) }

  // While the chain has room, nothing in the bins can slow it down. Its work depends only on how
  // many of the chain's own free blocks are too small.
  spec too_small = count_too_small(old @arena.model.blocks, needed(length), old @arena.end())
  claim if succeeds
      and any address in @frontier..@arena.end() { (old self).has_room_at(address, length) } {
    arena.worked_at_most(reads: 18 + 6 * too_small, writes: 9, searches: 0)
  }

  // While the bins have room for a short block, its work has a fixed limit.
  spec is_quick = is_short(length) and (old self).bins_have_room(length)
  claim if is_quick { succeeds }
  claim if succeeds and is_quick { arena.worked_at_most(reads: 5, writes: 9, searches: 0) }

  // A short block goes in a binned hole of just its size, if there is one.
  claim if is_short(length) and (old self).has_exact_fit(length) {
    succeeds and (old self).is_exact_fit(result, length)
  }

  claim @frontier == old @frontier and @target == old @target
  claim never allocates
  claim never panics
  claim terminates

  // Even on the chain's side, a block has to suit the target, or a step would get stuck at it.
  if length > @target.max_length { fail :too_long(@target) }

  spec was = @arena.model
  proof calls.gaps_are_fits(was.blocks, @frontier, needed(length))
  if @bins.allocate(edit @arena, length, @chain) is some(block) {
    proof chain_stays_sound(@chain, was, @arena.model)
    proof calls.after_allocation(was.blocks, @arena.model.blocks, @frontier, block, length)
    return block
  }

  if @chain.allocate(edit @arena, length) is some(block) {
    proof bins_stay_sound(@bins, was, @arena.model)
    proof flags_stay_right(was, @arena.model)
    proof calls.after_allocation(was.blocks, @arena.model.blocks, @frontier, block, length)
    return block
  }

  fail :no_room
}

pub fn Heap.free(edit self, address: Address) fails NotLive {
  claim fails == ((old self).held(address) is none)
  claim if fails refusal { refusal.address == address and identical(self, old self) }
  claim @held(address) is none and @holds_same_except(old self, address)
  claim if succeeds {
    @all_free_bytes() == (old self).all_free_bytes() + (old @arena.model.blocks).size(address)
  }

  // No budget pays for what it converts, so that's at most two blocks, and never undoes any work.
  claim 0 <= @converted_since(old self) <= 2 and Heap.convert_block.calls.size <= 2
  claim @unconverted_bytes() <= (old self).unconverted_bytes() and @target == old @target
  claim never allocates
  claim never panics
  claim terminates

  if not @is_live(address) { fail NotLive { address } }
  @move_frontier_clear_of(address)

  spec was = @arena.model
  proof model.same_free_bytes(old @arena.model.blocks, was.blocks)
  prove was.blocks.size(address) == (old @arena.model.blocks).size(address)
  proof sides.neighbors_share_layout(was.blocks, @frontier, address)
  match @arena.header(address).layout() {
    :chain => {
      proof sides.chain_is_last(was.blocks, @frontier)
      @chain.free(edit @arena, address)
      proof bins_stay_sound(@bins, was, @arena.model)
      proof flags_stay_right(was, @arena.model)
    }
    :binned => {
      @bins.free(edit @arena, address)
      proof chain_stays_sound(@chain, was, @arena.model)
    }
  }

  proof calls.after_merge(was.blocks, @arena.model.blocks, @frontier, address)
}

// The heap that's left by calling `free` on each of these addresses in turn.
pub spec fn Heap.after_single_frees(self, addresses: [Address]) -> Heap {
  last = addresses.last() else return self
  after_free(@after_single_frees(addresses[..addresses.size - 1]), last)
}

fn after_free(take heap: Heap, address: Address) -> Heap {
  heap.free(address) catch _ {}
  heap
}

// Frees all of these blocks, in order, or none of them. Returns how many bytes became free,
// counting headers and padding. It fails with `NotLive` for the first address that isn't live, or
// if they all are, with `ListedTwice` for the first that comes a second time.
pub fn Heap.free_many(edit self, addresses: [Address]) -> ignorable Size
    fails NotLive | ListedTwice {
  spec was = old @arena.model.blocks
  spec not_live = addresses.find_where(address => (old self).held(address) is none)
  claim succeeds == (not_live is none and arena.are_distinct(addresses, addresses.size))
  claim if fails { identical(self, old self) }
  claim (fails NotLive(_)) == (not_live is not none)
  claim (fails ListedTwice(_))
    == (not_live is none and not arena.are_distinct(addresses, addresses.size))
  claim if fails NotLive(refusal) { not_live is some(at) and refusal.address == addresses[at] }
  claim if fails ListedTwice(refusal) {
    any at in 0..addresses.size {
      arena.is_first_repeat(addresses, at) and refusal.address == addresses[at]
    }
  }

  claim if succeeds {
    @has_freed(old self, addresses)
      and result == addresses.sum(address => was.size(address))
      and @all_free_bytes() == (old self).all_free_bytes() + result
      and identical(self, (old self).after_single_frees(addresses))
  }

  claim @unconverted_bytes() <= (old self).unconverted_bytes() and @target == old @target
  claim never allocates
  claim never panics
  claim terminates

  for address in addresses {
    if not @is_live(address) { fail NotLive { address } }
  }

  if @arena.find_repeat(addresses) is some(at) { fail ListedTwice { address: addresses[at] } }

  var freed = 0
  for at, address in addresses {
    invariant @has_freed(old self, addresses[..at])
    invariant freed == addresses[..at].sum(block => was.size(block)) and 0 <= freed <= was.end
    invariant @all_free_bytes() == (old self).all_free_bytes() + freed
    invariant identical(self, (old self).after_single_frees(addresses[..at]))
    invariant @arena.model.blocks.end == was.end

    prove not addresses[..at].has(address)
    prove @held(address) == (old self).held(address) and @held(address) is not none
    proof arena.size_follows_length(old @arena, address)
    proof arena.size_follows_length(@arena, address)
    size = @arena.header(address).size()
    @free(address)
    proof model.free_bytes_fit(@arena.model.blocks)
    freed += size
  }

  freed
}

pub fn Heap.is_live(self, address: Address) -> Bool {
  claim result == (@held(address) is not none)

  @arena.is_live(address)
}

// A live block's contents, exactly as long as was asked for, to read or to change in place.
pub fn Heap.bytes(self, address: Address) -> edit [u8] fails NotLive {
  @arena.contents(address) else fail NotLive { address }
}

// The live block at this address is longer than this layout's header can describe.
pub spec fn Heap.is_misfit(self, address: Address, layout: Layout) -> Bool {
  @held(address) is some(contents) and contents.size > layout.max_length
}

// This names such a block, and gives its real length.
pub spec fn Heap.has_misfit(self, misfit: Misfit, layout: Layout) -> Bool {
  misfit.layout == layout
    and @is_misfit(misfit.address, layout)
    and @held(misfit.address) is some(contents)
    and contents.size == misfit.length
}

// The blocks that would stop a conversion to this layout, in order of address. It takes constant
// time, so it's safe to ask a busy heap.
pub fn Heap.misfits(self, layout: Layout) -> List<Misfit> {
  claim every misfit in result { @has_misfit(misfit, layout) }
  claim every address: Address {
    if @is_misfit(address, layout) {
      any misfit in result { misfit.address == address }
    }
  }

  claim every j in 0..result.size {
    every i in 0..j { result[i].address < result[j].address }
  }

  claim never panics
  claim if succeeds { arena.worked_at_most(reads: 4, writes: 0, searches: 4) }

  // Cut the heap into zones as long as the shortest misfit. A misfit then runs to the end of the
  // zone that it starts in, so only the last live block to start in each zone can be one.
  zone = layout.max_length + 1
  var found = List<Misfit>()
  for index in 0..@arena.end() / zone {
    invariant found.size <= index
    invariant arena.worked_at_most(reads: index, writes: 0, searches: index)
    invariant every misfit in found {
      @has_misfit(misfit, layout) and misfit.address < index * zone
    }

    invariant every other in 0..index * zone {
      if @is_misfit(other, layout) {
        any misfit in found { misfit.address == other }
      }
    }

    invariant every j in 0..found.size {
      every i in 0..j { found[i].address < found[j].address }
    }

    prove index * zone + zone <= @arena.end() and (index * zone) % granule == 0 by { cases layout }
    address = @arena.live_block_before((index + 1) * zone) else continue
    length = @arena.header(address).length()
    if address >= index * zone and length > layout.max_length {
      found.push(Misfit { address, length, layout })
    }
  }

  found
}

// The total size of the blocks in one layout's free lists.
pub fn Heap.free_bytes(self, layout: Layout) -> Size {
  claim result == @arena.model.blocks.free_bytes(layout)

  match layout {
    :chain => @chain.free_bytes
    :binned => @bins.free_bytes
  }
}

// Every block, in order of address. This visits the whole heap, so it's for diagnosis.
pub fn Heap.blocks(self) -> List<Block> {
  var blocks = List<Block>(), address = first_block
  while address < @arena.end() {
    block = @block_at(address)
    blocks.push(block)
    address += block.size
  }

  blocks
}

// This byte isn't reserved, and isn't a live block's. Bytes are counted as addresses are, so a
// block has those from its address up to the next block's.
pub spec fn Heap.is_free_byte(self, byte: Int) -> Bool {
  calls.is_gap(@arena.model.blocks, byte, 1)
}

pub spec fn Heap.layout_at(self, byte: Int) -> Layout {
  if byte < @frontier { :binned } else { :chain }
}

// How many of these blocks have this byte.
pub spec fn times_listed(blocks: [Block], byte: Int) -> Int {
  blocks.count(block => block.address <= byte < block.address + block.size)
}

// The blocks that one layout's free lists lead to. This is for diagnosis too.
pub fn Heap.free_blocks(self, layout: Layout) -> List<Block> {
  claim every byte: Int {
    times_listed(result, byte)
      == if @is_free_byte(byte) and @layout_at(byte) == layout { 1 } else { 0 }
  }

  addresses = match layout {
    :chain => @chain.free_blocks(@arena)
    :binned => @bins.free_blocks(@arena)
  }

  proof are_blocks(self, layout, addresses)
  blocks = addresses.map(address => @block_at(address))
  proof bytes_of_free_blocks(self, layout, addresses, blocks)
  blocks
}

// Every free byte is in exactly one layout's lists, once, and no other byte is in any.
pub proof fn every_free_byte_is_listed_once(heap: Heap, byte: Size) {
  claim times_listed(heap.free_blocks(:chain), byte) + times_listed(heap.free_blocks(:binned), byte)
    == if heap.is_free_byte(byte) { 1 } else { 0 }
}

fn Heap.block_at(self, address: Address) -> Block {
  proved require @arena.model.blocks.has(address)
  claim result.address == address and result.size == @arena.model.blocks.size(address)

  found = @arena.header(address)
  Block { address, size: found.size(), layout: found.layout(), is_free: found.is_free() }
}
