// A heap that converts its headers and free lists to a new layout a little at a time, while live
// blocks stay put and calls continue.
//
// This file has the heap itself, and the claims that hold after every call. Each job has a part of
// its own, which begins with the spec functions that its claims use.

pub module

part failures, allocating, freeing, resizing, target, conversion, listing
part proofs/budget, proofs/listing

import ./arena { Arena, first_block }
import ./bins { Bins, are_flags_right, bins_stay_sound, flags_stay_right }
import ./chain { Chain, chain_stays_sound, count_too_small, first_in_list }
import ./header { Header, granule, header_size, size_for }
import ./proofs/calls
import ./proofs/changes { blocks_cover_heap, needed }
import ./proofs/frontier as sides
import ./proofs/model

pub type Layout = header.Layout

// From 32 bytes to 2 GiB, which is as much as a chain header can describe.
pub type HeapSize = arena.HeapSize

// The offset of a block's contents in its heap, which is a multiple of 16 and never 0.
pub type Address = Int

// A block's size counts its header and its padding.
pub data Block { address: Address, size: Size, layout: Layout, is_free: Bool }

pub type Heap {
  arena: Arena,
  chain: Chain,
  bins: Bins,
  // The layout that the heap is converting to, or that it's all in.
  pub readonly target: Layout,
  // Blocks below this address are binned, and the rest are in the chain.
  pub readonly frontier: Size,
}
  // The blocks fill the heap, and no two free ones are neighbors.
  claim @arena.model.blocks.is_settled()
  claim sides.is_frontier(@arena.model.blocks, @frontier)
  // Each layout's lists have its own free blocks, and no others.
  claim @chain.is_sound(@arena.model)
  claim @bins.is_sound(@arena.model)
  claim are_flags_right(@arena.model)
  // A conversion never comes to a block that it can't convert.
  claim sides.can_describe_all(@target, @arena.model.blocks)
  // Only its owner can change a live block or end its life, whatever methods are added later.
  claim every pub method except [free, free_many, bytes, resize, reallocate] {
    every address: Address {
      (old self).held(address) is none or @held(address) == (old self).held(address)
    }
  }
  // No call says that a live block isn't live, since an owner who believed it would leak the block.
  // proved.stet says so of `bytes`, and the other three can't fail that way.
  claim every pub method except [bytes, allocate, convert_to, step] {
    if fails NotLive(refusal) { (old self).held(refusal.address) is none }
  }
  // The heap never grows or shrinks.
  claim every pub method except [bytes] { @arena.model.blocks.end == old @arena.model.blocks.end }

// What the live block at this address holds, or none if there's no such block.
pub spec fn Heap.held(self, address: Address) -> [u8]? { @arena.held(address) }

// The same addresses are live as before, and each holds the same bytes.
pub spec fn Heap.holds_same(self, before: Heap) -> Bool {
  every address: Address { @held(address) == before.held(address) }
}

pub spec fn Heap.holds_same_except(self, before: Heap, changed: Address) -> Bool {
  every address: Address { address == changed or @held(address) == before.held(address) }
}

// An empty heap. Its size is rounded down to a multiple of 16, and 16 of those bytes are reserved.
pub fn Heap.new(size: HeapSize, layout: Layout) -> Heap {
  claim every address: Address { result.held(address) is none }
  claim result.target == layout and not result.is_converting()
  claim result.free_bytes(layout) == size - size % granule - first_block
  claim never panics

  var memory = Arena.new(size)
  var chained = Chain.new(edit memory), binned = Bins.new()
  end = memory.end()
  spec empty = memory.model
  prove binned.is_sound(empty)
  match layout {
    :chain => chained.push_first(edit memory, first_block, end - first_block)
    :binned => binned.insert(edit memory, first_block, end - first_block)
  }

  proof if layout == :chain {
    bins_stay_sound(binned, empty, memory.model)
  } else {
    chain_stays_sound(chained, empty, memory.model)
  }

  frontier = if layout == :binned { end } else { first_block }
  Heap { arena: memory, chain: chained, bins: binned, target: layout, frontier }
}

pub fn Heap.is_live(self, address: Address) -> Bool {
  claim result == (@held(address) is not none)

  @arena.is_live(address)
}

// A live block's contents, exactly as long as was asked for, to read or to change in place.
pub fn Heap.bytes(self, address: Address) -> edit [u8] fails NotLive {
  @arena.contents(address) else fail NotLive { address }
}
