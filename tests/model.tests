// Runs a heap beside a plain list of what's been allocated, and checks the rules of NOTES.md after
// every call. The list knows nothing of headers or links, and works out its gaps from scratch.

import heapshift { Heap, Layout, Misfit }
import random

data Allocation { address: Int, length: Size, seed: u8 }
data Span { address: Int, size: Int }

type Trial { heap: Heap, size: Int, allocations: List<Allocation> = [], next_seed: u8 = 1 }

fn Trial.new(size: Int, layout: Layout) -> Trial { Trial { heap: Heap.new(size, layout), size } }

fn size_of(length: Size) -> Int { (length + 4).round_up(16) }

fn Trial.live_spans(self) -> List<Span> {
  spans = @allocations.map(each => Span { address: each.address, size: size_of(each.length) })
  spans.sorted_by(span => span.address)
}

fn Trial.gaps(self) -> List<Span> {
  var gaps = List<Span>(), address = 16
  for span in @live_spans() + [Span { address: @size, size: 0 }] {
    expect span.address >= address
    if span.address > address { gaps.push(Span { address, size: span.address - address }) }
    address = span.address + span.size
  }

  gaps
}

// What an allocation holds at its start, and at its end. That's all of it, unless it's large.
fn Allocation.pattern(self) -> List<u8> { List.filled(min(@length, 256), @seed) }

fn can_describe(layout: Layout, length: Size) -> Bool {
  length < if layout == :binned { 1 << 29 } else { 1 << 31 }
}

fn Trial.misfits(self, layout: Layout) -> List<Misfit> {
  too_long = @allocations.filter(each => not can_describe(layout, each.length))
  misfits = too_long.map(each => Misfit { address: each.address, length: each.length, layout })
  misfits.sorted_by(misfit => misfit.address)
}

fn Trial.allocate(edit self, length: Size) {
  layout = @heap.target
  if not can_describe(layout, length) {
    expect @heap.allocate(length) fails :too_long(layout)
    return
  }

  has_room = @gaps().any(gap => gap.size >= size_of(length))
  if not has_room {
    expect @heap.allocate(length) fails :no_room
    return
  }

  allocation = Allocation { address: @heap.allocate(length), length, seed: @next_seed }
  pattern = allocation.pattern()
  @heap.bytes(allocation.address)[..pattern.size].copy_from(pattern)
  @heap.bytes(allocation.address)[length - pattern.size..].copy_from(pattern)
  @allocations.push(allocation)
  @next_seed = @next_seed +% 1
}

fn Trial.free(edit self, address: Int) {
  if @allocations.any(each => each.address == address) {
    @heap.free(address)
    @allocations.retain(each => each.address != address)
  } else {
    expect @heap.free(address) fails heapshift.NotLive { address }
  }
}

fn spans_of(blocks: [heapshift.Block]) -> List<Span> {
  blocks.map(block => Span { address: block.address, size: block.size })
}

fn Trial.check_live_blocks(self) {
  expect spans_of(@heap.blocks().filter(block => not block.is_free)) == @live_spans()
  for allocation in @allocations {
    bytes = @heap.bytes(allocation.address)
    pattern = allocation.pattern()
    expect bytes.size == allocation.length
    expect bytes.starts_with(pattern) and bytes.ends_with(pattern)
  }
}

fn Trial.check_free_blocks(self) {
  free = @heap.blocks().filter(block => block.is_free)
  expect spans_of(free) == @gaps()
  for layout in Layout.all {
    own = free.filter(block => block.layout == layout)
    expect @heap.free_blocks(layout).sorted_by(block => block.address) == own
    expect @heap.free_bytes(layout) == own.sum(block => block.size)
  }
}

type Call = allocate(u8) | allocate_huge(u8) | free(u8) | free_address(u8)

fn Trial.call(edit self, call: Call) {
  match call {
    :allocate(length) => @allocate(length)
    // These lengths are just around the multiples of 256 MiB.
    :allocate_huge(n) => @allocate(((Int(n) % 4 + 1) << 28) + Int(n) / 4 - 40)
    :free(pick) => if not @allocations.is_empty() {
      @free(@allocations[Int(pick) % @allocations.size].address)
    }
    :free_address(n) => @free(Int(n) * 8)
  }

  @check_live_blocks()
  @check_free_blocks()
  for layout in Layout.all { expect @heap.misfits(layout) == @misfits(layout) }
}

test "the rules hold after any calls" (layout: Layout, calls: List<Call>) {
  var trial = Trial.new(512, layout)
  for call in calls { trial.call(call) }
}

fn random_call(edit rng: random.Rng) -> Call {
  n = u8(rng.below(256))
  match rng.below(10) {
    0..=3 => :allocate(n / 8)
    4 => :allocate(n)
    5..=8 => :free(n)
    else => :free_address(n)
  }
}

// Generated lists are short, and seldom fill a heap or break it into many pieces.
test "the rules hold through a long run" (layout: Layout, seed: u32) {
  var trial = Trial.new(1024, layout), rng = random.new(seed)
  for _ in 0..300 { trial.call(random_call(edit rng)) }
}

test "the rules hold in the largest heap, with huge blocks" (layout: Layout, seed: u32) {
  var trial = Trial.new(1 << 31, layout), rng = random.new(seed)
  for _ in 0..100 {
    trial.call(
      if rng.chance(0.25) { :allocate_huge(u8(rng.below(256))) } else { random_call(edit rng) }
    )
  }
}
