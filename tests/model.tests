// Runs a heap beside a plain list of what's been allocated, and checks the rules of NOTES.md after
// every call. The list knows nothing of headers or links, and works out its gaps from scratch.
//
// The tests that use it are in long_runs.tests and small_heaps.tests.

import heapshift { Heap, Layout, ListedTwice, Misfit, NotLive }

pub data Allocation { address: Int, length: Size, seed: u8 }
pub data Span { address: Int, size: Int }

pub type Trial {
  pub readonly heap: Heap,
  size: Int,
  pub readonly target: Layout,
  pub readonly allocations: List<Allocation> = [],
  next_seed: u8 = 1,
}

pub fn Trial.new(size: Int, layout: Layout) -> Trial {
  Trial { heap: Heap.new(size, layout), size, target: layout }
}

fn size_of(length: Size) -> Int { (length + 4).round_up(16) }

fn Trial.is_live(self, address: Int) -> Bool { @allocations.any(each => each.address == address) }

pub fn Trial.live_spans(self) -> List<Span> {
  spans = @allocations.map(each => Span { address: each.address, size: size_of(each.length) })
  spans.sorted_by(span => span.address)
}

fn Trial.gaps(self) -> List<Span> {
  var gaps = List<Span>(), address = 16
  for span in @live_spans() + [Span { address: @size, size: 0 }] {
    expect span.address >= address
    if span.address > address { gaps.push(Span { address, size: span.address - address }) }
    address = span.address + span.size
  }

  gaps
}

// What an allocation holds at its start, and at its end. That's all of it, unless it's large.
fn Allocation.pattern(self) -> List<u8> { List.filled(min(@length, 256), @seed) }

fn can_describe(layout: Layout, length: Size) -> Bool {
  length < if layout == :binned { 1 << 29 } else { 1 << 31 }
}

fn Trial.layout_at(self, address: Int) -> Layout {
  if address < @heap.frontier { :binned } else { :chain }
}

fn Trial.misfits(self, layout: Layout) -> List<Misfit> {
  too_long = @allocations.filter(each => not can_describe(layout, each.length))
  misfits = too_long.map(each => Misfit { address: each.address, length: each.length, layout })
  misfits.sorted_by(misfit => misfit.address)
}

fn Trial.has_room(self, length: Size) -> Bool {
  @gaps().any(gap => gap.size >= size_of(length) and can_describe(@layout_at(gap.address), length))
}

// A block of up to 65,536 bytes has to go in a binned gap of just its size, if there is one.
fn Trial.places_for(self, length: Size) -> List<Int> {
  fits = @gaps().filter(gap => gap.size >= size_of(length))
  exact = fits.filter(gap => gap.size == size_of(length) and @layout_at(gap.address) == :binned)
  if length <= 65_536 and not exact.is_empty() {
    exact.map(gap => gap.address)
  } else {
    fits.map(gap => gap.address)
  }
}

pub fn Trial.allocate(edit self, length: Size) {
  layout = @target
  if not can_describe(layout, length) {
    expect @heap.allocate(length) fails :too_long(layout)
    return
  }

  if not @has_room(length) {
    expect @heap.allocate(length) fails :no_room
    return
  }

  (places, frontier) = (@places_for(length), @heap.frontier)
  address = @heap.allocate(length)
  expect places.has(address) and @heap.frontier == frontier
  @fill(address, length)
}

// Writes a new pattern in a block, and lists it.
fn Trial.fill(edit self, address: Int, length: Size) {
  allocation = Allocation { address, length, seed: @next_seed }
  pattern = allocation.pattern()
  @heap.bytes(allocation.address)[..pattern.size].copy_from(pattern)
  @heap.bytes(allocation.address)[length - pattern.size..].copy_from(pattern)
  @allocations.push(allocation)
  @next_seed = @next_seed +% 1
}

fn Span.holds(self, address: Int) -> Bool { @address <= address < @address + @size }

// No budget pays for what a free converts, so that's counted here, from the blocks themselves.
pub fn Trial.free(edit self, address: Int) {
  (before, frontier) = (@heap.blocks(), @heap.frontier)
  if not @is_live(address) {
    expect @heap.free(address) fails NotLive { address }
    expect @heap.blocks() == before
    return
  }

  @heap.free(address)
  @allocations.retain(each => each.address != address)
  merged = @gaps().first_where(gap => gap.holds(address)) else panic("it left no gap")
  converted = before.filter(block => block.layout != @layout_at(block.address))
  expect converted.size <= 2 and converted.all(block => merged.holds(block.address))
  expect converted.is_empty() != (merged.holds(frontier - 1) and merged.holds(frontier))
}

pub type ListRefusal = not_live(Int) | listed_twice(Int)

pub fn Trial.list_refusal(self, addresses: [Int]) -> ListRefusal? {
  for address in addresses {
    if not @is_live(address) { return :not_live(address) }
  }

  for at, address in addresses {
    if addresses[..at].has(address) { return :listed_twice(address) }
  }

  none
}

fn Trial.free_many(edit self, addresses: [Int]) {
  before = @heap.blocks()
  if @list_refusal(addresses) is some(refusal) {
    match refusal {
      :not_live(address) => expect @heap.free_many(addresses) fails NotLive { address }
      :listed_twice(address) => expect @heap.free_many(addresses) fails ListedTwice { address }
    }

    expect @heap.blocks() == before
    return
  }

  listed = @allocations.filter(each => addresses.has(each.address))
  expect @heap.free_many(addresses) == listed.sum(each => size_of(each.length))
  @allocations.retain(each => not addresses.has(each.address))
}

// The bytes that are free just after an allocation.
fn Trial.gap_after(self, allocation: Allocation) -> Int {
  end = allocation.address + size_of(allocation.length)
  @gaps().first_where(gap => gap.address == end)?.size else 0
}

fn Trial.can_resize(self, allocation: Allocation, length: Size) -> Bool {
  can_describe(@target, length)
    and can_describe(@layout_at(allocation.address), length)
    and size_of(length) <= size_of(allocation.length) + @gap_after(allocation)
}

// Where the frontier has to be after a resize.
fn Trial.frontier_after(self, allocation: Allocation, length: Size) -> Int {
  (size, gap) = (size_of(allocation.length), @gap_after(allocation))
  is_between = gap > 0 and @heap.frontier == allocation.address + size
  if size_of(length) == size or not is_between { return @heap.frontier }
  if @target == :binned { @heap.frontier + gap } else { allocation.address }
}

// The block at this address has this length, and as much of an earlier pattern as fits in it.
fn Trial.check_kept(self, was: Allocation, address: Int, length: Size) {
  (bytes, pattern) = (@heap.bytes(address), was.pattern())
  expect bytes.size == length and bytes.starts_with(pattern.first_items(length))
  expect length < was.length or bytes[..was.length].ends_with(pattern)
}

fn Trial.resize(edit self, index: Int, length: Size) {
  was = @allocations[index]
  (before, layout) = (@heap.blocks(), @target)
  if not @can_resize(was, length) {
    if can_describe(layout, length) {
      expect @heap.resize(was.address, length) fails :cant_grow
    } else {
      expect @heap.resize(was.address, length) fails :too_long(layout)
    }

    expect @heap.blocks() == before
    return
  }

  frontier = @frontier_after(was, length)
  @heap.resize(was.address, length)
  expect @heap.frontier == frontier
  @check_kept(was, was.address, length)
  _ = @allocations.remove(index)
  @fill(was.address, length)
}

fn Trial.reallocate(edit self, index: Int, length: Size) {
  was = @allocations[index]
  (before, layout) = (@heap.blocks(), @target)
  stays = @can_resize(was, length)
  if not can_describe(layout, length) {
    expect @heap.reallocate(was.address, length) fails :too_long(layout)
    expect @heap.blocks() == before
    return
  }

  if not stays and not @has_room(length) {
    expect @heap.reallocate(was.address, length) fails :no_room
    expect @heap.blocks() == before
    return
  }

  (places, frontier) = (@places_for(length), @frontier_after(was, length))
  address = @heap.reallocate(was.address, length)
  if stays {
    expect address == was.address and @heap.frontier == frontier
  } else {
    expect places.has(address)
  }

  @check_kept(was, address, length)
  _ = @allocations.remove(index)
  @fill(address, length)
}

pub fn Trial.convert_to(edit self, layout: Layout) {
  before = @heap.blocks()
  if @misfits(layout).first() is some(misfit) {
    (address, length) = (misfit.address, misfit.length)
    expect @heap.convert_to(layout) fails Misfit { address, length, layout }
  } else {
    @heap.convert_to(layout)
    @target = layout
  }

  expect @heap.blocks() == before
}

fn Trial.unconverted(self) -> List<heapshift.Block> {
  @heap.blocks().filter(block => block.layout != @target)
}

// The work is counted from the blocks themselves, so a step can't hide any by what it returns.
pub fn Trial.step(edit self, budget: Size) {
  before = @heap.blocks()
  expected = min(budget, @unconverted().size)
  expect @heap.step(budget) == expected
  expect @heap.blocks().count(block => not before.has(block)) == expected
}

fn spans_of(blocks: [heapshift.Block]) -> List<Span> {
  blocks.map(block => Span { address: block.address, size: block.size })
}

fn Trial.check_live_blocks(self) {
  expect spans_of(@heap.blocks().filter(block => not block.is_free)) == @live_spans()
  for allocation in @allocations {
    bytes = @heap.bytes(allocation.address)
    pattern = allocation.pattern()
    expect bytes.size == allocation.length
    expect bytes.starts_with(pattern) and bytes.ends_with(pattern)

    longest = @heap.longest_length(allocation.address)
    expect @can_resize(allocation, longest) and not @can_resize(allocation, longest + 1)
  }
}

fn Trial.check_free_blocks(self) {
  free = @heap.blocks().filter(block => block.is_free)
  expect spans_of(free) == @gaps()
  for layout in Layout.all {
    own = free.filter(block => block.layout == layout)
    expect @heap.free_blocks(layout).sorted_by(block => block.address) == own
    expect @heap.free_bytes(layout) == own.sum(block => block.size)
  }
}

fn Trial.check_frontier(self) {
  unconverted = @unconverted()
  expect @heap.target == @target
  expect @heap.blocks().all(block => block.layout == @layout_at(block.address))
  expect @heap.frontier == @size or @heap.blocks().any(block => block.address == @heap.frontier)
  expect @heap.unconverted_bytes() == unconverted.sum(block => block.size)
  expect @heap.is_converting() == not unconverted.is_empty()
}

pub type MiddlingLength = Int where 0 <= it <= 1 << 18

// The huge lengths are just around the multiples of 256 MiB.
pub type LongLength = middling(MiddlingLength) | huge(u8)

fn LongLength.value(self) -> Size {
  match self {
    :middling(length) => length
    :huge(n) => ((Int(n) % 4 + 1) << 28) + Int(n) / 4 - 40
  }
}

pub type NewLength = small(u8) | long(LongLength) | longest | past_longest

pub fn Trial.length_for(self, index: Int, wanted: NewLength) -> Size {
  match wanted {
    :small(length) => length
    :long(length) => length.value()
    :longest => @heap.longest_length(@allocations[index].address)
    :past_longest => @heap.longest_length(@allocations[index].address) + 1
  }
}

// In a list to be freed, two of these can stand for the same block.
pub type Listed = live(u8) | raw(u8)

fn Trial.address_for(self, listed: Listed) -> Int {
  match listed {
    :live(pick) if not @allocations.is_empty() =>
      @allocations[Int(pick) % @allocations.size].address
    :live(n) | :raw(n) => Int(n) * 8
  }
}

// Small allocations have a case to themselves, so that generated calls often make one.
pub type Call =
  | allocate(u8)
  | allocate_long(LongLength)
  | free(u8)
  | free_address(u8)
  | free_many(List<Listed>)
  | resize(u8, NewLength)
  | reallocate(u8, NewLength)
  | convert_to(Layout)
  | step(u8)

pub fn Trial.call(edit self, call: Call) {
  unconverted_before = @heap.unconverted_bytes()
  match call {
    :allocate(length) => @allocate(length)
    :allocate_long(length) => @allocate(length.value())
    :free(pick) => if not @allocations.is_empty() {
      @free(@allocations[Int(pick) % @allocations.size].address)
    }
    :free_address(n) => @free(Int(n) * 8)
    :free_many(list) => @free_many(list.map(listed => @address_for(listed)))
    :resize(pick, wanted) => if not @allocations.is_empty() {
      index = Int(pick) % @allocations.size
      @resize(index, @length_for(index, wanted))
    }
    :reallocate(pick, wanted) => if not @allocations.is_empty() {
      index = Int(pick) % @allocations.size
      @reallocate(index, @length_for(index, wanted))
    }
    :convert_to(layout) => @convert_to(layout)
    :step(budget) => @step(budget)
  }

  if call is not :convert_to(_) { expect @heap.unconverted_bytes() <= unconverted_before }
  @check_frontier()
  @check_live_blocks()
  @check_free_blocks()
  for layout in Layout.all { expect @heap.misfits(layout) == @misfits(layout) }
}
