// Runs a heap beside a plain list of what's been allocated, and checks the rules of NOTES.md after
// every call. The list knows nothing of headers or links, and works out its gaps from scratch.

import heapshift { Heap, Layout, ListedTwice, Misfit, NotLive }
import random

data Allocation { address: Int, length: Size, seed: u8 }
data Span { address: Int, size: Int }

type Trial {
  heap: Heap,
  size: Int,
  target: Layout,
  allocations: List<Allocation> = [],
  next_seed: u8 = 1,
}

fn Trial.new(size: Int, layout: Layout) -> Trial {
  Trial { heap: Heap.new(size, layout), size, target: layout }
}

fn size_of(length: Size) -> Int { (length + 4).round_up(16) }

fn Trial.is_live(self, address: Int) -> Bool { @allocations.any(each => each.address == address) }

fn Trial.live_spans(self) -> List<Span> {
  spans = @allocations.map(each => Span { address: each.address, size: size_of(each.length) })
  spans.sorted_by(span => span.address)
}

fn Trial.gaps(self) -> List<Span> {
  var gaps = List<Span>(), address = 16
  for span in @live_spans() + [Span { address: @size, size: 0 }] {
    expect span.address >= address
    if span.address > address { gaps.push(Span { address, size: span.address - address }) }
    address = span.address + span.size
  }

  gaps
}

// What an allocation holds at its start, and at its end. That's all of it, unless it's large.
fn Allocation.pattern(self) -> List<u8> { List.filled(min(@length, 256), @seed) }

fn can_describe(layout: Layout, length: Size) -> Bool {
  length < if layout == :binned { 1 << 29 } else { 1 << 31 }
}

fn Trial.layout_at(self, address: Int) -> Layout {
  if address < @heap.frontier { :binned } else { :chain }
}

fn Trial.misfits(self, layout: Layout) -> List<Misfit> {
  too_long = @allocations.filter(each => not can_describe(layout, each.length))
  misfits = too_long.map(each => Misfit { address: each.address, length: each.length, layout })
  misfits.sorted_by(misfit => misfit.address)
}

fn Trial.has_room(self, length: Size) -> Bool {
  @gaps().any(gap => gap.size >= size_of(length) and can_describe(@layout_at(gap.address), length))
}

// A block of up to 65,536 bytes has to go in a binned gap of just its size, if there is one.
fn Trial.places_for(self, length: Size) -> List<Int> {
  fits = @gaps().filter(gap => gap.size >= size_of(length))
  exact = fits.filter(gap => gap.size == size_of(length) and @layout_at(gap.address) == :binned)
  if length <= 65_536 and not exact.is_empty() {
    exact.map(gap => gap.address)
  } else {
    fits.map(gap => gap.address)
  }
}

fn Trial.allocate(edit self, length: Size) {
  layout = @target
  if not can_describe(layout, length) {
    expect @heap.allocate(length) fails :too_long(layout)
    return
  }

  if not @has_room(length) {
    expect @heap.allocate(length) fails :no_room
    return
  }

  (places, frontier) = (@places_for(length), @heap.frontier)
  address = @heap.allocate(length)
  expect places.has(address) and @heap.frontier == frontier
  @fill(address, length)
}

// Writes a new pattern in a block, and lists it.
fn Trial.fill(edit self, address: Int, length: Size) {
  allocation = Allocation { address, length, seed: @next_seed }
  pattern = allocation.pattern()
  @heap.bytes(allocation.address)[..pattern.size].copy_from(pattern)
  @heap.bytes(allocation.address)[length - pattern.size..].copy_from(pattern)
  @allocations.push(allocation)
  @next_seed = @next_seed +% 1
}

fn Span.holds(self, address: Int) -> Bool { @address <= address < @address + @size }

// No budget pays for what a free converts, so that's counted here, from the blocks themselves.
fn Trial.free(edit self, address: Int) {
  (before, frontier) = (@heap.blocks(), @heap.frontier)
  if not @is_live(address) {
    expect @heap.free(address) fails NotLive { address }
    expect @heap.blocks() == before
    return
  }

  @heap.free(address)
  @allocations.retain(each => each.address != address)
  merged = @gaps().first_where(gap => gap.holds(address)) else panic("it left no gap")
  converted = before.filter(block => block.layout != @layout_at(block.address))
  expect converted.size <= 2 and converted.all(block => merged.holds(block.address))
  expect converted.is_empty() != (merged.holds(frontier - 1) and merged.holds(frontier))
}

type ListRefusal = not_live(Int) | listed_twice(Int)

fn Trial.list_refusal(self, addresses: [Int]) -> ListRefusal? {
  for address in addresses {
    if not @is_live(address) { return :not_live(address) }
  }

  for at, address in addresses {
    if addresses[..at].has(address) { return :listed_twice(address) }
  }

  none
}

fn Trial.free_many(edit self, addresses: [Int]) {
  before = @heap.blocks()
  if @list_refusal(addresses) is some(refusal) {
    match refusal {
      :not_live(address) => expect @heap.free_many(addresses) fails NotLive { address }
      :listed_twice(address) => expect @heap.free_many(addresses) fails ListedTwice { address }
    }

    expect @heap.blocks() == before
    return
  }

  listed = @allocations.filter(each => addresses.has(each.address))
  expect @heap.free_many(addresses) == listed.sum(each => size_of(each.length))
  @allocations.retain(each => not addresses.has(each.address))
}

// The bytes that are free just after an allocation.
fn Trial.gap_after(self, allocation: Allocation) -> Int {
  end = allocation.address + size_of(allocation.length)
  @gaps().first_where(gap => gap.address == end)?.size else 0
}

fn Trial.can_resize(self, allocation: Allocation, length: Size) -> Bool {
  can_describe(@target, length)
    and can_describe(@layout_at(allocation.address), length)
    and size_of(length) <= size_of(allocation.length) + @gap_after(allocation)
}

// Where the frontier has to be after a resize.
fn Trial.frontier_after(self, allocation: Allocation, length: Size) -> Int {
  (size, gap) = (size_of(allocation.length), @gap_after(allocation))
  is_between = gap > 0 and @heap.frontier == allocation.address + size
  if size_of(length) == size or not is_between { return @heap.frontier }
  if @target == :binned { @heap.frontier + gap } else { allocation.address }
}

// The block at this address has this length, and as much of an earlier pattern as fits in it.
fn Trial.check_kept(self, was: Allocation, address: Int, length: Size) {
  (bytes, pattern) = (@heap.bytes(address), was.pattern())
  expect bytes.size == length and bytes.starts_with(pattern.first_items(length))
  expect length < was.length or bytes[..was.length].ends_with(pattern)
}

fn Trial.resize(edit self, index: Int, length: Size) {
  was = @allocations[index]
  (before, layout) = (@heap.blocks(), @target)
  if not @can_resize(was, length) {
    if can_describe(layout, length) {
      expect @heap.resize(was.address, length) fails :cant_grow
    } else {
      expect @heap.resize(was.address, length) fails :too_long(layout)
    }

    expect @heap.blocks() == before
    return
  }

  frontier = @frontier_after(was, length)
  @heap.resize(was.address, length)
  expect @heap.frontier == frontier
  @check_kept(was, was.address, length)
  _ = @allocations.remove(index)
  @fill(was.address, length)
}

fn Trial.reallocate(edit self, index: Int, length: Size) {
  was = @allocations[index]
  (before, layout) = (@heap.blocks(), @target)
  stays = @can_resize(was, length)
  if not can_describe(layout, length) {
    expect @heap.reallocate(was.address, length) fails :too_long(layout)
    expect @heap.blocks() == before
    return
  }

  if not stays and not @has_room(length) {
    expect @heap.reallocate(was.address, length) fails :no_room
    expect @heap.blocks() == before
    return
  }

  (places, frontier) = (@places_for(length), @frontier_after(was, length))
  address = @heap.reallocate(was.address, length)
  if stays {
    expect address == was.address and @heap.frontier == frontier
  } else {
    expect places.has(address)
  }

  @check_kept(was, address, length)
  _ = @allocations.remove(index)
  @fill(address, length)
}

fn Trial.convert_to(edit self, layout: Layout) {
  before = @heap.blocks()
  if @misfits(layout).first() is some(misfit) {
    (address, length) = (misfit.address, misfit.length)
    expect @heap.convert_to(layout) fails Misfit { address, length, layout }
  } else {
    @heap.convert_to(layout)
    @target = layout
  }

  expect @heap.blocks() == before
}

fn Trial.unconverted(self) -> List<heapshift.Block> {
  @heap.blocks().filter(block => block.layout != @target)
}

// The work is counted from the blocks themselves, so a step can't hide any by what it returns.
fn Trial.step(edit self, budget: Size) {
  before = @heap.blocks()
  expected = min(budget, @unconverted().size)
  expect @heap.step(budget) == expected
  expect @heap.blocks().count(block => not before.has(block)) == expected
}

fn spans_of(blocks: [heapshift.Block]) -> List<Span> {
  blocks.map(block => Span { address: block.address, size: block.size })
}

fn Trial.check_live_blocks(self) {
  expect spans_of(@heap.blocks().filter(block => not block.is_free)) == @live_spans()
  for allocation in @allocations {
    bytes = @heap.bytes(allocation.address)
    pattern = allocation.pattern()
    expect bytes.size == allocation.length
    expect bytes.starts_with(pattern) and bytes.ends_with(pattern)

    longest = @heap.longest_length(allocation.address)
    expect @can_resize(allocation, longest) and not @can_resize(allocation, longest + 1)
  }
}

fn Trial.check_free_blocks(self) {
  free = @heap.blocks().filter(block => block.is_free)
  expect spans_of(free) == @gaps()
  for layout in Layout.all {
    own = free.filter(block => block.layout == layout)
    expect @heap.free_blocks(layout).sorted_by(block => block.address) == own
    expect @heap.free_bytes(layout) == own.sum(block => block.size)
  }
}

fn Trial.check_frontier(self) {
  unconverted = @unconverted()
  expect @heap.target == @target
  expect @heap.blocks().all(block => block.layout == @layout_at(block.address))
  expect @heap.frontier == @size or @heap.blocks().any(block => block.address == @heap.frontier)
  expect @heap.unconverted_bytes() == unconverted.sum(block => block.size)
  expect @heap.is_converting() == not unconverted.is_empty()
}

type MiddlingLength = Int where 0 <= it <= 1 << 18

// The huge lengths are just around the multiples of 256 MiB.
type LongLength = middling(MiddlingLength) | huge(u8)

fn LongLength.value(self) -> Size {
  match self {
    :middling(length) => length
    :huge(n) => ((Int(n) % 4 + 1) << 28) + Int(n) / 4 - 40
  }
}

type NewLength = small(u8) | long(LongLength) | longest | past_longest

fn Trial.length_for(self, index: Int, wanted: NewLength) -> Size {
  match wanted {
    :small(length) => length
    :long(length) => length.value()
    :longest => @heap.longest_length(@allocations[index].address)
    :past_longest => @heap.longest_length(@allocations[index].address) + 1
  }
}

// In a list to be freed, two of these can stand for the same block.
type Listed = live(u8) | raw(u8)

fn Trial.address_for(self, listed: Listed) -> Int {
  match listed {
    :live(pick) if not @allocations.is_empty() =>
      @allocations[Int(pick) % @allocations.size].address
    :live(n) | :raw(n) => Int(n) * 8
  }
}

// Small allocations have a case to themselves, so that generated calls often make one.
type Call =
  | allocate(u8)
  | allocate_long(LongLength)
  | free(u8)
  | free_address(u8)
  | free_many(List<Listed>)
  | resize(u8, NewLength)
  | reallocate(u8, NewLength)
  | convert_to(Layout)
  | step(u8)

fn Trial.call(edit self, call: Call) {
  unconverted_before = @heap.unconverted_bytes()
  match call {
    :allocate(length) => @allocate(length)
    :allocate_long(length) => @allocate(length.value())
    :free(pick) => if not @allocations.is_empty() {
      @free(@allocations[Int(pick) % @allocations.size].address)
    }
    :free_address(n) => @free(Int(n) * 8)
    :free_many(list) => @free_many(list.map(listed => @address_for(listed)))
    :resize(pick, wanted) => if not @allocations.is_empty() {
      index = Int(pick) % @allocations.size
      @resize(index, @length_for(index, wanted))
    }
    :reallocate(pick, wanted) => if not @allocations.is_empty() {
      index = Int(pick) % @allocations.size
      @reallocate(index, @length_for(index, wanted))
    }
    :convert_to(layout) => @convert_to(layout)
    :step(budget) => @step(budget)
  }

  if call is not :convert_to(_) { expect @heap.unconverted_bytes() <= unconverted_before }
  @check_frontier()
  @check_live_blocks()
  @check_free_blocks()
  for layout in Layout.all { expect @heap.misfits(layout) == @misfits(layout) }
}

test "the rules hold after any calls" (layout: Layout, calls: List<Call>) {
  var trial = Trial.new(512, layout)
  for call in calls { trial.call(call) }
}

fn random_length(edit rng: random.Rng) -> NewLength {
  n = u8(rng.below(256))
  match rng.below(8) {
    0..=3 => :small(n / 4)
    4 => :small(n)
    5 => :long(:huge(n))
    6 => :longest
    else => :past_longest
  }
}

fn random_list(edit rng: random.Rng) -> List<Listed> {
  var list = List<Listed>()
  for _ in 0..rng.below(5) {
    n = u8(rng.below(256))
    list.push(if rng.chance(0.2) { :raw(n) } else { :live(n) })
  }

  list
}

fn random_call(edit rng: random.Rng) -> Call {
  n = u8(rng.below(256))
  match rng.below(19) {
    0..=4 => :allocate(n / 8)
    5 => :allocate(n)
    6..=9 => :free(n)
    10 => :convert_to(if n < 128 { :binned } else { :chain })
    11..=12 => :step(n % 5)
    13..=14 => :resize(n, random_length(edit rng))
    15..=16 => :reallocate(n, random_length(edit rng))
    17 => :free_many(random_list(edit rng))
    else => :free_address(n)
  }
}

fn random_call_with_huge(edit rng: random.Rng) -> Call {
  if rng.chance(0.25) { :allocate_long(:huge(u8(rng.below(256)))) } else { random_call(edit rng) }
}

// Most of these calls' lengths are 0, or within 48 bytes of `middle`.
fn random_call_near(edit rng: random.Rng, middle: Size) -> Call {
  length = LongLength.middling(middle + rng.below(96) - 48)
  pick = u8(rng.below(256))
  match rng.below(10) {
    0..=2 => :allocate_long(length)
    3..=4 => :allocate(0)
    5 => :reallocate(pick, :long(length))
    6..=7 => :free(pick)
    else => random_call(edit rng)
  }
}

// Generated lists are short, and seldom fill a heap or break it into many pieces.
test "the rules hold through a long run" (layout: Layout, seed: u32) {
  var trial = Trial.new(1024, layout), rng = random.new(seed)
  for _ in 0..400 { trial.call(random_call(edit rng)) }
}

test "the rules hold in the largest heap, with huge blocks" (layout: Layout, seed: u32) {
  var trial = Trial.new(1 << 31, layout), rng = random.new(seed)
  for _ in 0..135 { trial.call(random_call_with_huge(edit rng)) }
}

// Lengths that are far apart never compete for a hole, so these are all close to one power of two.
test "the rules hold among blocks of nearly one size" (layout: Layout, seed: u32) {
  var rng = random.new(seed)
  for power in 6..=17 {
    var trial = Trial.new(32 << power, layout)
    for _ in 0..100 { trial.call(random_call_near(edit rng, 1 << power)) }
  }
}

// Merges at the frontier have many cases, so this makes them all in a heap of five blocks: any of
// them free, the frontier anywhere, and either direction.
fn each_small_heap(block_size: Size) -> Trial {
  var trial = Trial.new(16 + 5 * block_size, :chain)
  for _ in 0..5 { trial.allocate(block_size - 4) }
  holes = each(0..32)
  for index in 0..5 {
    if ((holes >> index) & 1) == 1 { trial.free(16 + block_size * index) }
  }

  trial.convert_to(:binned)
  trial.step(each(0..=5))
  trial.convert_to(each(Layout.all))
  trial
}

// Makes a call in a copy of the heap, which then has at most this many blocks.
fn Trial.try_call(self, call: Call, blocks: u8) {
  var branch = copy self
  branch.call(call)
  branch.call(:step(blocks))
  expect not branch.heap.is_converting()

  // Freeing the rest follows every tag, flag and link that the call left.
  while not branch.allocations.is_empty() { branch.call(:free(255)) }
}

test "the rules hold for every free in a small heap" {
  trial = each_small_heap(16)
  for index in 0..trial.allocations.size { trial.try_call(:free(u8(index)), 5) }
}

// Every list of at most this many of a small heap's five addresses, including those with repeats.
fn small_lists(longest: Size) -> List<List<Int>> {
  if longest == 0 { return [[]] }
  shorter = small_lists(longest - 1)
  [List<Int>()] + shorter.flat_map(list => [16, 32, 48, 64, 80].map(address => list + [address]))
}

test "in a small heap, freeing a list does what single frees would, or else nothing" {
  trial = each_small_heap(16)
  for addresses in small_lists(3) {
    var together = copy trial, singly = copy trial
    together.call(:free_many(addresses.map(address => Listed.raw(u8(address / 8)))))
    if trial.list_refusal(addresses) is none {
      for address in addresses { singly.free(address) }
    }

    expect together.heap.blocks() == singly.heap.blocks()
    expect together.heap.frontier == singly.heap.frontier
  }
}

// For a block of 32 bytes, these shrink it, keep its size, and take part, all and too much of a
// gap.
const new_lengths: List<NewLength> = [:small(12), :small(13), :small(29), :longest, :past_longest]

test "the rules hold for every resize in a small heap" {
  trial = each_small_heap(32)
  for index in 0..trial.allocations.size {
    for wanted in new_lengths { trial.try_call(:resize(u8(index), wanted), 6) }
  }
}

// A search that gave up early would only show in a long list. So this leaves many holes that are
// just too small, and one that fits, at any depth among them. At the longer length, they all share
// one bin.
test "the only hole that fits is found, however many smaller ones come first" {
  holes = each(1, 2, 3, 4, 9, 70, 300)
  fitting = each(0, holes / 2, holes - 1)
  length = each(524, 65_580)
  var trial = Trial.new(16 + holes * (length - 12 + 16) + 16, each(Layout.all))
  for index in 0..holes {
    trial.allocate(if index == fitting { length } else { length - 16 })
    trial.allocate(0)
  }

  for span in trial.live_spans() {
    if span.size > 16 { trial.free(span.address) }
  }

  // The holes are all in one layout, or are split between the two.
  trial.convert_to(if trial.target == :chain { :binned } else { :chain })
  trial.step(each(0, holes))
  for wanted in [length + 1, length, length] { trial.call(:allocate_long(:middling(wanted))) }
  expect trial.allocations.count(allocation => allocation.length > 0) == 1
}

test "a reallocation in a small heap is a resize, or else an allocation and then a free" {
  trial = each_small_heap(32)
  for index, allocation in trial.allocations {
    for wanted in new_lengths {
      trial.try_call(:reallocate(u8(index), wanted), 6)

      length = trial.length_for(index, wanted)
      var plain = copy trial.heap, heap = copy trial.heap
      expected = reallocate_plainly(edit plain, allocation.address, length)
      expect (heap.reallocate(allocation.address, length) catch _ { none }) == expected
      expect heap.blocks() == plain.blocks()
    }
  }
}

fn reallocate_plainly(edit heap: Heap, address: Int, length: Size) -> Int? {
  heap.resize(address, length) catch :cant_grow {
    moved = heap.allocate(length) catch :no_room { return none }
    heap.free(address)
    return moved
  }

  address
}
