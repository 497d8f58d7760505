// Checks the heap against the model, through long runs of calls and in long free lists.

import heapshift { Layout }
import random
import ./drawing { random_call, random_call_near, random_call_with_huge }
import ./model { Call, Trial }

test "the rules hold after any calls" (layout: Layout, calls: List<Call>) {
  var trial = Trial.new(512, layout)
  for call in calls { trial.call(call) }
}

// Generated lists are short, and seldom fill a heap or break it into many pieces.
test "the rules hold through a long run" (layout: Layout, seed: u32) {
  var trial = Trial.new(1024, layout), rng = random.new(seed)
  for _ in 0..400 { trial.call(random_call(edit rng)) }
}

test "the rules hold in the largest heap, with huge blocks" (layout: Layout, seed: u32) {
  var trial = Trial.new(1 << 31, layout), rng = random.new(seed)
  for _ in 0..135 { trial.call(random_call_with_huge(edit rng)) }
}

// Lengths that are far apart never compete for a hole, so these are all close to one power of two.
test "the rules hold among blocks of nearly one size" (layout: Layout, seed: u32) {
  var rng = random.new(seed)
  for power in 6..=17 {
    var trial = Trial.new(32 << power, layout)
    for _ in 0..100 { trial.call(random_call_near(edit rng, 1 << power)) }
  }
}

// A search that gave up early would only show in a long list. So this leaves many holes that are
// just too small, and one that fits, at any depth among them. At the longer length, they all share
// one bin.
test "the only hole that fits is found, however many smaller ones come first" {
  holes = each(1, 2, 3, 4, 9, 70, 300)
  fitting = each(0, holes / 2, holes - 1)
  length = each(524, 65_580)
  var trial = Trial.new(16 + holes * (length - 12 + 16) + 16, each(Layout.all))
  for index in 0..holes {
    trial.allocate(if index == fitting { length } else { length - 16 })
    trial.allocate(0)
  }

  for span in trial.live_spans() {
    if span.size > 16 { trial.free(span.address) }
  }

  // The holes are all in one layout, or are split between the two.
  trial.convert_to(if trial.target == :chain { :binned } else { :chain })
  trial.step(each(0, holes))
  for wanted in [length + 1, length, length] { trial.call(:allocate_long(:middling(wanted))) }
  expect trial.allocations.count(allocation => allocation.length > 0) == 1
}
