// Times calls and steps in a heap of the size in MiB that's given, which has been filled with small
// blocks and then had half of them freed.

import heapshift { Address, Heap, HeapSize, Layout }
import random

const calls = 1_000_000
const budget = 256

type Load { heap: Heap, live: List<Address>, rng: random.Rng }

fn Load.new(size: HeapSize) -> Load {
  var load = Load { heap: Heap.new(size, :chain), live: [], rng: random.new(1) }
  var all = List<Address>()
  loop {
    all.push(load.heap.allocate(load.rng.below(256)) catch :no_room { break })
  }

  for address in all {
    if load.rng.chance(0.5) { load.heap.free(address) } else { load.live.push(address) }
  }

  load
}

// Frees a random block, and allocates another.
fn Load.replace_one(edit self) {
  index = @rng.below(@live.size)
  @heap.free(@live[index])
  @live[index] = @heap.allocate(@rng.below(256))
}

fn Load.time_calls(edit self) {
  start = Clock.monotonic()
  for _ in 0..calls { @replace_one() }
  each = (Clock.monotonic() - start).micros() * 1000 / calls
  Console.print("{@heap.target}: {each} ns to free a block and allocate another")
}

fn Load.time_conversion(edit self, layout: Layout) {
  @heap.convert_to(layout)
  var times = List<Duration>(), total = 0s, blocks = 0
  while @heap.is_converting() {
    start = Clock.monotonic()
    blocks += @heap.step(budget)
    time = Clock.monotonic() - start
    times.push(time)
    total += time
    @replace_one()
  }

  times.sort()
  Console.print("to {layout}: {blocks} blocks in {total}, {total.micros() * 1000 / blocks} ns each")
  Console.print(
    "  steps of {budget}: median {times[times.size / 2]}, "
      + "99.9% within {times[times.size * 999 / 1000]}, longest {times[times.size - 1]}"
  )
}

fn main() -> u8 {
  if Env.args() is [arg] and arg.to_int() is some(mib) and 1 <= mib <= 2048 {
    var load = Load.new(mib << 20)
    for layout in [Layout.binned, Layout.chain] {
      load.time_calls()
      load.time_conversion(layout)
    }

    return 0
  }

  Log.line("give the heap's size in MiB, from 1 to 2048")
  2
}
