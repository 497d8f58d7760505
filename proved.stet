// Rules about several calls, in terms of only the calls that a user makes. This file is only here
// for its proofs, and the package's users can't import it.

import ./heapshift { Address, Heap, Layout, NotLive }

// The other claims say what a block has `held`, and that's just what `bytes` gives.
pub proof fn bytes_are_what_is_held(heap: Heap, address: Address) {
  claim if heap.held(address) is some(contents) {
    heap.bytes(address) == contents
  } else {
    heap.bytes(address) fails NotLive { address }
  }
}

// Whatever an owner writes stays in their own block.
pub fn write(edit heap: Heap, address: Address, contents: [u8]) {
  claim heap.holds_same_except(old heap, address)
  claim if succeeds { heap.held(address) == some(contents) }

  heap.bytes(address).copy_from(contents)
}

// Shrinking is never refused, and leaves just the block's first bytes.
pub fn shrink(edit heap: Heap, address: Address, length: Size) {
  proved require heap.held(address) is some(contents) and length <= contents.size
  claim succeeds
  claim (old heap).held(address) is some(was) and heap.held(address) == some(was[..length])

  heap.resize(address, length)
}

// Growing keeps all of a block's bytes, whether or not it has to move.
pub fn grow(edit heap: Heap, address: Address, added: u32) -> Address {
  claim if succeeds {
    (old heap).held(address) is some(was)
      and heap.held(result) is some(now)
      and now.size == was.size + added
      and now[..was.size] == was
  }

  heap.reallocate(address, heap.bytes(address).size + added)
}

pub type Call =
  | allocate(Size)
  | free(Address)
  | free_many(List<Address>)
  | write(Address, List<u8>)
  | resize(Address, Size)
  | reallocate(Address, Size)
  | convert_to(Layout)
  | step(Size)

spec fn spares(call: Call, block: Address) -> Bool {
  match call {
    :free(address) | :write(address, _) => address != block
    :free_many(addresses) => not addresses.has(block)
    :resize(address, _) | :reallocate(address, _) => address != block
    :allocate(_) | :convert_to(_) | :step(_) => true
  }
}

// Makes any one call, and carries on if it's refused. Both rules below rest on this, so a new kind
// of call has to keep them both.
fn make_call(edit heap: Heap, call: Call) {
  claim every block: Address {
    if (old heap).held(block) is not none and spares(call, block) {
      heap.held(block) == (old heap).held(block)
    }
  }

  claim if call is not :convert_to(_) {
    heap.unconverted_bytes() <= (old heap).unconverted_bytes() and heap.target == old heap.target
  }

  match call {
    :allocate(length) => _ = heap.allocate(length) catch _ { return }
    :free(address) => heap.free(address) catch _ {}
    :free_many(addresses) => _ = heap.free_many(addresses) catch _ { return }
    :write(address, contents) => write(edit heap, address, contents) catch _ {}
    :resize(address, length) => heap.resize(address, length) catch _ {}
    :reallocate(address, length) => _ = heap.reallocate(address, length) catch _ { return }
    :convert_to(layout) => heap.convert_to(layout) catch _ {}
    :step(budget) => heap.step(budget)
  }
}

// A live block keeps its address and its bytes through any calls that don't free it, write to it,
// resize it or reallocate it.
pub fn block_outlasts(edit heap: Heap, block: Address, calls: [Call]) {
  proved require heap.is_live(block) and every call in calls { spares(call, block) }
  claim heap.is_live(block) and heap.held(block) == (old heap).held(block)

  for call in calls { make_call(edit heap, call) }
}

// If the operator keeps stepping and doesn't reverse the conversion, it ends, whatever other calls
// are made meanwhile.
pub fn conversion_ends(edit heap: Heap, calls_in_turn: [List<Call>]) {
  claim not heap.is_converting() and heap.target == old heap.target
  claim terminates

  var turn: Size = 0
  while heap.is_converting() {
    decreases heap.unconverted_bytes()

    heap.step(1)
    if calls_in_turn.get(turn) is some(calls) {
      serve(edit heap, calls)
      turn += 1
    }
  }
}

// Makes all of these calls but `convert_to`. That's left out on purpose, since a conversion that's
// reversed again and again needn't end.
fn serve(edit heap: Heap, calls: [Call]) {
  claim heap.unconverted_bytes() <= (old heap).unconverted_bytes()
  claim heap.target == old heap.target

  for call in calls {
    if call is not :convert_to(_) { make_call(edit heap, call) }
  }
}
