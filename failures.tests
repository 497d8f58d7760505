// The failures' messages.

fn Heap.allocation_refusal(edit self, length: Size) -> Text? {
  _ = @allocate(length) catch refusal { return "{refusal}" }
  none
}

test "a misfit's message names the block and the limit" {
  misfit = Misfit { address: 48, length: half_gib, layout: :binned }
  expect "{misfit}"
    == "the block at 48 holds 536870912 bytes, and a binned block holds at most 536870911 bytes"
}

test "the other failures say what was wrong" {
  expect "{AllocateError.no_room}"
    == "no free block is large enough, in a layout that can describe that length"
  expect "{AllocateError.too_long(:binned)}" == "a binned block holds at most 536870911 bytes"
  expect "{ResizeError.cant_grow}" == "the block can't grow to that length where it is"
  expect "{ResizeError.too_long(:binned)}" == "a binned block holds at most 536870911 bytes"
  expect "{NotLive { address: 17 }}" == "no live block has the address 17"
}

test "a refusal on the way back doesn't deny that a free block is large enough" {
  var heap = Heap.new(1 << 30, :binned)
  heap.convert_to(:chain)
  expect heap.free_blocks(:binned)[0].size > half_gib
  _ = heap.allocate(half_gib) catch refusal {
    expect "{refusal}" == "no free block is large enough, in a layout that can describe that length"
    return
  }

  panic("a binned block can't be that long")
}

test "a length that's too long is told the target's limit, from the start of a conversion" {
  var heap = Heap.new(1024, :binned)
  expect heap.allocation_refusal(2_147_483_648) == "a binned block holds at most 536870911 bytes"
  heap.convert_to(:chain)
  expect heap.allocation_refusal(2_147_483_648) == "a chain block holds at most 2147483647 bytes"
  expect heap.allocate(2_147_483_647) fails :no_room
}
