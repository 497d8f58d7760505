// The failures' messages.

fn Heap.allocation_refusal(edit self, length: Size) -> Text? {
  _ = @allocate(length) catch refusal { return "{refusal}" }
  none
}

test "each failure's message says what was wrong" {
  expect "{AllocateError.no_room}"
    == "no free block is large enough, in a layout that can describe that length"
  expect "{ResizeError.cant_grow}" == "the block can't grow to that length where it is"
  expect "{ResizeError.too_long(:binned)}" == "a binned block holds at most 536870911 bytes"
  expect "{NotLive { address: 17 }}" == "no live block has the address 17"
  expect "{ListedTwice { address: 16 }}" == "the address 16 is listed twice"
  expect "{Misfit { address: 48, length: half_gib, layout: :binned }}"
    == "the block at 48 holds 536870912 bytes, and a binned block holds at most 536870911 bytes"
}

test "an allocation that's too long is told the target's limit, even before the first step" {
  var heap = Heap.new(1024, :binned)
  expect heap.allocation_refusal(2_147_483_648) == "a binned block holds at most 536870911 bytes"
  heap.convert_to(:chain)
  expect heap.allocation_refusal(2_147_483_648) == "a chain block holds at most 2147483647 bytes"
  expect heap.allocate(2_147_483_647) fails :no_room
}
