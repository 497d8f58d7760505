// Which blocks are misfits, and how they stop a conversion.

test "a block is a misfit from one byte past what a binned header can describe" {
  var heap = Heap.new(1 << 31, :chain)
  _ = heap.allocate(half_gib - 1)
  expect heap.misfits(:binned) == []
  address = heap.allocate(half_gib)
  expect heap.misfits(:binned) == [Misfit { address, length: half_gib, layout: :binned }]
  expect heap.misfits(:chain) == []
  heap.free(address)
  expect heap.misfits(:binned) == []
}

test "each misfit is listed once, wherever it starts and however many zones it crosses" {
  var heap = Heap.new(1 << 31, :chain)
  _ = heap.allocate(each(0, half_gib - 36, half_gib - 20, half_gib - 4))
  lengths = each([half_gib], [half_gib, half_gib], [3 * half_gib - 20])
  var addresses = List<Int>()
  for length in lengths { addresses.push(heap.allocate(length)) }
  expect heap.misfits(:binned).map(misfit => misfit.address) == addresses
}

test "a conversion is refused until the block that it names is freed" {
  var heap = Heap.new(1 << 30, :chain)
  _ = heap.allocate(1)
  address = heap.allocate(half_gib)
  expect heap.convert_to(:binned) fails Misfit { address, length: half_gib, layout: :binned }
  expect heap.target == :chain and heap.step(9) == 0

  heap.free(address)
  heap.convert_to(:binned)
  expect heap.allocate(half_gib) fails :too_long(:binned)
  expect heap.step(9) == 2 and not heap.is_converting()
}

test "each refusal names the first misfit that's left" {
  var heap = Heap.new(1 << 31, :chain)
  (a, b, c) = (heap.allocate(half_gib), heap.allocate(half_gib), heap.allocate(half_gib))
  expect (a, b, c) == (16, 536_870_944, 1_073_741_872)
  expect heap.misfits(:binned).map(misfit => misfit.address) == [a, b, c]
  expect heap.convert_to(:binned) fails Misfit { address: 16, .. }
  heap.free(a)
  expect heap.convert_to(:binned) fails Misfit { address: 536_870_944, .. }
  heap.resize(b, half_gib - 1)
  expect heap.convert_to(:binned) fails Misfit { address: 1_073_741_872, .. }
  expect heap.reallocate(c, 0) == c
  heap.convert_to(:binned)
  expect heap.is_converting()
}

test "shrinking a misfit lets the upgrade start, and then it can't become one again" {
  var heap = Heap.new(1 << 30, :chain)
  expect heap.allocate(600 << 20) == 16
  heap.resize(16, 536_870_912)
  expect heap.convert_to(:binned) fails Misfit { address: 16, length: 536_870_912, layout: :binned }
  heap.resize(16, 536_870_911)
  expect heap.misfits(:binned) == []
  heap.convert_to(:binned)
  expect heap.longest_length(16) == 536_870_911
  expect heap.resize(16, 536_870_912) fails :too_long(:binned)
  expect heap.reallocate(16, 536_870_912) fails :too_long(:binned)
}

test "freeing a list that has the misfit lets the upgrade start" {
  var heap = Heap.new(1 << 30, :chain)
  expect (heap.allocate(600 << 20), heap.allocate(100)) == (16, 629_145_632)
  expect heap.convert_to(:binned) fails Misfit { address: 16, .. }
  expect heap.free_many([16, 629_145_632]) == 629_145_728
  heap.convert_to(:binned)
  expect heap.is_converting()
}

test "a misfit that's allocated on the way back stops a second reversal" {
  var heap = Heap.new(1 << 30, :binned)
  _ = heap.allocate(1)
  heap.convert_to(:chain)
  expect heap.allocate(half_gib) fails :no_room  // The only free block is still binned.

  heap.step(1)
  address = heap.allocate(half_gib)
  expect heap.convert_to(:binned) fails Misfit { address, .. }
  expect heap.target == :chain and heap.is_converting()
}
