// Stepping, in either direction.

test "each step converts as many blocks as its budget allows, in either direction" {
  var heap = full_heap(6, :chain)
  for address in [32, 48, 96] { heap.free(address) }
  heap.convert_to(:binned)
  expect heap.step(0) == 0 and heap.picture() == "C1 c2 C1 C1 c1"
  expect heap.step(3) == 3 and heap.picture() == "B1 b2 B1 C1 c1"
  expect heap.frontier == 80 and heap.unconverted_bytes() == 32

  heap.convert_to(:chain)
  expect heap.step(2) == 2 and heap.picture() == "B1 c2 C1 C1 c1"

  heap.convert_to(:binned)
  expect heap.step(9) == 4 and heap.picture() == "B1 b2 B1 B1 b1"
  expect heap.step(9) == 0 and not heap.is_converting()
}

test "converting to the layout that a heap is already in does nothing" {
  layout = each(Layout.all)
  var heap = full_heap(2, layout)
  heap.convert_to(layout)
  expect not heap.is_converting() and heap.step(9) == 0
}
