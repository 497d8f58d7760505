test size_for {
  0  => 16
  12 => 16
  13 => 32
  28 => 32
  29 => 48
}

test "each kind of header has the bits that the diagram shows" {
  expect Header.chain_live(5).bits == 0b101_1
  expect Header.binned_live(5, false).bits == 0b101_010
  expect Header.binned_live(5, true).bits == 0b101_110
  expect Header.free(:chain, 80).bits == 0b101_0000
  expect Header.free(:binned, 80).bits == 0b101_0100
}

test "each layout's longest block uses all of its header" {
  expect Header.chain_live(Layout.chain.max_length).bits == u32.max_value()
  expect Header.binned_live(Layout.binned.max_length, true).bits == u32.max_value() - 1
}
