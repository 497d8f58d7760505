// Changes the length of a live block.

part of heapshift

// The greatest length that `resize` would accept for this block now. It takes constant time.
pub fn Heap.longest_length(self, address: Address) -> Size fails NotLive {
  if not @is_live(address) { fail NotLive { address } }

  block = @arena.header(address)
  next = @arena.header(address + block.size())
  room = block.size() + if next.is_free() { next.size() } else { 0 }
  min(room - header_size, min(block.layout().max_length, @target.max_length))
}
