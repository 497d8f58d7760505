// Changes the length of a live block.

part of heapshift

// The greatest length that `resize` would accept for this block now. It takes constant time.
pub fn Heap.longest_length(self, address: Address) -> Size fails NotLive {
  if not @is_live(address) { fail NotLive { address } }

  block = @arena.header(address)
  next = @arena.header(address + block.size())
  room = block.size() + if next.is_free() { next.size() } else { 0 }
  min(room - header_size, min(block.layout().max_length, @target.max_length))
}

// Gives a live block this length, without moving it. It keeps its bytes up to the shorter of the
// two lengths, and any that it gains hold whatever was there before.
pub fn Heap.resize(edit self, address: Address, length: Size) fails NotLive | ResizeError {
  longest = @longest_length(address)
  if length > @target.max_length { fail ResizeError.too_long(@target) }
  if length > longest { fail ResizeError.cant_grow }
  @resize_in_place(address, length)
}

// Resizes a live block if it can, and otherwise moves its bytes to a new block of this length and
// frees it. Returns the address that the bytes now have.
pub fn Heap.reallocate(edit self, address: Address, length: Size) -> Address
    fails NotLive | AllocateError {
  if length <= @longest_length(address) {
    @resize_in_place(address, length)
    return address
  }

  moved = @allocate(length)
  @arena.copy_contents(address, moved)
  @free(address)
  moved
}

fn Heap.resize_in_place(edit self, address: Size, length: Size) {
  if size_for(length) == @arena.header(address).size() {
    @arena.set_length(address, length)
    return
  }

  // In either direction, this leaves the block and the free one after it in the same layout.
  if @frontier_splits_resize(address) { @convert_block() }
  match @arena.header(address).layout() {
    :chain => @chain.resize(edit @arena, address, length)
    :binned => @bins.resize(edit @arena, address, length)
  }
}
