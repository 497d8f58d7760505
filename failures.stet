// The ways in which a call can be refused, and their messages.

part of heapshift

// `too_long` means that the target layout couldn't describe such a block, however much room it had.
pub type AllocateError = no_room | too_long(Layout)

AllocateError is Shown {
  fn text(self) -> Text {
    match self {
      :no_room => "no free block is large enough, in a layout that can describe that length"
      :too_long(layout) => limit_text(layout)
    }
  }
}

// `cant_grow` means that too few bytes are free just after the block, or that the layout that it's
// in couldn't describe the length.
pub type ResizeError = cant_grow | too_long(Layout)

ResizeError is Shown {
  fn text(self) -> Text {
    match self {
      :cant_grow => "the block can't grow to that length where it is"
      :too_long(layout) => limit_text(layout)
    }
  }
}

pub data NotLive { address: Address }

NotLive is Shown {
  fn text(self) -> Text { "no live block has the address {@address}" }
}

// A list has this address more than once, though all of its addresses are live.
pub data ListedTwice { address: Address }

ListedTwice is Shown {
  fn text(self) -> Text { "the address {@address} is listed twice" }
}

// A live block that's longer than a layout's header can describe.
pub data Misfit { address: Address, length: Size, layout: Layout }

Misfit is Shown {
  fn text(self) -> Text {
    "the block at {@address} holds {@length} bytes, and {limit_text(@layout)}"
  }
}

fn limit_text(layout: Layout) -> Text { "a {layout} block holds at most {layout.max_length} bytes" }
