// Draws calls at random, for the model to make.

import random
import ./model { Call, Listed, LongLength, NewLength }

fn random_length(edit rng: random.Rng) -> NewLength {
  n = u8(rng.below(256))
  match rng.below(8) {
    0..=3 => :small(n / 4)
    4 => :small(n)
    5 => :long(:huge(n))
    6 => :longest
    else => :past_longest
  }
}

fn random_list(edit rng: random.Rng) -> List<Listed> {
  var list = List<Listed>()
  for _ in 0..rng.below(5) {
    n = u8(rng.below(256))
    list.push(if rng.chance(0.2) { :raw(n) } else { :live(n) })
  }

  list
}

pub fn random_call(edit rng: random.Rng) -> Call {
  n = u8(rng.below(256))
  match rng.below(19) {
    0..=4 => :allocate(n / 8)
    5 => :allocate(n)
    6..=9 => :free(n)
    10 => :convert_to(if n < 128 { :binned } else { :chain })
    11..=12 => :step(n % 5)
    13..=14 => :resize(n, random_length(edit rng))
    15..=16 => :reallocate(n, random_length(edit rng))
    17 => :free_many(random_list(edit rng))
    else => :free_address(n)
  }
}

pub fn random_call_with_huge(edit rng: random.Rng) -> Call {
  if rng.chance(0.25) { :allocate_long(:huge(u8(rng.below(256)))) } else { random_call(edit rng) }
}

// Most of these calls' lengths are 0, or within 48 bytes of `middle`.
pub fn random_call_near(edit rng: random.Rng, middle: Size) -> Call {
  length = LongLength.middling(middle + rng.below(96) - 48)
  pick = u8(rng.below(256))
  match rng.below(10) {
    0..=2 => :allocate_long(length)
    3..=4 => :allocate(0)
    5 => :reallocate(pick, :long(length))
    6..=7 => :free(pick)
    else => random_call(edit rng)
  }
}
