// Rounds one limit to the nearest half-precision float on its safe side, with or without a scale.

import half { F16 }
import ./limits { Limit }
import ./scales { Scale, half_near, value_on, widen }

part proofs/rounding

must not panic

// Returns the largest 16-bit value that obeys an upper limit, or none if even -infinity doesn't.
pub fn round_down(limit: Limit, scale: Scale? = none) -> F16? {
  claim if result is some(rounded) { limit.caps(value_on(scale, rounded)) }
  claim every other: F16 {
    if limit.caps(value_on(scale, other)) {
      result is some(rounded) and value_on(scale, other) <= value_on(scale, rounded)
    }
  }

  proof ranks_order_all_values(scale)
  if not limit.caps(value_at(scale, -top)) { return none }

  // The nearest value is at most a step from the answer. The loops make it only a first guess, so
  // the claims don't rest on how it was rounded.
  var rank = rank_of(half_near(scale, limit.value))
  while not limit.caps(value_at(scale, rank)) { rank -= 1 }
  while rank < top and limit.caps(value_at(scale, rank + 1)) { rank += 1 }
  half_at(rank)
}

// Returns the smallest 16-bit value that obeys a lower limit, or none if even infinity doesn't.
pub fn round_up(limit: Limit, scale: Scale? = none) -> F16? {
  claim if result is some(rounded) { limit.floors(value_on(scale, rounded)) }
  claim every other: F16 {
    if limit.floors(value_on(scale, other)) {
      result is some(rounded) and value_on(scale, other) >= value_on(scale, rounded)
    }
  }

  proof ranks_order_all_values(scale)
  if not limit.floors(value_at(scale, top)) { return none }

  var rank = rank_of(half_near(scale, limit.value))
  while not limit.floors(value_at(scale, rank)) { rank += 1 }
  while rank > -top and limit.floors(value_at(scale, rank - 1)) { rank -= 1 }
  half_at(rank)
}

const sign_bit = 0x8000
const top = 0x7c00  // The bits of infinity. Larger magnitudes are NaNs.

// Numbers the 16-bit values in order, from -infinity to infinity. Both zeros have rank 0.
type Rank = Int where -top <= it <= top

fn half_at(rank: Rank) -> F16 {
  F16.from_bits(u16(if rank < 0 { sign_bit - rank } else { rank }))
}

fn value_at(scale: Scale?, rank: Rank) -> F64 { value_on(scale, half_at(rank)) }

// A NaN has no place in the order, and gets the rank of an infinity.
fn rank_of(x: F16) -> Rank {
  bits = Int(x.bits())
  if bits < sign_bit { min(bits, top) } else { -min(bits - sign_bit, top) }
}
