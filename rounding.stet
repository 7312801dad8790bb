// Rounds one limit to the nearest half-precision float on its safe side.

import half { F16 }

part proofs/rounding

must not panic

// One end of a guard. An open limit rejects its own value, as "below 81.5" does.
pub data Limit { value: F64, is_open: Bool = false }

// Whether `x` obeys this as an upper limit. A NaN never does.
pub fn Limit.caps(self, x: F64) -> Bool {
  if @is_open { x < @value } else { x <= @value }
}

// Whether `x` obeys this as a lower limit. A NaN never does.
pub fn Limit.floors(self, x: F64) -> Bool {
  if @is_open { x > @value } else { x >= @value }
}

// The exact value of a 16-bit float.
pub inline fn widen(x: F16) -> F64 { F64(x.to_f32()) }

// Returns the largest 16-bit value that obeys an upper limit, or none if even -infinity doesn't.
pub fn round_down(limit: Limit) -> F16? {
  claim if result is some(rounded) { limit.caps(widen(rounded)) }
  claim every other: F16 {
    if limit.caps(widen(other)) { result is some(rounded) and widen(other) <= widen(rounded) }
  }

  proof ranks_order_all_values()
  if not limit.caps(value_at(-top)) { return none }

  // The nearest value is at most a step from the answer. The loops make it only a first guess, so
  // the claims don't rest on how it was rounded.
  var rank = rank_of(F16.from_f64(limit.value))
  while not limit.caps(value_at(rank)) { rank -= 1 }
  while rank < top and limit.caps(value_at(rank + 1)) { rank += 1 }
  half_at(rank)
}

// Returns the smallest 16-bit value that obeys a lower limit, or none if even infinity doesn't.
pub fn round_up(limit: Limit) -> F16? {
  claim if result is some(rounded) { limit.floors(widen(rounded)) }
  claim every other: F16 {
    if limit.floors(widen(other)) { result is some(rounded) and widen(other) >= widen(rounded) }
  }

  proof ranks_order_all_values()
  if not limit.floors(value_at(top)) { return none }

  var rank = rank_of(F16.from_f64(limit.value))
  while not limit.floors(value_at(rank)) { rank += 1 }
  while rank > -top and limit.floors(value_at(rank - 1)) { rank -= 1 }
  half_at(rank)
}

const sign_bit = 0x8000
const top = 0x7c00  // The bits of infinity. Larger magnitudes are NaNs.

// Numbers the 16-bit values in order, from -infinity to infinity. Both zeros have rank 0.
type Rank = Int where -top <= it <= top

fn half_at(rank: Rank) -> F16 {
  F16.from_bits(u16(if rank < 0 { sign_bit - rank } else { rank }))
}

fn value_at(rank: Rank) -> F64 { widen(half_at(rank)) }

// A NaN has no place in the order, and gets the rank of an infinity.
fn rank_of(x: F16) -> Rank {
  bits = Int(x.bits())
  if bits < sign_bit { min(bits, top) } else { -min(bits - sign_bit, top) }
}
