// The values that a field's type can hold. Each is given as an F64, as it is in a reading.

import ./limits { Limit, Side }

must not panic

// `least` and `greatest` are the type's own ends, whether or not its guard has them as limits.
pub data Values { kind: Kind, least: F64 = -F64.max_value(), greatest: F64 = F64.max_value() }

pub type Kind = f64 | f32 | whole | decimal(Places)

// How many digits a Decimal has after its point. The language allows up to 18.
pub type Places = Int where 0 <= it <= 18

pub fn units_in_one(places: Places) -> F64 { F64(10.pow(places)) }

pub fn Kind.is_float(self) -> Bool { self is :f64 | :f32 }

// Whether some finite value obeys both limits.
pub inline fn Values.has_one_between(self, low: Limit, high: Limit) -> Bool {
  @first_from(low) is some(value) and high.caps(value)
}

// The least finite value that obeys a lower limit.
pub inline fn Values.first_from(self, low: Limit) -> F64? {
  start = max(Kind.f64.first_inside(low, :low), @least)
  value = @kind.first_inside(Limit { value: start }, :low)
  if value <= @greatest { value } else { none }
}

// The value of this kind that's nearest to a limit and obeys it. Where an F64 is too large to count
// by ones, an excluded limit on an integer may come back as it is.
pub inline fn Kind.first_inside(self, limit: Limit, side: Side) -> F64 {
  x = limit.value
  inward = side.opposite()
  match self {
    :f64 => if limit.is_open { x.nextafter(inward.infinity()) } else { x }
    :f32 => if limit.admits(side, F32(x)) {
      F32(x)
    } else {
      F32(x).nextafter(F32(inward.infinity()))
    }
    :whole => {
      outer = if side is :low { x.floor() } else { x.ceil() }
      if limit.admits(side, outer) { outer } else { outer + F64(inward.sign()) }
    }
    :decimal(places) => {
      start = if limit.is_open { x.nextafter(inward.infinity()) } else { x }
      if side is :low { decimal_from(start, places) } else { -decimal_from(-start, places) }
    }
  }
}

// The least Decimal that isn't below `x`.
fn decimal_from(x: F64, places: Places) -> F64 {
  // From 2^53 units, Decimals are closer together than F64s, so each F64 is one's reading.
  nearest = (x * units_in_one(places)).round()
  if nearest.abs() >= F64(1 << 53) { return x }

  // The product can round across a whole number, so its ceiling could be a unit off.
  for units in [nearest - 1.0, nearest] {
    if units / units_in_one(places) >= x { return units / units_in_one(places) }
  }

  (nearest + 1.0) / units_in_one(places)
}

// Numbers the floats of one kind in order, so that neighbors differ by 1. There's room to step past
// either end.
pub type Rank = i128 where -(1 << 65) <= it <= 1 << 65

// The rank of the F32 nearest to `x` if that's the kind, and otherwise of `x` among the F64s.
pub inline fn Kind.rank(self, x: F64) -> Rank {
  if self is :f32 { i128(F32(x).ordered_bits()) } else { i128(x.ordered_bits()) }
}

// The float that has a rank. Beyond an infinity, it's a NaN.
pub inline fn Kind.at_rank(self, rank: i128) -> F64 {
  if self is :f32 {
    return F32.from_ordered_bits(u32.of(rank) else return F64.nan())
  }

  F64.from_ordered_bits(u64.of(rank) else return F64.nan())
}
