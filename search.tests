// Compares the search with trying every zero. The inputs come from a seed, since the hard ones have
// limits within reach of one unit, and generated floats seldom do.
import random { Rng }

// A distance in units, from far less than a 16-bit step to past the end of every scale.
fn distance(edit rng: Rng) -> F64 {
  size = if rng.below(2) == 0 {
    F64(2).powi(rng.below(46) - 26)
  } else {
    F64(2).powi(10 + rng.below(9))
  }

  x = size * rng.float()
  if rng.below(3) == 0 { x.round() } else { x }
}

fn signed(edit rng: Rng) -> F64 { distance(edit rng) * F64(2 * rng.below(2) - 1) }

// A number whose limits are about where a unit's scales are. Its type's values are often so far
// apart that few lie between them.
fn drawn(edit rng: Rng, power: Power) -> Number {
  unit = Scale { power, zero: 0 }.unit()
  low = signed(edit rng) + if rng.below(2) == 0 { signed(edit rng) } else { 0.0 }
  high = low + distance(edit rng)
  var guard = Guard { field: "x" }
  if rng.below(8) > 0 {
    guard.low = Limit { value: low * unit, is_open: rng.below(3) == 0 }
  }

  if rng.below(8) > 0 {
    guard.high = Limit { value: high * unit, is_open: rng.below(3) == 0 }
  }

  places = Places((rng.below(9) - power - 5).clamp(0, 11))
  kinds: List<Kind> = [:f64, :f32, :whole, :decimal(places)]
  Number { guard, values: Values { kind: kinds[rng.below(kinds.size)] } }
}

// Tries the few values of a type that are around `low`.
fn holds_a_value(kind: Kind, low: F64, high: F64) -> Bool {
  if not low.is_finite() or not high.is_finite() { return true }
  places = match kind {
    :f64 => return true
    :f32 => return [F32(low), F32(low).nextafter(F32.infinity())].any(x => low <= F64(x) <= high)
    :whole => 0
    :decimal(count) => count
  }

  units = (low * F64(10.pow(places))).to_int_clamped()
  [-1, 0, 1, 2].any(step => low <= F64.from_decimal(units + step, -places) <= high)
}

// The least tolerance that a range meets, or none if no value of the field would pass it.
fn needed_by(number: Number, range: Range) -> F64? {
  if not holds_a_value(number.values.kind, range.least(), range.greatest()) { return none }
  (low, high) = (number.guard.low.value, number.guard.high.value)
  max(
    if low.is_finite() { range.least() - low } else { 0.0 },
    if high.is_finite() { high - range.greatest() } else { 0.0 },
  )
}

fn needed_on(number: Number, scale: Scale?) -> F64? {
  needed_by(number, try number.guard.rounded_on(scale))
}

fn expect_within(number: Number, range: Range?, tolerance: F64) {
  found = range else panic("a scale should have been found")
  expect needed_by(number, found) is some(needed) and needed <= tolerance
}

test "a unit is given up only if none of its zeros meets the tolerance" {
  set_time_limit(120s)
  power = each(-9..=9)
  var rng = random.new(power + 9)
  for _ in 0..12 {
    number = drawn(edit rng, power)
    var best: F64? = none
    for zero in -32_768..=32_767 {
      some(needed) = needed_on(number, Scale { power, zero: i16(zero) }) else continue
      best = min(needed, best else needed)
    }

    some(tolerance) = best else {
      expect number.scaled_by(power, F64.infinity()) is none
      continue
    }

    expect_within(number, number.scaled_by(power, tolerance), tolerance)
    if tolerance > 0.0 {
      expect number.scaled_by(power, tolerance.nextafter(0.0)) is none
    }
  }
}

test "a guard is never refused if some scale meets its tolerance" (seed: Int, power: Power) {
  var rng = random.new(seed)
  for _ in 0..20 {
    number = drawn(edit rng, power)
    if number.has_too_many_digits() { continue }

    // The zeros that do best are often near a limit.
    limit = if rng.below(2) == 0 { number.guard.low } else { number.guard.high }
    near = limit.value / Scale { power, zero: 0 }.unit() + signed(edit rng)
    scale = Scale { power, zero: i16(near.to_int_clamped(-32_768, 32_767)) }
    tolerance = needed_on(number, scale) else continue
    range = number.packed_within(tolerance)
    expect_within(number, range, tolerance)

    if needed_on(number, none) is some(needed) and needed <= tolerance {
      expect range == number.guard.rounded()
    } else {
      expect range.scale() is some(found) and found.power <= power
    }
  }
}

// These are wider than any one scale, so only a zero from the middle is near enough to both ends.
test "a range that's cut off at both ends gets a zero from its middle" {
  guard = Guard { field: "x", low: Limit { value: -100_000e9 }, high: Limit { value: 120_000e9 } }
  number = Number { guard, values: Values { kind: :f64 } }
  expect number.scaled(44_496e9)?.scale() == Scale { power: 9, zero: 10_000 }
  expect number.scaled(44_495e9) is none
}

// With a unit of 10^-5, the upper limit only reaches 0.9 if the zero is 24,496 or more.
test "the zero moves on until a value of the field passes" {
  guard = Guard { field: "x", low: Limit { value: -0.05 }, high: Limit { value: each(0.9, 0.95) } }
  tenths = Number { guard, values: Values { kind: :decimal(1), least: 0.9, greatest: 1.0 } }
  expect tenths.scaled(F64.infinity()) is some(range)
    and range.accepts(0.9)
    and range.scale()?.power == -5
}
