// Finds a scale that meets a tolerance, without trying all 1,245,184 of them.
//
// Finite 16-bit floats are at most 32 apart, and are closer together the nearer they are to 0. So
// if a zero moves 32 toward a value on its scale, that value is still on the new scale. That's why
// the zeros that are skipped here can't do better than one that's tried.

part of steplimits

const widest_gap = 32

// The zeros of one unit are numbered from 0, in order.
const zero_count = 1 << 16

fn scale_numbered(power: Power, n: Int) -> Scale {
  require 0 <= n < zero_count

  Scale { power, zero: i16(n + Int(i16.min_value())) }
}

// Returns the number's limits on a scale that meets the tolerance, or none if no scale does.
fn Number.scaled(self, tolerance: F64) -> Range? {
  claim if result is some(range) { is_rounded(range, @guard) and @meets(range, tolerance) }

  for power in -max_power..=max_power {
    if @scaled_by(power, tolerance) is some(range) { return range }
  }

  none
}

fn Number.scaled_by(self, power: Power, tolerance: F64) -> Range? {
  claim if result is some(range) { is_rounded(range, @guard) and @meets(range, tolerance) }

  if @guard.is_out_of_reach(power, tolerance) { return none }

  // The zeros in `first..end` lie between the limits.
  first = zero_count.partition_point(n => not @guard.low.floors(scale_numbered(power, n).origin()))
  end = zero_count.partition_point(n => @guard.high.caps(scale_numbered(power, n).origin()))
  for start in first..min(first + widest_gap, end) {
    if @slide(power, start, end, tolerance) is some(range) { return range }
  }

  // Any zero outside them does no better than one of the nearest 32 on its side.
  for n in reverse max(first - widest_gap, 0)..first {
    if @meeting_on(scale_numbered(power, n), tolerance) is some(range) { return range }
  }

  for n in end..min(end + widest_gap, zero_count) {
    if @meeting_on(scale_numbered(power, n), tolerance) is some(range) { return range }
  }

  none
}

// Whether a limit lies more than the tolerance beyond every finite value that a unit can give.
fn Guard.is_out_of_reach(self, power: Power, tolerance: F64) -> Bool {
  least = value_on(Scale { power, zero: i16.min_value() }, F16.from_f64(-max_finite))
  greatest = value_on(Scale { power, zero: i16.max_value() }, F16.from_f64(max_finite))
  (not @low.is_absent(:low) and least - @low.value > tolerance)
    or (not @high.is_absent(:high) and @high.value - greatest > tolerance)
}

// Searches every 32nd zero in `start..end`, which lie between the limits. Each is further from the
// lower limit than the last and nearer to the upper one, so neither packed limit ever goes down.
fn Number.slide(self, power: Power, start: Size, end: Size, tolerance: F64) -> Range? {
  require end <= zero_count

  claim if result is some(range) { is_rounded(range, @guard) and @meets(range, tolerance) }

  var n = start
  while n < end {
    range = try @guard.rounded_on(scale_numbered(power, n))
    if @meets(range, tolerance) { return range }
    if loss(@guard.low, range.least()) > tolerance { return none }

    // Skips the zeros whose upper limits lose too much, or stop short of the field's next value.
    needed = try @values.first_from(Limit { value: range.least() })
    next = n + widest_gap
    skipped = ((end - n - 1) / widest_gap).partition_point(step => {
      scale = scale_numbered(power, next + widest_gap * step)
      some(high) = round_down(@guard.high, scale) else return true
      value_on(scale, high) < needed or loss(@guard.high, value_on(scale, high)) > tolerance
    })

    n = next + widest_gap * skipped
  }

  none
}
