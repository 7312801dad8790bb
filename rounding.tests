fn down(value: F64, is_open: Bool = false) -> F64? {
  round_down(Limit { value, is_open }).map(x => widen(x))
}

fn up(value: F64, is_open: Bool = false) -> F64? {
  round_up(Limit { value, is_open }).map(x => widen(x))
}

// Every 16-bit value from 0 to infinity, worked out from IEEE 754's definition.
fn magnitudes() -> List<F64> {
  var values = List.filled_by(1024, fraction => F64(fraction).ldexp(-24))
  for exponent in -14..=15 {
    for fraction in 1024..2048 { values.push(F64(fraction).ldexp(exponent - 10)) }
  }

  values + [F64.infinity()]
}

test "limits round to the values that were worked out by hand" {
  expect down(81.5) == 81.5 and up(81.5) == 81.5
  expect down(81.5, is_open: true) == 81.4375 and up(81.5, is_open: true) == 81.5625
  expect up(2.1) == 2.1015625 and down(3.8) == 3.798828125
  expect down(-2.1) == -2.1015625 and up(-3.8) == -3.798828125
}

test "a limit beyond the largest 16-bit number rounds to that, or to an infinity" {
  infinity = F64.infinity()
  expect down(1e300) == 65_504.0 and up(1e300) == infinity
  expect up(-1e300) == -65_504.0 and down(-1e300) == -infinity
  expect down(infinity) == infinity and down(infinity, is_open: true) == 65_504.0
}

test "nothing obeys a NaN, or lies beyond an infinity" {
  expect down(F64.nan()) is none and up(F64.nan()) is none
  expect down(-F64.infinity(), is_open: true) is none and up(F64.infinity(), is_open: true) is none
}

test "a limit in any gap between two 16-bit values rounds to its safe end" {
  set_time_limit(120s)
  values = magnitudes()
  is_negative = each(false, true)
  for i in 1..values.size {
    (a, b) = if is_negative { (-values[i], -values[i - 1]) } else { (values[i - 1], values[i]) }
    expect down(a) == a and up(b) == b
    expect up(a, is_open: true) == b and down(b, is_open: true) == a
    for inside in [a.nextafter(b), b.nextafter(a)] {
      expect down(inside) == a and down(inside, is_open: true) == a
      expect up(inside) == b and up(inside, is_open: true) == b
    }
  }
}

// The stride is odd, so this meets each exponent with many fractions.
test "a limit in a gap between two values on a scale rounds to its safe end" {
  scale = Scale { power: each(-9, -2, 0, 1, 9), zero: each(-32_768, 0, 31, 32_767) }
  for rank in -top..top by 127 {
    (below, above) = (half_at(rank), half_at(rank + 1))
    (a, b) = (value_on(scale, below), value_on(scale, above))
    expect round_down(Limit { value: a }, scale) == below
    expect round_up(Limit { value: b }, scale) == above
    expect round_up(Limit { value: a, is_open: true }, scale) == above
    expect round_down(Limit { value: b, is_open: true }, scale) == below
    for value in [a.nextafter(b), b.nextafter(a)] {
      expect round_down(Limit { value }, scale) == below
      expect round_up(Limit { value }, scale) == above
    }
  }
}
