test "16-bit numbers stand for the values that were worked out by hand" {
  hundredths = Scale { power: -2, zero: 5000 }
  expect value_on(hundredths, F16.from_f64(-5.0)) == 49.95
  expect value_on(hundredths, F16.from_f64(5.0)) == 50.05
  expect value_on(Scale { power: 9, zero: 32_767 }, F16.from_f64(65_504.0)) == 98_271e9
  expect value_on(Scale { power: -9, zero: -32_768 }, F16.from_f64(0.5)) == -32_767.5e-9
  expect value_on(hundredths, F16.from_f64(-F64.infinity())) == -F64.infinity()
  expect value_on(none, F16.from_f64(5.0)) == 5.0
}

// Writes the value out in full, and leaves the one rounding to the reader of floats. A 16-bit float
// is a whole number of 2^-24s, and 2^-24 is 5^24 × 10^-24.
fn exact_value(scale: Scale, x: F16) -> F64? {
  steps = i128(scale.zero) * (1 << 24) + i128(try widen(x).ldexp(24).to_int())
  "{steps * i128(5.pow(24))}e{scale.power - 24}".to_float()
}

test "a value is worked out exactly and rounded once" {
  power = each(-9..=9)
  for zero in [-32_768, -2000, 0, 1, 5000, 32_767] {
    scale = Scale { power, zero: i16(zero) }
    for bits in 0..1 << 16 by 251 {
      x = F16.from_bits(u16(bits))
      if widen(x).is_finite() { expect exact_value(scale, x) == value_on(scale, x) }
    }
  }
}

test "a scale prints its unit in full" {
  expect "{Scale { power: -9, zero: -3 }}" == "unit 0.000000001 and zero -3"
  expect "{Scale { power: 2, zero: 31 }}" == "unit 100 and zero 31"
}
