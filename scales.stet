// Says what a 16-bit float stands for, by itself or on a scale.

import half { F16 }

must not panic

// On a scale, the 16-bit number h stands for (zero + h) × 10^power.
pub data Scale { power: Power, zero: i16 }

pub const max_power = 9

pub type Power = Int where -max_power <= it <= max_power

Scale is Shown {
  fn text(self) -> Text { "unit {@unit().without_exponent()} and zero {@zero}" }
}

// The F64 that's nearest to 10^power.
pub fn Scale.unit(self) -> F64 { in_units(1.0, @power) }

// What the 16-bit number 0 stands for.
pub fn Scale.origin(self) -> F64 { in_units(F64(@zero), @power) }

// A scale's first word counts up from this. They're all NaNs as 16-bit floats, so none is a limit.
const least_unit_word = 0x7f00

pub fn Scale.words(self) -> (u16, u16) {
  claim Scale.from_words(result.0, result.1) == self

  (u16(least_unit_word + max_power + @power), u16.wrap(@zero))
}

// Returns none if the first word isn't a unit's.
pub inline fn Scale.from_words(unit: u16, zero: u16) -> Scale? {
  Scale { power: try Power.of(Int(unit) - least_unit_word - max_power), zero: i16.wrap(zero) }
}

// The largest finite 16-bit float.
pub const max_finite = 65_504.0

// The exact value of a 16-bit float.
pub inline fn widen(x: F16) -> F64 { F64(x.to_f32()) }

// What a 16-bit float stands for. The sum has at most 41 bits, so it's exact, and the answer is
// only rounded once.
pub inline fn value_on(scale: Scale?, x: F16) -> F64 {
  some(on) = scale else return widen(x)
  in_units(F64(on.zero) + widen(x), on.power)
}

// A 16-bit float that stands for about `value`, and may be on either side of it.
pub inline fn half_near(scale: Scale?, value: F64) -> F16 {
  some(on) = scale else return F16.from_f64(value)
  F16.from_f64(in_units(value, -on.power) - F64(on.zero))
}

// No F64 is exactly 0.1, so multiplying by a small unit would round twice.
fn in_units(count: F64, power: Power) -> F64 {
  if power < 0 { count / ten_to[-power] } else { count * ten_to[power] }
}

const ten_to = [1.0, 1e1, 1e2, 1e3, 1e4, 1e5, 1e6, 1e7, 1e8, 1e9]
