// Compares the limits that are collected from integer and Decimal fields with the types themselves.
// `guards_of` only confirms a float's limits as it runs, so these tests are what checks the rest.
import half { F16 }
import steplimits { Limit, Reading, Refusal, Table, guards_of }
import ./helpers { Hundredths }

// This is past the largest 16-bit number, and past both ends of each 16-bit integer.
const reach = 66_000

// Tries each value from `-steps` to `steps` steps, where `per_one` steps make 1. `holds` says
// whether R has the value at a step.
fn expect_agreement<R: Reading>(holds: fn(Int) -> Bool, per_one: F64 = 1.0, steps: Int = reach) {
  [guard] = guards_of<R>() else panic("the type should have one guard")
  table = Table.of([guard])
  var can_pass = false
  for step in -steps..=steps {
    x = F64(step) / per_one
    expect guard.accepts(x) == holds(step)

    // An integer's guard stops at the last whole number that the field can hold.
    if per_one == 1.0 {
      expect guard.accepts(x + 0.5) == (holds(step) and holds(step + 1))
    }

    if table.accepts([x]) != holds(step) { expect holds(step) and not is_16_bit(x) }
    if table.accepts([x]) and holds(step) { can_pass = true }
  }

  expect can_pass
}

fn is_16_bit(x: F64) -> Bool { F64(F16.from_f64(x).to_f32()) == x }

// Each integer type is limited on one side at a time, so that the other side is the type's own.
type SmallU8 = u8 where it < 100
type LargeU8 = u8 where it > 200
type SmallI8 = i8 where it < -100
type LargeI8 = i8 where it > 100
type SmallU16 = u16 where it <= 40_001
type LargeU16 = u16 where it >= 40_001
type SmallI16 = i16 where it <= -30_001
type LargeI16 = i16 where it >= 30_001

test "an 8-bit integer's guard holds just the values that the field can" {
  expect_agreement<SmallU8>(n => SmallU8.of(n) is not none)
  expect_agreement<LargeU8>(n => LargeU8.of(n) is not none)
  expect_agreement<SmallI8>(n => SmallI8.of(n) is not none)
  expect_agreement<LargeI8>(n => LargeI8.of(n) is not none)
}

test "a 16-bit integer's guard holds just the values that the field can" {
  expect_agreement<SmallU16>(n => SmallU16.of(n) is not none)
  expect_agreement<LargeU16>(n => LargeU16.of(n) is not none)
  expect_agreement<SmallI16>(n => SmallI16.of(n) is not none)
  expect_agreement<LargeI16>(n => LargeI16.of(n) is not none)
}

type SmallU32 = u32 where it < 60_001
type LargeU32 = u32 where it > 60_001
type SmallU64 = u64 where it < 60_001
type LargeU64 = u64 where it > 60_001

test "a wide unsigned integer's guard starts at 0" {
  expect_agreement<SmallU32>(n => SmallU32.of(n) is not none)
  expect_agreement<LargeU32>(n => LargeU32.of(n) is not none)
  expect_agreement<SmallU64>(n => SmallU64.of(n) is not none)
  expect_agreement<LargeU64>(n => LargeU64.of(n) is not none)
}

type SmallI32 = i32 where it < -60_001
type LargeI32 = i32 where it > 60_001
type SmallInt = Int where it < -60_001
type LargeInt = Int where it > 60_001
type SmallI128 = i128 where it < -60_001
type LargeI128 = i128 where it > 60_001

test "a wide signed integer's guard has only the limits that are declared" {
  expect_agreement<SmallI32>(n => SmallI32.of(n) is not none)
  expect_agreement<LargeI32>(n => LargeI32.of(n) is not none)
  expect_agreement<SmallInt>(n => SmallInt.of(n) is not none)
  expect_agreement<LargeInt>(n => LargeInt.of(n) is not none)
  expect_agreement<SmallI128>(n => SmallI128.of(n) is not none)
  expect_agreement<LargeI128>(n => LargeI128.of(n) is not none)
}

test "a wide integer's far ends aren't limits, since they'd reject good readings" {
  above = guards_of<(LargeU32, LargeU64, LargeI32, LargeInt, LargeI128)>()
  expect above.map(guard => guard.high) == List.filled(5, Limit { value: F64.infinity() })
  below = guards_of<(SmallI32, SmallInt, SmallI128)>()
  expect below.map(guard => guard.low) == List.filled(3, Limit { value: -F64.infinity() })
}

data Lowest { a: u8, b: i8, c: u16, d: i16, e: u32, f: u64 }
  where a < 1, b < -127, c < 1, d < -32_767, e < 1, f < 1

data Highest { a: u8, b: i8, c: u16, d: i16 } where a > 254, b > 126, c > 65_534, d > 32_766
data Loose { a: u8, b: i8 } where -5 < a < 300, -200 < b < 200

fn ends<R: Reading>() -> List<(F64, F64)> {
  guards_of<R>().map(guard => (guard.low.value, guard.high.value))
}

test "a rule can reach the end of an integer's range, and can't widen it" {
  expect ends<Lowest>() == [0.0, -128.0, 0.0, -32_768.0, 0.0, 0.0].map(x => (x, x))
  expect ends<Highest>() == [255.0, 127.0, 65_535.0, 32_767.0].map(x => (x, x))
  expect ends<Loose>() == [(0.0, 255.0), (-128.0, 127.0)]
}

data Unruled { a: u8, b: i8, c: u16, d: i16, e: u32, f: i32, g: u64, h: Int, i: i128 }

test "an integer with no rule gets no guard" { expect guards_of<Unruled>() == [] }

const idle_rpm = 800
const margin: u8 = 200

type Repeated = Int where 1 < it and 3 < it and it < 20 and it <= 20
type Summed = Int where idle_rpm / 3 <= it < margin + 100
type Exactly = i16 where it == -7

test "an integer's limits are collected however they're spelled" {
  expect_agreement<Repeated>(n => Repeated.of(n) is not none)
  expect_agreement<Summed>(n => Summed.of(n) is not none)
  expect_agreement<Exactly>(n => Exactly.of(n) is not none)
}

pub type Open = Hundredths where -2.5 < it < 8.25
type Closed = Hundredths where -2.5 <= it <= 8.25
type WholeEnds = Hundredths where -3 < it < 600

pub const neutral: Hundredths = 7.1

pub type Acid = Hundredths where it < neutral

test "a Decimal's guard holds just the values that the field can" {
  expect_agreement<Open>(n => Open.of(Hundredths.units(n)) is not none, per_one: 100.0)
  expect_agreement<Closed>(n => Closed.of(Hundredths.units(n)) is not none, per_one: 100.0)
  expect_agreement<WholeEnds>(n => WholeEnds.of(Hundredths.units(n)) is not none, per_one: 100.0)
  expect_agreement<Acid>(n => Acid.of(Hundredths.units(n)) is not none, per_one: 100.0)
}

// The compiler reads these rules before it knows the field's type. Generic code can only write 0.
data Below<N: Number> { x: N } where x < 0
data AtMost<N: Number> { x: N } where x <= 0
data Zero<N: Number> { x: N } where x == 0
data AtLeast<N: Number> { x: N } where x >= 0
data Above<N: Number> { x: N } where x > 0

// Tries each comparison on N, whose least and greatest values are `least` and `most` steps.
fn expect_generic_agreement<N: Number + Reading>(
  least: Int = -reach,
  most: Int = reach,
  per_one: F64 = 1.0,
) {
  steps = 300  // This is past both ends of each 8-bit integer.
  expect_agreement<AtMost<N>>(n => least <= n <= 0, per_one, steps)
  expect_agreement<Zero<N>>(n => n == 0, per_one, steps)
  expect_agreement<AtLeast<N>>(n => 0 <= n <= most, per_one, steps)
  if least < 0 {
    expect_agreement<Below<N>>(n => least <= n < 0, per_one, steps)
  } else {
    expect guards_of<Below<N>>() fails Refusal { field: "x", reason: :range_vanishes }
  }

  expect_agreement<Above<N>>(n => 0 < n <= most, per_one, steps)
}

type Rpm = distinct Int

test "a generic record's guard holds just the values that its field can, whatever the type" {
  expect_generic_agreement<Hundredths>(per_one: 100.0)
  expect_generic_agreement<F32>(per_one: 128.0)
  expect_generic_agreement<F64>(per_one: 128.0)
  expect_generic_agreement<i8>(least: -128, most: 127)
  expect_generic_agreement<i16>()
  expect_generic_agreement<i32>()
  expect_generic_agreement<Int>()
  expect_generic_agreement<i128>()
  expect_generic_agreement<Rpm>()
  expect_generic_agreement<u8>(least: 0, most: 255)
  expect_generic_agreement<u16>(least: 0)
  expect_generic_agreement<u32>(least: 0)
  expect_generic_agreement<u64>(least: 0)
}
