// Fields whose ranges are so narrow that they, or their rounded limits, hold none of their values.
import steplimits { Guard, Limit, Reading, Refusal, Table, guards_of }
import ./exact_fields { Acid, Open }
import ./helpers { Finest, Hundredths, Tenths, rounded, table_of }
import ./records { Blood, Trickle }

data Tight { coolant: F64, flow: F64 } where coolant < 81.5, 2.1 <= flow <= 2.101

test "a declared range that would vanish is refused by name" {
  expect rounded<Tight>() fails Refusal { field: "flow", reason: :range_vanishes }
}

data Negative { ph: Tenths } where -7.4 <= ph <= -7.3
data Supply { volts: Hundredths } where 100.05 <= volts <= 100.10
data HalfOpen { ph: Tenths } where 7.4 <= ph < 7.5
data Body { kelvin: Tenths } where 309.7 <= kelvin <= 309.9

test "a Decimal's guard is refused if rounding leaves none of its values" {
  expect guards_of<Trickle>() fails Refusal { field: "flow", reason: :no_decimal_survives }
  expect table_of<Blood>() fails Refusal { field: "ph", reason: :no_decimal_survives }
  expect table_of<Negative>() fails Refusal { field: "ph", reason: :no_decimal_survives }
  expect table_of<Supply>() fails Refusal { field: "volts", reason: :no_decimal_survives }
  expect table_of<HalfOpen>() fails Refusal { field: "ph", reason: :no_decimal_survives }
  expect table_of<Body>() fails Refusal { field: "kelvin", reason: :no_decimal_survives }
}

data Inside { ph: Tenths } where 7.2 <= ph <= 7.4
data OnLimit { ph: Tenths } where 7.4 <= ph <= 7.5
data Air { mbar: Tenths } where 1013.1 <= mbar <= 1013.9

test "one surviving Decimal is enough, even on a rounded limit" {
  expect table_of<Inside>().pack() == [0x4734, 0x4766] and table_of<Inside>().accepts([7.3])
  expect table_of<OnLimit>().pack() == [0x4767, 0x4780] and table_of<OnLimit>().accepts([7.5])
  expect table_of<Air>().pack() == [0x63eb, 0x63eb] and table_of<Air>().accepts([1013.5])
}

data Floating { ph: F64 } where 7.3 <= ph <= 7.4

test "a float, or a guard that's written by hand, needs no Decimal in its range" {
  expect table_of<Floating>().pack() == [0x474d, 0x4766]
  by_hand = Guard { field: "ph", low: Limit { value: 7.3 }, high: Limit { value: 7.4 } }
  expect Table.of([by_hand]).pack() == [0x474d, 0x4766]
}

type Alkaline = Tenths where it >= 7.3
data Tank { ph: Alkaline } where ph <= 7.4
data Plant { tank: Tank }

test "an inner Decimal whose limits come from two types is refused by its whole path" {
  expect table_of<Plant>() fails Refusal { field: "tank.ph", reason: :no_decimal_survives }
}

data NoHundredth { ph: Hundredths } where 2.1 < ph < 2.11

test "a range between two neighboring Decimals is refused, and isn't called misread" {
  expect guards_of<NoHundredth>() fails Refusal { field: "ph", reason: :no_decimal_fits }
}

type Ones = Decimal(0)

// Each of these has no values, though some hold a 16-bit number.
type NoWhole = Int where 2 < it < 3
type NoByte = u8 where it > 255
type NoFloat = F64 where 2.5 < it < 2.5
type NoNarrow = F32 where 2.1 < it < 2.1000001
type Backward = Hundredths where 2.12 <= it <= 2.11
type NoOne = Ones where 3 < it < 4
type NoneAboveZero = Hundredths where 0 < it < 0.01
type NoneBelowZero = Hundredths where -0.01 < it < 0
type NoNegative = Hundredths where -4.61 < it < -4.6
type NoFinest = Finest where 0.00000011920 < it < 0.00000011921
type Inherited = Acid where it > 7.09

// The record's rules are in the opposite order to its fields.
data BothEmpty { ph: Hundredths, flow: F64 } where 3 <= flow <= 2, 2.1 < ph < 2.11

fn expect_refused_by_name<V: Reading>() {
  expect guards_of<(Open, V)>() fails Refusal { field: "1", .. }
  expect guards_of<(V, NoHundredth, NoWhole)>() fails Refusal { field: "0", .. }
  expect guards_of<(NoHundredth, V)>() fails Refusal { field: "0.ph", .. }
}

test "the first range that holds no value is refused by name, whatever its type" {
  expect_refused_by_name<NoWhole>()
  expect_refused_by_name<NoByte>()
  expect_refused_by_name<NoFloat>()
  expect_refused_by_name<NoNarrow>()
  expect_refused_by_name<Backward>()
  expect_refused_by_name<NoOne>()
  expect_refused_by_name<NoneAboveZero>()
  expect_refused_by_name<NoneBelowZero>()
  expect_refused_by_name<NoNegative>()
  expect_refused_by_name<NoFinest>()
  expect_refused_by_name<Inherited>()
  expect guards_of<BothEmpty>() fails Refusal { field: "ph", .. }
}

// Each of these has one value.
type JustLow = Hundredths where 2.5 <= it < 2.51
type JustHigh = Hundredths where -2.51 < it <= -2.5
type JustInside = Hundredths where -0.01 < it < 0.01

test "a range that holds one value isn't blamed for another that holds none" {
  expect guards_of<(JustLow, JustHigh, JustInside, Acid, NoWhole)>() fails Refusal {
    field: "4",
    ..,
  }
}
