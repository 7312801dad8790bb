// Decimal fields whose ranges are so narrow that rounding may leave none of their values.
import steplimits { Guard, Limit, Reading, Refusal, Table, guards_of }
import ./helpers { Hundredths, Tenths }
import ./records { Blood }

fn table_of<R: Reading>() -> Table { Table.of(guards_of<R>()) }

data Negative { ph: Tenths } where -7.4 <= ph <= -7.3
data Supply { volts: Hundredths } where 100.05 <= volts <= 100.10
data HalfOpen { ph: Tenths } where 7.4 <= ph < 7.5
data Body { kelvin: Tenths } where 309.7 <= kelvin <= 309.9

test "a Decimal's guard is refused if rounding leaves none of its values" {
  expect table_of<Blood>() fails Refusal { field: "ph", reason: :no_decimal_survives }
  expect table_of<Negative>() fails Refusal { field: "ph", reason: :no_decimal_survives }
  expect table_of<Supply>() fails Refusal { field: "volts", reason: :no_decimal_survives }
  expect table_of<HalfOpen>() fails Refusal { field: "ph", reason: :no_decimal_survives }
  expect table_of<Body>() fails Refusal { field: "kelvin", reason: :no_decimal_survives }
}

data Inside { ph: Tenths } where 7.2 <= ph <= 7.4
data OnLimit { ph: Tenths } where 7.4 <= ph <= 7.5
data Air { mbar: Tenths } where 1013.1 <= mbar <= 1013.9

test "one surviving value is enough, even on a rounded limit" {
  expect table_of<Inside>().pack() == [0x4734, 0x4766] and table_of<Inside>().accepts([7.3])
  expect table_of<OnLimit>().pack() == [0x4767, 0x4780] and table_of<OnLimit>().accepts([7.5])
  expect table_of<Air>().pack() == [0x63eb, 0x63eb] and table_of<Air>().accepts([1013.5])
}

data Floating { ph: F64 } where 7.3 <= ph <= 7.4

test "a float, or a guard that's written by hand, needs no Decimal in its range" {
  expect table_of<Floating>().pack() == [0x474d, 0x4766]
  by_hand = Guard { field: "ph", low: Limit { value: 7.3 }, high: Limit { value: 7.4 } }
  expect Table.of([by_hand]).pack() == [0x474d, 0x4766]
}

data PhFirst { ph: Tenths, rpm: F64 } where 7.3 <= ph <= 7.4, rpm >= 70000
data RpmFirst { rpm: F64, ph: Tenths } where 7.3 <= ph <= 7.4, rpm >= 70000

test "the first field is named, though the other vanishes in another way" {
  expect table_of<PhFirst>() fails Refusal { field: "ph", reason: :no_decimal_survives }
  expect table_of<RpmFirst>() fails Refusal { field: "rpm", reason: :range_vanishes }
}

type Alkaline = Tenths where it >= 7.3
data Tank { ph: Alkaline } where ph <= 7.4
data Plant { tank: Tank }

test "an inner Decimal whose limits come from two types is refused by its whole path" {
  expect table_of<Plant>() fails Refusal { field: "tank.ph", reason: :no_decimal_survives }
}

data NoValue { ph: Tenths } where 7.3 < ph < 7.4
data NoNumber { ph: Tenths } where ph == 7.3

test "a Decimal's range that vanishes in another way has its own reason, if it's first" {
  expect table_of<(Blood, NoValue)>() fails Refusal { field: "0.ph", reason: :no_decimal_survives }
  expect table_of<(NoValue, Blood)>() fails Refusal { field: "0.ph", reason: :no_decimal_fits }
  expect table_of<(Blood, NoNumber)>() fails Refusal { field: "0.ph", reason: :no_decimal_survives }
  expect table_of<(NoNumber, Blood)>() fails Refusal { field: "0.ph", reason: :range_vanishes }
}
