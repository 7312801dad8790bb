// Tolerances on a record's fields, whose types decide which values can pass.
import steplimits { Packing, Refusal, Table }
import ./helpers { Finest, Hundredths, Tenths, is_scaled, refusal_of, table_within }
import ./records { Air }

data Grid { hz: F64 } where 49.95 <= hz <= 50.05
data Cooling { coolant: F64 } where coolant < 81.5

const built = table_within<Grid>("hz", 0.0).pack()

test "a float field gets a scale if it needs one, in the build or at run time" {
  expect table_within<Grid>("hz", 0.02).pack() == [0x523f, 0x5241]
  expect built.size == 4 and built == table_within<Grid>("hz", 0.0).pack()
  expect Table.unpack(built).accepts([49.95]) and Table.unpack(built).accepts([50.05])

  air = table_within<Air>("pa", 0.0)
  expect air.accepts([90_000.0]) and air.accepts([110_000.0]) and not air.accepts([110_000.001])

  expect table_within<Cooling>("coolant", 0.0625).pack() == [0xfc00, 0x5517]
  expect table_within<Cooling>("coolant", 0.001).accepts([81.499])
  expect table_within<Cooling>("coolant", 0.0) fails Refusal { field: "coolant", .. }
}

data Tank { ph: Tenths, level: F64 } where 7.3 <= ph <= 7.4
data Plant { tank: Tank }

test "a Decimal gets a scale if none of its values would pass without one" {
  expect Packing.of_record<Plant>() fails Refusal { field: "tank.ph", reason: :no_decimal_survives }
  loose = table_within<Plant>("tank.ph", each(0.01, F64.infinity()))
  expect is_scaled(loose) and (loose.accepts([7.3]) or loose.accepts([7.4]))
  exact = table_within<Plant>("tank.ph", 0.0)
  expect exact.accepts([7.3]) and exact.accepts([7.4])
}

data Reversed { flow: F64 } where 3 <= flow <= 2

test "a tolerance needs a guard's full name and a good value, and that's refused first" {
  expect table_within<Plant>("ph", 0.01) fails Refusal { field: "ph", reason: :no_such_guard }
  expect table_within<Plant>("tank", 0.01) fails Refusal { field: "tank", reason: :no_such_guard }
  expect table_within<Plant>("tank.level", 0.01) fails Refusal { field: "tank.level", .. }
  expect table_within<Reversed>("ph", 0.01) fails Refusal { field: "ph", reason: :no_such_guard }
  expect table_within<Plant>("tank.ph", each(-0.1, F64.nan())) fails Refusal {
    field: "tank.ph",
    reason: :bad_tolerance(_),
  }
}

data NoValue { ph: Tenths } where 7.3 < ph < 7.4

test "the first refused field is named, even if no record can be built" {
  expect table_within<(Air, Reversed)>("0.pa", 0.0) fails Refusal { field: "1.flow", .. }
  expect table_within<(Plant, NoValue)>("0.tank.ph", 0.0) fails Refusal { field: "1.ph", .. }
  expect table_within<(Cooling, Reversed)>("0.coolant", 0.0) fails Refusal {
    field: "0.coolant",
    ..,
  }

  expect table_within<(Plant, Cooling)>("1.coolant", 0.0) fails Refusal { field: "0.tank.ph", .. }
  expect refusal_of(() => table_within<NoValue>("ph", 0.5))
    == "ph: no packing meets its tolerance of 0.5"
}

data Counter { count: u16 } where count >= 100

test "the end of a narrow integer's type is held too" {
  table = table_within<Counter>("count", 0.0)
  expect table.accepts([100.0]) and table.accepts([65_535.0])
  expect not table.accepts([99.0]) and not table.accepts([65_536.0])
}

// The nearest value on any scale is 4,294,967,315.7 for the first, and -2,147,483,642.6 for the
// other two.
data NearTop { n: u32 } where n >= 4_294_967_290
data NearBottom { n: i32 } where n <= -2_147_483_640
data NearerBottom { n: i32 } where n <= -2_147_483_645

test "a value that passes has to be one that a wide integer can hold" {
  expect refusal_of(() => table_within<NearTop>("n", 1e9))
    == "n: no packing meets its tolerance of 1000000000"
  expect table_within<NearBottom>("n", 1e9).accepts([-2_147_483_648.0])
  expect table_within<NearerBottom>("n", 1e9) fails Refusal {
    field: "n",
    reason: :tolerance_not_met(_),
  }
}

// No scale has 1,000,000,000,001, or any F32 in the second range.
data OneWhole { n: Int } where 1_000_000_000_001 <= n <= 1_000_000_000_001
data Sliver { x: F32 } where 2.1 < x < 2.1000001
data OneNarrow { x: F32 } where 2.1 < x < 2.1000004

test "a value that passes has to be an integer or an F32, if the field is" {
  expect table_within<OneWhole>("n", 1e9) fails Refusal {
    field: "n",
    reason: :tolerance_not_met(_),
  }

  expect table_within<Sliver>("x", 1.0) fails Refusal { field: "x", reason: :tolerance_not_met(_) }
  expect table_within<OneNarrow>("x", 1.0).accepts([F32(2.1).nextafter(3.0)])
}

data Coarse { pa: Hundredths } where 90000 <= pa <= 110000
data Fine { pa: Finest } where 90000 <= pa <= 110000
data Longest { pa: Finest } where pa <= 9_999.99999999999
data TooLong { pa: Finest } where -10_000 <= pa <= 0.1

test "a Decimal gets no scale if a limit has more than 15 digits" {
  expect is_scaled(table_within<Coarse>("pa", 1.0))
  expect refusal_of(() => table_within<Fine>("pa", 1.0))
    == "pa: no packing meets its tolerance of 1, since a Decimal gets no scale if a limit has over 15 digits"
  expect is_scaled(table_within<Longest>("pa", 0.001))
  expect table_within<TooLong>("pa", 0.0) fails Refusal { field: "pa", reason: :too_many_digits(_) }
  expect not is_scaled(table_within<TooLong>("pa", 0.001))
}
