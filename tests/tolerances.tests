// Tolerances, first on guards that are written by hand and then on records.
import steplimits { Guard, Packing, Refusal, Table }
import ./helpers {
  Finest, Hundredths, Tenths, between, infinity, is_scaled, refusal_of, table_within, within,
}
import ./records { Air, Coolant, Plant, coolant_guard, hz_guard }

// The words for one guard.
fn words_within(guard: Guard, tolerance: F64) -> List<u16> {
  Packing.by_hand([guard], within(guard.field, tolerance)).table.pack()
}

test "a guard that meets its tolerance with no scale gets none" {
  expect words_within(hz_guard, each(0.02, infinity)) == [0x523f, 0x5241]
  expect words_within(coolant_guard, 0.0625) == [0xfc00, 0x5517]
  expect words_within(between("x", 1.0, 2.0), each(0.0, -0.0)) == [0x3c00, 0x4000]
}

test "a tolerance of 0 keeps both limits exactly" {
  guard = each(hz_guard, between("pa", 90_000.0, 110_000.0), between("pa", 20_000.0, 110_000.0))
  (low, high) = (guard.low.value, guard.high.value)
  words = words_within(guard, 0.0)
  table = Table.unpack(words)
  expect words.size == 4 and table.accepts([low]) and table.accepts([high])
  expect not table.accepts([low.nextafter(0.0)]) and not table.accepts([high.nextafter(infinity)])
}

test "a range beyond 65,504 is refused unless it has a tolerance" {
  pa = between("pa", 90_000.0, 110_000.0)
  expect Packing.by_hand([pa]) fails Refusal { field: "pa", reason: :range_vanishes }
  expect not Table.unpack(words_within(pa, 0.0)).accepts([110_000.001])
}

test "an excluded limit can be held closely, but it has to move" {
  words = words_within(coolant_guard, 0.001)
  table = Table.unpack(words)
  expect words.size == 4 and table.accepts([81.499]) and table.accepts([-infinity])
  expect not table.accepts([81.5])
  expect refusal_of(() => Packing.by_hand([coolant_guard], within("coolant", 0.0)))
    == "coolant: no packing meets its tolerance of 0"
}

test "even an infinite tolerance needs a finite value to pass" {
  guard = each(
    between("x", 3.0, 2.0),
    between("x", F64.nan(), 2.0),
    between("x", 1.0, F64.nan()),
    between("x", 98_271e9.nextafter(infinity), infinity),
    between("x", -infinity, (-98_272e9).nextafter(-infinity)),
    between("x", infinity, infinity),
  )
  expect words_within(guard, infinity) fails Refusal { field: "x", reason: :tolerance_not_met(_) }
}

test "a scale reaches as far as 98,271e9 and -98,272e9" {
  expect words_within(between("x", 98_271e9, infinity), 0.0) == [0x7f12, 0x7fff, 0x7bff, 0x7c00]
  expect words_within(between("x", -infinity, -98_272e9), 0.0) == [0x7f12, 0x8000, 0xfc00, 0xfbff]
}

test "the message for a bad tolerance says what's wrong with it" {
  expect refusal_of(() => Packing.by_hand([hz_guard], within("hz", -0.1)))
    == "hz: a tolerance has to be 0 or more, and not -0.1"
  expect refusal_of(() => Packing.by_hand([hz_guard], within("Hz", 0.1)))
    == "Hz: there's a tolerance for this name, but no guard"
}

test "a tolerance holds for each guard of its name, and for no other" {
  packing = Packing.by_hand([hz_guard, coolant_guard, hz_guard], within("hz", 0.0))
  expect packing.table.pack()
    == words_within(hz_guard, 0.0) + [0xfc00, 0x5517] + words_within(hz_guard, 0.0)
  expect packing.report.map(line => "{line}")[..2] == [
    "49.95 <= hz <= 50.05 is packed as 49.95 to 50.05, losing 0 and 0, on a scale with unit 0.01 and zero 4995",
    "coolant < 81.5 is packed as -Infinity to 81.4375, losing 0 and 0.0625",
  ]
}

const built = words_within(hz_guard, 0.0)

test "the build gives a guard the same scale as a run does" {
  expect built == words_within(hz_guard, 0.0)
}

// A record's fields, whose types decide which values can pass.

data Grid { hz: F64 } where 49.95 <= hz <= 50.05

const built_for_record = table_within<Grid>("hz", 0.0).pack()

test "a float field gets a scale if it needs one, in the build or at run time" {
  expect table_within<Grid>("hz", 0.02).pack() == [0x523f, 0x5241]
  expect built_for_record.size == 4 and built_for_record == table_within<Grid>("hz", 0.0).pack()
  expect Table.unpack(built_for_record).accepts([49.95])
    and Table.unpack(built_for_record).accepts([50.05])

  air = table_within<Air>("pa", 0.0)
  expect air.accepts([90_000.0]) and air.accepts([110_000.0]) and not air.accepts([110_000.001])

  expect table_within<Coolant>("coolant", 0.0625).pack() == [0xfc00, 0x5517]
  expect table_within<Coolant>("coolant", 0.001).accepts([81.499])
  expect table_within<Coolant>("coolant", 0.0) fails Refusal { field: "coolant", .. }
}

test "a Decimal gets a scale if none of its values would pass without one" {
  expect Packing.of_record<Plant>() fails Refusal { field: "tank.ph", reason: :no_decimal_survives }
  loose = table_within<Plant>("tank.ph", each(0.01, F64.infinity()))
  expect is_scaled(loose) and (loose.accepts([7.3]) or loose.accepts([7.4]))
  exact = table_within<Plant>("tank.ph", 0.0)
  expect exact.accepts([7.3]) and exact.accepts([7.4])
}

data Brine { ph: Tenths } where 7.3 <= ph <= 7.5

test "a Decimal can lose a whole step within a smaller tolerance" {
  loose = table_within<Brine>("ph", 0.001)
  expect loose.pack() == [0x474d, 0x4780]
  expect not loose.accepts([7.3]) and loose.accepts([7.4]) and loose.accepts([7.5])

  exact = table_within<Brine>("ph", 0.0)
  expect exact.pack() == [0x7f06, 0x1c84, 0x0000, 0x5a40]
  expect [7.3, 7.4, 7.5].all(ph => exact.accepts([ph]))
}

data NarrowGrid { hz: F32 } where 49.95 <= hz <= 50.05

test "a tolerance on an F32 is measured from the F32s nearest to its limits" {
  expect table_within<NarrowGrid>("hz", 0.0) fails Refusal {
    field: "hz",
    reason: :tolerance_not_met(_),
  }

  table = table_within<NarrowGrid>("hz", 0.0001)
  expect table.pack() == [0x7f07, 0x1384, 0xbbff, 0x487f] and table.accepts([50.0])
  expect not table.accepts([F32(49.95)]) and not table.accepts([F32(50.05)])
}

data Counter { count: u16 } where count >= 100

test "a tolerance also holds the end of a narrow integer's type" {
  table = table_within<Counter>("count", 0.0)
  expect table.accepts([100.0]) and table.accepts([65_535.0])
  expect not table.accepts([99.0]) and not table.accepts([65_536.0])
}

// The nearest value on any scale is 4,294,967,315.7 for the first, and -2,147,483,642.6 for the
// other two.
data NearTop { n: u32 } where n >= 4_294_967_290
data NearBottom { n: i32 } where n <= -2_147_483_640
data NearerBottom { n: i32 } where n <= -2_147_483_645

test "a value that passes has to be one that a wide integer can hold" {
  expect refusal_of(() => table_within<NearTop>("n", 1e9))
    == "n: no packing meets its tolerance of 1000000000"
  expect table_within<NearBottom>("n", 1e9).accepts([-2_147_483_648.0])
  expect table_within<NearerBottom>("n", 1e9) fails Refusal {
    field: "n",
    reason: :tolerance_not_met(_),
  }
}

// No scale has 1,000,000,000,001, or any F32 in the second range.
data OneWhole { n: Int } where 1_000_000_000_001 <= n <= 1_000_000_000_001
data Sliver { x: F32 } where 2.1 < x < 2.1000001
data OneNarrow { x: F32 } where 2.1 < x < 2.1000004

test "a value that passes has to be an integer or an F32, if the field is" {
  expect table_within<OneWhole>("n", 1e9) fails Refusal {
    field: "n",
    reason: :tolerance_not_met(_),
  }

  expect table_within<Sliver>("x", 1.0) fails Refusal { field: "x", reason: :tolerance_not_met(_) }
  expect table_within<OneNarrow>("x", 1.0).accepts([F32(2.1).nextafter(3.0)])
}

data Coarse { pa: Hundredths } where 90000 <= pa <= 110000
data Fine { pa: Finest } where 90000 <= pa <= 110000
data Longest { pa: Finest } where pa <= 9_999.99999999999
data TooLong { pa: Finest } where -10_000 <= pa <= 0.1

test "a Decimal gets no scale if a limit has more than 15 digits" {
  expect is_scaled(table_within<Coarse>("pa", 1.0))
  expect refusal_of(() => table_within<Fine>("pa", 1.0))
    == "pa: no packing meets its tolerance of 1, since a Decimal gets no scale if a limit has over 15 digits"
  expect is_scaled(table_within<Longest>("pa", 0.001))
  expect table_within<TooLong>("pa", 0.0) fails Refusal { field: "pa", reason: :too_many_digits(_) }
  expect not is_scaled(table_within<TooLong>("pa", 0.001))
}
