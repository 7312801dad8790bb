// A constant of one float type that limits a field of the other. The compiler reports it as its
// text, which isn't quite the limit that the record has.
import steplimits { Packing, Reading, Refusal, Table, guards_of }

fn collected<R: Reading>() -> Text { "{guards_of<R>()[0]}" }

const seven_tenths: F32 = 0.7
const tenth: F32 = 0.1
const top: F64 = 3.7

data Valve { x: F64 } where x <= seven_tenths
data Flow { x: F64 } where x >= tenth
data Pump { pressure: F32 } where 2 <= pressure <= top

test "a collected guard has its constant's real value" {
  guards = guards_of<Valve>()
  expect not guards[0].accepts(0.7)
  expect not Packing.by_hand(guards, Map.of_pairs([("x", 0.0)])).table.accepts([0.7])
  expect Table.of(guards).pack() == [0xfc00, 0x3999]

  expect collected<Valve>() == "x <= 0.699999988079071"
  expect collected<Flow>() == "0.10000000149011612 <= x"
  expect collected<Pump>() == "2 <= pressure <= 3.6999998092651367"
  expect not guards_of<Pump>()[0].accepts(F32(3.7))
}

// As an F32, 3.7 is a little more and 3.8 a little less. The sums are off by many F32 steps.
const least: F64 = 3.7
const most: F64 = 3.8
const small_sum: F32 = 100.1 - 100.0
const large_sum: F32 = 100.7 - 100.0

type WideIn = F64 where tenth <= it <= seven_tenths
type WideInOpen = F64 where tenth < it < seven_tenths
type WideOut = F64 where -seven_tenths <= it <= tenth
type WideOutOpen = F64 where -seven_tenths < it < tenth
type WideSums = F64 where small_sum <= it < large_sum
type WideTwice = F64 where 0 <= it, it <= seven_tenths, it < 0.69999999
type NarrowIn = F32 where least <= it <= most
type NarrowInOpen = F32 where least < it < most
type NarrowOut = F32 where -least <= it <= least
type NarrowOutOpen = F32 where -most < it < most
type NarrowSums = F32 where small_sum < it <= large_sum

// Returns the limits of R's only guard, once they're seen to be those of the report.
fn limits<R: Reading>() -> [F64; 2] {
  [guard] = guards_of<R>() else panic("the type should have one guard")
  expect guard == Packing.of_record<R>().report[0].guard
  [guard.low.value, guard.high.value]
}

// Both accept one stretch of values, so if they agree around its ends then they agree everywhere.
fn expect_exact_f64<R: Reading>(holds: fn(F64) -> Bool) {
  for limit in limits<R>() {
    for x in [limit.nextafter(-F64.infinity()), limit, limit.nextafter(F64.infinity())] {
      expect guards_of<R>()[0].accepts(x) == holds(x)
    }
  }
}

fn expect_exact_f32<R: Reading>(holds: fn(F32) -> Bool) {
  for limit in limits<R>().map(value => F32(value)) {
    for x in [limit.nextafter(-F32.infinity()), limit, limit.nextafter(F32.infinity())] {
      expect guards_of<R>()[0].accepts(x) == holds(x)
    }
  }
}

test "an F64's guard accepts just the values that its type does" {
  expect_exact_f64<WideIn>(x => WideIn.of(x) is not none)
  expect_exact_f64<WideInOpen>(x => WideInOpen.of(x) is not none)
  expect_exact_f64<WideOut>(x => WideOut.of(x) is not none)
  expect_exact_f64<WideOutOpen>(x => WideOutOpen.of(x) is not none)
  expect_exact_f64<WideSums>(x => WideSums.of(x) is not none)
  expect_exact_f64<WideTwice>(x => WideTwice.of(x) is not none)
}

test "an F32's guard accepts just the values that its type does" {
  expect_exact_f32<NarrowIn>(x => NarrowIn.of(x) is not none)
  expect_exact_f32<NarrowInOpen>(x => NarrowInOpen.of(x) is not none)
  expect_exact_f32<NarrowOut>(x => NarrowOut.of(x) is not none)
  expect_exact_f32<NarrowOutOpen>(x => NarrowOutOpen.of(x) is not none)
  expect_exact_f32<NarrowSums>(x => NarrowSums.of(x) is not none)
}

fn within<R: Reading>(field: Text, tolerance: F64) -> Packing {
  Packing.of_record<R>(Map.of_pairs([(field, tolerance)]))
}

const narrow_pa: F32 = 90000.7
const wide_pa: F64 = 90000.3
const least_hz: F32 = 49.99
const most_hz: F32 = 49.995

data Air { pa: F64 } where narrow_pa <= pa <= 110000
data NarrowAir { pa: F32 } where wide_pa <= pa <= 110000
data Grid { hz: F64 } where least_hz <= hz <= most_hz

test "a guard that only a scale can hold is packed by its constant's real value" {
  packing = within<Air>("pa", 1.0)
  expect packing.table.pack() == [0x7f0a, 0x2329, 0xbb70, 0x67cf]
  expect (packing.report[0].low_loss, packing.report[0].high_loss) == (0.0, 0.0)
  expect packing.table.accepts([90_000.703125]) and not packing.table.accepts([90_000.7])
  expect Packing.of_record<Air>() fails Refusal { field: "pa", reason: :range_vanishes }
  expect Table.of(guards_of<Air>()) fails Refusal { field: "pa", reason: :range_vanishes }
}

test "so is an F32's, and a narrow one between two constants" {
  air = within<NarrowAir>("pa", 1.0).table
  expect air.ranges[0].scale() is not none and not air.accepts([90_000.296875])
  expect air.accepts([90_002.0]) and air.accepts([109_999.0])

  grid = within<Grid>("hz", 0.001).table
  expect grid.ranges[0].scale() is not none and grid.accepts([49.992])
  expect not grid.accepts([49.99]) and not grid.accepts([49.995])
}
