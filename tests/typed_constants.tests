// A constant of one float type that limits a field of the other. The compiler reports it as its
// text, which isn't quite the limit that the record has.
import steplimits { Packing, Reading, Refusal, Table, guards_of }
import ./helpers { infinity, refusal_of, table_within, within }

fn collected<R: Reading>() -> Text { "{guards_of<R>()[0]}" }

const seven_tenths: F32 = 0.7
const tenth: F32 = 0.1
const top: F64 = 3.7

data Valve { x: F64 } where x <= seven_tenths
data Flow { x: F64 } where x >= tenth
data Pump { pressure: F32 } where 2 <= pressure <= top

test "a collected guard has its constant's real value" {
  guards = guards_of<Valve>()
  expect not guards[0].accepts(0.7)
  expect not Packing.by_hand(guards, within("x", 0.0)).table.accepts([0.7])
  expect Table.of(guards).pack() == [0xfc00, 0x3999]

  expect collected<Valve>() == "x <= 0.699999988079071"
  expect collected<Flow>() == "0.10000000149011612 <= x"
  expect collected<Pump>() == "2 <= pressure <= 3.6999998092651367"
  expect not guards_of<Pump>()[0].accepts(F32(3.7))
}

// As an F32, 3.7 is a little more and 3.8 a little less. The sums are off by many F32 steps.
const least: F64 = 3.7
const most: F64 = 3.8
const small_sum: F32 = 100.1 - 100.0
const large_sum: F32 = 100.7 - 100.0

type WideIn = F64 where tenth <= it <= seven_tenths
type WideInOpen = F64 where tenth < it < seven_tenths
type WideOut = F64 where -seven_tenths <= it <= tenth
type WideOutOpen = F64 where -seven_tenths < it < tenth
type WideSums = F64 where small_sum <= it < large_sum
type WideTwice = F64 where 0 <= it, it <= seven_tenths, it < 0.69999999
type NarrowIn = F32 where least <= it <= most
type NarrowInOpen = F32 where least < it < most
type NarrowOut = F32 where -least <= it <= least
type NarrowOutOpen = F32 where -most < it < most
type NarrowSums = F32 where small_sum < it <= large_sum

// Returns the limits of R's only guard, once they're seen to be those of the report.
fn limits<R: Reading>() -> [F64; 2] {
  [guard] = guards_of<R>() else panic("the type should have one guard")
  expect guard == Packing.of_record<R>().report[0].guard
  [guard.low.value, guard.high.value]
}

// Both accept one stretch of values, so if they agree around its ends then they agree everywhere.
fn expect_exact_f64<R: Reading>(holds: fn(F64) -> Bool) {
  for limit in limits<R>() {
    for x in [limit.nextafter(-F64.infinity()), limit, limit.nextafter(F64.infinity())] {
      expect guards_of<R>()[0].accepts(x) == holds(x)
    }
  }
}

fn expect_exact_f32<R: Reading>(holds: fn(F32) -> Bool) {
  for limit in limits<R>().map(value => F32(value)) {
    for x in [limit.nextafter(-F32.infinity()), limit, limit.nextafter(F32.infinity())] {
      expect guards_of<R>()[0].accepts(x) == holds(x)
    }
  }
}

test "an F64's guard accepts just the values that its type does" {
  expect_exact_f64<WideIn>(x => WideIn.of(x) is not none)
  expect_exact_f64<WideInOpen>(x => WideInOpen.of(x) is not none)
  expect_exact_f64<WideOut>(x => WideOut.of(x) is not none)
  expect_exact_f64<WideOutOpen>(x => WideOutOpen.of(x) is not none)
  expect_exact_f64<WideSums>(x => WideSums.of(x) is not none)
  expect_exact_f64<WideTwice>(x => WideTwice.of(x) is not none)
}

test "an F32's guard accepts just the values that its type does" {
  expect_exact_f32<NarrowIn>(x => NarrowIn.of(x) is not none)
  expect_exact_f32<NarrowInOpen>(x => NarrowInOpen.of(x) is not none)
  expect_exact_f32<NarrowOut>(x => NarrowOut.of(x) is not none)
  expect_exact_f32<NarrowOutOpen>(x => NarrowOutOpen.of(x) is not none)
  expect_exact_f32<NarrowSums>(x => NarrowSums.of(x) is not none)
}

const narrow_pa: F32 = 90000.7
const wide_pa: F64 = 90000.3
const least_hz: F32 = 49.99
const most_hz: F32 = 49.995

data Air { pa: F64 } where narrow_pa <= pa <= 110000
data NarrowAir { pa: F32 } where wide_pa <= pa <= 110000
data Grid { hz: F64 } where least_hz <= hz <= most_hz

test "a guard that only a scale can hold is packed by its constant's real value" {
  packing = Packing.of_record<Air>(within("pa", 1.0))
  expect packing.table.pack() == [0x7f0a, 0x2329, 0xbb70, 0x67cf]
  expect (packing.report[0].low_loss, packing.report[0].high_loss) == (0.0, 0.0)
  expect packing.table.accepts([90_000.703125]) and not packing.table.accepts([90_000.7])
  expect Packing.of_record<Air>() fails Refusal { field: "pa", reason: :range_vanishes }
  expect Table.of(guards_of<Air>()) fails Refusal { field: "pa", reason: :range_vanishes }
}

test "a scale goes by real values on an F32, and in a narrow range between two constants" {
  air = table_within<NarrowAir>("pa", 1.0)
  expect air.ranges[0].scale() is not none and not air.accepts([90_000.296875])
  expect air.accepts([90_002.0]) and air.accepts([109_999.0])

  grid = table_within<Grid>("hz", 0.001)
  expect grid.ranges[0].scale() is not none and grid.accepts([49.992])
  expect not grid.accepts([49.99]) and not grid.accepts([49.995])
}

// These are 90000.625 and 90010.25, which is a few F32 steps from each one's text.
const low_sum: F32 = 1_000_000.65 - 910_000.0
const high_sum: F32 = 1_000_000.28 - 909_990.0
const vast: F64 = 1e39

type Exactly = F64 where it == narrow_pa
type Summed = F64 where low_sum <= it <= high_sum
type ExactlySummed = F64 where it == low_sum
type Endless = F32 where 70_000 <= it <= vast
type Emptied = F64 where narrow_pa <= it <= 90_000.701

test "a range is found however little of it the text has, and an empty one isn't misread" {
  expect limits_within<Exactly>() == [90_000.703125, 90_000.703125]
  expect limits_within<Summed>() == [90_000.625, 90_010.25]
  expect limits_within<ExactlySummed>() == [90_000.625, 90_000.625]
  expect limits_within<Endless>() == [70_000.0, F64(F32.max_value())]
  expect refusal_of(() => table_within<Emptied>("", 1.0)) == ": no packing meets its tolerance of 1"
}

fn limits_within<R: Reading>() -> [F64; 2] {
  guard = Packing.of_record<R>(within("", infinity)).report[0].guard
  expect guards_of<R>() == [guard]
  [guard.low.value, guard.high.value]
}

// Only the constant's real value meets a tolerance of 0. The last two test `flow` first.
data Tried { pa: F64, flow: F64 } where narrow_pa <= pa <= 110000, 3 <= flow <= 2
data Hidden { pa: F64, flow: F64 } where 3 <= flow <= 2, narrow_pa <= pa <= 110000
data Written { pa: F64, flow: F64 } where 3 <= flow <= 2, 90000.7 <= pa <= 110000

test "a constant's text isn't blamed when another field has no value" {
  expect refusal_of(() => table_within<Tried>("pa", 0.0))
    == "flow: no 16-bit number lies between its limits"
  expect refusal_of(() => table_within<Hidden>("pa", 0.0))
    == "flow: no 16-bit number lies between its limits"
  expect refusal_of(() => table_within<Written>("pa", 0.0))
    == "pa: no packing meets its tolerance of 0"
}

data TriedSum { pa: F64, flow: F64 } where low_sum <= pa, 3 <= flow <= 2

test "the text of an F32 sum isn't blamed when another field has no value" {
  expect refusal_of(() => table_within<TriedSum>("pa", 0.0))
    == "flow: no 16-bit number lies between its limits"
}

// As an F32, this is 0.5.
const over_half: F32 = 0.50000001

data Half { x: F64 } where x == over_half

test "a guard that vanishes only by its text is refused, but not for its tolerance" {
  expect refusal_of(() => table_within<Half>("x", 1.0))
    == "x: its limits can't be read exactly, so write them out as numbers"
  expect guards_of<Half>() fails Refusal { field: "x", reason: :range_vanishes }
}
