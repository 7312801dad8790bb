// A constant of one float type that limits a field of the other. The compiler reports it as its
// text, which isn't quite the limit that the record has.
import steplimits { Packing, Reading, Table, guards_of }

fn collected<R: Reading>() -> Text { "{guards_of<R>()[0]}" }

const seven_tenths: F32 = 0.7
const tenth: F32 = 0.1
const top: F64 = 3.7

data Valve { x: F64 } where x <= seven_tenths
data Flow { x: F64 } where x >= tenth
data Pump { pressure: F32 } where 2 <= pressure <= top

test "a collected guard has its constant's real value" {
  guards = guards_of<Valve>()
  expect not guards[0].accepts(0.7)
  expect not Packing.by_hand(guards, Map.of_pairs([("x", 0.0)])).table.accepts([0.7])
  expect Table.of(guards).pack() == [0xfc00, 0x3999]

  expect collected<Valve>() == "x <= 0.699999988079071"
  expect collected<Flow>() == "0.10000000149011612 <= x"
  expect collected<Pump>() == "2 <= pressure <= 3.6999998092651367"
  expect not guards_of<Pump>()[0].accepts(F32(3.7))
}

// As an F32, 3.7 is a little more and 3.8 a little less. The sums are off by many F32 steps.
const least: F64 = 3.7
const most: F64 = 3.8
const small_sum: F32 = 100.1 - 100.0
const large_sum: F32 = 100.7 - 100.0

type WideIn = F64 where tenth <= it <= seven_tenths
type WideInOpen = F64 where tenth < it < seven_tenths
type WideOut = F64 where -seven_tenths <= it <= tenth
type WideOutOpen = F64 where -seven_tenths < it < tenth
type WideSums = F64 where small_sum <= it < large_sum
type WideTwice = F64 where 0 <= it, it <= seven_tenths, it < 0.69999999
type NarrowIn = F32 where least <= it <= most
type NarrowInOpen = F32 where least < it < most
type NarrowOut = F32 where -least <= it <= least
type NarrowOutOpen = F32 where -most < it < most
type NarrowSums = F32 where small_sum < it <= large_sum

// Returns the limits of R's only guard, once they're seen to be those of the report.
fn limits<R: Reading>() -> [F64; 2] {
  [guard] = guards_of<R>() else panic("the type should have one guard")
  expect guard == Packing.of_record<R>().report[0].guard
  [guard.low.value, guard.high.value]
}

// Both accept one stretch of values, so if they agree around its ends then they agree everywhere.
fn expect_exact_f64<R: Reading>(holds: fn(F64) -> Bool) {
  for limit in limits<R>() {
    for x in [limit.nextafter(-F64.infinity()), limit, limit.nextafter(F64.infinity())] {
      expect guards_of<R>()[0].accepts(x) == holds(x)
    }
  }
}

fn expect_exact_f32<R: Reading>(holds: fn(F32) -> Bool) {
  for limit in limits<R>().map(value => F32(value)) {
    for x in [limit.nextafter(-F32.infinity()), limit, limit.nextafter(F32.infinity())] {
      expect guards_of<R>()[0].accepts(x) == holds(x)
    }
  }
}

test "an F64's guard accepts just the values that its type does" {
  expect_exact_f64<WideIn>(x => WideIn.of(x) is not none)
  expect_exact_f64<WideInOpen>(x => WideInOpen.of(x) is not none)
  expect_exact_f64<WideOut>(x => WideOut.of(x) is not none)
  expect_exact_f64<WideOutOpen>(x => WideOutOpen.of(x) is not none)
  expect_exact_f64<WideSums>(x => WideSums.of(x) is not none)
  expect_exact_f64<WideTwice>(x => WideTwice.of(x) is not none)
}

test "an F32's guard accepts just the values that its type does" {
  expect_exact_f32<NarrowIn>(x => NarrowIn.of(x) is not none)
  expect_exact_f32<NarrowInOpen>(x => NarrowInOpen.of(x) is not none)
  expect_exact_f32<NarrowOut>(x => NarrowOut.of(x) is not none)
  expect_exact_f32<NarrowOutOpen>(x => NarrowOutOpen.of(x) is not none)
  expect_exact_f32<NarrowSums>(x => NarrowSums.of(x) is not none)
}
