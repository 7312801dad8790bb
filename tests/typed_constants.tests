// A constant of one float type that limits a field of the other. The compiler reports it as its
// text, which isn't quite the limit that the record has.
import steplimits { Packing, Reading, Refusal, Table, Unreadable, guards_of }
import ./helpers {
  Tenths, at_most, between, closed, expect_same_with_a_report, infinity, is_scaled, not_a_number,
  packed_at_site, refusal_of, rounded, table_within, within, words_at_site,
}
import ./records {
  Air, Boiling, Cooling, Frigid, NarrowSliver, Odd, Overdrawn, Racing, Sliver, Sunken, Trickle,
}
import ./site_f32s { expect_looser_only_if_it_passes_more }

fn collected<R: Reading>() -> Text { "{guards_of<R>()[0]}" }

const seven_tenths: F32 = 0.7
const tenth: F32 = 0.1
const top: F64 = 3.7

data Valve { x: F64 } where x <= seven_tenths
data Flow { x: F64 } where x >= tenth
data Pump { pressure: F32 } where 2 <= pressure <= top

test "a collected guard has its constant's real value" {
  guards = guards_of<Valve>()
  expect not guards[0].accepts(0.7)
  expect not Packing.by_hand(guards, within("x", 0.0)).table.accepts([0.7])
  expect Table.of(guards).pack() == [0xfc00, 0x3999]

  expect collected<Valve>() == "x <= 0.699999988079071"
  expect collected<Flow>() == "0.10000000149011612 <= x"
  expect collected<Pump>() == "2 <= pressure <= 3.6999998092651367"
  expect not guards_of<Pump>()[0].accepts(F32(3.7))
}

const untyped_over = 0.50000001

pub data Mixed { a: F64, b: F32, c: F64 } where a <= tenth, b < untyped_over, c < untyped_over

test "a constant may have either float type" {
  expect rounded<Mixed>()
    == ["a -Infinity 0.0999755859375", "b -Infinity 0.499755859375", "c -Infinity 0.5"]
}

// As an F32, 3.7 is a little more and 3.8 a little less. The sums are off by many F32 steps.
const least: F64 = 3.7
const most: F64 = 3.8
const small_sum: F32 = 100.1 - 100.0
const large_sum: F32 = 100.7 - 100.0

type WideIn = F64 where tenth <= it <= seven_tenths
type WideInOpen = F64 where tenth < it < seven_tenths
type WideOut = F64 where -seven_tenths <= it <= tenth
type WideOutOpen = F64 where -seven_tenths < it < tenth
type WideSums = F64 where small_sum <= it < large_sum
type WideTwice = F64 where 0 <= it, it <= seven_tenths, it < 0.69999999
type NarrowIn = F32 where least <= it <= most
type NarrowInOpen = F32 where least < it < most
type NarrowOut = F32 where -least <= it <= least
type NarrowOutOpen = F32 where -most < it < most
type NarrowSums = F32 where small_sum < it <= large_sum

// Returns the limits of R's only guard, once they're seen to be those of the report.
fn limits<R: Reading>() -> [F64; 2] {
  [guard] = guards_of<R>() else panic("the type should have one guard")
  expect guard == Packing.of_record<R>().report[0].guard
  [guard.low.value, guard.high.value]
}

// Both accept one stretch of values, so if they agree around its ends then they agree everywhere.
fn expect_exact_f64<R: Reading>(holds: fn(F64) -> Bool) {
  for limit in limits<R>() {
    for x in [limit.nextafter(-F64.infinity()), limit, limit.nextafter(F64.infinity())] {
      expect guards_of<R>()[0].accepts(x) == holds(x)
    }
  }
}

fn expect_exact_f32<R: Reading>(holds: fn(F32) -> Bool) {
  for limit in limits<R>().map(value => F32(value)) {
    for x in [limit.nextafter(-F32.infinity()), limit, limit.nextafter(F32.infinity())] {
      expect guards_of<R>()[0].accepts(x) == holds(x)
    }
  }
}

test "an F64's guard accepts just the values that its type does" {
  expect_exact_f64<WideIn>(x => WideIn.of(x) is not none)
  expect_exact_f64<WideInOpen>(x => WideInOpen.of(x) is not none)
  expect_exact_f64<WideOut>(x => WideOut.of(x) is not none)
  expect_exact_f64<WideOutOpen>(x => WideOutOpen.of(x) is not none)
  expect_exact_f64<WideSums>(x => WideSums.of(x) is not none)
  expect_exact_f64<WideTwice>(x => WideTwice.of(x) is not none)
}

test "an F32's guard accepts just the values that its type does" {
  expect_exact_f32<NarrowIn>(x => NarrowIn.of(x) is not none)
  expect_exact_f32<NarrowInOpen>(x => NarrowInOpen.of(x) is not none)
  expect_exact_f32<NarrowOut>(x => NarrowOut.of(x) is not none)
  expect_exact_f32<NarrowOutOpen>(x => NarrowOutOpen.of(x) is not none)
  expect_exact_f32<NarrowSums>(x => NarrowSums.of(x) is not none)
}

const wide_tenth: F64 = 0.1
const wide_seven_tenths: F64 = 0.7

type NarrowFrom = F32 where wide_seven_tenths <= it and it < 1
type NarrowAbove = F32 where it > wide_tenth

test "a constant whose text is a little off is taken at its real value" {
  expect limits<WideIn>() == [F64(tenth), F64(seven_tenths)]
  expect limits<WideInOpen>() == [F64(tenth), F64(seven_tenths)]
  expect limits<NarrowFrom>() == [F64(seven_tenths.nextafter(1.0)), 1.0]
  expect limits<NarrowAbove>() == [F64(tenth.nextafter(0.0)), infinity]
}

// By their text, these would be packed exactly, as 0.1 and 0.7.
test "a scale lets nothing past a constant's real value, or loses too much of it" {
  table = table_within<WideIn>("", 2e-5)
  expect is_scaled(table) and not table.accepts([0.1]) and not table.accepts([0.7])
  expect table.accepts([F64(tenth) + 2e-5]) and table.accepts([F64(seven_tenths) - 2e-5])
  expect table_within<WideIn>("", 0.0) fails Refusal { reason: :tolerance_not_met(_), .. }
  expect not is_scaled(table_within<WideIn>("", 0.001))
}

const narrow_pa: F32 = 90000.7
const wide_pa: F64 = 90000.3
const least_hz: F32 = 49.99
const most_hz: F32 = 49.995

data HighAir { pa: F64 } where narrow_pa <= pa <= 110000
data NarrowAir { pa: F32 } where wide_pa <= pa <= 110000
data Grid { hz: F64 } where least_hz <= hz <= most_hz

test "a guard that only a scale can hold is packed by its constant's real value" {
  packing = Packing.of_record<HighAir>(within("pa", 1.0))
  expect packing.table.pack() == [0x7f0a, 0x2329, 0xbb70, 0x67cf]
  expect (packing.report[0].low_loss, packing.report[0].high_loss) == (0.0, 0.0)
  expect packing.table.accepts([90_000.703125]) and not packing.table.accepts([90_000.7])
  expect Packing.of_record<HighAir>() fails Refusal { field: "pa", reason: :range_vanishes }
  expect Table.of(guards_of<HighAir>()) fails Refusal { field: "pa", reason: :range_vanishes }
}

test "a scale goes by real values on an F32, and in a narrow range between two constants" {
  air = table_within<NarrowAir>("pa", 1.0)
  expect is_scaled(air) and not air.accepts([90_000.296875])
  expect air.accepts([90_002.0]) and air.accepts([109_999.0])

  grid = table_within<Grid>("hz", 0.001)
  expect is_scaled(grid) and grid.accepts([49.992])
  expect not grid.accepts([49.99]) and not grid.accepts([49.995])
}

// These are 90000.625 and 90010.25, which is a few F32 steps from each one's text.
const low_sum: F32 = 1_000_000.65 - 910_000.0
const high_sum: F32 = 1_000_000.28 - 909_990.0
const vast: F64 = 1e39

type Exactly = F64 where it == narrow_pa
type Summed = F64 where low_sum <= it <= high_sum
type ExactlySummed = F64 where it == low_sum
type Endless = F32 where 70_000 <= it <= vast
type Emptied = F64 where narrow_pa <= it <= 90_000.701

test "a range is found however little of it the text has, and an empty one isn't misread" {
  expect limits_within<Exactly>() == [90_000.703125, 90_000.703125]
  expect limits_within<Summed>() == [90_000.625, 90_010.25]
  expect limits_within<ExactlySummed>() == [90_000.625, 90_000.625]
  expect limits_within<Endless>() == [70_000.0, F64(F32.max_value())]
  expect refusal_of(() => table_within<Emptied>("", 1.0)) == ": no packing meets its tolerance of 1"
}

fn limits_within<R: Reading>() -> [F64; 2] {
  guard = Packing.of_record<R>(within("", infinity)).report[0].guard
  expect guards_of<R>() == [guard]
  [guard.low.value, guard.high.value]
}

// Only the constant's real value meets a tolerance of 0. The last two test `flow` first.
data Tried { pa: F64, flow: F64 } where narrow_pa <= pa <= 110000, 3 <= flow <= 2
data Hidden { pa: F64, flow: F64 } where 3 <= flow <= 2, narrow_pa <= pa <= 110000
data Written { pa: F64, flow: F64 } where 3 <= flow <= 2, 90000.7 <= pa <= 110000

test "a constant's text isn't blamed when another field has no value" {
  expect refusal_of(() => table_within<Tried>("pa", 0.0))
    == "flow: no 16-bit number lies between its limits"
  expect refusal_of(() => table_within<Hidden>("pa", 0.0))
    == "flow: no 16-bit number lies between its limits"
  expect refusal_of(() => table_within<Written>("pa", 0.0))
    == "pa: no packing meets its tolerance of 0"
}

data TriedSum { pa: F64, flow: F64 } where low_sum <= pa, 3 <= flow <= 2

test "the text of an F32 sum isn't blamed when another field has no value" {
  expect refusal_of(() => table_within<TriedSum>("pa", 0.0))
    == "flow: no 16-bit number lies between its limits"
}

// A site's limits, beside a record's constants.

test "a site's limits are compared with those that the record really has" {
  expect words_at_site<Valve>([at_most("x", 0.7)]) fails Refusal {
    reason: :looser_than_record(_),
    ..,
  }

  line = packed_at_site<Valve>(low: closed(0.5)).report[0]
  expect line.guard == between("x", 0.5, F64(seven_tenths))
}

data Topped { x: F32 } where 2 <= x <= top

test "a site may repeat a limit that's an F64 constant" {
  packing = packed_at_site<Topped>(closed(2.5), closed(top))
  expect packing.table.pack() == [0x4100, 0x4366]
  expect "{packing.report[0].guard}" == "2.5 <= x <= 3.6999998092651367"
  expect packed_at_site<Topped>(high: closed(3.7000001)) fails Refusal {
    reason: :looser_than_record(_),
    ..,
  }
}

data Station { p: F32, n: i16, ph: Tenths, x: F64 }
  where 2 < p < top, n > 0, 6.5 <= ph < 8.2, x < 81.5

test "giving a record's collected guards back as site limits changes nothing" {
  own = Packing.of_record<Station>()
  expect own.table.pack() == [0x4001, 0x4366, 0x3c00, 0x77ff, 0x4680, 0x4819, 0xfc00, 0x5517]
  repeated = Packing.of_record<Station>(site_limits: guards_of<Station>())
  expect repeated.table.pack() == own.table.pack() and repeated.report == own.report
}

data Named { x: F32 } where -most <= x <= top
data NamedOpen { x: F32 } where -most < x < top
data Swapped { x: F32 } where -top <= x < most

test "a site's limit is looser than a constant just if it passes an F32 that the record rejects" {
  (eighths, is_open, is_upper) = (each(-20..=20), each(false, true), each(false, true))
  expect_looser_only_if_it_passes_more<Named>(eighths, is_open, is_upper)
  expect_looser_only_if_it_passes_more<NamedOpen>(eighths, is_open, is_upper)
  expect_looser_only_if_it_passes_more<Swapped>(eighths, is_open, is_upper)
}

// Constants that are misread, since their text would change a table with no scales.

// The first two are 0.5, the third is under it, and the last is 0.099609375 and not 0.1.
const narrow_over: F32 = 0.50000001
const narrow_under: F32 = 0.499999999
const wide_under: F64 = 0.499999999
const difference: F32 = 10_000.1 - 10_000.0

data Misleading { b: F64 } where b < narrow_over
data TooHigh { a: F64, b: F64 } where a > 0, b < narrow_over
data TooLow { a: F64, b: F64 } where a > 0, b > narrow_under
data TooHighForF32 { b: F32 } where b <= wide_under
data Computed { b: F32 } where b < difference
data NotHighEnough { b: F64 } where b <= narrow_under
data NotLowEnough { b: F64 } where b >= narrow_over

test "a constant whose text would let a bad reading through is refused" {
  expect guards_of<TooHigh>() fails Unreadable { field: "b", reason: :misread }
  expect guards_of<TooLow>() fails Unreadable { field: "b", reason: :misread }
  expect guards_of<TooHighForF32>() fails Unreadable { field: "b", reason: :misread }
  expect guards_of<Computed>() fails Unreadable { field: "b", reason: :misread }
}

test "a constant whose text would round a step too far is refused" {
  expect guards_of<NotHighEnough>() fails Unreadable { field: "b", reason: :misread }
  expect guards_of<NotLowEnough>() fails Unreadable { field: "b", reason: :misread }
}

test "a misread constant is refused even with a tolerance or a site's limit" {
  expect table_within<Misleading>("b", 0.001) fails Unreadable { field: "b", reason: :misread }
  expect words_at_site<Misleading>([at_most("b", 0.25)]) fails Unreadable {
    field: "b",
    reason: :misread,
  }
}

type Level = F64 where it < narrow_over
data Inner { level: Level }
data Outer { inner: Inner }

test "a misread constant is refused by its field's whole path" {
  expect guards_of<Outer>() fails Unreadable { field: "inner.level", reason: :misread }
  expect Packing.of_record<(Air, Misleading)>() fails Unreadable { field: "1.b", reason: :misread }
}

data Half { x: F64 } where x == narrow_over

test "an == that vanishes only by its constant's text is refused, but not for its tolerance" {
  expect refusal_of(() => table_within<Half>("x", 1.0))
    == "x: its limits can't be read exactly, so write them out as numbers"
  expect guards_of<Half>() fails Refusal { field: "x", reason: :range_vanishes }
}

// As an F32, this is 3.
const under_three: F32 = 2.99999999

data AboveThree { x: F64 } where under_three < x <= 4

test "a misread constant is always refused by name, though it may be for its tolerance" {
  expect Packing.of_record<AboveThree>() fails Unreadable { field: "x", reason: :misread }
  expect table_within<AboveThree>("x", 1.0) fails Unreadable { field: "x", reason: :misread }
  expect refusal_of(() => table_within<AboveThree>("x", 0.0))
    == "x: no packing meets its tolerance of 0"
}

data Step { level: F32, flow: F64 } where level < difference, 2.1 <= flow <= 2.101

test "a guard that vanishes doesn't excuse the others from being confirmed" {
  expect guards_of<Step>() fails Unreadable { field: "level", reason: :misread }
}

fn expect_confirmed_beside<V: Reading>() {
  guards = guards_of<(V, Cooling)>()
  expect Table.of(guards) fails Refusal { field: "0", reason: :range_vanishes }
  expect Table.of(guards[1..]).pack() == Table.of(guards_of<Cooling>()).pack()

  expect guards_of<(V, TooHigh)>() fails Unreadable { field: "1.b", reason: :misread }
  expect guards_of<(TooLow, V)>() fails Unreadable { field: "0.b", reason: :misread }
  expect guards_of<(V, NotLowEnough, V)>() fails Unreadable { field: "1.b", reason: :misread }
}

test "the other guards are confirmed and returned, however one vanishes" {
  expect_confirmed_beside<Sliver>()
  expect_confirmed_beside<NarrowSliver>()
  expect_confirmed_beside<Boiling>()
  expect_confirmed_beside<Frigid>()
  expect_confirmed_beside<Odd>()
  expect_confirmed_beside<Racing>()
  expect_confirmed_beside<Sunken>()
  expect_confirmed_beside<Overdrawn>()
}

data Pinched { b: F64 } where narrow_over <= b <= 0.5001

test "a guard that only vanishes by its constant's text is refused as misread" {
  expect Pinched { b: 0.5 }.b == 0.5
  expect guards_of<Pinched>() fails Unreadable { field: "b", reason: :misread }
}

test "a Decimal that rounding leaves no value doesn't excuse the others from being confirmed" {
  expect guards_of<(Trickle, TooHigh)>() fails Unreadable { field: "1.b", reason: :misread }
  expect guards_of<(Pinched, Trickle)>() fails Unreadable { field: "0.b", reason: :misread }
}

data ReversedFlow { level: F32, flow: F64 } where 3.8 <= flow <= 2.1, level < difference
data UndefinedFlow { level: F32, flow: F64 } where flow < not_a_number, level < difference

test "no guard is returned if a vanished one leaves no record to confirm it against" {
  expect guards_of<ReversedFlow>() fails Refusal { field: "flow", reason: :range_vanishes }
  expect guards_of<UndefinedFlow>() fails Refusal { field: "flow", reason: :limit_is_nan }
  expect guards_of<(Sliver, ReversedFlow)>() fails Refusal { field: "0", reason: :range_vanishes }
}

test "a misread constant gets the same refusal with a report" {
  expect_same_with_a_report<TooHigh>()
  expect_same_with_a_report<TooLow>()
  expect_same_with_a_report<TooHighForF32>()
  expect_same_with_a_report<Computed>()
  expect_same_with_a_report<NotHighEnough>()
  expect_same_with_a_report<NotLowEnough>()
  expect_same_with_a_report<Pinched>()
  expect_same_with_a_report<Step>()
  expect_same_with_a_report<ReversedFlow>()
  expect_same_with_a_report<UndefinedFlow>()
  expect_same_with_a_report<(Trickle, Boiling, TooHigh)>()
}
