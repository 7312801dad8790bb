// Generated site limits, compared with trying the field's values and with guards written by hand.
import steplimits { Guard, Limit, Packing, Reading, Refusal, RefusalReason, Tolerances }
import ./helpers { Finest, Tenths, within }

// Limits are in twentieths, so they fall on, between and beyond the values of each type.
type Twentieths = Int where -110 <= it <= 110
type Width = Int where -2 <= it <= 30
type Slack = untold | zero | small | any_loss

data End { at: Twentieths, is_open: Bool }

fn site_between(low: End?, high: End?) -> Guard {
  var site = Guard { field: "1.x" }
  if low is some(end) {
    site.low = Limit { value: F64(end.at) / 20.0, is_open: end.is_open }
  }

  if high is some(end) {
    site.high = Limit { value: F64(end.at) / 20.0, is_open: end.is_open }
  }

  site
}

fn tolerances_for(slack: Slack) -> Tolerances {
  match slack {
    :untold => Map()
    :zero => within("1.x", 0.0)
    :small => within("1.x", 0.001)
    :any_loss => within("1.x", F64.infinity())
  }
}

data Before { hz: F64 } where 49.95 <= hz <= 50.05
data After { n: u8 } where n < 10
data Wide { x: F64 } where -5 <= x <= 5
data Narrow { x: F32 } where -5 <= x <= 5
data Whole { x: i32 } where -5 <= x <= 5
data Fixed { x: Tenths } where -5 <= x <= 5

// The field has a value at every `stride` twentieths.
fn expect_held<R: Reading>(site: Guard, slack: Slack, stride: Int) {
  values = List.filled_by(240 / stride + 1, i => F64(i * stride - 120) / 20.0)
  good = values.filter(x => site.accepts(x) and -5.0 <= x <= 5.0)
  packing = Packing.of_record<(Before, R, After)>(tolerances_for(slack), [site]) catch e {
    Refusal(refusal) = e else panic("the record should be readable")
    expect refusal.field == "1.x"
    match refusal.reason {
      :looser_than_record(_) => expect -6.0 < site.low.value < -5.0 or 5.0 < site.high.value < 6.0
      :no_integer_fits | :no_decimal_fits => expect good.is_empty()
      :no_decimal_survives => expect not good.is_empty()
      else => expect good.size <= 1 or slack is :zero
    }

    return
  }

  range = packing.table.ranges[1]
  expect site.accepts(range.least()) and site.accepts(range.greatest())
  expect -5.0 <= range.least() and range.greatest() <= 5.0
  expect stride == 1 or good.any(x => range.accepts(x))
  expect values.filter(x => packing.report[1].guard.accepts(x)) == good

  plain = Packing.of_record<(Before, R, After)>()
  expect packing.report.size == 3
  for i in [0, 2] {
    expect packing.table.ranges[i] == plain.table.ranges[i] and packing.report[i] == plain.report[i]
  }
}

fn expect_held_on_each_type(site: Guard, slack: Slack) {
  expect_held<Wide>(site, slack, stride: 1)
  expect_held<Narrow>(site, slack, stride: 1)
  expect_held<Fixed>(site, slack, stride: 2)
  expect_held<Whole>(site, slack, stride: 20)
}

test "a site's and a record's limits hold, and other fields are left alone" (
  low: End?,
  high: End?,
) {
  expect_held_on_each_type(site_between(low, high), each(Slack.all))
}

test "a site's narrow range leaves a value of the field, or is refused" (
  low: End,
  width: Width,
  is_open: Bool,
) {
  high = End { at: (low.at + width).clamp(-110, 110), is_open }
  expect_held_on_each_type(site_between(low, high), each(Slack.all))
}

test "a site's limits on an F64 are packed as they would be by hand" (
  low: End,
  high: End,
  slack: Slack,
) {
  site = site_between(low, high)
  tolerances = tolerances_for(slack)
  tuned = ("{Packing.of_record<(Bool, Wide)>(tolerances, [site]).report}") catch e { "{e}" }

  // Limits that leave no value are refused as they are with no tolerance.
  is_empty = low.at > high.at or (low.at == high.at and (low.is_open or high.is_open))
  kept = if is_empty { Tolerances() } else { tolerances }
  by_hand = ("{Packing.by_hand([site], kept).report}") catch e { "{e}" }
  if low.at >= -100 and high.at <= 100 {
    expect tuned == by_hand
  } else {
    expect tuned == "1.x: a site's limit can't be looser than the record's -5 <= 1.x <= 5"
  }
}

fn expect_safe<R: Reading>(site: Guard, slack: Slack) {
  packing = Packing.of_record<(Bool, R)>(tolerances_for(slack), [site]) catch _ { return }
  range = packing.table.ranges[0]
  expect site.accepts(range.least()) and site.accepts(range.greatest())
  expect -5.0 <= range.least() <= range.greatest() <= 5.0
}

test "any F64 as a site's limit is safe or refused" (limit: Limit, slack: Slack) {
  site = each(Guard { field: "1.x", low: limit }, Guard { field: "1.x", high: limit })
  expect_safe<Wide>(site, slack)
  expect_safe<Narrow>(site, slack)
  expect_safe<Fixed>(site, slack)
  expect_safe<Whole>(site, slack)
}

fn reason_for<R: Reading>(site: Guard, slack: Slack) -> RefusalReason? {
  _ = Packing.of_record<(Bool, R)>(tolerances_for(slack), [site]) catch e {
    Refusal(refusal) = e else panic("the record should be readable")
    return refusal.reason
  }

  none
}

// A tolerance is to blame, or else makes no difference, by whether the field is left a value.
fn expect_blame<R: Reading>(site: Guard, slack: Slack, has_a_value: Bool) {
  (reason, untold) = (reason_for<R>(site, slack), reason_for<R>(site, :untold))
  if has_a_value and untold is not some(:looser_than_record(_)) {
    expect reason is none | some(:tolerance_not_met(_) | :too_many_digits(_))
  } else {
    expect reason is not none and reason == untold
  }
}

// Fortieths have a float between any two limits that differ.
fn expect_blame_on_each_type(site: Guard, slack: Slack) {
  fortieths = List.filled_by(401, i => i - 200)
  good = fortieths.filter(n => site.accepts(F64(n) / 40.0))
  expect_blame<Wide>(site, slack, not good.is_empty())
  expect_blame<Fixed>(site, slack, good.any(n => n % 4 == 0))
  expect_blame<Whole>(site, slack, good.any(n => n % 40 == 0))
  expect_blame<Narrow>(site, slack, good.any(n => site.accepts(F32(F64(n) / 40.0))))
}

type Gap = Int where -3 <= it <= 3

test "a tolerance is blamed only if the site leaves the field a value" (
  low: End,
  gap: Gap,
  is_open: Bool,
) {
  high = End { at: (low.at + gap).clamp(-110, 110), is_open }
  site = each(site_between(low, high), site_between(low, none), site_between(none, high))
  expect_blame_on_each_type(site, each(:zero, :small, :any_loss))
}

data Positive<N: Number> { x: N } where x > 0
data Negative<N: Number> { x: N } where x < 0

// `size` is a power of ten, and N has values up to `most` on each side that it has.
fn expect_blame_beyond<N: Number + Reading>(size: F64, most: F64, is_signed: Bool = true) {
  above = Guard { field: "1.x", low: Limit { value: size } }
  expect_blame<Positive<N>>(above, :any_loss, size <= most)
  below = Guard { field: "1.x", high: Limit { value: -size } }
  if is_signed { expect_blame<Negative<N>>(below, :any_loss, size <= most) }
}

test "a tolerance isn't blamed for a site's limits beyond the field's type" {
  size = each(1e2, 1e5, 1e8, 1e10, 1e18, 1e19, 1e20, 1e38, 1e39, 1e308, F64.infinity())
  expect_blame_beyond<F64>(size, F64.max_value())
  expect_blame_beyond<F32>(size, 3.4e38)
  expect_blame_beyond<i16>(size, 32_767.0)
  expect_blame_beyond<i32>(size, 2.1e9)
  expect_blame_beyond<u32>(size, 4.2e9, is_signed: false)
  expect_blame_beyond<Int>(size, 9.2e18)
  expect_blame_beyond<u64>(size, 1.8e19, is_signed: false)
  expect_blame_beyond<i128>(size, 1.7e38)
  expect_blame_beyond<Tenths>(size, 9.2e17)
  expect_blame_beyond<Finest>(size, 9.2e7)
}

type HundredthCount = Int where 1 <= it <= 9_000_000_000

test "a Decimal that's finer than an F64 has a value at any limit" (at: HundredthCount) {
  // The smaller ones have about as many units as an F64 can count.
  limit = Limit { value: F64(each(at, 1 + at % 10_000_000, 5_714_540_539)) / 100.0 }
  expect_blame<Positive<Finest>>(Guard { field: "1.x", low: limit, high: limit }, :zero, true)
}
