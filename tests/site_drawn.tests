// Generated site limits, compared with trying the field's values and with guards written by hand.
import steplimits { Guard, Limit, Packing, Reading, Refusal, Tolerances }

// Limits are in twentieths, so they fall on, between and beyond the values of each type.
type Twentieths = Int where -110 <= it <= 110
type Width = Int where -2 <= it <= 30
type Slack = untold | zero | small | any_loss

data End { at: Twentieths, is_open: Bool }

fn site_between(low: End?, high: End?) -> Guard {
  var site = Guard { field: "1.x" }
  if low is some(end) {
    site.low = Limit { value: F64(end.at) / 20.0, is_open: end.is_open }
  }

  if high is some(end) {
    site.high = Limit { value: F64(end.at) / 20.0, is_open: end.is_open }
  }

  site
}

fn tolerances_for(slack: Slack) -> Tolerances {
  match slack {
    :untold => Map()
    :zero => Map.of_pairs([("1.x", 0.0)])
    :small => Map.of_pairs([("1.x", 0.001)])
    :any_loss => Map.of_pairs([("1.x", F64.infinity())])
  }
}

type Tenths = Decimal(1)

data Before { hz: F64 } where 49.95 <= hz <= 50.05
data After { n: u8 } where n < 10
data Wide { x: F64 } where -5 <= x <= 5
data Narrow { x: F32 } where -5 <= x <= 5
data Whole { x: i32 } where -5 <= x <= 5
data Fixed { x: Tenths } where -5 <= x <= 5

// The field has a value at every `stride` twentieths.
fn expect_held<R: Reading>(site: Guard, slack: Slack, stride: Int) {
  values = List.filled_by(240 / stride + 1, i => F64(i * stride - 120) / 20.0)
  good = values.filter(x => site.accepts(x) and -5.0 <= x <= 5.0)
  packing = Packing.of_record<(Before, R, After)>(tolerances_for(slack), [site]) catch e {
    Refusal(refusal) = e else panic("the record should be readable")
    expect refusal.field == "1.x"
    match refusal.reason {
      :looser_than_record(_) => expect -6.0 < site.low.value < -5.0 or 5.0 < site.high.value < 6.0
      :no_integer_fits | :no_decimal_fits => expect good.is_empty()
      :no_decimal_survives => expect not good.is_empty()
      else => expect good.size <= 1 or slack is :zero
    }

    return
  }

  range = packing.table.ranges[1]
  expect site.accepts(range.least()) and site.accepts(range.greatest())
  expect -5.0 <= range.least() and range.greatest() <= 5.0
  expect stride == 1 or good.any(x => range.accepts(x))
  expect values.filter(x => packing.report[1].guard.accepts(x)) == good

  plain = Packing.of_record<(Before, R, After)>()
  expect packing.report.size == 3
  for i in [0, 2] {
    expect packing.table.ranges[i] == plain.table.ranges[i] and packing.report[i] == plain.report[i]
  }
}

fn expect_held_on_each_type(site: Guard, slack: Slack) {
  expect_held<Wide>(site, slack, stride: 1)
  expect_held<Narrow>(site, slack, stride: 1)
  expect_held<Fixed>(site, slack, stride: 2)
  expect_held<Whole>(site, slack, stride: 20)
}

test "both sets of limits hold, and other fields are left alone" (low: End?, high: End?) {
  expect_held_on_each_type(site_between(low, high), each(Slack.all))
}

test "a narrow range leaves a value of the field, or is refused" (
  low: End,
  width: Width,
  is_open: Bool,
) {
  high = End { at: (low.at + width).clamp(-110, 110), is_open }
  expect_held_on_each_type(site_between(low, high), each(Slack.all))
}

test "an F64 is packed as the same guard would be by hand" (low: End, high: End, slack: Slack) {
  site = site_between(low, high)
  tolerances = tolerances_for(slack)
  tuned = ("{Packing.of_record<(Bool, Wide)>(tolerances, [site]).report}") catch e { "{e}" }
  by_hand = ("{Packing.by_hand([site], tolerances).report}") catch e { "{e}" }
  if low.at >= -100 and high.at <= 100 {
    expect tuned == by_hand
  } else {
    expect tuned == "1.x: a site's limit can't be looser than the record's -5 <= 1.x <= 5"
  }
}

fn expect_safe<R: Reading>(site: Guard, slack: Slack) {
  packing = Packing.of_record<(Bool, R)>(tolerances_for(slack), [site]) catch _ { return }
  range = packing.table.ranges[0]
  expect site.accepts(range.least()) and site.accepts(range.greatest())
  expect -5.0 <= range.least() <= range.greatest() <= 5.0
}

test "any F64 as a site's limit is safe or refused" (limit: Limit, slack: Slack) {
  site = each(Guard { field: "1.x", low: limit }, Guard { field: "1.x", high: limit })
  expect_safe<Wide>(site, slack)
  expect_safe<Narrow>(site, slack)
  expect_safe<Fixed>(site, slack)
  expect_safe<Whole>(site, slack)
}
