// A site's limits on an integer or a Decimal, which can't hold every F64.
import steplimits { Guard, Packing, Refusal }
import ./helpers { Finest, Tenths, closed, infinity, open, packed_at_site, refusal_of, within }

data Count { x: Int } where -100 < x < 100
data EditedCount { x: Int } where -3 < x < 10

test "an integer's limits move in to whole numbers, as they would in the record" {
  low = each(open(-3.0), closed(-2.0), closed(-2.5), open(-2.1))
  high = each(open(10.0), closed(9.0), closed(9.5), open(9.1))
  expect packed_at_site<Count>(low, high, each(none, 0.0)).report[0]
    == Packing.of_record<EditedCount>().report[0]
}

test "an integer's excluded limit can be repeated, but not loosened" {
  expect "{packed_at_site<Count>(open(-100.0), each(open(100.0), closed(99.9))).report[0].guard}"
    == "-99 <= x <= 99"
  expect packed_at_site<Count>(high: closed(100.0)) fails Refusal {
    reason: :looser_than_record(_),
    ..,
  }

  expect packed_at_site<Count>(low: open(-100.5)) fails Refusal {
    reason: :looser_than_record(_),
    ..,
  }
}

test "a site's limits that hold no integer are refused" {
  (low, high) =
    each((closed(2.25), closed(2.75)), (open(2.0), open(3.0)), (open(99.0), open(100.0)))
  expect refusal_of(() => packed_at_site<Count>(low, high, each(none, infinity)))
    == "x: no integer lies between its limits"
}

data Pulses { n: u32 } where n >= 5

test "a site's limit on an integer moves in before it's held to a tolerance or rounded" {
  site = [Guard { field: "n", high: open(70_000.5) }]
  exact = Packing.of_record<Pulses>(within("n", 0.0), site)
  expect "{exact.report[0].guard}" == "5 <= n <= 70000"
  expect exact.table.pack() == [0x7f0a, 0x0004, 0xc300, 0x6ed5]
  expect exact.table.accepts([5.0]) and exact.table.accepts([70_000.0])
  expect not exact.table.accepts([4.0]) and not exact.table.accepts([70_001.0])

  plain = Packing.of_record<Pulses>(site_limits: site)
  expect plain.table.pack() == [0x4500, 0x7bff] and plain.report[0].high_loss == 4496.0
}

data Duty { x: u8 } where x >= 5
data Wide { x: Int } where x >= 0

test "a narrow integer's type is one of the record's limits" {
  expect "{packed_at_site<Duty>(high: open(256.0)).report[0].guard}" == "5 <= x <= 255"
  expect packed_at_site<Duty>(high: closed(300.0)) fails Refusal {
    reason: :looser_than_record(_),
    ..,
  }
}

test "an excluded limit that has no integer just below it stays excluded" {
  high = open(each(1e18, infinity))
  expect packed_at_site<Wide>(high: high).report[0].guard.high == high
}

data Ph { x: Tenths } where 6 <= x <= 8

test "a site's limits have to leave a Decimal one of its values" {
  expect packed_at_site<Ph>(closed(7.3), closed(7.4)) fails Refusal {
    reason: :no_decimal_survives,
    ..,
  }

  exact = packed_at_site<Ph>(closed(7.3), closed(7.4), 0.0).report[0]
  expect (exact.least, exact.greatest) == (7.3, 7.4)
  expect packed_at_site<Ph>(closed(7.31), closed(7.39), infinity) fails Refusal {
    reason: :no_decimal_fits,
    ..,
  }
}

test "limits with more places than a Decimal are blamed only if they hold none of its values" {
  (low, high) =
    each((closed(7.31), closed(7.39)), (open(7.3), open(7.4)), (open(7.3), closed(7.36)))
  expect packed_at_site<Ph>(low, high) fails Refusal { reason: :no_decimal_fits, .. }
  expect packed_at_site<Ph>(open(7.2999), open(7.34)) fails Refusal {
    reason: :no_decimal_survives,
    ..,
  }
}

data Fine { x: Finest } where 0 <= x <= 110000

test "a Decimal's 15 digits are counted in the limits that the site leaves it" {
  expect packed_at_site<Fine>(tolerance: 0.0) fails Refusal { reason: :too_many_digits(_), .. }
  expect packed_at_site<Fine>(high: closed(50.05), tolerance: 0.0).report[0].greatest == 50.05
}
