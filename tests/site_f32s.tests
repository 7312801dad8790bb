// A site's limits on an F32 field, where they seldom fall on one of its values.
import steplimits { Guard, Limit, Packing, Reading, Refusal, guards_of }
import ./helpers { closed, open, packed_at_site, within }

data Grid { x: F32 } where 49.5 <= x <= 50.5
data EditedGrid { x: F32 } where 49.5 <= x < 50.05

test "a reading of a limit that the site excludes is rejected, as it is by the same rule" {
  packing = packed_at_site<Grid>(high: open(50.05), tolerance: 0.000001)
  expect not packing.table.accepts([F32(50.05)]) and packing.table.accepts([50.04])
  expect "{packing.report[0].guard}" == "49.5 <= x < 50.04999923706055"
  expect packing.table.pack() == [0x7f07, 0x138d, 0xd2e0, 0x8501]
  expect packing.report == Packing.of_record<EditedGrid>(within("x", 0.000001)).report
}

data Level { x: F32 } where 3 <= x <= 4

test "an excluded limit also excludes the F32 nearest to it, if that's stricter" {
  table = packed_at_site<Level>(high: open(3.5000001)).table
  expect table.pack() == [0x4200, 0x42ff] and not table.accepts([3.5])
  expect "{packed_at_site<Level>(open(3.7)).report[0].guard}" == "3.700000047683716 < x <= 4"

  below = packed_at_site<Level>(high: open(3.7))
  expect "{below.report[0].guard}" == "3 <= x < 3.7" and below.table.pack() == [0x4200, 0x4366]
}

test "an included limit stays as it's given, even if that rejects the F32 nearest to it" {
  packing = packed_at_site<Level>(high: closed(3.7))
  expect "{packing.report[0].guard}" == "3 <= x <= 3.7" and packing.table.pack() == [0x4200, 0x4366]
  expect not packed_at_site<Level>(high: closed(3.7), tolerance: 0.0).table.accepts([F32(3.7)])
}

// A limit is drawn in eighths of a step from some F32, so it's on one, near one or halfway.
pub type Eighths = Int where -20 <= it <= 20

const anchors: List<F32> = [3.5, 3.7, -50.05, 1.0, 0.0, 90_000.7]

fn near(anchor: F32, eighths: Eighths) -> F64 {
  step = F64(anchor.nextafter(F32.infinity())) - F64(anchor)
  F64(anchor) + step * F64(eighths) / 8.0
}

// The F32s that such a limit can tell apart, and a few more.
fn f32s_around(anchor: F32) -> List<F32> {
  List.filled_by(17, i => F32.from_ordered_bits(u32(Int(anchor.ordered_bits()) + i - 8)))
}

fn one_sided(limit: Limit, is_upper: Bool) -> Guard {
  if is_upper { Guard { field: "x", high: limit } } else { Guard { field: "x", low: limit } }
}

// Whether a site's limit passes an F32. One that's excluded also excludes the F32 nearest to it.
fn passes(limit: Limit, is_upper: Bool, x: F32) -> Bool {
  one_sided(limit, is_upper).accepts(x) and not (limit.is_open and x == F32(limit.value))
}

type Celsius = distinct F32

data Roomy { x: Celsius } where -100_000 <= x <= 100_000

test "a guard passes just the F32s that the site's limit does" (eighths: Eighths, is_open: Bool) {
  (anchor, is_upper) = (each(anchors), each(false, true))
  limit = Limit { value: near(anchor, eighths), is_open }
  site = one_sided(limit, is_upper)
  packing = packed_at_site<Roomy>(site.low, site.high, tolerance: 32.0)
  for x in f32s_around(anchor) {
    expect packing.report[0].guard.accepts(x) == passes(limit, is_upper, x)
    if packing.table.accepts([x]) { expect passes(limit, is_upper, x) }
  }
}

data Written { x: F32 } where -3.8 <= x <= 3.7
data WrittenOpen { x: F32 } where -3.8 < x < 3.7
data Even { x: F32 } where -3.5 < x <= 3.5

// Tries a site's limit near one of R's own.
pub fn expect_looser_only_if_it_passes_more<R: Reading>(
  eighths: Eighths,
  is_open: Bool,
  is_upper: Bool,
) {
  own = guards_of<R>()[0]
  anchor = F32(if is_upper { own.high.value } else { own.low.value })
  limit = Limit { value: near(anchor, eighths), is_open }
  site = one_sided(limit, is_upper)
  if f32s_around(anchor).any(x => passes(limit, is_upper, x) and not own.accepts(x)) {
    expect packed_at_site<R>(site.low, site.high) fails Refusal {
      reason: :looser_than_record(_),
      ..,
    }

    return
  }

  guard = packed_at_site<R>(site.low, site.high).report[0].guard
  for x in f32s_around(anchor) { expect guard.accepts(x) == passes(limit, is_upper, x) }
  for x in [limit.value, F64(anchor)] {
    if guard.accepts(x) { expect own.accepts(x) and site.accepts(x) }
  }
}

test "a site's limit is looser just if it passes an F32 that the record rejects" {
  (eighths, is_open, is_upper) = (each(-20..=20), each(false, true), each(false, true))
  expect_looser_only_if_it_passes_more<Written>(eighths, is_open, is_upper)
  expect_looser_only_if_it_passes_more<WrittenOpen>(eighths, is_open, is_upper)
  expect_looser_only_if_it_passes_more<Even>(eighths, is_open, is_upper)
}

const largest: F32 = 3.4028235e38

data Finite { x: F32 } where -largest <= x <= largest

test "a limit beyond every finite F32 passes no more than the largest does" {
  beyond = each(closed(1e300), open(1e300), open(F64.infinity()))
  expect packed_at_site<Finite>(Limit { ..beyond, value: -beyond.value }, beyond).report
    == Packing.of_record<Finite>().report
}

// As F32s, 2.2 is a little more and 3.8 a little less.
data Inward { x: F32 } where 2.2 <= x < 3.8

// And these are each a little further out.
data Outward { x: F32 } where 2.1 <= x < 3.7

test "an F32's limits can be repeated, and the stricter of each pair is kept" {
  inward = packed_at_site<Inward>(closed(2.2), open(3.8)).report[0].guard
  expect (inward.low, inward.high) == (closed(F64(F32(2.2))), open(F64(F32(3.8))))
  outward = packed_at_site<Outward>(closed(2.1), open(3.7)).report[0].guard
  expect (outward.low, outward.high) == (closed(2.1), open(3.7))
}

test "an F32's limit can't be loosened by even one of its values" {
  (low, high) = each(
    (closed(F64(F32(2.2).nextafter(0.0))), open(3.8)),
    (closed(2.2), closed(3.8)),
    (closed(2.2), open(1e300)),
  )
  expect packed_at_site<Inward>(low, high) fails Refusal { reason: :looser_than_record(_), .. }
}

data Fraction { x: F32 } where 0 < x < 1

test "a tighter limit isn't refused for rounding to an F32's excluded one" {
  guard = packed_at_site<Fraction>(closed(1e-50), closed(0.999999999)).report[0].guard
  expect (guard.low, guard.high) == (closed(1e-50), closed(0.999999999))
}

test "a site's limits have to hold an F32, even if a scale holds them" {
  expect packed_at_site<Inward>(closed(2.3), closed(2.3), 0.0) fails Refusal {
    reason: :range_vanishes,
    ..,
  }
}
