// A site's limits on an F32 field, where they seldom fall on one of its values.
import steplimits { Guard, Limit, Packing, Reading }

fn closed(value: F64) -> Limit { Limit { value } }
fn open(value: F64) -> Limit { Limit { value, is_open: true } }

// Packs a record whose only field is named x.
fn packed<R: Reading>(
  low: Limit = Limit { value: -F64.infinity() },
  high: Limit = Limit { value: F64.infinity() },
  tolerance: F64? = none,
) -> Packing {
  var tolerances = Map<Text, F64>()
  if tolerance is some(most) { tolerances["x"] = most }
  Packing.of_record<R>(tolerances, [Guard { field: "x", low, high }])
}

data Grid { x: F32 } where 49.5 <= x <= 50.5
data EditedGrid { x: F32 } where 49.5 <= x < 50.05

test "a reading of a limit that the site excludes is rejected, as it is by the same rule" {
  packing = packed<Grid>(high: open(50.05), tolerance: 0.000001)
  expect not packing.table.accepts([F32(50.05)]) and packing.table.accepts([50.04])
  expect "{packing.report[0].guard}" == "49.5 <= x < 50.04999923706055"
  expect packing.table.pack() == [0x7f07, 0x138d, 0xd2e0, 0x8501]
  expect packing.report == Packing.of_record<EditedGrid>(Map.of_pairs([("x", 0.000001)])).report
}

data Level { x: F32 } where 3 <= x <= 4

test "an excluded limit also excludes the F32 nearest to it, if that's stricter" {
  table = packed<Level>(high: open(3.5000001)).table
  expect table.pack() == [0x4200, 0x42ff] and not table.accepts([3.5])
  expect "{packed<Level>(open(3.7)).report[0].guard}" == "3.700000047683716 < x <= 4"

  below = packed<Level>(high: open(3.7))
  expect "{below.report[0].guard}" == "3 <= x < 3.7" and below.table.pack() == [0x4200, 0x4366]
}

test "an included limit stays as it's given, even if that rejects the F32 nearest to it" {
  packing = packed<Level>(high: closed(3.7))
  expect "{packing.report[0].guard}" == "3 <= x <= 3.7" and packing.table.pack() == [0x4200, 0x4366]
  expect not packed<Level>(high: closed(3.7), tolerance: 0.0).table.accepts([F32(3.7)])
}
