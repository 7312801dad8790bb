// Tolerances on guards that are written by hand.
import steplimits { Guard, Limit, Packing, Refusal, Table }
import ./helpers { between, infinity, refusal_of, within }

// The words for one guard.
fn words_within(guard: Guard, tolerance: F64) -> List<u16> {
  Packing.by_hand([guard], within(guard.field, tolerance)).table.pack()
}

const hz = between("hz", 49.95, 50.05)
const coolant = Guard { field: "coolant", high: Limit { value: 81.5, is_open: true } }
const dose = between("dose", 0.001, 123_456.789)
const rpm = between("rpm", 70_000.0, infinity)

test "a guard that meets its tolerance with no scale gets none" {
  expect words_within(hz, each(0.02, infinity)) == [0x523f, 0x5241]
  expect words_within(coolant, 0.0625) == [0xfc00, 0x5517]
  expect words_within(between("x", 1.0, 2.0), each(0.0, -0.0)) == [0x3c00, 0x4000]
}

test "a tolerance of 0 keeps both limits exactly" {
  guard = each(hz, between("pa", 90_000.0, 110_000.0), between("pa", 20_000.0, 110_000.0))
  (low, high) = (guard.low.value, guard.high.value)
  words = words_within(guard, 0.0)
  table = Table.unpack(words)
  expect words.size == 4 and table.accepts([low]) and table.accepts([high])
  expect not table.accepts([low.nextafter(0.0)]) and not table.accepts([high.nextafter(infinity)])
}

test "a range beyond 65,504 is refused unless it has a tolerance" {
  pa = between("pa", 90_000.0, 110_000.0)
  expect Packing.by_hand([pa]) fails Refusal { field: "pa", reason: :range_vanishes }
  expect not Table.unpack(words_within(pa, 0.0)).accepts([110_000.001])
}

test "an excluded limit can be held closely, but it has to move" {
  words = words_within(coolant, 0.001)
  table = Table.unpack(words)
  expect words.size == 4 and table.accepts([81.499]) and table.accepts([-infinity])
  expect not table.accepts([81.5])
  expect refusal_of(() => Packing.by_hand([coolant], within("coolant", 0.0)))
    == "coolant: no packing meets its tolerance of 0"
}

test "the first guard that's refused is named, with or without a tolerance" {
  expect refusal_of(() => Packing.by_hand([dose, rpm], within("dose", 1.0)))
    == "dose: no packing meets its tolerance of 1"
  expect refusal_of(() => Packing.by_hand([rpm, dose], within("dose", 1.0)))
    == "rpm: no 16-bit number lies between its limits"
}

test "even an infinite tolerance needs a finite value to pass" {
  guard = each(
    between("x", 3.0, 2.0),
    between("x", F64.nan(), 2.0),
    between("x", 1.0, F64.nan()),
    between("x", 98_271e9.nextafter(infinity), infinity),
    between("x", -infinity, (-98_272e9).nextafter(-infinity)),
    between("x", infinity, infinity),
  )
  expect words_within(guard, infinity) fails Refusal { field: "x", reason: :tolerance_not_met(_) }
}

test "the furthest values that a scale reaches" {
  expect words_within(between("x", 98_271e9, infinity), 0.0) == [0x7f12, 0x7fff, 0x7bff, 0x7c00]
  expect words_within(between("x", -infinity, -98_272e9), 0.0) == [0x7f12, 0x8000, 0xfc00, 0xfbff]
}

test "a bad tolerance is refused by its name, ahead of any guard" {
  bad = Map.of_pairs([(Text("hz"), each(-0.1, -infinity, F64.nan())), ("volts", 1.0)])
  expect Packing.by_hand([rpm, hz], bad) fails Refusal { field: "hz", reason: :bad_tolerance(_) }
  unknown = Map.of_pairs([(Text("volts"), 1.0), ("hz", -1.0)])
  expect Packing.by_hand([rpm, hz], unknown) fails Refusal {
    field: "volts",
    reason: :no_such_guard,
  }

  expect Packing.by_hand([], unknown) fails Refusal { field: "volts", reason: :no_such_guard }
}

test "the message for a bad tolerance says what's wrong with it" {
  expect refusal_of(() => Packing.by_hand([hz], within("hz", -0.1)))
    == "hz: a tolerance has to be 0 or more, and not -0.1"
  expect refusal_of(() => Packing.by_hand([hz], within("Hz", 0.1)))
    == "Hz: there's a tolerance for this name, but no guard"
}

test "a tolerance holds for each guard of its name, and for no other" {
  packing = Packing.by_hand([hz, coolant, hz], within("hz", 0.0))
  expect packing.table.pack() == words_within(hz, 0.0) + [0xfc00, 0x5517] + words_within(hz, 0.0)
  expect packing.report.map(line => "{line}")[..2] == [
    "49.95 <= hz <= 50.05 is packed as 49.95 to 50.05, losing 0 and 0, on a scale with unit 0.01 and zero 4995",
    "coolant < 81.5 is packed as -Infinity to 81.4375, losing 0 and 0.0625",
  ]
}

const built = words_within(hz, 0.0)

test "the build gives the same words" { expect built == words_within(hz, 0.0) }
