// Rounding guards that are written by hand, and checking readings against them.
import steplimits { Guard, Limit, Refusal, Table }
import ./helpers { between, infinity, stored_limits }
import ./records { runbook }

test "each limit moves toward its safe side" {
  expect stored_limits(Table.of(runbook)) == [(-infinity, 81.4375), (2.1015625, 3.798828125)]
}

test "a range may hold a single value" {
  expect stored_limits(Table.of([between("a", 1.9999, 2.0001), between("b", 0.0, -0.0)]))
    == [(2.0, 2.0), (0.0, 0.0)]
}

test "a guard whose range would vanish is refused by name" {
  (low, high) = each(
    (2.1, 2.101),  // It lies between two neighbors.
    (3.0, 2.0),
    (1e-9, 1e-8),
    (65_505.0, 1e9),
    (65_505.0, infinity),
    (-infinity, -65_505.0),
  )
  expect Table.of(
    runbook + [between("flow", low, high), between("later", 1.0, 0.0)]
  ) fails Refusal { field: "flow", reason: :range_vanishes }
}

test "open limits on neighboring values leave nothing" {
  low = Limit { value: 2048.0, is_open: true }
  high = Limit { value: 2050.0, is_open: true }
  expect Table.of([Guard { field: "rpm", low, high }]) fails Refusal { field: "rpm", .. }
}

test "a limit that isn't a number is refused" {
  guard = each(between("flow", F64.nan(), 1.0), between("flow", 1.0, F64.nan()))
  expect Table.of([guard]) fails Refusal { field: "flow", reason: :limit_is_nan }
}

test "a refusal's message names the field" {
  refusal = Refusal { field: "flow", reason: :range_vanishes }
  expect "{refusal}" == "flow: no 16-bit number lies between its limits"
  undefined = Refusal { field: "flow", reason: :limit_is_nan }
  expect "{undefined}" == "flow: one of its limits isn't a number"
  too_narrow = Refusal { field: "flow", reason: :no_decimal_fits }
  expect "{too_narrow}" == "flow: no value of its Decimal type lies between its limits"
  rounded_away = Refusal { field: "flow", reason: :no_decimal_survives }
  expect "{rounded_away}" == "flow: rounding leaves none of the field's values"
}

test "a reading is checked against the rounded limits" {
  table = Table.of(runbook)
  expect table.check([81.4375, 2.1015625]) == :accepted and table.accepts([-1e300, 3.0])
  expect table.check([81.5, 3.0]) == :outside(0)
  expect table.check([90.0, 9.0]) == :outside(0)

  // The original accepts 3.8, but the table has no way to say so without also accepting 3.8005.
  expect table.check([20.0, 3.8]) == :outside(1)
}

test "a NaN is rejected even where there's no limit" {
  expect Table.of([Guard { field: "any" }]).check([F64.nan()]) == :outside(0)
}

test "a reading needs exactly one value for each guard" {
  table = Table.of(runbook)
  expect table.check([20.0]) == :wrong_size and not table.accepts([20.0])
  expect table.check([20.0, 3.0, 3.0]) == :wrong_size and not table.accepts([20.0, 3.0, 3.0])
  expect Table.of([]).accepts([])
}

test "nothing just outside an original limit gets through" (low: Limit, high: Limit) {
  table = Table.of([Guard { field: "x", low, high }]) catch _ { return }
  if low.is_open { expect not table.accepts([low.value]) }
  if high.is_open { expect not table.accepts([high.value]) }
  if low.value.is_finite() { expect not table.accepts([low.value.nextafter(-infinity)]) }

  if high.value.is_finite() { expect not table.accepts([high.value.nextafter(infinity)]) }
}

test "limits that are already rounded don't move again" (guards: List<Guard>) {
  table = Table.of(guards.filter(guard => is_packable(guard)))
  unpacked = stored_limits(Table.unpack(table.pack()))
  expect unpacked == stored_limits(table)
  expect Table.of(unpacked.map(((low, high)) => between("x", low, high))).pack() == table.pack()
}

fn is_packable(guard: Guard) -> Bool {
  _ = Table.of([guard]) catch _ { return false }
  true
}

// Tries every place in tables that are shorter than a vector, fill some exactly or leave a tail.
test "one bad value is found wherever it is" {
  for size in 1..=70 {
    table = Table.of(List.filled_by(size, i => between("x", F64(i), F64(i) + 0.5)))
    good = List.filled_by(size, i => F64(i) + F64(i % 2) * 0.5)
    expect table.accepts(good) and table.check(good) == :accepted
    for at in 0..size {
      for bad in [F64(at).nextafter(-1.0), (F64(at) + 0.5).nextafter(99.0), F64.nan()] {
        var reading = copy good
        reading[at] = bad
        expect not table.accepts(reading) and table.check(reading) == :outside(at)
      }
    }
  }
}

test "the check matches a plain version" (rows: List<(Guard, F64)>) {
  usable = rows.filter(((guard, _)) => is_packable(guard))
  table = Table.of(usable.map(((guard, _)) => guard))
  reading = usable.map(((_, x)) => x)
  inside = List.filled_by(
    reading.size,
    i => stored_limits(table)[i].0 <= reading[i] <= stored_limits(table)[i].1,
  )
  expect table.accepts(reading) == not inside.has(false)
  expect table.check(reading)
    == if inside.find(false) is some(at) { :outside(at) } else { :accepted }
}

test "a guard prints as a rule" {
  expect runbook.map(guard => "{guard}") == ["coolant < 81.5", "2.1 <= pressure <= 3.8"]
  expect "{between("rpm", 800.0, infinity)}" == "800 <= rpm"
}
