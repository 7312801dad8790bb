fn between(field: Str, low: F64, high: F64) -> Guard {
  Guard { field, low: Limit { value: low }, high: Limit { value: high } }
}

fn ends(table: Table) -> List<(F64, F64)> {
  table.ranges.map(range => (widen(range.low()), widen(range.high())))
}

fn runbook() -> List<Guard> {
  coolant = Guard { field: "coolant", high: Limit { value: 81.5, is_open: true } }
  [coolant, between("pressure", 2.1, 3.8)]
}

test "each limit moves toward its safe side" {
  expect ends(Table.of(runbook())) == [(-F64.infinity(), 81.4375), (2.1015625, 3.798828125)]
}

test "a range may hold a single value" {
  expect ends(Table.of([between("a", 1.9999, 2.0001), between("b", 0.0, -0.0)]))
    == [(2.0, 2.0), (0.0, 0.0)]
}

test "a guard whose range would vanish is refused by name" {
  (low, high) = each(
    (2.1, 2.101),  // It lies between two neighbors.
    (3.0, 2.0),
    (1e-9, 1e-8),
    (65_505.0, 1e9),
    (65_505.0, F64.infinity()),
    (-F64.infinity(), -65_505.0),
  )
  expect Table.of(
    runbook() + [between("flow", low, high), between("later", 1.0, 0.0)]
  ) fails Refusal { field: "flow", reason: :range_vanishes }
}

test "open limits on neighboring values leave nothing" {
  low = Limit { value: 2048.0, is_open: true }
  high = Limit { value: 2050.0, is_open: true }
  expect Table.of([Guard { field: "rpm", low, high }]) fails Refusal { field: "rpm", .. }
}

test "a limit that isn't a number is refused" {
  guard = each(between("flow", F64.nan(), 1.0), between("flow", 1.0, F64.nan()))
  expect Table.of([guard]) fails Refusal { field: "flow", reason: :limit_is_nan }
}

test "a refusal's message names the field" {
  refusal = Refusal { field: "flow", reason: :range_vanishes }
  expect "{refusal}" == "flow: no 16-bit number lies between its limits"
  not_a_number = Refusal { field: "flow", reason: :limit_is_nan }
  expect "{not_a_number}" == "flow: one of its limits isn't a number"
  too_narrow = Refusal { field: "flow", reason: :no_decimal_fits }
  expect "{too_narrow}" == "flow: no value of its Decimal type lies between its limits"
  rounded_away = Refusal { field: "flow", reason: :no_decimal_survives }
  expect "{rounded_away}" == "flow: rounding leaves none of the field's values"
}

test "a reading is checked against the rounded limits" {
  table = Table.of(runbook())
  expect table.check([81.4375, 2.1015625]) == :accepted and table.accepts([-1e300, 3.0])
  expect table.check([81.5, 3.0]) == :outside(0)
  expect table.check([90.0, 9.0]) == :outside(0)

  // The original accepts 3.8, but the table has no way to say so without also accepting 3.8005.
  expect table.check([20.0, 3.8]) == :outside(1)
}

test "a NaN is rejected even where there's no limit" {
  expect Table.of([Guard { field: "any" }]).check([F64.nan()]) == :outside(0)
}

test "a reading needs exactly one value for each guard" {
  table = Table.of(runbook())
  expect table.check([20.0]) == :wrong_size and not table.accepts([20.0])
  expect table.check([20.0, 3.0, 3.0]) == :wrong_size and not table.accepts([20.0, 3.0, 3.0])
  expect Table.of([]).accepts([])
}

test "nothing just outside an original limit gets through" (low: Limit, high: Limit) {
  table = Table.of([Guard { field: "x", low, high }]) catch _ { return }
  if low.is_open { expect not table.accepts([low.value]) }
  if high.is_open { expect not table.accepts([high.value]) }
  if low.value.is_finite() {
    expect not table.accepts([low.value.nextafter(-F64.infinity())])
  }

  if high.value.is_finite() {
    expect not table.accepts([high.value.nextafter(F64.infinity())])
  }
}

test "the packed words, worked by hand" {
  words: List<u16> = [0xfc00, 0x5517, 0x4034, 0x4399]
  expect Table.of(runbook()).pack() == words
  expect ends(Table.unpack(words)) == [(-F64.infinity(), 81.4375), (2.1015625, 3.798828125)]
  expect Table.of([]).pack().is_empty() and Table.unpack([]).ranges.is_empty()
}

test "words that no table packs to are refused" {
  expect Table.unpack([0, 0, 0]) fails :odd_size

  // These are the wrong way round, a NaN on each side, and each infinity alone.
  (low, high) = each((0x4000, 0x3c00), (0xffff, 0), (0, 0x7c01), (0x7c00, 0x7c00), (0xfc00, 0xfc00))
  expect Table.unpack([0, 0, u16(low), u16(high)]) fails :empty_range(1)
}

test "the message for damaged words says where they are" {
  expect "{Damaged.odd_size}" == "the table ends partway through a guard"
  expect "{Damaged.empty_range(3)}" == "guard 3 of the table accepts no number"
}

test "limits that are already rounded don't move again" (guards: List<Guard>) {
  table = Table.of(guards.filter(guard => is_packable(guard)))
  unpacked = ends(Table.unpack(table.pack()))
  expect unpacked == ends(table)
  expect Table.of(unpacked.map(((low, high)) => between("x", low, high))).pack() == table.pack()
}

fn is_packable(guard: Guard) -> Bool {
  _ = Table.of([guard]) catch _ { return false }
  true
}

// Tries every place in tables that are shorter than a vector, fill some exactly or leave a tail.
test "one bad value is found wherever it is" {
  for size in 1..=70 {
    table = Table.of(List.filled_by(size, i => between("x", F64(i), F64(i) + 0.5)))
    good = List.filled_by(size, i => F64(i) + F64(i % 2) * 0.5)
    expect table.accepts(good) and table.check(good) == :accepted
    for at in 0..size {
      for bad in [F64(at).nextafter(-1.0), (F64(at) + 0.5).nextafter(99.0), F64.nan()] {
        var reading = copy good
        reading[at] = bad
        expect not table.accepts(reading) and table.check(reading) == :outside(at)
      }
    }
  }
}

test "the check matches a plain version" (rows: List<(Guard, F64)>) {
  usable = rows.filter(((guard, _)) => is_packable(guard))
  table = Table.of(usable.map(((guard, _)) => guard))
  reading = usable.map(((_, x)) => x)
  inside = List.filled_by(reading.size, i => ends(table)[i].0 <= reading[i] <= ends(table)[i].1)
  expect table.accepts(reading) == not inside.has(false)
  expect table.check(reading)
    == if inside.find(false) is some(at) { :outside(at) } else { :accepted }
}

test "a guard prints as a rule" {
  expect runbook().map(guard => "{guard}") == ["coolant < 81.5", "2.1 <= pressure <= 3.8"]
  expect "{between("rpm", 800.0, F64.infinity())}" == "800 <= rpm"
}

// A record's rules are fixed by the build, so `Drawn` stands in for one whose fields a test
// chooses.
type Drawn {}

port DrawnFields {
  list() -> List<Span>
}

type Chosen { spans: List<Span> }

Chosen is DrawnFields {
  fn list(self) -> List<Span> { @spans }
}

Drawn is Reading {
  fn numbers(_path: Str) -> List<Number> {
    spans = DrawnFields.list()
    List.filled_by(spans.size, i => {
      Number { guard: spans[i].guard("{i}"), kind: spans[i].kind(), is_limited: true }
    })
  }

  fn sample(edit _floors: Floors) -> Drawn fails Unreadable {
    if DrawnFields.list().find_where(span => span.first > span.last) is some(i) {
      fail Unreadable { field: "{i}", reason: :misread }
    }

    Drawn {}
  }
}

// A field that holds the values from `first` to `last` units. One with no places is an integer.
type Span { places: Places?, first: Int, last: Int, is_open: (Bool, Bool) = (false, false) }

fn Span.kind(self) -> Kind {
  if @places is some(places) { :decimal(places) } else { :whole }
}

fn Span.value(self, units: Int) -> F64 { F64(units) / F64(10.pow(@places else 0)) }

fn Span.guard(self, field: Str) -> Guard {
  low = Limit { value: @value(@first - Int(@is_open.0)), is_open: @is_open.0 }
  high = Limit { value: @value(@last + Int(@is_open.1)), is_open: @is_open.1 }
  Guard { field, low, high }
}

// Tries each of the field's values on its rounded limits.
fn Span.can_pass(self) -> Bool {
  table = Table.of([@guard("x")]) catch _ { return false }
  for units in @first..=@last {
    if table.accepts([@value(units)]) { return true }
  }

  false
}

fn expect_table_only_if_passable(spans: [Span]) {
  impassable = spans.find_where(span => not span.can_pass()).map(i => "{i}")
  with DrawnFields = Chosen { spans } {
    table = Table.of(guards_of<Drawn>()) catch Refusal(refusal) {
      expect impassable == refusal.field
      return
    }

    expect impassable is none
    expect table.pack() == Table.of(spans.map(span => span.guard("x"))).pack()
  }
}

type LimitedPlaces = Int where 0 <= it <= max_places
type Exponent = Int where -26 <= it <= 16
type Significand = Int where -2047 <= it <= 2047
type Reach = Int where -2 <= it <= 12

// A few values around a 16-bit number, or around one that's just too large or small to be one.
type Nearby {
  places: LimitedPlaces?,
  significand: Significand,
  exponent: Exponent,
  reach: (Reach, Reach),
  is_open: (Bool, Bool),
}

fn Nearby.span(self) -> Span {
  middle = units_below(F64(@significand).ldexp(@exponent - 10), @places else 0)

  // An integer's limits are closed as they're collected.
  is_open = if @places is none { (false, false) } else { @is_open }
  Span { places: @places, first: middle - @reach.0, last: middle + @reach.1, is_open }
}

fn units_below(x: F64, places: Int) -> Int { (x * F64(10.pow(places))).floor().to_int_clamped() }

test "a record is refused for its first field that no value could pass, and only then" (
  fields: List<Nearby>,
) {
  spans = fields.map(field => field.span())
  for span in spans { expect_table_only_if_passable([span]) }
  expect_table_only_if_passable(spans)
  expect_table_only_if_passable(spans.filter(span => span.first <= span.last))
  expect_table_only_if_passable(spans.filter(span => span.can_pass()))
}

// The stride is odd, so this meets each exponent with both signs, and many fractions.
test "the Decimals next to a 16-bit number, for each number of places" {
  set_time_limit(120s)
  places = each(0..=max_places)
  for bits in 0..1 << 16 by 61 {
    x = widen(F16.from_bits(u16(bits)))
    if not x.is_finite() { continue }
    below = units_below(x, places)
    for (first, last) in [
      (below - 1, below),
      (below, below),
      (below, below + 1),
      (below + 1, below + 1),
    ] {
      for is_open in [(false, false), (false, true), (true, false), (true, true)] {
        expect_table_only_if_passable([Span { places, first, last, is_open }])
      }
    }
  }
}
