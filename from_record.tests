// A record's rules are fixed by the build, so `SpansRecord` stands in for one whose fields a test
// chooses.
type SpansRecord {}

port Spans {
  list() -> List<Span>
}

type ChosenSpans { spans: List<Span> }

ChosenSpans is Spans {
  fn list(self) -> List<Span> { @spans }
}

SpansRecord is Reading {
  fn numbers(_path: Str) -> List<Number> {
    spans = Spans.list()
    List.filled_by(spans.size, i => {
      Number {
        guard: spans[i].guard("{i}"),
        values: Values { kind: spans[i].kind() },
        is_limited: true,
      }
    })
  }

  fn sample(edit _starts: Starts) -> SpansRecord fails BrokenRule {
    if Spans.list().find_where(span => span.first > span.last) is some(i) {
      fail BrokenRule { field: "{i}" }
    }

    SpansRecord {}
  }
}

// A field that holds the values from `first` to `last` units. One with no places is an integer.
type Span { places: Places?, first: Int, last: Int, is_open: (Bool, Bool) = (false, false) }

fn Span.kind(self) -> Kind {
  if @places is some(places) { :decimal(places) } else { :whole }
}

fn Span.value(self, units: Int) -> F64 { F64(units) / F64(10.pow(@places else 0)) }

fn Span.guard(self, field: Str) -> Guard {
  low = Limit { value: @value(@first - Int(@is_open.0)), is_open: @is_open.0 }
  high = Limit { value: @value(@last + Int(@is_open.1)), is_open: @is_open.1 }
  Guard { field, low, high }
}

// Tries each of the field's values on its rounded limits.
fn Span.can_pass(self) -> Bool {
  table = Table.of([@guard("x")]) catch _ { return false }
  for units in @first..=@last {
    if table.accepts([@value(units)]) { return true }
  }

  false
}

fn expect_table_only_if_passable(spans: [Span]) {
  impassable = spans.find_where(span => not span.can_pass()).map(i => "{i}")
  with Spans = ChosenSpans { spans } {
    table = Table.of(guards_of<SpansRecord>()) catch Refusal(refusal) {
      expect impassable == refusal.field
      return
    }

    expect impassable is none
    expect table.pack() == Table.of(spans.map(span => span.guard("x"))).pack()
  }
}

type LimitedPlaces = Int where 0 <= it <= max_places
type Exponent = Int where -26 <= it <= 16
type Significand = Int where -2047 <= it <= 2047
type Reach = Int where -2 <= it <= 12

// A few values around a 16-bit number, or around one that's just too large or small to be one.
type Nearby {
  places: LimitedPlaces?,
  significand: Significand,
  exponent: Exponent,
  reach: (Reach, Reach),
  is_open: (Bool, Bool),
}

fn Nearby.span(self) -> Span {
  middle = units_below(F64(@significand).ldexp(@exponent - 10), @places else 0)

  // An integer's limits are closed as they're collected.
  is_open = if @places is none { (false, false) } else { @is_open }
  Span { places: @places, first: middle - @reach.0, last: middle + @reach.1, is_open }
}

fn units_below(x: F64, places: Int) -> Int { (x * F64(10.pow(places))).floor().to_int_clamped() }

test "a record is refused for its first field that no value could pass, and only then" (
  fields: List<Nearby>,
) {
  spans = fields.map(field => field.span())
  for span in spans { expect_table_only_if_passable([span]) }
  expect_table_only_if_passable(spans)
  expect_table_only_if_passable(spans.filter(span => span.first <= span.last))
  expect_table_only_if_passable(spans.filter(span => span.can_pass()))
}

// The stride is odd, so this meets each exponent with both signs, and many fractions.
test "Decimals next to a 16-bit number are refused just if none could pass" {
  set_time_limit(120s)
  places = each(0..=max_places)
  for bits in 0..1 << 16 by 61 {
    x = widen(F16.from_bits(u16(bits)))
    if not x.is_finite() { continue }
    below = units_below(x, places)
    for (first, last) in [
      (below - 1, below),
      (below, below),
      (below, below + 1),
      (below + 1, below + 1),
    ] {
      for is_open in [(false, false), (false, true), (true, false), (true, true)] {
        expect_table_only_if_passable([Span { places, first, last, is_open }])
      }
    }
  }
}
