// Collects guards from the `where` rules of a reading record, without knowing its type.

part of steplimits

fn limited_numbers<R: Reading>() -> List<Number> fails Unreadable {
  var numbers = R.numbers("")
  for position, edit number in numbers { number.position = position }
  numbers.filter(number => number.is_limited)
}

// Limits and readings are compared as F64s. With more places than this, two Decimals on either side
// of a 16-bit value could be the same F64.
const max_places = 11

// Narrows the number that a rule is about. `path` leads to the value whose type has the rule.
fn apply(rule: Rule, path: Str, edit numbers: [Number]) fails Unreadable {
  refusal = Unreadable { field: field_of(rule, path), reason: :not_a_limit(rule.source) }
  range = rule.range else fail refusal
  if range.unit is not :number { fail refusal }
  edit number = numbers.first_where(each => each.guard.field == refusal.field) else fail refusal
  if number.values.kind is :decimal(places) and places > max_places {
    fail Unreadable { field: refusal.field, reason: :too_many_places }
  }

  if range.low is some(end) {
    number.guard.raise_low(limit_at(end, number.values.kind, :low) else fail refusal)
  }

  if range.high is some(end) {
    number.guard.lower_high(limit_at(end, number.values.kind, :high) else fail refusal)
  }

  number.is_limited = true
  if [range.low, range.high].any(
    end => end is some(given) and not rule.source.words().has(given.words)
  ) {
    number.may_name_constant = true
  }
}

fn field_of(rule: Rule, path: Str) -> Text { path_to(path, rule.range?.part else "") }

// Returns the limit at one end of a rule. A fraction only comes as text, and has to be rounded to
// its field's type as the compiler would, since as an F32 "0.50000001" is 0.5.
fn limit_at(end: End, kind: Kind, side: Side) -> Limit? {
  value = if end.whole is some(n) {
    F64(n)
  } else if kind is :f32 and end.words.to_f32() is some(narrow) {
    F64(narrow)
  } else {
    try (end.words.to_float() else end.words.to_inf_or_nan())
  }

  // The compiler reports an integer's `n < 0` as `n <= -1`, but not if its type is generic.
  limit = Limit { value, is_open: end.is_open }
  if kind is :whole { Limit { value: kind.first_inside(limit, side) } } else { limit }
}

// Returns the numbers with the limits that the record really has, by trying values on it. It
// refuses a float whose text would have packed differently with no scale.
//
// A constant's text can differ from its value. That of "const x: F32 = 0.50000001" is "0.50000001",
// even where it limits an F64, and that of an F32 sum is worked out as an F64.
fn confirmed<R: Reading>(limited: [Number]) -> List<Number> fails Unreadable | Refusal {
  claim if succeeds {
    result.size == limited.size and every i, number in limited {
      result[i].guard.field == number.guard.field
        and identical(result[i].site_limits, number.site_limits)
    }
  }

  floors = allowed_floors<R>(limited)
  limited.map(number => {
    if not number.values.kind.is_float() { return number }
    low = number.measure<R>(floors, number.guard.low, :low)
    high = number.measure<R>(floors, number.guard.high, :high)
    guard = Guard { field: number.guard.field, low, high }
    if not number.guard.packs_like(guard) {
      fail Unreadable { field: guard.field, reason: :misread }
    }

    Number { ..number, guard }
  })
}

// Finds where the record stops allowing a float, on the side of one limit.
fn Number.measure<R: Reading>(self, floors: Floors, limit: Limit, side: Side) -> Limit {
  if @limit_near<R>(floors, limit, side) is some(real) { return real }

  var inside = (floors.get(@position) else no_floor).value
  outward = side.infinity()
  if allows<R>(floors, self, outward) { return Limit { value: outward } }

  // Each pass halves the number of F64s between the two.
  var outside = outward
  for _ in 0..64 {
    middle = F64.from_ordered_bits(u64((i128(inside.ordered_bits()) + outside.ordered_bits()) / 2))
    if allows<R>(floors, self, middle) { inside = middle } else { outside = middle }
  }

  value = if limit.is_open { outside } else { inside }
  Limit {
    value: if @values.kind is :f32 { F64(F32(value)) } else { value },
    is_open: limit.is_open,
  }
}

// The record's real limit, if it's found at or near the text.
fn Number.limit_near<R: Reading>(self, floors: Floors, limit: Limit, side: Side) -> Limit? {
  if @stops_at<R>(floors, limit, side) { return limit }
  guess = @guess<R>(floors, limit, side)
  if @stops_at<R>(floors, guess, side) { guess } else { none }
}

// Whether the record allows the last value that a limit does, and rejects the next.
fn Number.stops_at<R: Reading>(self, floors: Floors, limit: Limit, side: Side) -> Bool {
  last = @sample_inside(limit, side)
  next = @sample_inside(Limit { value: last, is_open: true }, side.opposite())
  allows<R>(floors, self, last) and (limit.is_absent(side) or not allows<R>(floors, self, next))
}

// A constant's real limit is an F32 near its text, so it's quicker to look there first. This moves
// away from the text in steps that double until the record's answer changes, and then narrows that.
fn Number.guess<R: Reading>(self, floors: Floors, limit: Limit, side: Side) -> Limit {
  text = limit.value
  was_allowed = allows<R>(floors, self, f32_near(text, 0))
  way = if was_allowed == (side is :high) { 1 } else { -1 }
  var reach = 1
  while reach < f32s_in_a_step {
    if allows<R>(floors, self, f32_near(text, way * reach)) != was_allowed { break }
    reach *= 2
  }

  unchanged = reach / 2 + ((reach - 1) / 2).partition_point(n => {
    allows<R>(floors, self, f32_near(text, way * (reach / 2 + 1 + n))) == was_allowed
  })

  steps = if was_allowed == limit.is_open { unchanged + 1 } else { unchanged }
  Limit { ..limit, value: f32_near(text, way * steps) }
}

// From one normal 16-bit value to the next.
const f32s_in_a_step = 1 << 13

// The F32 that's some steps above the one nearest to `x`. It's a NaN if that's beyond an infinity.
fn f32_near(x: F64, steps: Int) -> F64 {
  bits = u32.of(i128(F32(x).ordered_bits()) + steps) else return F64.nan()
  F64(F32.from_ordered_bits(bits))
}

// The sample that's nearest to a limit and obeys it. Any number but an F32 is made from an F64.
fn Number.sample_inside(self, limit: Limit, side: Side) -> F64 {
  if @values.kind is :f32 {
    Kind.f32.first_inside(limit.nearest_f32(), side)
  } else {
    Kind.f64.first_inside(limit, side)
  }
}
