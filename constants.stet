// Finds the limit that a record really has, by asking `is_allowed` about values of one field.
//
// The compiler reports a constant as its text, which can differ from its value. That of
// "const x: F32 = 0.50000001" is "0.50000001", even where it limits an F64, and that of an F32 sum
// is worked out as an F64. The real limit is then an F32 near the text, so that's where to look.

part of steplimits

// How many F32s from the text are searched. It's one step between normal 16-bit values.
const max_drift = 1 << 13

// Returns none if the limit isn't near its text, and there's no `allowed` value to search from.
fn Number.real_limit(self, side: Side, allowed: F64?, is_allowed: fn(F64) -> Bool) -> Limit? {
  text = @guard.limit(side)
  if @stops_at(text, side, is_allowed) { return text }

  nearby = Gap.near(text, side, is_allowed).limit(text.is_open, is_allowed)
  if @stops_at(nearby, side, is_allowed) { return nearby }

  inside = try allowed
  if is_allowed(side.infinity()) { return Limit { value: side.infinity() } }
  kind = @values.kind
  Gap { kind, inside: kind.rank(inside), outside: kind.rank(side.infinity()) }.limit(
    text.is_open, is_allowed,
  )
}

// Whether the record allows the last value that a limit does, and rejects the next.
fn Number.stops_at(self, limit: Limit, side: Side, is_allowed: fn(F64) -> Bool) -> Bool {
  last = @sample_inside(limit, side)
  next = @sample_inside(Limit { value: last, is_open: true }, side.opposite())
  is_allowed(last) and (limit.is_absent(side) or not is_allowed(next))
}

// The sample that's nearest to a limit and obeys it. Any number but an F32 is made from an F64.
fn Number.sample_inside(self, limit: Limit, side: Side) -> F64 {
  if @values.kind is :f32 {
    Kind.f32.first_inside(limit.nearest_f32(), side)
  } else {
    Kind.f64.first_inside(limit, side)
  }
}

// Two floats of one kind, by rank, that have the real limit between them.
type Gap { kind: Kind, inside: Rank, outside: Rank }

// Moves away from the text, by twice as many F32s each time, until the record's answer changes. If
// it never does, the gap may not hold the limit, so the caller has to check what it gives.
fn Gap.near(text: Limit, side: Side, is_allowed: fn(F64) -> Bool) -> Gap {
  origin = Kind.f32.rank(text.value)
  starts_inside = is_allowed(Kind.f32.at_rank(origin))
  direction = if starts_inside { side.sign() } else { side.opposite().sign() }
  var unchanged = 0, changed = 1
  while changed < max_drift
      and is_allowed(Kind.f32.at_rank(origin + direction * changed)) == starts_inside {
    (unchanged, changed) = (changed, 2 * changed)
  }

  (inside, outside) = if starts_inside { (unchanged, changed) } else { (changed, unchanged) }
  Gap { kind: :f32, inside: origin + direction * inside, outside: origin + direction * outside }
}

// Halves the gap until its ends are neighbors. An open limit is then the outer one.
fn Gap.limit(self, is_open: Bool, is_allowed: fn(F64) -> Bool) -> Limit {
  var inside = @inside, outside = @outside
  while (outside - inside).abs() > 1 {
    decreases (outside - inside).abs()

    middle = (inside + outside) / 2
    if is_allowed(@kind.at_rank(middle)) { inside = middle } else { outside = middle }
  }

  Limit { value: @kind.at_rank(if is_open { outside } else { inside }), is_open }
}

// The number with these limits. Returns none if its text is misread, which means that it would get
// a different range with no scale.
fn Number.with_real_limits(self, low: Limit, high: Limit) -> Number? {
  claim if result is some(real) {
    real.guard.field == @guard.field and identical(real, Number { ..self, guard: real.guard })
  }

  guard = Guard { field: @guard.field, low, high }
  if @guard.packs_like(guard) { Number { ..self, guard } } else { none }
}

// The rest is for a field that has no value known to be allowed, so there's no gap to halve.

// Looks for an allowed value at each likely limit, and then between them.
fn Number.allowed_value_near_text(self, is_allowed: fn(F64) -> Bool) -> F64? {
  for side in Side.all {
    for limit in likely_limits(@guard.limit(side)) {
      x = @sample_inside(limit, side)
      if is_allowed(x) { return x }
    }
  }

  middle = (@guard.low.value + @guard.high.value) / 2.0
  if is_allowed(middle) { return middle }
  if not @may_name_constant { return none }

  // A narrow range between F32 sums can be many F32s from its text.
  for drift in 2..max_drift {
    for limit in [drifted(@guard.low, drift), drifted(@guard.low, -drift)] {
      if is_allowed(limit.value) { return limit.value }
    }
  }

  none
}

// The number with each pair of its likely limits, leaving out those that would be misread.
fn Number.with_likely_limits(self) -> List<Number> {
  if not @values.kind.is_float() { return [self] }
  likely_limits(@guard.low).flat_map(low => {
    likely_limits(@guard.high).filter_map(high => @with_real_limits(low, high))
  })
}

// What a text stands for, whichever float type its constant has, starting with the text itself.
fn likely_limits(text: Limit) -> List<Limit> {
  if not F32(text.value).is_finite() { return [text] }
  [text, drifted(text, 0), drifted(text, 1), drifted(text, -1)]
}

// The limit that's some number of F32s above the one that's nearest to a text.
fn drifted(text: Limit, drift: Int) -> Limit {
  Limit { ..text, value: Kind.f32.at_rank(Kind.f32.rank(text.value) + drift) }
}
