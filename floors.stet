// Finds a value that a record allows for each of its numbers, so that others can be tried on it.

part of steplimits

// Returns each number's floor, once the record has been built from them.
fn allowed_floors<R: Reading>(limited: [Number]) -> Floors fails Unreadable | Refusal {
  var floors = Floors()
  for number in limited { set_floor(edit floors, number.position, number.floor()) }

  // Each pass gets the record past one more of its rules.
  while problem_with<R>(copy floors) is some(problem) {
    blocking = limited.first_where(number => number.guard.field == problem.field) else fail problem
    value = blocking.other_floor<R>(floors) else {
      refusals = limited.filter_map(number => number.refusal_if_unbuilt<R>(floors, problem.field))
      if refusals.any(refusal => refusal.field == problem.field) { fail refusals[0] }
      fail problem
    }

    set_floor(edit floors, blocking.position, Limit { value })
  }

  floors
}

// Where a number's samples start. Only a float can hold its rounded limit exactly, and the others'
// own limits may have lost digits as F64s if they're far below what a table holds.
fn Number.floor(self) -> Limit {
  if @values.kind.is_float() {
    return Limit { value: @guard.rounded_on(none)?.least() else @sample_inside(@guard.low, :low) }
  }

  start = min(-max_finite, @guard.high.value - 1.0)
  if @guard.low.value < start { Limit { value: start } } else { @guard.low }
}

// A float that vanishes starts at its lower limit's text, which a constant's real value may reject.
// This looks for a value that's allowed near either limit, or between them.
fn Number.other_floor<R: Reading>(self, floors: Floors) -> F64? {
  if not @values.kind.is_float() or @guard.rounded_on(none) is not none { return none }

  // With no tolerance, a guard that vanishes only by its text is refused as vanishing.
  for rounded in [round_up(@guard.low), round_down(@guard.high)] {
    x = widen(rounded else continue)
    if @tolerance is none and x.is_finite() and allows<R>(floors, self, x) { return none }
  }

  lows = readings_of(@guard.low).map(low => @sample_inside(low, :low))
  highs = readings_of(@guard.high).map(high => @sample_inside(high, :high))
  values = lows + highs + [(@guard.low.value + @guard.high.value) / 2.0]
  if values.first_where(x => allows<R>(floors, self, x)) is some(x) { return x }
  if not @may_name_constant { return none }

  // A narrow range between F32 sums can be many steps from its text.
  for steps in 2..f32s_in_a_step {
    pair = [f32_near(@guard.low.value, steps), f32_near(@guard.low.value, -steps)]
    if pair.first_where(x => allows<R>(floors, self, x)) is some(x) { return x }
  }

  none
}

// The limits that a constant's text is likely to stand for, starting with the text itself.
fn readings_of(limit: Limit) -> List<Limit> {
  if not F32(limit.value).is_finite() { return [limit] }
  [limit] + [0, 1, -1].map(steps => Limit { ..limit, value: f32_near(limit.value, steps) })
}

// The number with each pair of those limits, if it rounds as its text does with no scale.
fn Number.readings(self) -> List<Number> {
  if not @values.kind.is_float() { return [self] }
  guards = readings_of(@guard.low).flat_map(low => {
    readings_of(@guard.high).map(high => Guard { ..@guard, low, high })
  })

  guards.filter(guard => @guard.packs_like(guard)).map(guard => Number { ..self, guard })
}

// Why the number can't go in a table, given that no value was found for the field `blocking`.
fn Number.refusal_if_unbuilt<R: Reading>(self, floors: Floors, blocking: Str) -> Refusal? {
  if @guard.field == blocking {
    return (@readings().first_where(reading => not reading.has_a_value()) else self).refusal()
  }

  if not @may_name_constant { return @refusal() }
  if @limit_near<R>(floors, @guard.low, :low) is some(low)
      and @limit_near<R>(floors, @guard.high, :high) is some(high) {
    guard = Guard { ..@guard, low, high }
    if @guard.packs_like(guard) { return Number { ..self, guard }.refusal() }
  }

  // The record may stop before it gets to this number's rules, so any of these could be right.
  if @readings().all(reading => reading.refusal() is not none) { @refusal() } else { none }
}

// Whether the record has no complaint about a value in one field, with the others at their floors.
fn allows<R: Reading>(floors: Floors, number: Number, value: F64) -> Bool {
  var moved = copy floors
  set_floor(edit moved, number.position, Limit { value })
  not (problem_with<R>(moved) is some(problem) and problem.field == number.guard.field)
}

fn set_floor(edit floors: Floors, position: Size, floor: Limit) {
  while floors.size <= position { floors.push_back(no_floor) }
  floors[position] = floor
}

// Why no R can be built from these floors, or none if one can.
fn problem_with<R: Reading>(take floors: Floors) -> Unreadable? {
  _ = R.sample(edit floors) catch problem { return problem }
  none
}
