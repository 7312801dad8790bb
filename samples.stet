// Builds a sample of a record, so that values can be tried on it one field at a time.

part of steplimits

// A lower limit for each number, in the order that `numbers` lists them, at which its sample
// starts. A record is built many times for each float, and making each field's path would take most
// of that time. Only a Decimal's start can be open, since an F64 may not tell its next value apart.
internal type Starts = Deque<Limit>

// A sample broke a rule. `field` is empty if the rule isn't about one field.
internal data BrokenRule { field: Text }

// The record allows these starts, unless it's stuck at a field for which no value was found.
type Sample { starts: Starts, stuck_at: Text? }

fn Sample.of<R: Reading>(numbers: [Number]) -> Sample {
  var starts = Starts()
  for number in numbers {
    set_start(edit starts, number.position, number.first_start())
  }

  // Each pass gets the record past one more of its rules.
  while broken_field<R>(copy starts) is some(field) {
    number = numbers.first_where(each => each.guard.field == field)
      else return Sample { starts, stuck_at: field }
    value = number.other_start(x => allows<R>(starts, number, x))
      else return Sample { starts, stuck_at: field }
    set_start(edit starts, number.position, Limit { value })
  }

  Sample { starts, stuck_at: none }
}

// Only a float can hold its rounded limit exactly, and the others' own limits may have lost digits
// as F64s if they're far below what a table holds.
fn Number.first_start(self) -> Limit {
  if @values.kind.is_float() {
    return Limit { value: @guard.rounded_on(none)?.least() else @sample_inside(@guard.low, :low) }
  }

  start = min(-max_finite, @guard.high.value - 1.0)
  if @guard.low.value < start { Limit { value: start } } else { @guard.low }
}

// A float that vanishes starts at its lower limit's text, which a constant's real value may reject.
fn Number.other_start(self, is_allowed: fn(F64) -> Bool) -> F64? {
  if not @values.kind.is_float() or @guard.rounded_on(none) is not none { return none }

  // With no tolerance, a guard that vanishes only by its text is refused as vanishing.
  for rounded in [round_up(@guard.low), round_down(@guard.high)] {
    x = widen(rounded else continue)
    if @tolerance is none and x.is_finite() and is_allowed(x) { return none }
  }

  @allowed_value_near_text(is_allowed)
}

// The number with the limits that the record really has. Returns none if its text is misread, or if
// the sample is stuck and those limits aren't found near the text.
fn Number.measured<R: Reading>(self, sample: Sample) -> Number? {
  claim if result is some(real) {
    real.guard.field == @guard.field and identical(real, Number { ..self, guard: real.guard })
  }

  allowed = if sample.stuck_at is none { sample.starts.get(@position)?.value } else { none }
  low = try @real_limit(:low, allowed, x => allows<R>(sample.starts, self, x))
  high = try @real_limit(:high, allowed, x => allows<R>(sample.starts, self, x))
  @with_real_limits(low, high)
}

// Whether the record has no complaint about a value in one field, with the others at their starts.
fn allows<R: Reading>(starts: Starts, number: Number, value: F64) -> Bool {
  var moved = copy starts
  set_start(edit moved, number.position, Limit { value })
  not (broken_field<R>(moved) is some(field) and field == number.guard.field)
}

// The field of the first rule that stops an R being built from these starts, or none if one can be.
fn broken_field<R: Reading>(take starts: Starts) -> Text? {
  _ = R.sample(edit starts) catch broken { return broken.field }
  none
}

// A number with no start can be anything, so it gets the least of all.
const no_start = Limit { value: -F64.infinity() }

fn set_start(edit starts: Starts, position: Size, start: Limit) {
  while starts.size <= position { starts.push_back(no_start) }
  starts[position] = start
}

fn next_start(edit starts: Starts) -> Limit { starts.pop_front() else no_start }
