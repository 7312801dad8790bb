// Makes a table whose limits stay within their tolerances, and a report of what each one lost.

part of steplimits

// How far each field's limits may move, by the field's full name and in its own units.
pub type Tolerances = Map<Text, F64>

// A table, and a line for each of its guards, in order.
pub data Packing { table: Table, report: List<ReportLine> }

// How one guard was packed. `least` and `greatest` are its packed limits, in its field's own units.
pub data ReportLine {
  guard: Guard,
  least: F64,
  greatest: F64,
  low_loss: F64,
  high_loss: F64,
  scale: Scale?,
}

ReportLine is Shown {
  fn text(self) -> Text {
    on = if @scale is some(scale) { ", on a scale with {scale}" } else { "" }
    "{@guard} is packed as {@least} to {@greatest}, losing {@low_loss} and {@high_loss}{on}"
  }
}

// Packs the guards that `guards_of` would collect from R. A guard gets a scale only if it can't
// meet its tolerance without one.
//
// Each of `site_limits` tightens the guard of its name before that's rounded. A side that it leaves
// out stays as R has it, and one that's looser than R's is refused.
pub fn Packing.of_record<R: Reading>(
  tolerances: Tolerances = Map(),
  site_limits: [Guard] = [],
) -> Packing fails Unreadable | Refusal {
  // Each of the site's limits has a guard, which passes nothing that they reject.
  claim if succeeds {
    every limits in site_limits {
      any i, line in result.report {
        line.guard.field == limits.field and is_safe(result.table.ranges[i], limits)
      }
    }
  }

  limited = with_tolerances(limited_numbers<R>(), tolerances)
  site = site_of(site_limits, limited)
  Packing.at_site(measured<R>(limited, site), site)
}

// Packs guards whose fields can hold any F64. A Guard doesn't have its field's type, so a record's
// have to go through `of_record`.
pub fn Packing.by_hand(guards: [Guard], tolerances: Tolerances = Map()) -> Packing fails Refusal {
  claim if succeeds {
    result.table.ranges.size == guards.size and every i, guard in guards {
      is_packing_of(result.table.ranges[i], guard, tolerances.get(guard.field))
    }
  }

  claim if tolerances.is_empty() {
    succeeds == every guard in guards { has_room(guard) }
  }

  Packing.of(
    with_tolerances(
      guards.map(guard => Number { guard, values: Values { kind: :f64 } }),
      tolerances,
    )
  )
}

fn with_tolerances(numbers: [Number], tolerances: Tolerances) -> List<Number> fails Refusal {
  claim if tolerances.is_empty() { succeeds }
  claim if succeeds {
    result.size == numbers.size and every i, number in numbers {
      identical(result[i], Number { ..number, tolerance: tolerances.get(number.guard.field) })
    }
  }

  fields = Set.of(numbers.map(number => number.guard.field))
  for field, tolerance in tolerances {
    if not fields.has(field) { fail Refusal { field, reason: :no_such_guard } }
    if not (tolerance >= 0.0) { fail Refusal { field, reason: :bad_tolerance(tolerance) } }
  }

  numbers.map(number => Number { ..number, tolerance: tolerances.get(number.guard.field) })
}

fn Packing.of(numbers: [Number]) -> Packing fails Refusal {
  claim if succeeds {
    result.table.ranges.size == numbers.size and every i, number in numbers {
      is_packing_of(result.table.ranges[i], number.guard, number.tolerance)
    }
  }

  claim if succeeds {
    result.report.size == numbers.size
      and every i, number in numbers { identical(result.report[i].guard, number.guard) }
  }

  claim if every number in numbers { number.tolerance is none and number.values.kind is :f64 } {
    succeeds == every number in numbers { has_room(number.guard) }
  }

  var ranges = List<Range>(), report = List<ReportLine>()
  for number in numbers {
    range = number.packed()
    ranges.push(range)
    report.push(ReportLine.of(number.guard, range))
  }

  Packing { table: Table.holding(ranges), report }
}

fn Number.packed(self) -> Range fails Refusal {
  claim if succeeds { is_packing_of(result, @guard, @tolerance) }
  claim if fails Refusal { field, .. } { field == @guard.field }
  claim if @tolerance is none and @values.kind is :f64 { succeeds == has_room(@guard) }

  if @tolerance is some(tolerance) { return @packed_within(tolerance) }
  range = @guard.rounded()
  if @values.kind is not :decimal(_) or @can_pass(range) { return range }

  reason: RefusalReason = if @has_a_value() { :no_decimal_survives } else { :no_decimal_fits }
  fail Refusal { field: @guard.field, reason }
}

fn Number.packed_within(self, tolerance: F64) -> Range fails Refusal {
  claim if succeeds { is_packing_of(result, @guard, tolerance) }
  claim if fails Refusal { field, .. } { field == @guard.field }

  if @meeting_on(none, tolerance) is some(range) { return range }
  field = @guard.field
  if @has_too_many_digits() { fail Refusal { field, reason: :too_many_digits(tolerance) } }
  @scaled(tolerance) else fail Refusal { field, reason: :tolerance_not_met(tolerance) }
}

// With more digits than this, a Decimal just beyond a limit could be the same F64 as the limit.
const max_digits = 15

fn Number.has_too_many_digits(self) -> Bool {
  :decimal(places) = @values.kind else return false
  too_large = F64(10.pow(max_digits)) / units_in_one(places)
  [@guard.low.value, @guard.high.value].any(limit => limit.is_finite() and limit.abs() >= too_large)
}

// The number's limits on one scale, or on none, if they meet the tolerance there.
fn Number.meeting_on(self, scale: Scale?, tolerance: F64) -> Range? {
  claim if result is some(range) { is_rounded(range, @guard) and @meets(range, tolerance) }

  range = try @guard.rounded_on(scale)
  if @meets(range, tolerance) { range } else { none }
}

fn Number.meets(self, range: Range, tolerance: F64) -> Bool {
  loss(@guard.low, range.least()) <= tolerance
    and loss(@guard.high, range.greatest()) <= tolerance
    and @can_pass(range)
}

fn ReportLine.of(guard: Guard, range: Range) -> ReportLine {
  (least, greatest) = (range.least(), range.greatest())
  (low_loss, high_loss) = (loss(guard.low, least), loss(guard.high, greatest))
  ReportLine { guard, least, greatest, low_loss, high_loss, scale: range.scale() }
}

// A side with no limit is an infinity, and subtracting it from itself would give a NaN.
fn loss(limit: Limit, packed: F64) -> F64 {
  if packed == limit.value { 0.0 } else { (packed - limit.value).abs() }
}

// Whether a range is its guard's limits, rounded, and is within the tolerance or else has no scale.
spec fn is_packing_of(range: Range, guard: Guard, tolerance: F64?) -> Bool {
  if not is_rounded(range, guard) { return false }
  some(most) = tolerance else return range.scale() is none
  is_within(guard.low.value, range.least(), most)
    and is_within(guard.high.value, range.greatest(), most)
}

spec fn is_within(limit: F64, packed: F64, tolerance: F64) -> Bool {
  packed == limit or (packed - limit).abs() <= tolerance
}
