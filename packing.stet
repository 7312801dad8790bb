// Makes a table whose limits stay within their tolerances, and a report of what each one lost.

part of steplimits

// How far each field's limits may move, by the field's full name and in its own units.
pub type Tolerances = Map<Text, F64>

// A table, and a line for each of its guards, in order.
pub data Packing { table: Table, report: List<ReportLine> }

// How one guard was packed. `least` and `greatest` are its packed limits, in its field's own units.
pub data ReportLine {
  guard: Guard,
  least: F64,
  greatest: F64,
  low_loss: F64,
  high_loss: F64,
  scale: Scale?,
}

ReportLine is Shown {
  fn text(self) -> Text {
    on = if @scale is some(scale) { ", on a scale with {scale}" } else { "" }
    "{@guard} is packed as {@least} to {@greatest}, losing {@low_loss} and {@high_loss}{on}"
  }
}

// Packs guards whose fields can hold any F64. A Guard doesn't have its field's type, so a record's
// have to go through `of_record`.
pub fn Packing.by_hand(guards: [Guard], tolerances: Tolerances = Map()) -> Packing fails Refusal {
  claim if succeeds {
    result.table.ranges.size == guards.size and every i, guard in guards {
      is_packing_of(result.table.ranges[i], guard, tolerances.get(guard.field))
    }
  }

  claim if tolerances.is_empty() {
    succeeds == every guard in guards { has_room(guard) }
  }

  numbers = guards.map(guard => Number { guard, values: Values { kind: :f64 } })
  Packing.of(with_tolerances(numbers, tolerances))
}

// Gives each number its tolerance. It refuses the first that names no guard, or isn't 0 or more.
fn with_tolerances(take numbers: List<Number>, tolerances: Tolerances) -> List<Number>
    fails Refusal {
  claim if tolerances.is_empty() { succeeds }
  claim if succeeds {
    result.size == numbers.size and every i, number in numbers {
      identical(result[i], Number { ..number, tolerance: tolerances.get(number.guard.field) })
    }
  }

  fields = Set.of(numbers.map(number => number.guard.field))
  for field, tolerance in tolerances {
    if not fields.has(field) { fail Refusal { field, reason: :no_such_guard } }
    if not (tolerance >= 0.0) { fail Refusal { field, reason: :bad_tolerance(tolerance) } }
  }

  for edit number in numbers { number.tolerance = tolerances.get(number.guard.field) }
  numbers
}

// Packs each number by its site's limits and its tolerance, and refuses the first that can't be.
fn Packing.of(take numbers: List<Number>) -> Packing fails Refusal {
  // Each guard is rounded and held to its tolerance, by the limits that its site leaves it.
  claim if succeeds {
    result.table.ranges.size == numbers.size
      and result.report.size == numbers.size
      and every i, number in numbers {
        is_tuning_of(result.report[i].guard, number)
          and is_packing_of(result.table.ranges[i], result.report[i].guard, number.tolerance)
      }
  }

  // Nothing passes that the record's guard or the site's limits reject.
  claim if succeeds {
    every i, number in numbers {
      is_safe(result.table.ranges[i], number.guard)
        and if number.site_limits is some(limits) { is_safe(result.table.ranges[i], limits) }
    }
  }

  // Nor does an F32's reading of a limit that the site excludes.
  claim if succeeds {
    every i, number in numbers {
      if number.values.kind is :f32 and number.site_limits is some(limits) {
        rejects_as_f32(result.table.ranges[i], limits.low)
          and rejects_as_f32(result.table.ranges[i], limits.high)
      }
    }
  }

  claim if every number in numbers {
    number.tolerance is none and number.site_limits is none and number.values.kind is :f64
  } {
    succeeds == every number in numbers { has_room(number.guard) }
  }

  var ranges = List<Range>(), report = List<ReportLine>()
  for number in take numbers {
    tuned = number.at_site()
    range = tuned.packed()
    ranges.push(range)
    report.push(ReportLine.of(tuned.guard, range))
  }

  Packing { table: Table.holding(ranges), report }
}

fn Number.packed(self) -> Range fails Refusal {
  claim if succeeds { is_packing_of(result, @guard, @tolerance) }
  claim if fails Refusal { field, .. } { field == @guard.field }
  claim if @tolerance is none and @values.kind is :f64 { succeeds == has_room(@guard) }

  if @tolerance is some(tolerance) { return @packed_within(tolerance) }
  range = @guard.rounded()
  if @has_no_decimal_in(range) { fail @vanished() }
  range
}

// Any other type has a value in every range that has no scale.
fn Number.has_no_decimal_in(self, range: Range) -> Bool {
  @values.kind is :decimal(_) and not @can_pass(range)
}

// The refusal for a number that has no value left once it's rounded with no scale.
fn Number.vanished(self) -> Refusal {
  if @guard.rounded_on(none) is none { return @guard.vanished() }
  reason: RefusalReason = if @has_a_value() { :no_decimal_survives } else { :no_decimal_fits }
  Refusal { field: @guard.field, reason }
}

fn Number.packed_within(self, tolerance: F64) -> Range fails Refusal {
  claim if succeeds { is_packing_of(result, @guard, tolerance) }
  claim if fails Refusal { field, .. } { field == @guard.field }

  if @meeting_on(none, tolerance) is some(range) { return range }
  field = @guard.field
  if @has_too_many_digits() { fail Refusal { field, reason: :too_many_digits(tolerance) } }
  @scaled(tolerance) else fail Refusal { field, reason: :tolerance_not_met(tolerance) }
}

// With more digits than this, a Decimal just beyond a limit could be the same F64 as the limit.
const max_digits = 15

fn Number.has_too_many_digits(self) -> Bool {
  :decimal(places) = @values.kind else return false
  too_large = F64(10.pow(max_digits)) / units_in_one(places)
  [@guard.low.value, @guard.high.value].any(limit => limit.is_finite() and limit.abs() >= too_large)
}

// The number's limits on one scale, or on none, if they meet the tolerance there.
fn Number.meeting_on(self, scale: Scale?, tolerance: F64) -> Range? {
  claim if result is some(range) { is_rounded(range, @guard) and @meets(range, tolerance) }

  range = try @guard.rounded_on(scale)
  if @meets(range, tolerance) { range } else { none }
}

fn Number.meets(self, range: Range, tolerance: F64) -> Bool {
  loss(@guard.low, range.least()) <= tolerance
    and loss(@guard.high, range.greatest()) <= tolerance
    and @can_pass(range)
}

fn ReportLine.of(take guard: Guard, range: Range) -> ReportLine {
  (least, greatest) = (range.least(), range.greatest())
  (low_loss, high_loss) = (loss(guard.low, least), loss(guard.high, greatest))
  ReportLine { guard, least, greatest, low_loss, high_loss, scale: range.scale() }
}

// A side with no limit is an infinity, and subtracting it from itself would give a NaN.
fn loss(limit: Limit, packed: F64) -> F64 {
  if packed == limit.value { 0.0 } else { (packed - limit.value).abs() }
}

// Whether a range is its guard's limits, rounded, and is within the tolerance or else has no scale.
spec fn is_packing_of(range: Range, guard: Guard, tolerance: F64?) -> Bool {
  if not is_rounded(range, guard) { return false }
  some(most) = tolerance else return range.scale() is none
  is_within(guard.low.value, range.least(), most)
    and is_within(guard.high.value, range.greatest(), most)
}

spec fn is_within(limit: F64, packed: F64, tolerance: F64) -> Bool {
  packed == limit or (packed - limit).abs() <= tolerance
}
