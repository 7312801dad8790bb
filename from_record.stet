// The two calls that start from a record, and the order in which they refuse it.
//
// Each step deals with every field before the next step begins, so the refusal is the first of:
// 1. a rule that can't be packed (`limited_numbers`);
// 2. a bad tolerance (`with_tolerances`);
// 3. a bad name in the site's limits (`site_of`);
// 4. a misread constant (`confirmed`);
// 5. a guard that can't be packed, in the fields' order (`Packing.of`).
//
// The one exception is a record that no sample can be built of, which `confirmed` deals with.

part of steplimits

// Packs the guards that `guards_of` would collect from R. A guard gets a scale only if it can't
// meet its tolerance without one.
//
// Each of `site_limits` tightens the guard of its name before that's rounded. A side that it leaves
// out stays as R has it, and one that's looser than R's is refused.
pub fn Packing.of_record<R: Reading>(
  tolerances: Tolerances = Map(),
  site_limits: [Guard] = [],
) -> Packing fails Unreadable | Refusal {
  // Each of the site's limits has a guard, which passes nothing that they reject.
  claim if succeeds {
    every limits in site_limits {
      any i, line in result.report {
        line.guard.field == limits.field and is_safe(result.table.ranges[i], limits)
      }
    }
  }

  numbers = with_tolerances(limited_numbers<R>(), tolerances)
  site = site_of(site_limits, numbers)
  Packing.of(confirmed<R>(with_site_limits(numbers, site)))
}

// Returns a guard for each field that has a limit, in the order that the fields are declared. A
// field of an inner record is named by its path, as in "pump.pressure". If several rules limit one
// side of a field, the strictest wins. Each has the limits that `Packing.of_record` reports for it.
//
// A guard that would vanish is left for `Table.of` to refuse, except in two cases. If no value is
// found that obeys it, the other guards can't be confirmed. And if rounding leaves a Decimal none
// of its values, `Table.of` couldn't tell, since a Guard doesn't have its field's type. This then
// fails with the Refusal of the first guard that vanishes in any way.
pub fn guards_of<R: Reading>() -> List<Guard> fails Unreadable | Refusal {
  numbers = confirmed<R>(limited_numbers<R>())
  if numbers.any(number => number.needs_its_type_to_be_refused()) {
    for number in numbers {
      if number.refusal() is some(refusal) { fail refusal }
    }
  }

  numbers.map(number => number.guard)
}

// Whether a guard holds 16-bit numbers, so that `Table.of` would pack it, but no value would pass.
fn Number.needs_its_type_to_be_refused(self) -> Bool {
  @guard.rounded_on(none) is some(range) and @has_no_decimal_in(range)
}

// Returns the numbers with the limits that the record really has, by trying values on it.
fn confirmed<R: Reading>(take numbers: List<Number>) -> List<Number> fails Unreadable | Refusal {
  claim if succeeds {
    result.size == numbers.size and every i, number in numbers {
      result[i].guard.field == number.guard.field
        and identical(result[i].site_limits, number.site_limits)
    }
  }

  sample = Sample.of<R>(numbers)
  if sample.stuck_at is some(field) {
    // No constant can be confirmed, so step 5 comes first. If it finds nothing wrong with the field
    // that has no value, that field's limits were misread.
    refusals = numbers.filter_map(number => number.refusal_while_stuck<R>(sample))
    if refusals.any(refusal => refusal.field == field) { fail refusals[0] }
    fail misread(field)
  }

  for edit number in numbers {
    if number.values.kind.is_float() {
      number = number.measured<R>(sample) else fail misread(number.guard.field)
    }
  }

  numbers
}

fn misread(field: Str) -> Unreadable { Unreadable { field, reason: :misread } }

// The refusal that step 5 would give this number, as far as a stuck sample can tell.
fn Number.refusal_while_stuck<R: Reading>(self, sample: Sample) -> Refusal? {
  // The record allowed no value here, so it goes by limits that hold none, if any are likely.
  if sample.stuck_at == @guard.field {
    empty = @with_likely_limits().filter(likely => not likely.has_a_value())
    return (empty.first() else self).refusal()
  }

  if not @may_name_constant { return @refusal() }
  if @measured<R>(sample) is some(real) { return real.refusal() }

  // The record may stop before it gets to this number's rules, so any of these could be right.
  if @with_likely_limits().all(likely => likely.refusal() is not none) { @refusal() } else { none }
}

// The refusal that step 5 would give this number, or none if it can be packed.
fn Number.refusal(self) -> Refusal? {
  _ = (@at_site().packed()) catch refusal { return refusal }
  none
}
