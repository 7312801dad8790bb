// The two calls that start from a record, and the order in which they refuse it.
//
// Each step deals with every field before the next step begins, so the refusal is the first of:
// 1. a rule that can't be packed (`limited_numbers`);
// 2. a bad tolerance (`with_tolerances`);
// 3. a bad name in the site's limits (`with_site_limits`);
// 4. a misread constant (`confirmed`);
// 5. a guard that can't be packed, in the fields' order (`Packing.of`).

part of steplimits

// Packs the guards that `guards_of` would collect from R. A guard gets a scale only if it can't
// meet its tolerance without one.
//
// Each of `site_limits` tightens the guard of its name before that's rounded. A side that it leaves
// out stays as R has it, and one that's looser than R's is refused.
pub fn Packing.of_record<R: Reading>(
  tolerances: Tolerances = Map(),
  site_limits: [Guard] = [],
) -> Packing fails Unreadable | Refusal {
  // Each of the site's limits has a guard, which passes nothing that they reject.
  claim if succeeds {
    every limits in site_limits {
      any i, line in result.report {
        line.guard.field == limits.field and is_safe(result.table.ranges[i], limits)
      }
    }
  }

  collected = limited_numbers<R>()
  with_settings = with_site_limits(with_tolerances(collected, tolerances), site_limits)
  Packing.of(confirmed<R>(with_settings))
}

// Returns a guard for each field that has a limit, in the order that the fields are declared. A
// field of an inner record is named by its path, as in "pump.pressure". If several rules limit one
// side of a field, the strictest wins. Each has the limits that `Packing.of_record` reports for it.
//
// A guard that would vanish is left for `Table.of` to refuse, except in two cases. If no value is
// found that obeys it, the other guards can't be confirmed. And if rounding leaves a Decimal none
// of its values, `Table.of` couldn't tell, since a Guard doesn't have its field's type. This then
// fails with the Refusal of the first guard that vanishes in any way.
pub fn guards_of<R: Reading>() -> List<Guard> fails Unreadable | Refusal {
  numbers = confirmed<R>(limited_numbers<R>())
  if numbers.any(number => number.needs_its_type_to_be_refused()) {
    for number in numbers {
      if number.refusal() is some(refusal) { fail refusal }
    }
  }

  numbers.map(number => number.guard)
}

// Whether a guard holds 16-bit numbers, so that `Table.of` would pack it, but no value would pass.
fn Number.needs_its_type_to_be_refused(self) -> Bool {
  @guard.rounded_on(none) is some(range) and @has_no_decimal_in(range)
}

// The refusal that step 5 would give this number, or none if it can be packed.
fn Number.refusal(self) -> Refusal? {
  _ = (@at_site().packed()) catch refusal { return refusal }
  none
}
