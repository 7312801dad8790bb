// Lets a site tighten the limits on a record's fields.

part of steplimits

// A site's limits, by the name of their guard.
type Site = Map<Text, Guard>

// Refuses the first name that's no number's, or that's given twice.
fn site_of(site_limits: [Guard], numbers: [Number]) -> Site fails Refusal {
  // Nothing that the site gave is dropped, and nothing is added.
  claim if succeeds {
    every limits in site_limits {
      result.get(limits.field) is some(kept)
        and identical(kept, limits)
        and any number in numbers { number.guard.field == limits.field }
    }
  }

  claim if succeeds {
    every field, _ in result {
      any limits in site_limits { limits.field == field }
    }
  }

  fields = Set.of(numbers.map(number => number.guard.field))
  for field, given in site_limits.group_by(limits => limits.field) {
    if not fields.has(field) { fail Refusal { field, reason: :no_guard_for_site } }
    if given.size > 1 { fail Refusal { field, reason: :given_twice } }
  }

  Map.of(site_limits, limits => (limits.field, limits))
}

// Gives each number any limits that the site has for it.
fn with_site_limits(take numbers: List<Number>, site: Site) -> List<Number> {
  claim result.size == numbers.size and every i, number in numbers {
    identical(result[i], Number { ..number, site_limits: site.get(number.guard.field) })
  }

  for edit number in numbers { number.site_limits = site.get(number.guard.field) }
  numbers
}

// The number once its guard has taken on any limits that the site has for it.
fn Number.at_site(take self) -> Number fails Refusal {
  claim if succeeds {
    is_tuning_of(result.guard, self) and identical(result, Number { ..self, guard: result.guard })
  }

  claim if fails Refusal { field, .. } { field == @guard.field and @site_limits is not none }

  written = @site_limits else return self
  field = @guard.field
  if written.has_nan() { fail Refusal { field, reason: :limit_is_nan } }

  given = match @values.kind {
    :whole => written.moved_in(:whole)
    :f32 => written.excluding_nearest_f32s()
    else => written
  }

  // A site's 3.7 may lie beyond an F32's limit of 3.6999998, and still pass no more of its values.
  compared = if @values.kind is :f32 { given.moved_in(:f32) } else { given }
  if compared.loosens(@guard) { fail Refusal { field, reason: :looser_than_record(@guard) } }

  guard = @guard.within(given)
  if @values.kind is :whole and guard.low.value > guard.high.value {
    fail Refusal { field, reason: :no_integer_fits }
  }

  // If the site leaves no value, no tolerance could help, so none is blamed.
  tuned = Number { ..self, guard }
  if written.has_a_limit() and not tuned.has_a_value() { fail tuned.vanished() }
  tuned
}

// Moves each limit in to the last value of a kind that it allows. One that's too large for an F64
// to count by ones stays as it is.
fn Guard.moved_in(self, kind: Kind) -> Guard {
  low = Limit { value: kind.first_inside(@low, :low) }
  high = Limit { value: kind.first_inside(@high, :high) }
  @within(Guard { field: @field, low, high })
}

// Makes each excluded limit also exclude its nearest F32, which is what a reading of it would be.
fn Guard.excluding_nearest_f32s(self) -> Guard {
  var guard = self
  if @low.is_open { guard.raise_low(@low.nearest_f32()) }
  if @high.is_open { guard.lower_high(@high.nearest_f32()) }
  guard
}

// Whether a limit that a site gives lies beyond the record's own. A side that's left out doesn't.
fn Guard.loosens(self, record: Guard) -> Bool {
  Side.all.any(side => {
    (given, own) = (@limit(side), record.limit(side))
    not given.is_absent(side)
      and given.admits(side, own.value)
      and not own.admits(side, given.value)
  })
}

// Whether a guard accepts just what both the number's own guard and its site limits do. An
// integer's may also reject the fractions at its ends.
spec fn is_tuning_of(guard: Guard, number: Number) -> Bool {
  some(limits) = number.site_limits else return identical(guard, number.guard)
  guard.field == number.guard.field and every x: F64 {
    if guard.accepts(x) {
      number.guard.accepts(x) and obeys_site(x, limits, number.values.kind)
    } else {
      number.values.kind is :whole
        or not (number.guard.accepts(x) and obeys_site(x, limits, number.values.kind))
    }
  }
}

// On an F32, a value also has to stop short of the F32 nearest to each excluded limit.
spec fn obeys_site(x: F64, limits: Guard, kind: Kind) -> Bool {
  limits.accepts(x)
    and if kind is :f32 and limits.low.is_open { x > F64(F32(limits.low.value)) }
    and if kind is :f32 and limits.high.is_open { x < F64(F32(limits.high.value)) }
}

// Whether a range rejects the F32 nearest to a limit, if that's excluded.
spec fn rejects_as_f32(range: Range, limit: Limit) -> Bool {
  not (limit.is_open and range.accepts(F64(F32(limit.value))))
}
