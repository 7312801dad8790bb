// Lets a site tighten the limits on a record's fields.

part of steplimits

// Gives each number its site limits, if it has any. They aren't applied until it's packed, since
// the record is first tried against its own limits.
fn with_site_limits(numbers: [Number], site_limits: [Guard]) -> List<Number> fails Refusal {
  fields = Set.of(numbers.map(number => number.guard.field))
  given = site_limits.group_by(site => site.field)
  for field, sites in given {
    if not fields.has(field) { fail Refusal { field, reason: :no_guard_for_site } }
    if sites.size > 1 { fail Refusal { field, reason: :given_twice } }
  }

  numbers.map(number => Number { ..number, site: given.get(number.guard.field)?.first() })
}

// The number once its guard has taken on any site limits.
fn Number.at_site(self) -> Number fails Refusal {
  written = @site else return self
  field = @guard.field
  if written.has_nan() { fail Refusal { field, reason: :limit_is_nan } }

  site = if @kind is :whole { written.on_integers() } else { written }

  // A rule's 3.8 on an F32 is a little less than a site's 3.8, but the site has only repeated it.
  compared = if @kind is :f32 { site.on_f32s() } else { site }
  if compared.loosens(@guard) { fail Refusal { field, reason: :looser_than_record(@guard) } }

  guard = @guard.within(site)
  if @kind is :whole and guard.low.value > guard.high.value {
    fail Refusal { field, reason: :no_integer_fits }
  }

  Number { ..self, guard }
}

// The stricter limit on each side.
fn Guard.within(self, other: Guard) -> Guard {
  var guard = self
  guard.raise_low(other.low)
  guard.lower_high(other.high)
  guard
}

// Moves each limit in to the last integer that it allows, as a record's rule on an integer is read.
// One that's too large for an F64 to count by ones stays as it is.
fn Guard.on_integers(self) -> Guard {
  (below, above) = (@low.value.floor(), @high.value.ceil())
  low = Limit { value: if @low.floors(below) { below } else { below + 1.0 } }
  high = Limit { value: if @high.caps(above) { above } else { above - 1.0 } }
  @within(Guard { field: @field, low, high })
}

// Rounds each limit to the nearest F32, if that's stricter.
fn Guard.on_f32s(self) -> Guard {
  low = Limit { ..@low, value: F64(F32(@low.value)) }
  high = Limit { ..@high, value: F64(F32(@high.value)) }
  @within(Guard { field: @field, low, high })
}

// Whether a limit that a site gives lies beyond the record's own. A side that's left out doesn't.
fn Guard.loosens(self, own: Guard) -> Bool {
  is_below = @low.floors(own.low.value) and not own.low.floors(@low.value)
  is_above = @high.caps(own.high.value) and not own.high.caps(@high.value)
  (is_below and not @low.floors(-F64.infinity())) or (is_above and not @high.caps(F64.infinity()))
}
