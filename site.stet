// Lets a site tighten the limits on a record's fields.

part of steplimits

// Gives each number its site limits, if it has any. They aren't applied until it's packed, since
// the record is first tried against its own limits.
fn with_site_limits(numbers: [Number], site_limits: [Guard]) -> List<Number> fails Refusal {
  fields = Set.of(numbers.map(number => number.guard.field))
  given = site_limits.group_by(site => site.field)
  for field, sites in given {
    if not fields.has(field) { fail Refusal { field, reason: :no_guard_for_site } }
    if sites.size > 1 { fail Refusal { field, reason: :given_twice } }
  }

  numbers.map(number => Number { ..number, site: given.get(number.guard.field)?.first() })
}

// The number once its guard has taken on any site limits.
fn Number.at_site(self) -> Number fails Refusal {
  site = @site else return self
  field = @guard.field
  if site.has_nan() { fail Refusal { field, reason: :limit_is_nan } }
  if site.loosens(@guard) { fail Refusal { field, reason: :looser_than_record(@guard) } }

  var guard = @guard
  guard.raise_low(site.low)
  guard.lower_high(site.high)
  Number { ..self, guard }
}

// Whether a limit that a site gives lies beyond the record's own.
fn Guard.loosens(self, own: Guard) -> Bool {
  is_below = @low.floors(own.low.value) and not own.low.floors(@low.value)
  is_above = @high.caps(own.high.value) and not own.high.caps(@high.value)
  (is_below and not @low.floors(-F64.infinity())) or (is_above and not @high.caps(F64.infinity()))
}
