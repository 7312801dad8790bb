// Collects guards from the `where` rules of a reading record, without knowing its type.

part of steplimits

// Returns a guard for each field that has a limit, in the order that the fields are declared. A
// field of an inner record is named by its path, as in "pump.pressure". If several rules limit one
// side of a field, the strictest wins.
//
// A guard that would vanish is left for `Table.of` to refuse, except in two cases. If no value is
// found that obeys it, the other guards can't be confirmed. And if rounding leaves a Decimal none
// of its values, `Table.of` couldn't tell, since a Guard doesn't have its field's type. This then
// fails with the Refusal of the first guard that vanishes in any way.
pub fn guards_of<R: Reading>() -> List<Guard> fails Unreadable | Refusal {
  limited = limited_numbers<R>()
  confirm<R>(limited)

  refusals = limited.filter_map(number => number.refusal())
  if refusals.any(refusal => refusal.reason is :no_decimal_survives) { fail refusals[0] }
  limited.map(number => number.guard)
}

fn limited_numbers<R: Reading>() -> List<Number> fails Unreadable {
  var numbers = R.numbers("")
  for position, edit number in numbers { number.position = position }
  numbers.filter(number => number.is_limited)
}

// A rule that no guard can stand for. Leaving it out would let through readings that it rejects.
// `field` is empty if the rule is about the record as a whole.
pub data Unreadable { field: Text, reason: UnreadableReason }

pub type UnreadableReason =
  | not_a_limit(Text)  // This has the rule as it's written.
  | not_one_value  // The limit is on an optional number, or on the items of a list.
  | holds_itself  // The record is recursive, so it has no fixed set of fields.
  | too_many_places  // The limit is on a Decimal with more than 11 places.
  | misread  // The record itself disagrees with the limits that were read from it.
  | skipped  // The record's line for Reading skips the field, which hides its type's rules.

Unreadable is Shown {
  fn text(self) -> Text {
    place = if @field.is_empty() { "" } else { "{@field}: " }
    match @reason {
      :not_a_limit(rule) => "{place}`{rule}` isn't a plain limit on one number"
      :not_one_value => "{place}a limit inside an optional or a list can't be packed"
      :holds_itself => "{place}a record that holds its own type can't be packed"
      :too_many_places => "{place}a limited Decimal can have at most {max_places} places"
      :misread => "{place}its limits can't be read exactly, so write them out as numbers"
      :skipped => "{place}a skipped field may have limits that can't be seen"
    }
  }
}

// Limits and readings are compared as F64s. With more places than this, two Decimals on either side
// of a 16-bit value could be the same F64.
const max_places = 11

// Narrows the number that a rule is about. `path` leads to the value whose type has the rule.
fn apply(rule: Rule, path: Str, edit numbers: [Number]) fails Unreadable {
  refusal = Unreadable { field: field_of(rule, path), reason: :not_a_limit(rule.source) }
  range = rule.range else fail refusal
  if range.unit is not :number { fail refusal }
  edit number = numbers.first_where(each => each.guard.field == refusal.field) else fail refusal
  if number.kind is :decimal(places) and places > max_places {
    fail Unreadable { field: refusal.field, reason: :too_many_places }
  }

  if range.low is some(end) {
    number.guard.raise_low(limit_at(end, number.kind, inward: 1.0) else fail refusal)
  }

  if range.high is some(end) {
    number.guard.lower_high(limit_at(end, number.kind, inward: -1.0) else fail refusal)
  }

  number.is_limited = true
}

fn field_of(rule: Rule, path: Str) -> Text { path_to(path, rule.range?.part else "") }

fn Guard.raise_low(edit self, limit: Limit) {
  claim every x: F64 { @accepts(x) == ((old self).accepts(x) and limit.floors(x)) }

  if limit.value.is_nan() or @low.floors(limit.value) { @low = limit }
}

fn Guard.lower_high(edit self, limit: Limit) {
  claim every x: F64 { @accepts(x) == ((old self).accepts(x) and limit.caps(x)) }

  if limit.value.is_nan() or @high.caps(limit.value) { @high = limit }
}

// Returns the limit at one end of a rule. A fraction only comes as text, and has to be rounded to
// its field's type as the compiler would, since as an F32 "0.50000001" is 0.5. `inward` is 1
// for a lower limit, and -1 for an upper one.
fn limit_at(end: End, kind: Kind, inward: F64) -> Limit? {
  value = if end.whole is some(n) {
    F64(n)
  } else if kind is :f32 and end.words.to_f32() is some(narrow) {
    F64(narrow)
  } else {
    try (end.words.to_float() else end.words.to_inf_or_nan())
  }

  // The compiler reports an integer's `n < 0` as `n <= -1`, but not if its type is generic.
  if kind is :whole and end.is_open { return Limit { value: value + inward } }
  Limit { value, is_open: end.is_open }
}

// Tries the guards on the record itself, which has to agree with each float's guard about the
// 16-bit values on both sides of its limits.
//
// A constant's text can differ from its value. That of "const x: F32 = 0.50000001" is "0.50000001",
// even where it limits an F64, and that of an F32 sum is worked out as an F64.
fn confirm<R: Reading>(limited: [Number]) fails Unreadable | Refusal {
  floors = allowed_floors<R>(limited)
  for number in limited {
    if number.is_float() { confirm_edges<R>(floors, number) }
  }
}

// Returns each number's floor, once the record has been built from them. The site only decides
// which guard is named if it can't be.
fn allowed_floors<R: Reading>(limited: [Number], site: Site = Map()) -> Floors
    fails Unreadable | Refusal {
  var floors = Floors()
  for number in limited { set_floor(edit floors, number.position, number.floor()) }
  if problem_with<R>(floors) is some(problem) {
    refusals = limited.filter_map(number => number.refusal(site))
    if refusals.any(refusal => refusal.field == problem.field) { fail refusals[0] }
    fail problem
  }

  floors
}

fn confirm_edges<R: Reading>(floors: Floors, number: Number) fails Unreadable {
  guard = number.guard
  if guard.edges().any(x => allows<R>(floors, number, x) != guard.accepts(x)) {
    fail Unreadable { field: guard.field, reason: :misread }
  }
}

// The 16-bit values on each side of each limit, which are enough to tell this guard from any that
// would pack differently.
fn Guard.edges(self) -> [F64; 4] {
  claim every actual: Guard {
    if has_room(self) and every x in result { actual.accepts(x) == @accepts(x) } {
      every x: F16 { actual.accepts(widen(x)) == @accepts(widen(x)) }
    }
  }

  below = Limit { value: @low.value, is_open: not @low.is_open }
  above = Limit { value: @high.value, is_open: not @high.is_open }
  [
    or_nan(round_down(below)),
    or_nan(round_up(@low)),
    or_nan(round_down(@high)),
    or_nan(round_up(above)),
  ]
}

// A NaN stands in for a value beyond an infinity, since no guard accepts it.
fn or_nan(x: F16?) -> F64 { x.map(value => widen(value)) else F64.nan() }

// The number's rounded limits, or none if they vanish.
fn Number.range(self) -> Range? {
  @guard.rounded() catch _ { none }
}

// Why the number can't go in a table, or none if it can.
fn Number.refusal(self, site: Site = Map()) -> Refusal? {
  _ = (@at_site(site).packed()) catch refusal { return refusal }
  none
}

fn Number.packed(self) -> Range fails Refusal {
  claim if succeeds { is_packing_of(result, @guard, @tolerance) }
  claim if fails Refusal { field, .. } { field == @guard.field }
  claim if @tolerance is none and @kind is :f64 { succeeds == has_room(@guard) }

  if @tolerance is some(tolerance) { return @packed_within(tolerance) }
  range = @guard.rounded()
  if @kind is not :decimal(_) or @can_pass(range) { return range }

  low = @guard.low
  start = if low.is_open { low.value.nextafter(F64.infinity()) } else { low.value }
  had_a_value = @first_value_from(start) is some(value) and @guard.high.caps(value)
  reason: RefusalReason = if had_a_value { :no_decimal_survives } else { :no_decimal_fits }
  fail Refusal { field: @guard.field, reason }
}

// Whether some finite value that the field can hold lies in the range.
fn Number.can_pass(self, range: Range) -> Bool {
  @first_value_from(range.least()) is some(value) and value <= range.greatest()
}

// Where a number's samples start. Only a float can hold its rounded limit exactly, and the others'
// own limits may have lost digits as F64s if they're far below what a table holds.
fn Number.floor(self) -> Limit {
  if @is_float() {
    return if @range() is some(range) { Limit { value: widen(range.low()) } } else { @guard.low }
  }

  start = min(least_finite, @guard.high.value - 1.0)
  if @guard.low.value < start { Limit { value: start } } else { @guard.low }
}

const least_finite = -65_504.0

fn Number.is_float(self) -> Bool { @kind is :f64 | :f32 }

// Whether the record's own rules allow a value in one field, with the others at their floors.
fn allows<R: Reading>(floors: Floors, number: Number, value: F64) -> Bool {
  var moved = copy floors
  set_floor(edit moved, number.position, Limit { value })
  problem_with<R>(moved) is none
}

fn set_floor(edit floors: Floors, position: Size, floor: Limit) {
  while floors.size <= position { floors.push_back(no_floor) }
  floors[position] = floor
}

// Why no R can be built from these floors, or none if one can.
fn problem_with<R: Reading>(take floors: Floors) -> Unreadable? {
  _ = R.sample(edit floors) catch problem { return problem }
  none
}

// Refuses what `confirm` does, and returns the numbers with the limits that the record really has.
// A constant's text may be off by less than a 16-bit step, but a scale's steps can be far smaller.
fn measured<R: Reading>(limited: [Number], site: Site) -> List<Number> fails Unreadable | Refusal {
  claim if succeeds {
    result.size == limited.size
      and every i, number in limited { result[i].guard.field == number.guard.field }
  }

  floors = allowed_floors<R>(limited, site)
  limited.map(number => {
    if not number.is_float() { return number }
    low = number.measure<R>(floors, number.guard.low, outward: -F64.infinity())
    high = number.measure<R>(floors, number.guard.high, outward: F64.infinity())
    guard = Guard { field: number.guard.field, low, high }
    if guard != number.guard { confirm_edges<R>(floors, number) }
    Number { ..number, guard }
  })
}

// Finds where the record stops allowing a float, on the side of one limit.
fn Number.measure<R: Reading>(self, floors: Floors, limit: Limit, outward: F64) -> Limit {
  last = if limit.is_open { @step(limit.value, -outward) } else { limit.value }
  if allows<R>(floors, self, last) {
    if last == outward or not allows<R>(floors, self, @step(last, outward)) { return limit }
  }

  floor = @floor()
  var inside = if floor.is_open { @step(floor.value, F64.infinity()) } else { floor.value }
  if allows<R>(floors, self, outward) { return Limit { value: outward } }

  // Each pass halves the number of F64s between the two.
  var outside = outward
  for _ in 0..64 {
    middle = F64.from_ordered_bits(u64((i128(inside.ordered_bits()) + outside.ordered_bits()) / 2))
    if allows<R>(floors, self, middle) { inside = middle } else { outside = middle }
  }

  value = if limit.is_open { outside } else { inside }
  Limit { value: if @kind is :f32 { F64(F32(value)) } else { value }, is_open: limit.is_open }
}

// The next value of a float field's type.
fn Number.step(self, x: F64, toward: F64) -> F64 {
  if @kind is :f32 { F64(F32(x).nextafter(F32(toward))) } else { x.nextafter(toward) }
}
