// Collects guards from the `where` rules of a reading record, without knowing its type.

part of steplimits

// The record's numbers that have rules, with their limits as the compiler reports them.
fn limited_numbers<R: Reading>() -> List<Number> fails Unreadable {
  var numbers = R.numbers("")
  for position, edit number in numbers { number.position = position }
  numbers.filter(number => number.is_limited)
}

// Limits and readings are compared as F64s. With more places than this, two Decimals on either side
// of a 16-bit value could be the same F64.
const max_places = 11

// Narrows the number that a rule is about. `path` leads to the value whose type has the rule.
fn apply(rule: Rule, path: Str, edit numbers: [Number]) fails Unreadable {
  refusal = Unreadable { field: field_of(rule, path), reason: :not_a_limit(rule.source) }
  range = rule.range else fail refusal
  if range.unit is not :number { fail refusal }
  edit number = numbers.first_where(each => each.guard.field == refusal.field) else fail refusal
  if number.values.kind is :decimal(places) and places > max_places {
    fail Unreadable { field: refusal.field, reason: :too_many_places }
  }

  if range.low is some(end) {
    number.guard.raise_low(limit_at(end, number.values.kind, :low) else fail refusal)
  }

  if range.high is some(end) {
    number.guard.lower_high(limit_at(end, number.values.kind, :high) else fail refusal)
  }

  number.is_limited = true
  if [range.low, range.high].any(
    end => end is some(given) and not rule.source.words().has(given.words)
  ) {
    number.may_name_constant = true
  }
}

fn field_of(rule: Rule, path: Str) -> Text { path_to(path, rule.range?.part else "") }

// Returns the limit at one end of a rule. A fraction only comes as text, and has to be rounded to
// its field's type as the compiler would, since as an F32 "0.50000001" is 0.5.
fn limit_at(end: End, kind: Kind, side: Side) -> Limit? {
  value = if end.whole is some(n) {
    F64(n)
  } else if kind is :f32 and end.words.to_f32() is some(narrow) {
    F64(narrow)
  } else {
    try (end.words.to_float() else end.words.to_inf_or_nan())
  }

  limit = Limit { value, is_open: end.is_open }

  // The compiler reports an integer's `n < 0` as `n <= -1`, but not if its type is generic.
  if kind is :whole { Limit { value: kind.first_inside(limit, side) } } else { limit }
}
