// Collects guards from the `where` rules of a reading record, without knowing its type.

part of steplimits

// Returns a guard for each field that has a limit, in the order that the fields are declared. If
// several rules limit one side of a field, the strictest wins.
pub fn guards_of<R: Reading>() -> List<Guard> fails Unreadable {
  R.numbers("").filter(number => number.is_limited).map(number => number.guard)
}

// A rule that no guard can stand for. Leaving it out would let through readings that it rejects.
// `field` is empty if the rule is about the record as a whole.
pub data Unreadable { field: Text, reason: UnreadableReason }

// `not_a_limit` has the rule as it's written.
pub type UnreadableReason = not_a_limit(Text)

Unreadable is Shown {
  fn text(self) -> Text {
    place = if @field.is_empty() { "" } else { "{@field}: " }
    match @reason {
      :not_a_limit(rule) => "{place}`{rule}` isn't a plain limit on one number"
    }
  }
}

// A type whose rules can be collected. Nothing is ever built, but without `builds` a type's claims
// would be hidden from `facts.rules`, and so left out silently.
pub trait Reading reads, builds {
  // Lists the numbers that a value at `path` holds, each with the limits that are known so far.
  internal numbers(path: Str) -> List<Number> fails Unreadable
}

// `is_limited` says whether any rule has been applied to it.
internal type Number { guard: Guard, kind: Kind, is_limited: Bool = false }

type Kind = f64 | f32 | whole

F64 is Reading {
  fn numbers(path: Str) -> List<Number> { [Number { guard: Guard { field: path }, kind: :f64 }] }
}

F32 is Reading {
  fn numbers(path: Str) -> List<Number> { [Number { guard: Guard { field: path }, kind: :f32 }] }
}

// A narrow integer's range is a limit too, so "duty: u8" with "duty <= 100" rejects -5. The far
// ends of the wider types are left out, since they'd round to 65,504 and reject readings that are
// fine.
u8 is Reading {
  fn numbers(path: Str) -> List<Number> { whole(path, 0.0, 255.0) }
}

i8 is Reading {
  fn numbers(path: Str) -> List<Number> { whole(path, -128.0, 127.0) }
}

u16 is Reading {
  fn numbers(path: Str) -> List<Number> { whole(path, 0.0, 65_535.0) }
}

i16 is Reading {
  fn numbers(path: Str) -> List<Number> { whole(path, -32_768.0, 32_767.0) }
}

u32 is Reading {
  fn numbers(path: Str) -> List<Number> { whole(path, low: 0.0) }
}

u64 is Reading {
  fn numbers(path: Str) -> List<Number> { whole(path, low: 0.0) }
}

i32 is Reading {
  fn numbers(path: Str) -> List<Number> { whole(path) }
}

Int is Reading {
  fn numbers(path: Str) -> List<Number> { whole(path) }
}

i128 is Reading {
  fn numbers(path: Str) -> List<Number> { whole(path) }
}

fn whole(path: Str, low: F64 = -F64.infinity(), high: F64 = F64.infinity()) -> List<Number> {
  guard = Guard { field: path, low: Limit { value: low }, high: Limit { value: high } }
  [Number { guard, kind: :whole }]
}

every record of Reading is Reading {
  fn numbers(path: Str) -> List<Number> fails Unreadable {
    var found = List<Number>()
    for part<F> in Self { found.append(F.numbers(path_to(path, part.name))) }
    for rule in Self.facts.rules { apply(rule, path, edit found) }
    found
  }
}

fn path_to(path: Str, name: Str) -> Text {
  if path.is_empty() or name.is_empty() { path + name } else { "{path}.{name}" }
}

// Narrows the number that a rule is about. `path` leads to the value whose type has the rule.
fn apply(rule: Rule, path: Str, edit numbers: [Number]) fails Unreadable {
  refusal = Unreadable { field: field_of(rule, path), reason: :not_a_limit(rule.source) }
  range = rule.range else fail refusal
  if range.unit is not :number { fail refusal }
  edit number = numbers.first_where(each => each.guard.field == refusal.field) else fail refusal

  if range.low is some(end) {
    number.guard.raise_low(limit_at(end, number.kind) else fail refusal)
  }

  if range.high is some(end) {
    number.guard.lower_high(limit_at(end, number.kind) else fail refusal)
  }

  number.is_limited = true
}

fn field_of(rule: Rule, path: Str) -> Text { path_to(path, rule.range?.part else "") }

fn Guard.raise_low(edit self, limit: Limit) {
  claim every x: F64 { @accepts(x) == ((old self).accepts(x) and limit.floors(x)) }

  if limit.value.is_nan() or @low.floors(limit.value) { @low = limit }
}

fn Guard.lower_high(edit self, limit: Limit) {
  claim every x: F64 { @accepts(x) == ((old self).accepts(x) and limit.caps(x)) }

  if limit.value.is_nan() or @high.caps(limit.value) { @high = limit }
}

// Returns the limit at one end of a rule. A fraction only comes as text, and has to be rounded to
// its field's type as the compiler would, since as an F32 "0.50000001" is 0.5.
fn limit_at(end: End, kind: Kind) -> Limit? {
  value = if end.whole is some(n) {
    F64(n)
  } else if kind is :f32 and end.words.to_f32() is some(narrow) {
    F64(narrow)
  } else {
    try (end.words.to_float() else end.words.to_inf_or_nan())
  }

  Limit { value, is_open: end.is_open }
}
