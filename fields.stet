// Says how each type of field is searched for numbers, and how a sample of it is built.

part of steplimits

// A type whose rules can be collected.
pub trait Reading: Owned reads, builds {
  // Lists the numbers that a value at `path` holds, each with the limits that are known so far.
  internal numbers(path: Str) -> List<Number> fails Unreadable

  // Builds a value whose numbers are each the least that their start allows, and uses up those
  // starts. It fails if that value breaks one of the type's rules.
  internal sample(edit starts: Starts) -> Self fails BrokenRule

  else "A reading can hold numbers, records, text, Bools, times, plain cases, optionals and lists."
}

// One number in a record, and what's known of it so far.
internal type Number {
  guard: Guard,
  values: Values,
  is_limited: Bool = false,         // Some rule is about it.
  may_name_constant: Bool = false,  // One of those has a limit that isn't written out.
  tolerance: F64? = none,
  site_limits: Guard? = none,
  position: Size = 0,  // This counts earlier numbers that have no limits too.
}

// Whether the guard accepts some finite value that the field can hold.
fn Number.has_a_value(self) -> Bool { @values.has_one_between(@guard.low, @guard.high) }

// Whether some finite value that the field can hold lies in the range.
fn Number.can_pass(self, range: Range) -> Bool {
  @values.has_one_between(Limit { value: range.least() }, Limit { value: range.greatest() })
}

F64 is Reading {
  fn numbers(path: Str) -> List<Number> { lone_number(path, Values { kind: :f64 }) }
  fn sample(edit starts: Starts) -> F64 { next_start(edit starts).value }
}

F32 is Reading {
  fn numbers(path: Str) -> List<Number> { lone_number(path, Values { kind: :f32 }) }
  fn sample(edit starts: Starts) -> F32 { F32(next_start(edit starts).value) }
}

fn lone_number(path: Str, values: Values) -> List<Number> {
  [Number { guard: Guard { field: path }, values }]
}

u8 is Reading {
  fn numbers(path: Str) -> List<Number> { integer(path, u8.min_value(), u8.max_value()) }
  fn sample(edit starts: Starts) -> u8 {
    u8(next_start(edit starts).value.to_int_clamped(u8.min_value(), u8.max_value()))
  }
}

i8 is Reading {
  fn numbers(path: Str) -> List<Number> { integer(path, i8.min_value(), i8.max_value()) }
  fn sample(edit starts: Starts) -> i8 {
    i8(next_start(edit starts).value.to_int_clamped(i8.min_value(), i8.max_value()))
  }
}

u16 is Reading {
  fn numbers(path: Str) -> List<Number> { integer(path, u16.min_value(), u16.max_value()) }
  fn sample(edit starts: Starts) -> u16 {
    u16(next_start(edit starts).value.to_int_clamped(u16.min_value(), u16.max_value()))
  }
}

i16 is Reading {
  fn numbers(path: Str) -> List<Number> { integer(path, i16.min_value(), i16.max_value()) }
  fn sample(edit starts: Starts) -> i16 {
    i16(next_start(edit starts).value.to_int_clamped(i16.min_value(), i16.max_value()))
  }
}

u32 is Reading {
  fn numbers(path: Str) -> List<Number> { integer(path, u32.min_value(), u32.max_value()) }
  fn sample(edit starts: Starts) -> u32 {
    u32(next_start(edit starts).value.to_int_clamped(u32.min_value(), u32.max_value()))
  }
}

u64 is Reading {
  fn numbers(path: Str) -> List<Number> { integer(path, u64.min_value(), u64.max_value()) }
  fn sample(edit starts: Starts) -> u64 {
    u64(next_start(edit starts).value.to_int_clamped(low: 0))
  }
}

i32 is Reading {
  fn numbers(path: Str) -> List<Number> { integer(path, i32.min_value(), i32.max_value()) }
  fn sample(edit starts: Starts) -> i32 {
    i32(next_start(edit starts).value.to_int_clamped(i32.min_value(), i32.max_value()))
  }
}

Int is Reading {
  fn numbers(path: Str) -> List<Number> { integer(path, Int.min_value(), Int.max_value()) }
  fn sample(edit starts: Starts) -> Int { next_start(edit starts).value.to_int_clamped() }
}

i128 is Reading {
  fn numbers(path: Str) -> List<Number> { integer(path, i128.min_value(), i128.max_value()) }
  fn sample(edit starts: Starts) -> i128 { i128(next_start(edit starts).value.to_int_clamped()) }
}

// A narrow integer's ends are limits too, so "duty: u8" with "duty <= 100" rejects -5. Of a wider
// one's, only 0 is. The others would round to 65,504 and reject readings that are fine.
fn integer(path: Str, least: i128, greatest: i128) -> List<Number> {
  values = Values { kind: :whole, least: F64(least), greatest: F64(greatest) }
  is_narrow = greatest <= u16.max_value()
  var guard = Guard { field: path }
  if is_narrow or least == 0 { guard.low = Limit { value: values.least } }
  if is_narrow { guard.high = Limit { value: values.greatest } }
  [Number { guard, values }]
}

every Decimal is Reading {
  fn numbers(path: Str) -> List<Number> {
    greatest = F64(Int.max_value()) / units_in_one(Self.places)
    lone_number(path, Values { kind: :decimal(Self.places), least: -greatest, greatest })
  }

  fn sample(edit starts: Starts) -> Self fails BrokenRule {
    start = next_start(edit starts)
    if start == no_start { return Self.units(0) }

    least = least_units(start, Self.places)
    Self.units(least else fail BrokenRule { field: "" })
  }
}

// The least Decimal that a start allows, as a count of its units, or none if an Int can't hold it.
fn least_units(limit: Limit, places: Places) -> Int? {
  // This goes through text, since an importer's build doesn't find `from_float` on a generic
  // Decimal.
  units = try limit.value.to_fixed(places).replace(".", "").to_int()
  if limit.is_open { units.checked_add(1) } else { units }
}

every record of Reading is Reading {
  fn numbers(path: Str) -> List<Number> fails Unreadable {
    if Self.facts.nests { fail Unreadable { field: path, reason: :holds_itself } }
    if Self.facts.skipped.first() is some(name) {
      fail Unreadable { field: path_to(path, name), reason: :skipped }
    }

    var found = List<Number>()
    for part<F> in Self {
      found.append(F.numbers(path_to_part(path, part.name, part.index)))
    }

    for rule in Self.facts.rules { apply(rule, path, edit found) }
    found
  }

  fn sample(edit starts: Starts) -> Self fails BrokenRule {
    (Self {
      for part<F> => F.sample(edit starts) catch inner {
        fail BrokenRule { field: path_to(path_to_part("", part.name, part.index), inner.field) }
      }
    }) catch type_parts.Unmet(unmet) {
      fail broken_rule(Self.facts.rules, unmet)
    }
  }
}

// A refined or distinct type, a Box or a Frozen adds its own rules to those of the type inside.
every wrapper of Reading is Reading {
  fn numbers(path: Str) -> List<Number> fails Unreadable {
    if Self.facts.nests { fail Unreadable { field: path, reason: :holds_itself } }

    var found = List<Number>()
    for _<F> in Self { found.append(F.numbers(path)) }
    for rule in Self.facts.rules { apply(rule, path, edit found) }
    found
  }

  // This runs for each field of each sample, and is a tenth slower as a call.
  inline fn sample(edit starts: Starts) -> Self fails BrokenRule {
    (Self { for _<F> => F.sample(edit starts) }) catch type_parts.Unmet(unmet) {
      fail broken_rule(Self.facts.rules, unmet)
    }
  }
}

// A table has one range for each value, so it has no place for the limits on a list's items, or on
// a number that may be missing.
List<T: Reading> is Reading {
  fn numbers(path: Str) -> List<Number> fails Unreadable { unlimited<T>(path) }
  fn sample(edit _starts: Starts) -> Self { [] }
}

Optional<T: Reading> is Reading {
  fn numbers(path: Str) -> List<Number> fails Unreadable { unlimited<T>(path) }
  fn sample(edit _starts: Starts) -> Self { none }
}

fn unlimited<T: Reading>(path: Str) -> List<Number> fails Unreadable {
  if T.numbers(path).first_where(number => number.is_limited) is some(limited) {
    fail Unreadable { field: limited.guard.field, reason: :not_one_value }
  }

  []
}

// The rest hold no numbers. There's no block for every other type, since that would pass over the
// rules of a record whose fields are private.
every variant of Nothing is Reading {
  fn numbers(_path: Str) -> List<Number> { [] }
  fn sample(edit _starts: Starts) -> Self {
    for case in Self { return case { for _ => never } }
    panic("a variant has at least one case")
  }
}

Bool is Reading {
  fn numbers(_path: Str) -> List<Number> { [] }
  fn sample(edit _starts: Starts) -> Bool { false }
}

Text is Reading {
  fn numbers(_path: Str) -> List<Number> { [] }
  fn sample(edit _starts: Starts) -> Text { "" }
}

Moment is Reading {
  fn numbers(_path: Str) -> List<Number> { [] }
  fn sample(edit _starts: Starts) -> Moment { Moment.epoch() }
}

Duration is Reading {
  fn numbers(_path: Str) -> List<Number> { [] }
  fn sample(edit _starts: Starts) -> Duration { 0s }
}

// The records around this one each add their part of the field's path.
fn broken_rule(rules: [Rule], unmet: type_parts.Unmet) -> BrokenRule {
  BrokenRule { field: rules.get(unmet.rule)?.range?.part else "" }
}

fn path_to(path: Str, name: Str) -> Text {
  if path.is_empty() or name.is_empty() { path + name } else { "{path}.{name}" }
}

// A tuple's parts have no names, so they go by position.
fn path_to_part(path: Str, name: Str, index: Int) -> Text {
  path_to(path, if name.is_empty() { "{index}" } else { name })
}
