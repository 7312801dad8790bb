// Says how each type of field is searched for numbers, and how a sample of it is built.

part of steplimits

// A type whose rules can be collected.
pub trait Reading: Owned reads, builds {
  // Lists the numbers that a value at `path` holds, each with the limits that are known so far.
  internal numbers(path: Str) -> List<Number> fails Unreadable

  // Builds a value whose numbers are each the least that their floor allows. It fails if that value
  // breaks one of the type's rules.
  internal sample(path: Str, floors: Floors) -> Self fails Unreadable
}

// A lower limit for each limited number, by its path.
internal type Floors = Map<Text, Limit>

// `is_limited` says whether any rule has been applied to it.
internal type Number { guard: Guard, kind: Kind, is_limited: Bool = false }

type Kind = f64 | f32 | whole

F64 is Reading {
  fn numbers(path: Str) -> List<Number> { [Number { guard: Guard { field: path }, kind: :f64 }] }
  fn sample(path: Str, floors: Floors) -> F64 { floor_at(path, floors) }
}

F32 is Reading {
  fn numbers(path: Str) -> List<Number> { [Number { guard: Guard { field: path }, kind: :f32 }] }
  fn sample(path: Str, floors: Floors) -> F32 { F32(floor_at(path, floors)) }
}

// A narrow integer's range is a limit too, so "duty: u8" with "duty <= 100" rejects -5. The far
// ends of the wider types are left out, since they'd round to 65,504 and reject readings that are
// fine.
u8 is Reading {
  fn numbers(path: Str) -> List<Number> { whole(path, 0.0, 255.0) }
  fn sample(path: Str, floors: Floors) -> u8 {
    u8(floor_at(path, floors).to_int_clamped(u8.min_value(), u8.max_value()))
  }
}

i8 is Reading {
  fn numbers(path: Str) -> List<Number> { whole(path, -128.0, 127.0) }
  fn sample(path: Str, floors: Floors) -> i8 {
    i8(floor_at(path, floors).to_int_clamped(i8.min_value(), i8.max_value()))
  }
}

u16 is Reading {
  fn numbers(path: Str) -> List<Number> { whole(path, 0.0, 65_535.0) }
  fn sample(path: Str, floors: Floors) -> u16 {
    u16(floor_at(path, floors).to_int_clamped(u16.min_value(), u16.max_value()))
  }
}

i16 is Reading {
  fn numbers(path: Str) -> List<Number> { whole(path, -32_768.0, 32_767.0) }
  fn sample(path: Str, floors: Floors) -> i16 {
    i16(floor_at(path, floors).to_int_clamped(i16.min_value(), i16.max_value()))
  }
}

u32 is Reading {
  fn numbers(path: Str) -> List<Number> { whole(path, low: 0.0) }
  fn sample(path: Str, floors: Floors) -> u32 {
    u32(floor_at(path, floors).to_int_clamped(u32.min_value(), u32.max_value()))
  }
}

u64 is Reading {
  fn numbers(path: Str) -> List<Number> { whole(path, low: 0.0) }
  fn sample(path: Str, floors: Floors) -> u64 { u64(floor_at(path, floors).to_int_clamped(low: 0)) }
}

i32 is Reading {
  fn numbers(path: Str) -> List<Number> { whole(path) }
  fn sample(path: Str, floors: Floors) -> i32 {
    i32(floor_at(path, floors).to_int_clamped(i32.min_value(), i32.max_value()))
  }
}

Int is Reading {
  fn numbers(path: Str) -> List<Number> { whole(path) }
  fn sample(path: Str, floors: Floors) -> Int { floor_at(path, floors).to_int_clamped() }
}

i128 is Reading {
  fn numbers(path: Str) -> List<Number> { whole(path) }
  fn sample(path: Str, floors: Floors) -> i128 { i128(floor_at(path, floors).to_int_clamped()) }
}

fn whole(path: Str, low: F64 = -F64.infinity(), high: F64 = F64.infinity()) -> List<Number> {
  guard = Guard { field: path, low: Limit { value: low }, high: Limit { value: high } }
  [Number { guard, kind: :whole }]
}

every record of Reading is Reading {
  fn numbers(path: Str) -> List<Number> fails Unreadable {
    var found = List<Number>()
    for part<F> in Self { found.append(F.numbers(path_to(path, part.name))) }
    for rule in Self.facts.rules { apply(rule, path, edit found) }
    found
  }

  fn sample(path: Str, floors: Floors) -> Self fails Unreadable {
    (Self {
      for part<F> => F.sample(path_to(path, part.name), floors)
    }) catch type_parts.Unmet(unmet) {
      fail misread(Self.facts.rules, unmet, path)
    }
  }
}

// A number with no floor can be anything, so it gets the least of all.
fn floor_at(path: Str, floors: Floors) -> F64 { floors.get(path)?.value else -F64.infinity() }

fn misread(rules: [Rule], unmet: type_parts.Unmet, path: Str) -> Unreadable {
  field = if rules.get(unmet.rule) is some(rule) { field_of(rule, path) } else { Text(path) }
  Unreadable { field, reason: :misread }
}

fn path_to(path: Str, name: Str) -> Text {
  if path.is_empty() or name.is_empty() { path + name } else { "{path}.{name}" }
}
