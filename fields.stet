// Says how each type of field is searched for numbers, and how a sample of it is built.

part of steplimits

// A type whose rules can be collected.
pub trait Reading: Owned reads, builds {
  // Lists the numbers that a value at `path` holds, each with the limits that are known so far.
  internal numbers(path: Str) -> List<Number> fails Unreadable

  // Builds a value whose numbers are each the least that their floor allows, and uses up those
  // floors. It fails if that value breaks one of the type's rules.
  internal sample(edit floors: Floors) -> Self fails Unreadable

  else "A reading can hold numbers, records, text, Bools, times, plain cases, optionals and lists."
}

// A lower limit for each number, in the order that `numbers` lists them. A record is sampled many
// times for each float, and making each field's path would take most of that time.
internal type Floors = Deque<Limit>

// `is_limited` says whether any rule has been applied to it, and `may_name_constant` whether one
// has a limit that isn't written out in it. `ends` has the least and the greatest value of its
// type, if they aren't in its guard already. `position` counts the record's earlier numbers,
// whether or not they're limited.
internal type Number {
  guard: Guard,
  kind: Kind,
  is_limited: Bool = false,
  may_name_constant: Bool = false,
  ends: (F64, F64) = (-F64.max_value(), F64.max_value()),
  tolerance: F64? = none,
  position: Size = 0,
}

type Kind = f64 | f32 | whole | decimal(Places)

// How many digits a Decimal has after its point. The language allows up to 18.
type Places = Int where 0 <= it <= 18

fn units_in_one(places: Places) -> F64 { F64(10.pow(places)) }

// The least finite value that the field can hold and that isn't below `x`, as a reading gives it.
fn Number.first_value_from(self, x: F64) -> F64? {
  value = @kind.at_or_above(max(x, @ends.0))
  if value <= @ends.1 { value } else { none }
}

fn Kind.at_or_above(self, x: F64) -> F64 {
  match self {
    :f64 => x
    :f32 => F64(if F64(F32(x)) < x { F32(x).nextafter(F32.infinity()) } else { F32(x) })
    :whole => x.ceil()
    :decimal(places) => {
      // From 2^53 units, Decimals are closer together than F64s, so each F64 is one's reading.
      nearest = (x * units_in_one(places)).round()
      if nearest.abs() >= F64(1 << 53) { return x }

      // The product can round across a whole number, so its ceiling could be a unit off.
      for units in [nearest - 1.0, nearest] {
        if units / units_in_one(places) >= x { return units / units_in_one(places) }
      }

      (nearest + 1.0) / units_in_one(places)
    }
  }
}

F64 is Reading {
  fn numbers(path: Str) -> List<Number> { [Number { guard: Guard { field: path }, kind: :f64 }] }
  fn sample(edit floors: Floors) -> F64 {
    floor = next_floor(edit floors)
    if floor.is_open { floor.value.nextafter(F64.infinity()) } else { floor.value }
  }
}

F32 is Reading {
  fn numbers(path: Str) -> List<Number> { [Number { guard: Guard { field: path }, kind: :f32 }] }
  fn sample(edit floors: Floors) -> F32 {
    floor = next_floor(edit floors)
    if floor.is_open { F32(floor.value).nextafter(F32.infinity()) } else { F32(floor.value) }
  }
}

// A narrow integer's range is a limit too, so "duty: u8" with "duty <= 100" rejects -5. The far
// ends of the wider types are left out, since they'd round to 65,504 and reject readings that are
// fine.
u8 is Reading {
  fn numbers(path: Str) -> List<Number> { whole(path, 0.0, 255.0) }
  fn sample(edit floors: Floors) -> u8 {
    u8(next_floor(edit floors).value.to_int_clamped(u8.min_value(), u8.max_value()))
  }
}

i8 is Reading {
  fn numbers(path: Str) -> List<Number> { whole(path, -128.0, 127.0) }
  fn sample(edit floors: Floors) -> i8 {
    i8(next_floor(edit floors).value.to_int_clamped(i8.min_value(), i8.max_value()))
  }
}

u16 is Reading {
  fn numbers(path: Str) -> List<Number> { whole(path, 0.0, 65_535.0) }
  fn sample(edit floors: Floors) -> u16 {
    u16(next_floor(edit floors).value.to_int_clamped(u16.min_value(), u16.max_value()))
  }
}

i16 is Reading {
  fn numbers(path: Str) -> List<Number> { whole(path, -32_768.0, 32_767.0) }
  fn sample(edit floors: Floors) -> i16 {
    i16(next_floor(edit floors).value.to_int_clamped(i16.min_value(), i16.max_value()))
  }
}

u32 is Reading {
  fn numbers(path: Str) -> List<Number> { wide(path, 0, u32.max_value()) }
  fn sample(edit floors: Floors) -> u32 {
    u32(next_floor(edit floors).value.to_int_clamped(u32.min_value(), u32.max_value()))
  }
}

u64 is Reading {
  fn numbers(path: Str) -> List<Number> { wide(path, 0, u64.max_value()) }
  fn sample(edit floors: Floors) -> u64 {
    u64(next_floor(edit floors).value.to_int_clamped(low: 0))
  }
}

i32 is Reading {
  fn numbers(path: Str) -> List<Number> { wide(path, i32.min_value(), i32.max_value()) }
  fn sample(edit floors: Floors) -> i32 {
    i32(next_floor(edit floors).value.to_int_clamped(i32.min_value(), i32.max_value()))
  }
}

Int is Reading {
  fn numbers(path: Str) -> List<Number> { wide(path, Int.min_value(), Int.max_value()) }
  fn sample(edit floors: Floors) -> Int { next_floor(edit floors).value.to_int_clamped() }
}

i128 is Reading {
  fn numbers(path: Str) -> List<Number> { wide(path, i128.min_value(), i128.max_value()) }
  fn sample(edit floors: Floors) -> i128 { i128(next_floor(edit floors).value.to_int_clamped()) }
}

fn whole(path: Str, low: F64, high: F64) -> List<Number> {
  guard = Guard { field: path, low: Limit { value: low }, high: Limit { value: high } }
  [Number { guard, kind: :whole }]
}

// Of a wide integer's ends, only an unsigned one's 0 is a limit.
fn wide(path: Str, least: i128, greatest: i128) -> List<Number> {
  guard = Guard {
    field: path,
    low: Limit { value: if least == 0 { 0.0 } else { -F64.infinity() } },
  }

  [Number { guard, kind: :whole, ends: (F64(least), F64(greatest)) }]
}

every Decimal is Reading {
  fn numbers(path: Str) -> List<Number> {
    greatest = F64(Int.max_value()) / units_in_one(Self.places)
    [
      Number {
        guard: Guard { field: path },
        kind: :decimal(Self.places),
        ends: (-greatest, greatest),
      },
    ]
  }

  fn sample(edit floors: Floors) -> Self fails Unreadable {
    floor = next_floor(edit floors)
    if floor == no_floor { return Self.units(0) }

    least = least_units(floor, Self.places)
    Self.units(least else fail Unreadable { field: "", reason: :misread })
  }
}

// The least Decimal that a floor allows, as a count of its units, or none if an Int can't hold it.
fn least_units(limit: Limit, places: Places) -> Int? {
  // This goes through text, since an importer's build doesn't find `from_float` on a generic
  // Decimal.
  units = try limit.value.to_fixed(places).replace(".", "").to_int()
  if limit.is_open { units.checked_add(1) } else { units }
}

every record of Reading is Reading {
  fn numbers(path: Str) -> List<Number> fails Unreadable {
    if Self.facts.nests { fail Unreadable { field: path, reason: :holds_itself } }
    if Self.facts.skipped.first() is some(name) {
      fail Unreadable { field: path_to(path, name), reason: :skipped }
    }

    var found = List<Number>()
    for part<F> in Self {
      found.append(F.numbers(path_to_part(path, part.name, part.index)))
    }

    for rule in Self.facts.rules { apply(rule, path, edit found) }
    found
  }

  fn sample(edit floors: Floors) -> Self fails Unreadable {
    (Self {
      for part<F> => F.sample(edit floors) catch inner {
        fail Unreadable {
          ..inner,
          field: path_to(path_to_part("", part.name, part.index), inner.field),
        }
      }
    }) catch type_parts.Unmet(unmet) {
      fail misread(Self.facts.rules, unmet)
    }
  }
}

// A refined or distinct type, a Box or a Frozen adds its own rules to those of the type inside.
every wrapper of Reading is Reading {
  fn numbers(path: Str) -> List<Number> fails Unreadable {
    if Self.facts.nests { fail Unreadable { field: path, reason: :holds_itself } }

    var found = List<Number>()
    for _<F> in Self { found.append(F.numbers(path)) }
    for rule in Self.facts.rules { apply(rule, path, edit found) }
    found
  }

  fn sample(edit floors: Floors) -> Self fails Unreadable {
    (Self { for _<F> => F.sample(edit floors) }) catch type_parts.Unmet(unmet) {
      fail misread(Self.facts.rules, unmet)
    }
  }
}

// A table has one range for each value, so it has no place for the limits on a list's items, or on
// a number that may be missing.
List<T: Reading> is Reading {
  fn numbers(path: Str) -> List<Number> fails Unreadable { unlimited<T>(path) }
  fn sample(edit _floors: Floors) -> Self { [] }
}

Optional<T: Reading> is Reading {
  fn numbers(path: Str) -> List<Number> fails Unreadable { unlimited<T>(path) }
  fn sample(edit _floors: Floors) -> Self { none }
}

fn unlimited<T: Reading>(path: Str) -> List<Number> fails Unreadable {
  if T.numbers(path).first_where(number => number.is_limited) is some(limited) {
    fail Unreadable { field: limited.guard.field, reason: :not_one_value }
  }

  []
}

// The rest hold no numbers. There's no block for every other type, since that would pass over the
// rules of a record whose fields are private.
every variant of Nothing is Reading {
  fn numbers(_path: Str) -> List<Number> { [] }
  fn sample(edit _floors: Floors) -> Self {
    for case in Self { return case { for _ => never } }
    panic("a variant has at least one case")
  }
}

Bool is Reading {
  fn numbers(_path: Str) -> List<Number> { [] }
  fn sample(edit _floors: Floors) -> Bool { false }
}

Text is Reading {
  fn numbers(_path: Str) -> List<Number> { [] }
  fn sample(edit _floors: Floors) -> Text { "" }
}

Moment is Reading {
  fn numbers(_path: Str) -> List<Number> { [] }
  fn sample(edit _floors: Floors) -> Moment { Moment.epoch() }
}

Duration is Reading {
  fn numbers(_path: Str) -> List<Number> { [] }
  fn sample(edit _floors: Floors) -> Duration { 0s }
}

// A number with no floor can be anything, so it gets the least of all.
const no_floor = Limit { value: -F64.infinity() }

fn next_floor(edit floors: Floors) -> Limit { floors.pop_front() else no_floor }

// The records around this one each add their part of the field's path.
fn misread(rules: [Rule], unmet: type_parts.Unmet) -> Unreadable {
  Unreadable { field: rules.get(unmet.rule)?.range?.part else "", reason: :misread }
}

fn path_to(path: Str, name: Str) -> Text {
  if path.is_empty() or name.is_empty() { path + name } else { "{path}.{name}" }
}

// A tuple's parts have no names, so they go by position.
fn path_to_part(path: Str, name: Str, index: Int) -> Text {
  path_to(path, if name.is_empty() { "{index}" } else { name })
}
