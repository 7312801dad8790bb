// A record's rules are fixed by the build, so `ConstantsRecord` stands in for one whose constants a
// test chooses. Each record is compared with one that has its constants' values written out.
type ConstantsRecord {}

// `text` is what the compiler reports, and `real` is what the record tests.
type Field { kind: Kind, text: Guard, real: Guard }

port Constants {
  fields() -> List<Field>
  is_tested_backward() -> Bool
}

type ChosenConstants { chosen: List<Field>, is_backward: Bool }

ChosenConstants is Constants {
  fn fields(self) -> List<Field> { @chosen }
  fn is_tested_backward(self) -> Bool { @is_backward }
}

ConstantsRecord is Reading {
  fn numbers(_path: Str) -> List<Number> {
    Constants.fields().map(field => Number {
      guard: field.text,
      values: Values { kind: field.kind },
      is_limited: true,
      may_name_constant: field.text != field.real,
    })
  }

  fn sample(edit starts: Starts) -> ConstantsRecord fails BrokenRule {
    var broken = List<Text>()
    for field in Constants.fields() {
      x = if field.kind is :f32 { F64(F32.sample(edit starts)) } else { F64.sample(edit starts) }
      if not field.real.accepts(x) { broken.push(field.real.field) }
    }

    if Constants.is_tested_backward() { broken.reverse() }
    if broken.first() is some(field) { fail BrokenRule { field } }
    ConstantsRecord {}
  }
}

// A limit is drawn in quarters of an F32's step, from a number that's far from any 16-bit one.
type Quarters = Int where -9 <= it <= 9
type Place = large | negative | small
type Slack = untold | zero | fine | any_loss

type DrawnEnd { quarters: Quarters, is_open: Bool, is_constant: Bool }

type DrawnField {
  is_f32: Bool,
  place: Place,
  low: DrawnEnd,
  high: DrawnEnd,
  is_wide: Bool,
  slack: Slack,
}

type DrawnFields = List<DrawnField> where it.size <= 3

table anchor(place: Place) -> F32 {
  :large    => 90_000.7
  :negative => -70_000.3
  :small    => 49.99
}

// Returns the limit as it's reported, as it's tested, and as it would be written out.
fn DrawnEnd.limits(self, from: F32, is_f32: Bool, inward: F32) -> List<Limit> {
  value = F64(from) + (F64(from.nextafter(F32.infinity())) - F64(from)) * F64(@quarters) / 4.0
  nearest = F32(value)
  values = if not @is_constant {
    if is_f32 { [F64(nearest); 3] } else { [value; 3] }
  } else if is_f32 {
    toward = if @is_open { -inward } else { inward }
    is_short = if toward > 0.0 { F64(nearest) < value } else { F64(nearest) > value }
    [F64(nearest), value, F64(if is_short { nearest.nextafter(toward) } else { nearest })]
  } else {
    [value, F64(nearest), F64(nearest)]
  }

  values.map(x => Limit { value: x, is_open: @is_open })
}

fn DrawnField.field(self, field: Str, is_written_out: Bool) -> Field {
  start = anchor(@place)
  end = if @is_wide { start + start.abs() / 10_000.0 } else { start }
  lows = @low.limits(start, @is_f32, inward: F32.infinity())
  highs = @high.limits(end, @is_f32, inward: -F32.infinity())
  guards = List.filled_by(3, i => Guard { field, low: lows[i], high: highs[i] })
  kind: Kind = if @is_f32 { :f32 } else { :f64 }
  if is_written_out {
    Field { kind, text: guards[2], real: guards[2] }
  } else {
    Field { kind, text: guards[0], real: guards[1] }
  }
}

table tolerance_of(slack: Slack) -> F64? {
  :untold   => none
  :zero     => 0.0
  :fine     => 0.000001
  :any_loss => F64.infinity()
}

// The record's report or its refusal, and the same for its collected guards.
fn outcomes(drawn: [DrawnField], is_written_out: Bool, is_backward: Bool = false) -> (Text, Text) {
  var tolerances = Tolerances()
  for i, field in drawn {
    if tolerance_of(field.slack) is some(tolerance) { tolerances["{i}"] = tolerance }
  }

  chosen = List.filled_by(drawn.size, i => drawn[i].field("{i}", is_written_out))
  with Constants = ChosenConstants { chosen, is_backward } {
    packed = ("{Packing.of_record<ConstantsRecord>(tolerances).report}") catch e { "{e}" }
    (packed, ("{guards_of<ConstantsRecord>()}") catch e { "{e}" })
  }
}

test "a guard that vanishes with no scale is packed as if its constants were written out" (
  drawn: DrawnFields,
) {
  set_time_limit(120s)
  for field in drawn {
    expect outcomes([field], is_written_out: false) == outcomes([field], is_written_out: true)
  }

  expect outcomes(drawn, is_written_out: false) == outcomes(drawn, is_written_out: true)
}

// A record stops at the first rule that's broken, so the other field's can't be tried.
test "no tolerance is blamed wrongly if an empty range hides the real limits" (drawn: DrawnField) {
  end = DrawnEnd { quarters: 0, is_open: true, is_constant: false }
  empty = DrawnField { ..drawn, low: end, high: end, is_wide: false, slack: :untold }
  refusal = outcomes([drawn, empty], is_written_out: false, is_backward: true).0
  expect refusal == "1: no 16-bit number lies between its limits"
    or refusal == outcomes([drawn], is_written_out: true).0
}
