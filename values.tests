// The first value inside a limit on each side, with the lower one first.
fn inside(kind: Kind, value: F64, is_open: Bool = false) -> (F64, F64) {
  limit = Limit { value, is_open }
  (kind.first_inside(limit, :low), kind.first_inside(limit, :high))
}

test "a limit that's one of a kind's values is its own first value inside" {
  expect inside(each(:f64, :f32, :whole, :decimal(1)), 3.0) == (3.0, 3.0)
}

test "any other limit has the kind's next value inside it, on either side" {
  expect inside(:f64, 3.0, is_open: true) == (3.0.nextafter(4.0), 3.0.nextafter(2.0))
  expect inside(:f32, 3.7) == (F64(F32(3.7)), F64(F32(3.7).nextafter(3.0)))
  expect inside(:whole, 3.0, is_open: true) == (4.0, 2.0) and inside(:whole, -2.5) == (-2.0, -3.0)
  expect inside(:decimal(1), 7.3, is_open: true) == (7.4, 7.2)
  expect inside(:decimal(1), -7.35) == (-7.3, -7.4)
}

// A report prints the limit, and would show the sign.
test "an integer's limit moves in to 0, and not to -0" {
  expect "{inside(:whole, -0.5).0} {inside(:whole, 0.5).1}" == "0 0"
}

test "a type has no value beyond its ends" {
  bytes = Values { kind: :whole, least: 0.0, greatest: 255.0 }
  expect bytes.first_from(Limit { value: -F64.infinity() }) == 0.0
  expect bytes.first_from(Limit { value: 255.0, is_open: true }) is none
}
