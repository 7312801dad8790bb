// Which refusal is given when several things are wrong.
import steplimits { Packing, Refusal }
import ./helpers {
  Tenths, at_least, at_most, between, infinity, refusal_of, table_of, table_within, within,
  words_at_site,
}
import ./records {
  Air, Blood, Coolant, NoValue, Plant, Pump, Reversed, dose_guard, hz_guard, lower_pressure,
  rpm_guard,
}

data PhFirst { ph: Tenths, rpm: F64 } where 7.3 <= ph <= 7.4, rpm >= 70000
data RpmFirst { rpm: F64, ph: Tenths } where 7.3 <= ph <= 7.4, rpm >= 70000

test "the first field is named if two vanish in different ways" {
  expect table_of<PhFirst>() fails Refusal { field: "ph", reason: :no_decimal_survives }
  expect table_of<RpmFirst>() fails Refusal { field: "rpm", reason: :range_vanishes }
}

data NoNumber { ph: Tenths } where ph == 7.3

test "a Decimal's range that vanishes in another way has its own reason, if it's first" {
  expect table_of<(Blood, NoValue)>() fails Refusal { field: "0.ph", reason: :no_decimal_survives }
  expect table_of<(NoValue, Blood)>() fails Refusal { field: "0.ph", reason: :no_decimal_fits }
  expect table_of<(Blood, NoNumber)>() fails Refusal { field: "0.ph", reason: :no_decimal_survives }
  expect table_of<(NoNumber, Blood)>() fails Refusal { field: "0.ph", reason: :range_vanishes }
}

test "Packing.of_record names the first field that vanishes" {
  expect Packing.of_record<(Blood, Air)>() fails Refusal {
    field: "0.ph",
    reason: :no_decimal_survives,
  }

  expect Packing.of_record<(Air, Blood)>() fails Refusal { field: "0.pa", reason: :range_vanishes }
}

// With tolerances.

test "a bad tolerance is refused by its name, ahead of any guard" {
  bad = Map.of_pairs([(Text("hz"), each(-0.1, -infinity, F64.nan())), ("volts", 1.0)])
  expect Packing.by_hand([rpm_guard, hz_guard], bad) fails Refusal {
    field: "hz",
    reason: :bad_tolerance(_),
  }

  unknown = Map.of_pairs([(Text("volts"), 1.0), ("hz", -1.0)])
  expect Packing.by_hand([rpm_guard, hz_guard], unknown) fails Refusal {
    field: "volts",
    reason: :no_such_guard,
  }

  expect Packing.by_hand([], unknown) fails Refusal { field: "volts", reason: :no_such_guard }
}

test "a tolerance needs a guard's full name and a good value, and that's refused first" {
  expect table_within<Plant>("ph", 0.01) fails Refusal { field: "ph", reason: :no_such_guard }
  expect table_within<Plant>("tank", 0.01) fails Refusal { field: "tank", reason: :no_such_guard }
  expect table_within<Plant>("tank.level", 0.01) fails Refusal { field: "tank.level", .. }
  expect table_within<Reversed>("ph", 0.01) fails Refusal { field: "ph", reason: :no_such_guard }
  expect table_within<Plant>("tank.ph", each(-0.1, F64.nan())) fails Refusal {
    field: "tank.ph",
    reason: :bad_tolerance(_),
  }
}

test "the first guard that's refused is named, with or without a tolerance" {
  expect refusal_of(() => Packing.by_hand([dose_guard, rpm_guard], within("dose", 1.0)))
    == "dose: no packing meets its tolerance of 1"
  expect refusal_of(() => Packing.by_hand([rpm_guard, dose_guard], within("dose", 1.0)))
    == "rpm: no 16-bit number lies between its limits"
}

test "with a tolerance, the first refused field is named even if no record can be built" {
  expect table_within<(Air, Reversed)>("0.pa", 0.0) fails Refusal { field: "1.flow", .. }
  expect table_within<(Plant, NoValue)>("0.tank.ph", 0.0) fails Refusal { field: "1.ph", .. }
  expect table_within<(Coolant, Reversed)>("0.coolant", 0.0) fails Refusal {
    field: "0.coolant",
    ..,
  }

  expect table_within<(Plant, Coolant)>("1.coolant", 0.0) fails Refusal { field: "0.tank.ph", .. }
  expect refusal_of(() => table_within<NoValue>("ph", 0.5))
    == "ph: no packing meets its tolerance of 0.5"
}

// With site limits.

test "a name that a site gives twice is refused, after a bad tolerance" {
  twice = [lower_pressure, each(at_least("pressure", 2.5), lower_pressure)]
  expect refusal_of(() => words_at_site<Pump>(twice))
    == "pressure: site limits are given twice for this name"
  expect words_at_site<Pump>(twice, within("coolant", -1.0)) fails Refusal {
    field: "coolant",
    reason: :bad_tolerance(_),
  }
}

test "the first bad name in site limits is refused, ahead of any guard" {
  (nan, hours, flow) = (at_most("coolant", F64.nan()), at_most("hours", 1.0), at_most("flow", 1.0))
  expect words_at_site<Pump>([nan, hours, flow]) fails Refusal { field: "hours", .. }
  expect words_at_site<Pump>([flow, nan, nan]) fails Refusal { field: "flow", .. }
  expect words_at_site<Pump>([nan, flow, nan]) fails Refusal {
    field: "coolant",
    reason: :given_twice,
  }

  expect words_at_site<Pump>([flow, flow]) fails Refusal {
    field: "flow",
    reason: :no_guard_for_site,
  }
}

test "with site limits, the first refused guard in the fields' order is named" {
  narrow = between("pressure", 3.001, 3.0015)
  expect words_at_site<Pump>([narrow]) fails Refusal { field: "pressure", reason: :range_vanishes }
  expect words_at_site<Pump>([narrow, at_most("coolant", F64.nan())]) fails Refusal {
    field: "coolant",
    ..,
  }

  unusable = at_most("pressure", each(F64.nan(), 4.0))
  expect words_at_site<Pump>([unusable, at_least("coolant", 90.0)]) fails Refusal {
    field: "coolant",
    reason: :range_vanishes,
  }
}

data Mixture { ph: Tenths, n: u8, x: F64 } where 7 <= ph <= 8, n <= 100, 0 <= x <= 1

test "a site's faults of different kinds are refused in the fields' order" {
  (x, n, ph) = (at_most("x", 2.0), between("n", 2.25, 2.75), between("ph", 7.3, 7.4))
  expect refusal_of(() => words_at_site<Mixture>([x, n, ph]))
    == "ph: rounding leaves none of the field's values"
  expect refusal_of(() => words_at_site<Mixture>([x, n, ph], within("ph", 0.0)))
    == "n: no integer lies between its limits"
  expect refusal_of(() => words_at_site<Mixture>([x, ph], within("ph", 0.0)))
    == "x: a site's limit can't be looser than the record's 0 <= x <= 1"
}

test "the first refused guard goes by the site's limits, even if no record can be built" {
  expect words_at_site<(Pump, Reversed)>([
    at_most("0.pressure", each(F64.nan(), 4.0, 2.0)),
  ]) fails Refusal { field: "0.pressure", .. }

  mended = [at_most("0.coolant", 75.0)]
  expect words_at_site<(Pump, Reversed)>(mended, within("0.coolant", 0.0)) fails Refusal {
    field: "1.flow",
    ..,
  }

  expect words_at_site<Reversed>([at_most("flow", 4.0)]) fails Refusal { field: "flow", .. }
  expect words_at_site<Reversed>([lower_pressure]) fails Refusal { field: "pressure", .. }
}
