// A site's own limits on a record's F64 fields.
import steplimits { Guard, Limit, Packing, Refusal }
import ./helpers {
  Tenths, at_least, at_most, between, infinity, not_a_number, refusal_of, within, words_at_site,
}
import ./records { Pump, Reversed, lower_pressure }

test "a site's limit takes the place of the record's, and the other side stays" {
  expect words_at_site<Pump>([]) == [0xfc00, 0x5517, 0x4034, 0x4399]
  packing = Packing.of_record<Pump>(site_limits: [lower_pressure])
  expect packing.table.pack() == [0xfc00, 0x5517, 0x4034, 0x4300]
  expect "{packing.report[1].guard}" == "2.1 <= pressure <= 3.5"
  expect packing.report[1].high_loss == 0.0
  expect packing.report[0] == Packing.of_record<Pump>().report[0]
  expect packing.table.check([64.0, 3.6]) == :outside(1)
}

const built = words_at_site<Pump>([lower_pressure])

test "constant site limits can be packed by the build" {
  expect built == [0xfc00, 0x5517, 0x4034, 0x4300]
}

test "the order of site limits makes no difference to the table" {
  pressure = at_least("pressure", 2.5)
  coolant = Guard { ..at_least("coolant", 5.0), high: Limit { value: 75.0, is_open: true } }
  expect words_at_site<Pump>(each([pressure, coolant], [coolant, pressure]))
    == [0x4500, 0x54af, 0x4100, 0x4399]
}

data Grid { hz: F64 } where 49.5 <= hz <= 50.5

test "a site's limits get a scale if their tolerance needs one" {
  hz = between("hz", 49.95, 50.05)
  expect words_at_site<Grid>([hz]) == [0x523f, 0x5241]
  table = Packing.of_record<Grid>(within("hz", 0.0), [hz]).table
  expect table.ranges[0].scale() is not none and table.accepts([49.95]) and table.accepts([50.05])
  expect not table.accepts([each(49.95.nextafter(0.0), 50.05.nextafter(infinity))])
}

data Air { pa: F64 } where 20000 <= pa <= 110000

test "a site's limits get no scale if only the record's needed one" {
  expect Packing.of_record<Air>(within("pa", 1.0)).report[0].scale is not none
  expect words_at_site<Air>([at_most("pa", 60_000.0)], within("pa", 1.0)) == [0x74e2, 0x7b53]
}

test "a site's limits can meet a tolerance that the record's can't" {
  exact = within("coolant", 0.0)
  expect words_at_site<Pump>([], exact) fails Refusal {
    field: "coolant",
    reason: :tolerance_not_met(_),
  }

  expect words_at_site<Pump>([at_most("coolant", 75.0)], exact) == [0xfc00, 0x54b0, 0x4034, 0x4399]
}

test "a site's limits that cross are refused as they are with no tolerance" {
  expect refusal_of(() => words_at_site<Pump>([at_least("pressure", 4.0)], within("pressure", 1.0)))
    == "pressure: no 16-bit number lies between its limits"
}

data Tank { ph: Tenths } where 7 <= ph <= 8

test "a site's limits that hold none of a Decimal's values are refused as with no tolerance" {
  expect refusal_of(() => words_at_site<Tank>([between("ph", 7.31, 7.39)], within("ph", 1.0)))
    == "ph: no value of its Decimal type lies between its limits"
}

test "a site's limits that hold a value are packed or refused by their tolerance" {
  expect words_at_site<Pump>([between("pressure", 3.001, 3.0015)], within("pressure", 1.0)).size
    == 6
  below = Guard { field: "pressure", high: Limit { value: 3.5, is_open: true } }
  expect refusal_of(() => words_at_site<Pump>([below], within("pressure", 0.0)))
    == "pressure: no packing meets its tolerance of 0"
}

data Station { pump: Pump }

test "site limits need a guard's full name" {
  expect words_at_site<Station>([at_most("pump.pressure", 3.5)]) == [0xfc00, 0x5517, 0x4034, 0x4300]
  field = each("pressure", "pump.hours", "pump")
  expect refusal_of(() => words_at_site<Station>([
    at_most(field, if field == "pressure" { 3.5 } else { 5000.0 }),
  ])) == "{field}: there are site limits for this name, but no guard"
}

test "a site's NaN is refused as such, with or without a tolerance" {
  site = each(at_most("pressure", F64.nan()), between("pressure", F64.nan(), 4.0))
  expect refusal_of(() => words_at_site<Pump>([site], each(Map(), within("pressure", 1.0))))
    == "pressure: one of its limits isn't a number"
}

test "a limit that's looser than the record's is refused" {
  site = each(
    at_most("pressure", 3.8.nextafter(infinity)),
    at_least("pressure", 2.1.nextafter(0.0)),
    between("pressure", 2.5, 4.0),
    between("pressure", 4.0, 5.0),
    Guard { field: "pressure", high: Limit { value: infinity, is_open: true } },
  )
  expect refusal_of(() => words_at_site<Pump>([site], each(Map(), within("pressure", 1.0))))
    == "pressure: a site's limit can't be looser than the record's 2.1 <= pressure <= 3.8"
  expect words_at_site<Pump>([at_most("coolant", 81.5)]) fails Refusal {
    field: "coolant",
    reason: :looser_than_record(_),
  }
}

test "a site may repeat the record's limits, or give none" {
  site = each(
    between("pressure", 2.1, 3.8),
    Guard { field: "coolant", high: Limit { value: 81.5, is_open: true } },
    Guard { field: "pressure" },
  )
  expect Packing.of_record<Pump>(site_limits: [site]).report == Packing.of_record<Pump>().report
}

data Undefined { flow: F64 } where flow > not_a_number

test "a record's own empty range is refused for its tolerance, unless the site limits it" {
  tolerance = within("flow", 1.0)
  expect refusal_of(() => words_at_site<Reversed>([Guard { field: "flow" }], tolerance))
    == "flow: no packing meets its tolerance of 1"
  site = [at_most("flow", 1.0)]
  expect refusal_of(() => words_at_site<Reversed>(site, tolerance))
    == "flow: no 16-bit number lies between its limits"
  expect refusal_of(() => words_at_site<Undefined>(site, tolerance))
    == "flow: one of its limits isn't a number"
}
