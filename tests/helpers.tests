// What the tests in this folder share.
import steplimits { Guard, Limit, Packing, Reading, Table, Tolerances, guards_of }

pub const infinity = F64.infinity()
pub const not_a_number = 0.0 / 0.0

pub type Tenths = Decimal(1)
pub type Hundredths = Decimal(2)
pub type Finest = Decimal(11)

pub fn closed(value: F64) -> Limit { Limit { value } }
pub fn open(value: F64) -> Limit { Limit { value, is_open: true } }

pub fn at_least(field: Str, low: F64) -> Guard { Guard { field, low: closed(low) } }
pub fn at_most(field: Str, high: F64) -> Guard { Guard { field, high: closed(high) } }

pub fn between(field: Str, low: F64, high: F64) -> Guard {
  Guard { field, low: closed(low), high: closed(high) }
}

// A tolerance for one field.
pub fn within(field: Text, tolerance: F64) -> Tolerances { Map.of_pairs([(field, tolerance)]) }

pub fn table_of<R: Reading>() -> Table { Table.of(guards_of<R>()) }

// Each guard's limits as they're stored.
pub fn stored_limits(table: Table) -> List<(F64, F64)> {
  table.ranges.map(range => (F64(range.low().to_f32()), F64(range.high().to_f32())))
}

// The table that a controller gets for a record that has one tolerance.
pub fn table_within<R: Reading>(field: Text, tolerance: F64) -> Table {
  Table.unpack(Packing.of_record<R>(within(field, tolerance)).table.pack())
}

// Whether a table's first guard has a scale.
pub fn is_scaled(table: Table) -> Bool { table.ranges[0].scale() is not none }

pub fn words_at_site<R: Reading>(
  site_limits: [Guard],
  tolerances: Tolerances = Map(),
) -> List<u16> {
  Packing.of_record<R>(tolerances, site_limits).table.pack()
}

// Packs a record whose only field is named x, with a site's limits on it.
pub fn packed_at_site<R: Reading>(
  low: Limit = closed(-infinity),
  high: Limit = closed(infinity),
  tolerance: F64? = none,
) -> Packing {
  tolerances = if tolerance is some(most) { within("x", most) } else { Tolerances() }
  Packing.of_record<R>(tolerances, [Guard { field: "x", low, high }])
}

// The message that a call fails with, or none if it succeeds.
pub fn refusal_of<T, E: Shown>(call: fn() -> T fails E) -> Text? {
  _ = call() catch refusal { return "{refusal}" }
  none
}

// Each guard's field, with its limits once they're rounded.
pub fn rounded<R: Reading>() -> List<Text> {
  guards = guards_of<R>()
  table = Table.of(guards)
  List.filled_by(guards.size, i => {
    range = table.ranges[i]
    "{guards[i].field} {F64(range.low().to_f32())} {F64(range.high().to_f32())}"
  })
}

pub fn expect_same_with_a_report<R: Reading>() {
  plain = ("{Table.of(guards_of<R>()).pack()}") catch problem { "{problem}" }
  reported = ("{Packing.of_record<R>().table.pack()}") catch problem { "{problem}" }
  expect reported == plain
}
