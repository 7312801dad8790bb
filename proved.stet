// The package's promises that span several calls. Users can't import this file.
import half { F16 }
import ./steplimits { Guard, Table }

// Rounds, packs, unpacks and checks, as a build and a controller would between them.
pub fn is_accepted_when_packed(guards: [Guard], reading: [F64]) -> Bool {
  // A reading that the packed check accepts is accepted by the original limits.
  claim if succeeds and result { obeys(guards, reading) }

  // A good reading that's made of 16-bit values is never rejected.
  claim if succeeds and obeys(guards, reading) and every x in reading { is_16_bit(x) } { result }

  Table.unpack(Table.of(guards).pack()).accepts(reading)
}

spec fn obeys(guards: [Guard], reading: [F64]) -> Bool {
  reading.size == guards.size and every i, guard in guards { guard.accepts(reading[i]) }
}

spec fn is_16_bit(x: F64) -> Bool {
  any half_float: F16 { F64(half_float.to_f32()) == x }
}

// Packing a table and unpacking it gives the same limits in the same order.
pub fn round_trip(table: Table) -> Table {
  claim succeeds and result.ranges == table.ranges

  Table.unpack(table.pack())
}
