// The package's promises that span several calls. Users can't import this file.
import ./steplimits { Guard, Table }

// A reading that the packed check accepts is accepted by the original limits.
pub fn is_accepted_when_packed(guards: [Guard], reading: [F64]) -> Bool {
  claim if succeeds and result {
    reading.size == guards.size and every i, guard in guards { guard.accepts(reading[i]) }
  }

  Table.unpack(Table.of(guards).pack()).accepts(reading)
}

// Packing a table and unpacking it gives the same limits in the same order.
pub fn round_trip(table: Table) -> Table {
  claim succeeds and result.ranges == table.ranges

  Table.unpack(table.pack())
}
