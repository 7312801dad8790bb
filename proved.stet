// The package's promises that span several calls. Users can't import this file.
import half { F16 }
import ./steplimits { Guard, Packing, Range, Table, Tolerances }

// Rounds, packs, unpacks and checks, as a build and a controller would between them.
pub fn is_accepted_when_packed(guards: [Guard], reading: [F64]) -> Bool {
  // A reading that the packed check accepts is accepted by the original limits.
  claim if succeeds and result { obeys(guards, reading) }

  // A good reading that's made of 16-bit values is never rejected.
  claim if succeeds and obeys(guards, reading) and every x in reading { is_16_bit(x) } { result }

  // Only a guard that leaves no number to accept can stop it, and it always ends.
  claim succeeds == every guard in guards { accepts_a_number(guard) }
  claim terminates

  Table.unpack(Table.of(guards).pack()).accepts(reading)
}

// The same with tolerances, which may put any guard on a scale.
pub fn is_accepted_within(guards: [Guard], tolerances: Tolerances, reading: [F64]) -> Bool {
  claim if succeeds and result { obeys(guards, reading) }
  claim terminates

  Table.unpack(Packing.by_hand(guards, tolerances).table.pack()).accepts(reading)
}

// The table that a controller gets, if it's made with tolerances.
pub fn unpacked_within(guards: [Guard], tolerances: Tolerances) -> Table {
  // No limit moves further than its tolerance.
  claim if succeeds {
    result.ranges.size == guards.size and every i, guard in guards {
      if tolerances.get(guard.field) is some(tolerance) {
        is_held(guard, result.ranges[i], tolerance)
      }
    }
  }

  // So a good reading is only rejected if it's within the tolerance of a limit.
  claim if succeeds {
    every i, guard in guards {
      if tolerances.get(guard.field) is some(tolerance) {
        passes_inside(guard, result.ranges[i], tolerance)
      }
    }
  }

  table = Table.unpack(Packing.by_hand(guards, tolerances).table.pack())
  prove every i, guard in guards {
    if tolerances.get(guard.field) is some(tolerance) {
      passes_inside(guard, table.ranges[i], tolerance)
    }
  } by {
    if tolerances.get(guard.field) is some(tolerance) {
      held_passes(guard, table.ranges[i], tolerance)
    }
  }

  table
}

spec fn is_held(guard: Guard, range: Range, tolerance: F64) -> Bool {
  (low, high) = (guard.low.value, guard.high.value)
  (range.least() == low or (range.least() - low).abs() <= tolerance)
    and (range.greatest() == high or (range.greatest() - high).abs() <= tolerance)
}

spec fn passes_inside(guard: Guard, range: Range, tolerance: F64) -> Bool {
  every x: F64 {
    if guard.accepts(x) and x - guard.low.value > tolerance and x - guard.high.value < -tolerance {
      range.accepts(x)
    }
  }
}

proof fn held_passes(guard: Guard, range: Range, tolerance: F64) {
  require is_held(guard, range, tolerance)

  claim passes_inside(guard, range, tolerance)
}

spec fn obeys(guards: [Guard], reading: [F64]) -> Bool {
  reading.size == guards.size and every i, guard in guards { guard.accepts(reading[i]) }
}

spec fn is_16_bit(x: F64) -> Bool {
  any half_float: F16 { F64(half_float.to_f32()) == x }
}

spec fn accepts_a_number(guard: Guard) -> Bool {
  any word: u16 { value_of(word).is_finite() and guard.accepts(value_of(word)) }
}

// A controller may compare with the words itself, so these claims read them as it would, without
// any of the package's code.
pub fn stored_words(guards: [Guard]) -> List<u16> {
  claim succeeds == every guard in guards { accepts_a_number(guard) }
  claim if succeeds { result.size == 2 * guards.size }

  // Nothing between a guard's two words breaks its limits.
  claim if succeeds {
    every i, guard in guards {
      every x: F64 {
        if value_of(result[2 * i]) <= x <= value_of(result[2 * i + 1]) { guard.accepts(x) }
      }
    }
  }

  // No other word would do in place of either, and let more through.
  claim if succeeds {
    every i, guard in guards {
      every word: u16 {
        if guard.accepts(value_of(word)) {
          value_of(result[2 * i]) <= value_of(word) <= value_of(result[2 * i + 1])
        }
      }
    }
  }

  Table.of(guards).pack()
}

spec fn value_of(word: u16) -> F64 { F64(F16.from_bits(word).to_f32()) }

// Unpacking changes no word, and accepts any in which each pair leaves a number to accept, or is a
// scale that such a pair follows.
pub fn repacked(words: [u16]) -> List<u16> {
  claim if succeeds { result == words }
  claim succeeds
    == (words.size % 2 == 0 and every i in 0..words.size / 2 {
      are_limits(words, 2 * i)
        or (0x7f00 <= words[2 * i] <= 0x7f12 and are_limits(words, 2 * i + 2))
    })

  prove every i in 0..words.size / 2 {
    are_limits(words, 2 * i) == spans(value_of(words[2 * i]), value_of(words[2 * i + 1]))
  } by {
    spans_a_number(value_of(words[2 * i]), value_of(words[2 * i + 1]))
  }

  Table.unpack(words).pack()
}

spec fn are_limits(words: [u16], at: Int) -> Bool {
  0 <= at < words.size - 1 and leaves_a_number(value_of(words[at]), value_of(words[at + 1]))
}

spec fn leaves_a_number(low: F64, high: F64) -> Bool {
  any x: F64 { x.is_finite() and low <= x <= high }
}

spec fn spans(low: F64, high: F64) -> Bool {
  low <= high and low < F64.infinity() and high > -F64.infinity()
}

proof fn spans_a_number(low: F64, high: F64) {
  claim leaves_a_number(low, high) == spans(low, high)
}

// Packing a table and unpacking it gives the same scales and limits in the same order.
pub fn round_trip(table: Table) -> Table {
  claim succeeds and result.ranges == table.ranges

  Table.unpack(table.pack())
}
