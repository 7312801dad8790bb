// Packs a runbook's numeric guards into 16-bit tables, rounding each limit toward its safe side.

pub module

part fields, rules

import half { F16, F16Pair }
import type_parts { End, Nothing, Optional, Rule }
import ./rounding { round_down, round_up }
import ./scales { widen }

must not panic

pub type Limit = rounding.Limit

// The original limits on one field. A side that's left out has no limit.
pub data Guard {
  field: Text,
  low: Limit = Limit { value: -F64.infinity() },
  high: Limit = Limit { value: F64.infinity() },
}

// A guard prints as its rule would be written, as in "2.1 <= pressure <= 3.8".
Guard is Shown {
  fn text(self) -> Text {
    low = if @low.floors(-F64.infinity()) { "" } else { "{@low.value} {comparison(@low)} " }
    high = if @high.caps(F64.infinity()) { "" } else { " {comparison(@high)} {@high.value}" }
    "{low}{@field}{high}"
  }
}

fn comparison(limit: Limit) -> Str {
  if limit.is_open { "<" } else { "<=" }
}

pub fn Guard.accepts(self, x: F64) -> Bool {
  claim result
    == (@low.value <= x <= @high.value
      and not (@low.is_open and x == @low.value)
      and not (@high.is_open and x == @high.value))

  @low.floors(x) and @high.caps(x)
}

// A guard's limits as 16-bit floats. Both ends are included. They share one word, since a loop over
// records with two fields isn't vectorized.
pub type Range { bits: u32 }

Range is Equal

fn Range.of(low: F16, high: F16) -> Range {
  claim result.low() == low and result.high() == high

  Range { bits: F16Pair.of(low, high).bits() }
}

pub inline fn Range.low(self) -> F16 { F16Pair.from_bits(@bits).first() }
pub inline fn Range.high(self) -> F16 { F16Pair.from_bits(@bits).second() }

pub inline fn Range.accepts(self, x: F64) -> Bool {
  claim result == (widen(@low()) <= x <= widen(@high()))

  (widen(@low()) <= x) & (x <= widen(@high()))
}

// A range that holds only an infinity has vanished too, since no real reading could pass.
fn Range.has_vanished(self) -> Bool {
  (low, high) = (widen(@low()), widen(@high()))
  not (low <= high and low < F64.infinity() and high > -F64.infinity())
}

// One range for each guard, in the guards' order.
pub type Table { pub readonly ranges: List<Range> }
  claim every range in @ranges { not range.has_vanished() }

// A guard that can't go in a table.
pub data Refusal { field: Text, reason: RefusalReason }

pub type RefusalReason =
  | range_vanishes
  | limit_is_nan
  // The range lies between two neighboring Decimals. Only `guards_of` gives this.
  | no_decimal_fits
  // The range holds Decimals, but none once it's rounded. Only `guards_of` gives this.
  | no_decimal_survives

Refusal is Shown {
  fn text(self) -> Text {
    match @reason {
      :range_vanishes => "{@field}: no 16-bit number lies between its limits"
      :limit_is_nan => "{@field}: one of its limits isn't a number"
      :no_decimal_fits => "{@field}: no value of its Decimal type lies between its limits"
      :no_decimal_survives => "{@field}: rounding leaves none of the field's values"
    }
  }
}

// Rounds each lower limit up and each upper limit down. It refuses the first guard that's left with
// no number to accept.
pub fn Table.of(guards: [Guard]) -> Table fails Refusal {
  claim fails == any guard in guards { not has_room(guard) }
  claim if fails Refusal { field, reason } {
    any i, guard in guards {
      guard.field == field
        and not has_room(guard)
        and reason == reason_to_refuse(guard)
        and every j in 0..i { has_room(guards[j]) }
    }
  }

  claim if succeeds {
    result.ranges.size == guards.size and every i, guard in guards {
      is_safe(result.ranges[i], guard) and is_nearest(result.ranges[i], guard)
    }
  }

  var ranges = List<Range>()
  for guard in guards { ranges.push(guard.rounded()) }
  Table { ranges }
}

fn Guard.rounded(self) -> Range fails Refusal {
  claim fails == not has_room(self)
  claim if fails Refusal { field, reason } { field == @field and reason == reason_to_refuse(self) }

  claim if succeeds {
    is_safe(result, self) and is_nearest(result, self) and not result.has_vanished()
  }

  if @low.value.is_nan() or @high.value.is_nan() {
    fail Refusal { field: @field, reason: :limit_is_nan }
  }

  if round_up(@low) is some(low) and round_down(@high) is some(high) {
    range = Range.of(low, high)
    if not range.has_vanished() { return range }
  }

  fail Refusal { field: @field, reason: :range_vanishes }
}

// `outside` has the position of the first value that's out of range, which is also its guard's.
pub type Verdict = accepted | outside(Size) | wrong_size

// Whether a reading has one value for each guard, in the guards' order, and each is in range. A NaN
// is never in range.
pub fn Table.accepts(self, reading: [F64]) -> Bool {
  claim result == (reading.size == @ranges.size and every i, x in reading { @ranges[i].accepts(x) })

  if reading.size != @ranges.size { return false }
  if reading.size >= vector_threshold { return accepts_all(@ranges, reading) }
  first_outside(@ranges, reading) is none
}

// Checks a reading as `accepts` does, and says why if it's rejected.
pub fn Table.check(self, reading: [F64]) -> Verdict {
  claim (result is :wrong_size) == (reading.size != @ranges.size)
  claim if result is :accepted {
    every i, x in reading { @ranges[i].accepts(x) }
  }

  claim if result is :outside(at) {
    at < reading.size
      and not @ranges[at].accepts(reading[at])
      and every i in 0..at { @ranges[i].accepts(reading[i]) }
  }

  if reading.size != @ranges.size { return :wrong_size }
  if reading.size >= vector_threshold and accepts_all(@ranges, reading) { return :accepted }
  if first_outside(@ranges, reading) is some(at) { :outside(at) } else { :accepted }
}

// With fewer guards than this, calling the vector code costs more than it saves.
const vector_threshold = 4

// This never stops early, so that it can be vectorized.
simd fn accepts_all(ranges: [Range], reading: [F64]) -> Bool {
  require ranges.size == reading.size

  var misses = u64(0)
  for i, x in reading {
    invariant (misses == 0) == every j in 0..i { ranges[j].accepts(reading[j]) }

    misses |= u64(not ranges[i].accepts(x))
  }

  misses == 0
}

inline fn first_outside(ranges: [Range], reading: [F64]) -> Size? {
  require ranges.size == reading.size

  for i, x in reading {
    if not ranges[i].accepts(x) { return i }
  }

  none
}

// Words that no table packs to. `empty_range` has the position of the first guard that has a NaN
// for a limit, or accepts no finite number.
pub type Damaged = odd_size | empty_range(Size)

Damaged is Shown {
  fn text(self) -> Text {
    match self {
      :odd_size => "the table ends partway through a guard"
      :empty_range(position) => "guard {position} of the table accepts no number"
    }
  }
}

// Returns the words that a controller stores: for each guard in order, the bits of its lower limit
// and then those of its upper one.
pub fn Table.pack(self) -> List<u16> {
  claim result.size == 2 * @ranges.size
  claim every i, range in @ranges {
    result[2 * i] == range.low().bits() and result[2 * i + 1] == range.high().bits()
  }

  List.filled_by(2 * @ranges.size, i => {
    range = @ranges[i / 2]
    if i % 2 == 0 { range.low().bits() } else { range.high().bits() }
  })
}

// Reads what `pack` wrote. There's no checksum, so a flipped bit can give another valid table.
pub fn Table.unpack(words: [u16]) -> Table fails Damaged {
  claim fails
    == (words.size % 2 != 0 or any i in 0..words.size / 2 { range_in(words, i).has_vanished() })
  claim (fails :odd_size) == (words.size % 2 != 0)
  claim if fails :empty_range(at) {
    at < words.size / 2
      and range_in(words, at).has_vanished()
      and every i in 0..at { not range_in(words, i).has_vanished() }
  }

  claim if succeeds {
    2 * result.ranges.size == words.size
      and every i, range in result.ranges { range == range_in(words, i) }
  }

  if words.size % 2 != 0 { fail :odd_size }
  ranges = List.filled_by(words.size / 2, i => range_in(words, i))
  if ranges.find_where(range => range.has_vanished()) is some(i) { fail :empty_range(i) }
  Table { ranges }
}

fn range_in(words: [u16], position: Size) -> Range {
  require 2 * position + 1 < words.size

  Range.of(F16.from_bits(words[2 * position]), F16.from_bits(words[2 * position + 1]))
}

// Whether the guard accepts some finite 16-bit number.
spec fn has_room(guard: Guard) -> Bool {
  any x: F16 { widen(x).is_finite() and guard.accepts(widen(x)) }
}

spec fn reason_to_refuse(guard: Guard) -> RefusalReason {
  if guard.low.value.is_nan() or guard.high.value.is_nan() {
    :limit_is_nan
  } else {
    :range_vanishes
  }
}

// Whether the range accepts nothing that the guard rejects.
spec fn is_safe(range: Range, guard: Guard) -> Bool {
  every x: F64 {
    if range.accepts(x) { guard.accepts(x) }
  }
}

// Whether the range gives up no 16-bit number that the guard accepts.
spec fn is_nearest(range: Range, guard: Guard) -> Bool {
  every x: F16 {
    if guard.accepts(widen(x)) { range.accepts(widen(x)) }
  }
}
