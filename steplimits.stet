// Packs a runbook's numeric guards into 16-bit tables, rounding each limit toward its safe side.

pub module

part constants
part fields
part from_record
part packing
part refusals
part rules
part samples
part search
part site
part words
part proofs/words

import half { F16, F16Pair }
import type_parts { End, Nothing, Optional, Rule }
import ./limits { Side }
import ./rounding { round_down, round_up }
import ./scales { max_finite, max_power, value_on, widen }
import ./values { Kind, Places, Rank, Values, units_in_one }

must not panic

pub type Power = scales.Power

pub type Limit = limits.Limit
pub type Scale = scales.Scale

// The original limits on one field. A side that's left out has no limit.
pub data Guard {
  field: Text,
  low: Limit = Limit { value: -F64.infinity() },
  high: Limit = Limit { value: F64.infinity() },
}

// A guard prints as its rule would be written, as in "2.1 <= pressure <= 3.8".
Guard is Shown {
  fn text(self) -> Text {
    low = if @low.is_absent(:low) { "" } else { "{@low.value} {comparison(@low)} " }
    high = if @high.is_absent(:high) { "" } else { " {comparison(@high)} {@high.value}" }
    "{low}{@field}{high}"
  }
}

fn comparison(limit: Limit) -> Str {
  if limit.is_open { "<" } else { "<=" }
}

pub fn Guard.accepts(self, x: F64) -> Bool {
  claim result
    == (@low.value <= x <= @high.value
      and not (@low.is_open and x == @low.value)
      and not (@high.is_open and x == @high.value))

  @low.floors(x) and @high.caps(x)
}

inline fn Guard.limit(self, side: Side) -> Limit {
  if side is :low { @low } else { @high }
}

fn Guard.has_a_limit(self) -> Bool { not (@low.is_absent(:low) and @high.is_absent(:high)) }

fn Guard.has_nan(self) -> Bool { @low.value.is_nan() or @high.value.is_nan() }

// The stricter limit on each side.
fn Guard.within(self, other: Guard) -> Guard {
  claim result.field == @field
  claim every x: F64 { result.accepts(x) == (@accepts(x) and other.accepts(x)) }

  var guard = self
  guard.raise_low(other.low)
  guard.lower_high(other.high)
  guard
}

fn Guard.raise_low(edit self, limit: Limit) {
  claim every x: F64 { @accepts(x) == ((old self).accepts(x) and limit.floors(x)) }

  if limit.value.is_nan() or @low.floors(limit.value) { @low = limit }
}

fn Guard.lower_high(edit self, limit: Limit) {
  claim every x: F64 { @accepts(x) == ((old self).accepts(x) and limit.caps(x)) }

  if limit.value.is_nan() or @high.caps(limit.value) { @high = limit }
}

// A guard's limits as 16-bit floats, and the scale that they're on, if any. Both ends are included.
// They all share one number, since a loop over records with two fields isn't vectorized. Its low
// half has the limits, and its high half has the scale's words, or 0.
pub type Range { bits: u64 }
  claim @bits >> 32 == scale_bits(scale_in(@bits))

Range is Equal

inline fn Range.of(low: F16, high: F16, scale: Scale?) -> Range {
  claim result.low() == low and result.high() == high and result.scale() == scale

  Range { bits: (scale_bits(scale) << 32) | u64(F16Pair.of(low, high).bits()) }
}

inline fn scale_bits(scale: Scale?) -> u64 {
  (unit, zero) = scale?.words() else return 0
  (u64(zero) << 16) | u64(unit)
}

inline fn scale_in(bits: u64) -> Scale? {
  Scale.from_words(u16.wrap(bits >> 32), u16.wrap(bits >> 48))
}

pub inline fn Range.scale(self) -> Scale? { scale_in(@bits) }

// The limits as they're stored. They're only in the field's own units if there's no scale.
pub inline fn Range.low(self) -> F16 { F16Pair.from_bits(u32.wrap(@bits)).first() }
pub inline fn Range.high(self) -> F16 { F16Pair.from_bits(u32.wrap(@bits)).second() }

// The limits in the field's own units.
pub inline fn Range.least(self) -> F64 { value_on(@scale(), @low()) }
pub inline fn Range.greatest(self) -> F64 { value_on(@scale(), @high()) }

pub inline fn Range.accepts(self, x: F64) -> Bool {
  claim result == (@least() <= x <= @greatest())

  (@least() <= x) & (x <= @greatest())
}

// This doesn't look for a scale, which would slow down a table that has none.
inline fn Range.accepts_unscaled(self, x: F64) -> Bool {
  claim if @scale() is none { result == @accepts(x) }

  (widen(@low()) <= x) & (x <= widen(@high()))
}

// A range that holds only an infinity has vanished too, since no real reading could pass. A scale
// keeps values in order, so it makes no difference.
fn Range.has_vanished(self) -> Bool {
  (low, high) = (widen(@low()), widen(@high()))
  not (low <= high and low < F64.infinity() and high > -F64.infinity())
}

// One range for each guard, in the guards' order.
pub type Table { pub readonly ranges: List<Range>, has_scales: Bool }
  claim every range in @ranges { not range.has_vanished() }
  claim @has_scales == any range in @ranges { range.scale() is not none }

fn Table.holding(take ranges: List<Range>) -> Table {
  proved require every range in ranges { not range.has_vanished() }

  claim result.ranges == ranges

  has_scales = ranges.any(range => range.scale() is not none)
  Table { ranges, has_scales }
}

// Rounds each lower limit up and each upper limit down. It refuses the first guard that's left with
// no number to accept.
pub fn Table.of(guards: [Guard]) -> Table fails Refusal {
  claim fails == any guard in guards { not has_room(guard) }
  claim if fails Refusal { field, reason } {
    any i, guard in guards {
      guard.field == field
        and not has_room(guard)
        and reason == reason_to_refuse(guard)
        and every j in 0..i { has_room(guards[j]) }
    }
  }

  claim if succeeds {
    result.ranges.size == guards.size and every i, guard in guards {
      is_rounded(result.ranges[i], guard) and result.ranges[i].scale() is none
    }
  }

  var ranges = List<Range>()
  for guard in guards { ranges.push(guard.rounded()) }
  Table { ranges, has_scales: false }
}

fn Guard.rounded(self) -> Range fails Refusal {
  claim fails == not has_room(self)
  claim if fails Refusal { field, reason } { field == @field and reason == reason_to_refuse(self) }

  claim if succeeds { is_rounded(result, self) and result.scale() is none }

  @rounded_on(none) else fail @vanished()
}

// The refusal for a guard that holds no finite 16-bit number.
fn Guard.vanished(self) -> Refusal {
  Refusal { field: @field, reason: if @has_nan() { :limit_is_nan } else { :range_vanishes } }
}

// Returns none if the range vanishes.
inline fn Guard.rounded_on(self, scale: Scale?) -> Range? {
  claim if result is some(range) { is_rounded(range, self) and range.scale() == scale }

  range = Range.of(try round_up(@low, scale), try round_down(@high, scale), scale)
  if range.has_vanished() { none } else { range }
}

// Whether two guards get the same range with no scale, or both vanish.
fn Guard.packs_like(self, other: Guard) -> Bool {
  claim if result and has_room(self) {
    every x: F16 { other.accepts(widen(x)) == @accepts(widen(x)) }
  }

  @rounded_on(none) == other.rounded_on(none)
}

// `outside` has the position of the first value that's out of range, which is also its guard's.
pub type Verdict = accepted | outside(Size) | wrong_size

// Whether a reading has one value for each guard, in the guards' order, and each is in range. A NaN
// is never in range.
pub fn Table.accepts(self, reading: [F64]) -> Bool {
  claim result == (reading.size == @ranges.size and every i, x in reading { @ranges[i].accepts(x) })

  if reading.size != @ranges.size { return false }
  if @has_scales { return first_outside_scaled(@ranges, reading) is none }
  if reading.size >= vector_threshold { return accepts_all(@ranges, reading) }
  first_outside(@ranges, reading) is none
}

// Checks a reading as `accepts` does, and says why if it's rejected.
pub fn Table.check(self, reading: [F64]) -> Verdict {
  claim (result is :wrong_size) == (reading.size != @ranges.size)
  claim if result is :accepted {
    every i, x in reading { @ranges[i].accepts(x) }
  }

  claim if result is :outside(at) {
    at < reading.size
      and not @ranges[at].accepts(reading[at])
      and every i in 0..at { @ranges[i].accepts(reading[i]) }
  }

  if reading.size != @ranges.size { return :wrong_size }
  if @has_scales { return verdict(first_outside_scaled(@ranges, reading)) }
  if reading.size >= vector_threshold and accepts_all(@ranges, reading) { return :accepted }
  verdict(first_outside(@ranges, reading))
}

inline fn verdict(outside: Size?) -> Verdict {
  if outside is some(at) { :outside(at) } else { :accepted }
}

// With fewer guards than this, calling the vector code costs more than it saves.
const vector_threshold = 4

// This never stops early, so that it can be vectorized.
simd fn accepts_all(ranges: [Range], reading: [F64]) -> Bool {
  require ranges.size == reading.size

  var misses = u64(0)
  for i, x in reading {
    invariant (misses == 0) == every j in 0..i { ranges[j].accepts_unscaled(reading[j]) }

    misses |= u64(not ranges[i].accepts_unscaled(x))
  }

  misses == 0
}

inline fn first_outside(ranges: [Range], reading: [F64]) -> Size? {
  require ranges.size == reading.size

  for i, x in reading {
    if not ranges[i].accepts_unscaled(x) { return i }
  }

  none
}

fn first_outside_scaled(ranges: [Range], reading: [F64]) -> Size? {
  require ranges.size == reading.size

  for i, x in reading {
    if not ranges[i].accepts(x) { return i }
  }

  none
}

// Whether the guard accepts some finite 16-bit number.
spec fn has_room(guard: Guard) -> Bool {
  any x: F16 { widen(x).is_finite() and guard.accepts(widen(x)) }
}

spec fn reason_to_refuse(guard: Guard) -> RefusalReason {
  if guard.low.value.is_nan() or guard.high.value.is_nan() {
    :limit_is_nan
  } else {
    :range_vanishes
  }
}

spec fn is_rounded(range: Range, guard: Guard) -> Bool {
  is_safe(range, guard) and is_nearest(range, guard) and not range.has_vanished()
}

// Whether the range accepts nothing that the guard rejects.
spec fn is_safe(range: Range, guard: Guard) -> Bool {
  every x: F64 {
    if range.accepts(x) { guard.accepts(x) }
  }
}

// Whether the range gives up no value on its scale that the guard accepts.
spec fn is_nearest(range: Range, guard: Guard) -> Bool {
  every x: F16 {
    if guard.accepts(value_on(range.scale(), x)) { range.accepts(value_on(range.scale(), x)) }
  }
}
