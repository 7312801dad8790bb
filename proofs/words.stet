// Shows that reading words and writing them undo each other.

part of steplimits

// The prover doesn't know what a bit pattern stands for, so the build tries each unit's word.
type UnitSurvey { has_passed: Bool }
  claim if @has_passed {
    every word in 0x7f00..0x7f13 { widen(F16.from_bits(u16(word))).is_nan() }
  }

fn survey_units() -> UnitSurvey {
  for word in 0x7f00..0x7f13 {
    if not widen(F16.from_bits(u16(word))).is_nan() { return UnitSurvey { has_passed: false } }
  }

  UnitSurvey { has_passed: true }
}

const unit_survey = survey_units()

proof fn no_unit_is_a_limit() {
  claim every word: u16 {
    if 0x7f00 <= word <= 0x7f12 { widen(F16.from_bits(word)).is_nan() }
  }

  prove unit_survey.has_passed
}

proof fn same_parts(a: Range, b: Range) {
  require a.low() == b.low(), a.high() == b.high(), a.scale() == b.scale()

  claim a == b
}

// Words with no scales are read a pair to a guard.
proof fn reads_plain(words: [u16], plain: [Range], pair: Int) {
  require words.size <= 1 << 48, words.size == 2 * plain.size, 0 <= pair <= plain.size
  require every i, range in plain { range == limits_at(words, i) and scale_at(words, i) is none }
  decreases pair
  claim ranges_before(words, pair) == plain[..pair]

  if pair > 0 { reads_plain(words, plain, pair - 1) }
}

// What was read so far writes back as the same words, but for a scale that's waiting for its
// limits.
proof fn writes_back(words: [u16], pair: Int) {
  require words.size <= 1 << 48, 0 <= pair <= words.size / 2
  require every i in 0..words.size / 2 { not is_damaged(words, i) }
  decreases pair

  spec done = if pair > 0 and scale_at(words, pair - 1) is not none { pair - 1 } else { pair }
  claim words_for(ranges_before(words, pair)) == words[..2 * done]

  if pair > 0 {
    no_unit_is_a_limit()
    writes_back(words, pair - 1)
  }
}

// Words that start with those of some ranges are read as those ranges, up to there.
proof fn reads_back(words: [u16], ranges: [Range]) {
  spec size = words_for(ranges).size

  require words.size <= 1 << 48, size <= words.size, words[..size] == words_for(ranges)
  require every range in ranges { not range.has_vanished() }
  decreases ranges.size

  claim size % 2 == 0 and ranges_before(words, size / 2) == ranges
  claim size < 2 or scale_at(words, size / 2 - 1) is none
  claim every pair in 0..size / 2 { not is_damaged(words, pair) }

  if ranges.last() is some(last) {
    before = ranges[..ranges.size - 1]
    start = words_for(before).size
    no_unit_is_a_limit()
    prove words_for(ranges) == words_for(before) + words_of(last)
    prove words[..start] == words_for(before)
    prove words[start..size] == words_of(last)
    reads_back(words, before)
    prove words[size - 2] == last.low().bits() and words[size - 1] == last.high().bits()
    prove scale_at(words, size / 2 - 1) is none
    if last.scale() is some(scale) {
      prove size == start + 4
      prove words[start] == scale.words().0 and words[start + 1] == scale.words().1
      prove scale_at(words, start / 2) == scale
      prove ranges_before(words, start / 2 + 1) == before
    } else {
      prove size == start + 2
    }

    same_parts(range_at(words, size / 2 - 1), last)
    prove ranges_before(words, size / 2) == before + [last]
  }
}

proof fn two_words_each(ranges: [Range]) {
  require every range in ranges { range.scale() is none }
  decreases ranges.size
  claim words_for(ranges).size == 2 * ranges.size
  claim every i, range in ranges {
    words_for(ranges)[2 * i] == range.low().bits()
      and words_for(ranges)[2 * i + 1] == range.high().bits()
  }

  if ranges.size > 0 { two_words_each(ranges[..ranges.size - 1]) }
}
