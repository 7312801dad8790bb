// Writes a table as 16-bit words, and reads it back. The words come in pairs, and each pair is a
// scale or a guard's limits.

part of steplimits

// Words that no table packs to. `empty_range` has the position of the first guard that has a NaN
// for a limit, accepts no finite number, or has a scale and no limits.
pub type Damaged = odd_size | empty_range(Size)

Damaged is Shown {
  fn text(self) -> Text {
    match self {
      :odd_size => "the table ends partway through a guard"
      :empty_range(position) => "guard {position} of the table accepts no number"
    }
  }
}

// Returns the words that a controller stores: for each guard in order, the two words of its scale
// if it has one, the bits of its lower limit and then those of its upper one.
pub fn Table.pack(self) -> List<u16> {
  claim result == words_for(@ranges)
  claim result.size % 2 == 0 and ranges_before(result, result.size / 2) == @ranges
  claim every pair in 0..result.size / 2 { not is_damaged(result, pair) }
  claim if not @has_scales {
    result.size == 2 * @ranges.size and every i, range in @ranges {
      result[2 * i] == range.low().bits() and result[2 * i + 1] == range.high().bits()
    }
  }

  var words = List<u16>()
  words.reserve(2 * @ranges.size)
  for range in @ranges {
    if range.scale() is some(scale) {
      (unit, zero) = scale.words()
      words.extend([unit, zero])
    }

    words.extend([range.low().bits(), range.high().bits()])
  }

  proof reads_back(words, @ranges)
  if not @has_scales {
    proof two_words_each(@ranges)
  }

  words
}

// Reads what `pack` wrote. There's no checksum, so a flipped bit can give another valid table.
pub fn Table.unpack(words: [u16]) -> Table fails Damaged {
  claim fails == (words.size % 2 != 0 or any pair in 0..words.size / 2 { is_damaged(words, pair) })
  claim (fails :odd_size) == (words.size % 2 != 0)
  claim if fails :empty_range(at) {
    any pair in 0..words.size / 2 {
      is_damaged(words, pair)
        and at == ranges_before(words, pair).size
        and every earlier in 0..pair { not is_damaged(words, earlier) }
    }
  }

  claim if succeeds {
    result.ranges == ranges_before(words, words.size / 2) and words_for(result.ranges) == words
  }

  if words.size % 2 != 0 { fail :odd_size }
  proof no_unit_is_a_limit()

  // Most tables have no scales, and this way of reading those is vectorized.
  plain = List.filled_by(words.size / 2, pair => limits_at(words, pair))
  if plain.count(range => range.has_vanished()) == 0 {
    prove every pair, range in plain { not range.has_vanished() and scale_at(words, pair) is none }
    proof reads_plain(words, plain, plain.size)
    return Table { ranges: plain, has_scales: false }
  }

  var ranges = List<Range>()
  for pair in 0..words.size / 2 {
    invariant ranges == ranges_before(words, pair)

    if is_damaged(words, pair) { fail :empty_range(ranges.size) }
    if scale_at(words, pair) is none { ranges.push(range_at(words, pair)) }
  }

  proof writes_back(words, words.size / 2)
  Table.holding(ranges)
}

fn is_damaged(words: [u16], pair: Size) -> Bool {
  require 2 * pair + 1 < words.size

  if scale_at(words, pair) is none { return limits_at(words, pair).has_vanished() }
  2 * pair + 3 >= words.size or limits_at(words, pair + 1).has_vanished()
}

fn scale_at(words: [u16], pair: Size) -> Scale? {
  require 2 * pair + 1 < words.size

  Scale.from_words(words[2 * pair], words[2 * pair + 1])
}

inline fn limits_at(words: [u16], pair: Size, scale: Scale? = none) -> Range {
  require 2 * pair + 1 < words.size

  Range.of(F16.from_bits(words[2 * pair]), F16.from_bits(words[2 * pair + 1]), scale)
}

// A pair of limits, on the scale that's just ahead of them if there is one.
fn range_at(words: [u16], pair: Size) -> Range {
  require 2 * pair + 1 < words.size

  limits_at(words, pair, if pair == 0 { none } else { scale_at(words, pair - 1) })
}

spec fn ranges_before(words: [u16], pair: Int) -> [Range] {
  if not 0 < pair <= words.size / 2 or words.size > 1 << 48 { return [] }
  last = if scale_at(words, pair - 1) is none { [range_at(words, pair - 1)] } else { [] }
  ranges_before(words, pair - 1) + last
}

spec fn words_for(ranges: [Range]) -> [u16] {
  last = ranges.last() else return []
  words_for(ranges[..ranges.size - 1]) + words_of(last)
}

spec fn words_of(range: Range) -> [u16] {
  (low, high) = (range.low().bits(), range.high().bits())
  some(scale) = range.scale() else return [low, high]
  [scale.words().0, scale.words().1, low, high]
}
