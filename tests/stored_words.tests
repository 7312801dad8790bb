// Writing a table as 16-bit words, and reading it back.
import steplimits { Damaged, Scale, Table }
import ./helpers { infinity, stored_limits }
import ./records { runbook }

test "a table packs to the words that were worked out by hand" {
  words: List<u16> = [0xfc00, 0x5517, 0x4034, 0x4399]
  expect Table.of(runbook).pack() == words
  expect stored_limits(Table.unpack(words)) == [(-infinity, 81.4375), (2.1015625, 3.798828125)]
  expect Table.of([]).pack().is_empty() and Table.unpack([]).ranges.is_empty()
}

test "words that no table packs to are refused" {
  expect Table.unpack([0, 0, 0]) fails :odd_size

  // These are the wrong way round, a NaN on each side, and each infinity alone.
  (low, high) = each((0x4000, 0x3c00), (0xffff, 0), (0, 0x7c01), (0x7c00, 0x7c00), (0xfc00, 0xfc00))
  expect Table.unpack([0, 0, u16(low), u16(high)]) fails :empty_range(1)
}

test "the message for damaged words says where they are" {
  expect "{Damaged.odd_size}" == "the table ends partway through a guard"
  expect "{Damaged.empty_range(3)}" == "guard 3 of the table accepts no number"
}

// Tables that have scales.

const mixed: List<u16> = [0x7f07, 0x1388, 0xc500, 0x4500, 0xfc00, 0x5517]

fn ends(table: Table) -> List<(F64, F64)> {
  table.ranges.map(range => (range.least(), range.greatest()))
}

test "a scale is two words ahead of its guard's limits" {
  table = Table.unpack(mixed)
  expect ends(table) == [(49.95, 50.05), (-F64.infinity(), 81.4375)]
  expect table.ranges.map(range => range.scale()) == [Scale { power: -2, zero: 5000 }, none]
  expect table.pack() == mixed
}

test "a scale's zero is in two's complement" {
  expect ends(Table.unpack([0x7f08, 0xf830, 0x0000, 0x7c00])) == [(-200.0, F64.infinity())]
}

test "the first and last units unpack, and so does a zero that looks like a unit" {
  table = Table.unpack([0x7f00, 0x7f00, 0x0000, 0x3c00, 0x7f12, 0x8000, 0x0000, 0x3c00])
  expect ends(table) == [(32_512e-9, 32_513e-9), (-32_768e9, -32_767e9)]
}

test "readings stay in their own units, and a verdict counts guards" {
  table = Table.unpack(mixed)
  expect table.check([50.05, 81.5]) == :outside(1)
  expect table.check([49.95, 81.4375]) == :accepted
  expect table.check([5.0, 0.0]) == :outside(0) and not table.ranges[0].accepts(5.0)
  expect table.check([F64.nan(), 0.0]) == :outside(0)
  expect table.check([50.0, 0.0, 0.0]) == :wrong_size and not table.accepts([50.0])
}

test "a scale has to be followed by a pair of limits, and damage counts guards" {
  scale = mixed[..2]
  expect Table.unpack(scale) fails :empty_range(0)
  expect Table.unpack(mixed + scale) fails :empty_range(2)
  expect Table.unpack(mixed + scale + mixed) fails :empty_range(2)
  expect Table.unpack(mixed[..3]) fails :odd_size

  // These are the wrong way round, a NaN on each side, and each infinity alone.
  (low, high) = each((0x4000, 0x3c00), (0xffff, 0), (0, 0x7f07), (0x7c00, 0x7c00), (0xfc00, 0xfc00))
  expect Table.unpack(mixed + scale + [u16(low), u16(high)]) fails :empty_range(2)
}

test "a word just outside the units is damage" {
  var words = copy mixed
  words[0] = each(0x7eff, 0x7f13, 0xff07)
  expect Table.unpack(words) fails :empty_range(0)
}

// Tries tables on both sides of the size at which one with no scales is checked by vectors.
test "a table's only scale is applied wherever it is" {
  for size in 1..=20 {
    for at in 0..size {
      var words = List<u16>(), reading = List.filled(size, 1.0)
      for i in 0..size {
        words.extend(if i == at { mixed[..4] } else { mixed[4..] })
      }

      table = Table.unpack(words)
      expect table.check(reading) == :outside(at) and not table.accepts(reading)
      reading[at] = 50.05
      expect table.check(reading) == :accepted and table.accepts(reading)
    }
  }
}

type Magnitude = u16 where it < 0x7c00

test "any scales and limits come back in order" (guards: List<(Scale?, Magnitude, Magnitude)>) {
  var words = List<u16>()
  for (scale, below, above) in guards {
    if scale is some(on) { words.extend([u16(0x7f09 + on.power), u16.wrap(on.zero)]) }
    words.extend([0x8000 + below, above])
  }

  table = Table.unpack(words)
  expect table.ranges.map(range => range.scale()) == guards.map(guard => guard.0)
  expect table.pack() == words
}
