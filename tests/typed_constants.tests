// A constant of one float type that limits a field of the other. The compiler reports it as its
// text, which isn't quite the limit that the record has.
import steplimits { Packing, Reading, Table, guards_of }

fn collected<R: Reading>() -> Text { "{guards_of<R>()[0]}" }

const seven_tenths: F32 = 0.7
const tenth: F32 = 0.1
const top: F64 = 3.7

data Valve { x: F64 } where x <= seven_tenths
data Flow { x: F64 } where x >= tenth
data Pump { pressure: F32 } where 2 <= pressure <= top

test "a collected guard has its constant's real value" {
  guards = guards_of<Valve>()
  expect not guards[0].accepts(0.7)
  expect not Packing.by_hand(guards, Map.of_pairs([("x", 0.0)])).table.accepts([0.7])
  expect Table.of(guards).pack() == [0xfc00, 0x3999]

  expect collected<Valve>() == "x <= 0.699999988079071"
  expect collected<Flow>() == "0.10000000149011612 <= x"
  expect collected<Pump>() == "2 <= pressure <= 3.6999998092651367"
  expect not guards_of<Pump>()[0].accepts(F32(3.7))
}
