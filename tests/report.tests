// The report on a table that's made with no tolerances.
import steplimits { Guard, Limit, Packing, Table, guards_of }
import ./helpers { infinity }

data Plant { hz: F64, pa: F64, coolant: F64, pulses: u32 }
  where 49.95 <= hz <= 50.05, 20000 <= pa <= 110000, coolant < 81.5, pulses < 10

test "a report gives each guard's limits before and after, and what they lost" {
  packing = Packing.of_record<Plant>()
  expect packing.table.pack() == [0x523f, 0x5241, 0x74e2, 0x7bff, 0xfc00, 0x5517, 0, 0x4880]
  expect packing.report.map(line => line.guard) == guards_of<Plant>()
  expect packing.report.all(line => line.scale is none)

  [hz, pa, coolant, pulses] = packing.report else panic("there should be a line for each guard")
  expect (hz.least, hz.greatest) == (49.96875, 50.03125)
  expect hz.low_loss.is_near(0.01875, 1e-12) and hz.high_loss.is_near(0.01875, 1e-12)
  expect (pa.low_loss, pa.high_loss) == (0.0, 44_496.0)
  expect (coolant.low_loss, coolant.high_loss) == (0.0, 0.0625)
  expect (pulses.low_loss, pulses.high_loss) == (0.0, 0.0)
}

test "a report line prints its guard, its packed limits and its losses" {
  expect Packing.of_record<Plant>().report[1..].map(line => "{line}") == [
    "20000 <= pa <= 110000 is packed as 20000 to 65504, losing 0 and 44496",
    "coolant < 81.5 is packed as -Infinity to 81.4375, losing 0 and 0.0625",
    "0 <= pulses <= 9 is packed as 0 to 9, losing 0 and 0",
  ]
}

test "excluding an infinity is a limit, and all of its range is lost" {
  finite = Guard { field: "x", high: Limit { value: F64.infinity(), is_open: true } }
  expect Packing.by_hand([finite]).report[0].high_loss == F64.infinity()
}

data Tally { n: Int } where n <= 100_000

test "an integer's limit beyond 65,504 is cut to that, and the report gives the loss" {
  Packing { table, report } = Packing.of_record<Tally>()
  expect table.pack() == [0xfc00, 0x7bff]
  expect (report[0].low_loss, report[0].high_loss) == (0.0, 34_496.0)
  expect [2.5, -infinity, 65_504.0].all(n => table.accepts([n])) and not table.accepts([70_000.0])
}

test "asking for a report changes no word and no refusal" (guards: List<Guard>) {
  for guard in guards { expect_same_outcome([guard]) }
  expect_same_outcome(guards)
}

fn expect_same_outcome(guards: [Guard]) {
  plain = ("{Table.of(guards).pack()}") catch refusal { "{refusal}" }
  reported = ("{Packing.by_hand(guards).table.pack()}") catch refusal { "{refusal}" }
  expect reported == plain
}
