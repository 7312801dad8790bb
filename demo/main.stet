// Packs the guards of one runbook step, and checks some readings as a controller would.
import steplimits { Table, guards_of }

type Celsius = F64 where it > -273.15

data PumpStart { coolant: Celsius, pressure: F64, duty: u8 }
  where coolant < 81.5, 2.1 <= pressure <= 3.8, duty <= 100

data Dosing { flow: F64 } where 2.1 <= flow <= 2.101

// These are worked out by the build, so a refusal would stop it.
const guards = guards_of<PumpStart>()
const words = Table.of(guards).pack()

fn main() {
  table = Table.unpack(words)
  for i, range in table.ranges {
    Console.print("{guards[i]} is packed as {range.low()} to {range.high()}")
  }

  for reading in [[64.0, 3.0, 80.0], [81.5, 3.0, 80.0], [64.0, 3.8, 80.0]] {
    verdict = match table.check(reading) {
      :accepted => "is accepted"
      :outside(at) => "is rejected for its {guards[at].field}"
      :wrong_size => "has the wrong number of values"
    }

    Console.print("{reading} {verdict}")
  }

  _ = Table.of(guards_of<Dosing>()) catch refusal { Console.print("Dosing is refused. {refusal}") }
}
