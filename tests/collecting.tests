// Collecting guards from a record's rules.
import half { F16 }
import steplimits { Guard, Limit, Table, guards_of }
import ./helpers { Tenths, expect_same_with_a_report, rounded, table_of }
import ./lent { Lent }
import ./records { Cooling, Frigid, NarrowSliver, Trickle }
import ./typed_constants { Mixed }

test "limited fields are collected in the record's order" {
  coolant = Guard { field: "coolant", high: Limit { value: 81.5, is_open: true } }
  pressure = Guard { field: "pressure", low: Limit { value: 2.1 }, high: Limit { value: 3.8 } }
  expect guards_of<Cooling>() == [coolant, pressure]
}

data Layered { a: F64, b: F64, c: F64 }
  where a <= 2,
    a < 2,
    a <= 9,
    a > 1,
    a >= 1,
    a >= 0,
    b < 2,
    b <= 2,
    b >= 1,
    b > 1,
    c <= 9,
    c <= 2,
    c >= 0,
    c >= 1

test "the strictest rule on each side wins" {
  expect rounded<Layered>()
    == ["a 1.0009765625 1.9990234375", "b 1.0009765625 1.9990234375", "c 1 2"]
}

const trip_point = 2.50
const unlimited = 1e308 * 10.0

data Spelled { a: F64, b: F64, c: F64, d: F64, e: F64 }
  where -1_000.5 <= a <= 1E+2,
    0x10 >= b and b >= -125e-3,
    -trip_point <= c <= trip_point,
    d == 1.5,
    e < unlimited

test "a float's limit is collected however it's spelled" {
  expect rounded<Spelled>()
    == ["a -1000.5 100", "b -0.125 16", "c -2.5 2.5", "d 1.5 1.5", "e -Infinity 65504"]
}

pub data Counts { duty: u8, trim: i8, raw: u16, tilt: i16, pulses: u32, rpm: Int, total: u64 }
  where duty <= 100,
    trim > 0,
    raw >= 1,
    tilt < 0,
    pulses < 10,
    rpm > 2048,
    total <= 18_446_744_073_709_551_614

test "each type of integer gets closed limits" {
  expect rounded<Counts>() == [
    "duty 0 100", "trim 1 127", "raw 1 65504", "tilt -32768 -1", "pulses 0 9", "rpm 2050 Infinity",
    "total 0 65504",
  ]
}

data Batch { count: Size, level: F64 } where level <= 2

test "a Size gets a guard with no rule of the record's" {
  table = table_of<Batch>()
  expect table.pack() == [0x0000, 0x7bff, 0xfc00, 0x4000]
  expect table.check([3.0, 1.0]) == :accepted
  expect table.check([70_000.0, 1.0]) == :outside(0)
  expect table.check([1.0]) == :wrong_size
}

data Flows<N: Number> { inflow: N } where inflow > 0
data Drains<N: Number> { outflow: N } where outflow < 0

test "an integer in a generic record gets closed limits" {
  expect rounded<Flows<Int>>() == ["inflow 1 Infinity"]
  expect rounded<Drains<Int>>() == ["outflow -Infinity -1"]
}

// As an F32, the first number is 0.5, and so is the second.
data Narrow { below: F32, up_to: F32 } where below < 0.50000001, up_to <= 0.499999999
data Wide { below: F64, up_to: F64 } where below < 0.50000001, up_to <= 0.499999999

test "a literal means what it does in its field's type" {
  expect rounded<Narrow>() == ["below -Infinity 0.499755859375", "up_to -Infinity 0.5"]
  expect rounded<Wide>() == ["below -Infinity 0.5", "up_to -Infinity 0.499755859375"]
}

pub type Celsius = F64 where it > -273.15
pub type Hot = Celsius where it >= 50
pub type Bar = distinct F32 where it <= 3.8
pub data OilPump { pressure: Bar, oil: Celsius } where oil < 120
data Plant { coolant: Hot, pump: OilPump, spare: Box<Bar>, pair: (F64, Hot) } where coolant < 81.5

test "limits are gathered from fields' types and inner records" {
  expect rounded<Plant>() == [
    "coolant 50 81.4375",
    "pump.pressure -Infinity 3.798828125",
    "pump.oil -273 119.9375",
    "spare -Infinity 3.798828125",
    "pair.1 50 Infinity",
  ]
}

pub type Mode = idle | running

data Logged {
  at: Moment,
  took: Duration,
  by: Text,
  mode: Mode,
  is_manual: Bool,
  humidity: F64?,
  tags: List<Text>,
  level: F64,
} where level >= 0

test "fields with no rules are passed over" { expect rounded<Logged>() == ["level 0 Infinity"] }

type Banded = Int where it > 1, it < 9

test "each of a type's rules counts" { expect rounded<(Banded, Bool)>() == ["0 2 8"] }

test "the rules on private fields and their private types are collected" {
  expect rounded<Lent>() == ["coolant -Infinity 81.4375", "flow 2 Infinity"]
}

data Vast { n: Int } where n > -1_000_000_000_000_000_000

test "an integer's limit is collected even if no F64 holds it exactly" {
  expect rounded<Vast>() == ["n -65504 Infinity"]
}

type Ph = Decimal(2) where 6.5 < it < 8.25
type Fine = Decimal(11)
pub type TooFine = Decimal(12)

data Water { ph: Ph, flow: Tenths, spare: Tenths, dose: Fine, drift: Tenths, trace: TooFine }
  where 2.1 <= flow < 2.3, dose <= 0.49999999999, drift > -900_000_000_000_000_000.1

test "a Decimal's limits are collected, with up to 11 places" {
  expect rounded<Water>() == [
    "ph 6.50390625 8.2421875",
    "flow 2.1015625 2.298828125",
    "dose -Infinity 0.499755859375",
    "drift -65504 Infinity",
  ]
}

type Vacuum = F32 where -0.3 < it < 1e-6

test "the table and the type agree on every 16-bit value" {
  table = Table.of(guards_of<(Vacuum, Hot)>())
  for bits in 0..1 << 16 {
    x = F16.from_bits(u16(bits)).to_f32()
    expect table.accepts([x, 60.0]) == (Vacuum.of(x) is not none)
    expect table.accepts([0.0, x]) == (Hot.of(x) is not none)
  }
}

test "a record gets the same words or the same refusal with a report" {
  expect_same_with_a_report<(Layered, Spelled, Counts, Narrow, Wide, Mixed, Plant, Water, Vast)>()
  expect_same_with_a_report<(NarrowSliver, Frigid, Trickle)>()
}
