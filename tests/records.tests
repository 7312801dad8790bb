// Records and guards that the tests of several topics use.
import steplimits { Guard, Limit }
import ./helpers { Tenths, at_most, between, infinity }

pub data Cooling { coolant: F64, spare: F64, pressure: F64 }
  where 2.1 <= pressure <= 3.8, coolant < 81.5

pub data Pump { coolant: F64, pressure: F64, hours: F64 }
  where coolant < 81.5, 2.1 <= pressure <= 3.8

// Only a scale can hold this range.
pub data Air { pa: F64 } where 90000 <= pa <= 110000

pub data Coolant { coolant: F64 } where coolant < 81.5

// Rounding leaves each of these none of its Decimals.
pub data Blood { ph: Tenths } where 7.3 <= ph <= 7.4
pub data Trickle { flow: Tenths } where 2.1 <= flow < 2.2

pub data Tank { ph: Tenths, level: F64 } where 7.3 <= ph <= 7.4
pub data Plant { tank: Tank }

// Neither of these has any value.
pub data Reversed { flow: F64 } where 3 <= flow <= 2
pub data NoValue { ph: Tenths } where 7.3 < ph < 7.4

// Each of these has values, but no finite 16-bit one.
pub type Sliver = F64 where 2.1 < it < 2.101
pub type NarrowSliver = F32 where 2.1 < it < 2.101
pub type Boiling = F64 where it >= 70_000
pub type Frigid = F32 where it < -70_000
pub type Odd = Int where it == 2049
pub type Racing = u32 where it > 70_000
pub type Sunken = i32 where it < -70_000
pub type Overdrawn = Tenths where it < -70_000.5

// Guards that are written by hand.
pub const hz_guard = between("hz", 49.95, 50.05)
pub const coolant_guard = Guard { field: "coolant", high: Limit { value: 81.5, is_open: true } }
pub const runbook: List<Guard> = [coolant_guard, between("pressure", 2.1, 3.8)]
pub const dose_guard = between("dose", 0.001, 123_456.789)
pub const rpm_guard = between("rpm", 70_000.0, infinity)

// A site's limit for Pump.
pub const lower_pressure = at_most("pressure", 3.5)
