// Records that the tests of several topics use.
import ./helpers { Tenths }

pub data Cooling { coolant: F64, spare: F64, pressure: F64 }
  where 2.1 <= pressure <= 3.8, coolant < 81.5

// Only a scale can hold this range.
pub data Air { pa: F64 } where 90000 <= pa <= 110000

// Rounding leaves each of these none of its Decimals.
pub data Blood { ph: Tenths } where 7.3 <= ph <= 7.4
pub data Trickle { flow: Tenths } where 2.1 <= flow < 2.2

// Each of these has values, but no finite 16-bit one.
pub type Sliver = F64 where 2.1 < it < 2.101
pub type NarrowSliver = F32 where 2.1 < it < 2.101
pub type Boiling = F64 where it >= 70_000
pub type Frigid = F32 where it < -70_000
pub type Odd = Int where it == 2049
pub type Racing = u32 where it > 70_000
pub type Sunken = i32 where it < -70_000
pub type Overdrawn = Tenths where it < -70_000.5
