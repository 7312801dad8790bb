// Records for the tests that lend their private fields, whose types are private too.
import steplimits { Reading }

type Celsius = F64 where it < 81.5

pub type Lent { coolant: Celsius, flow: F64 } where flow >= 2

pub Lent is Reading { may read, build }

pub type Withheld { coolant: Celsius = 20.0, flow: F64 } where flow >= 2

pub Withheld is Reading {
  may read, build
  skip coolant
}
