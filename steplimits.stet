// Packs a runbook's numeric guards into 16-bit tables, rounding each limit toward its safe side.

pub module

import ./rounding

pub type Limit = rounding.Limit
