#!/bin/sh
# Collects 1,000 guards whose constants aren't their fields' type, in a `const`. The build's limit
# on steps stands in for a clock, and is exceeded if each limit takes dozens of tries to find.
. test/setup.sh

cat > src/main.stet <<'END'
import ops/steplimits { Packing, guards_of }

const narrow: F32 = 0.7
const wide: F64 = 3.7
const sum: F32 = 100.1 - 100.0

type Lift = F64 where 0 <= it <= narrow
type Pressure = F32 where 2 <= it <= wide
type Drift = F64 where 0 <= it < sum

data Ten<T> { a: T, b: T, c: T, d: T, e: T, f: T, g: T, h: T, i: T, j: T }
data Pump { lift: Lift, spare_lift: Lift, inlet: Pressure, outlet: Pressure, drift: Drift }

type Plant = Ten<Ten<(Pump, Pump)>>

const guards = guards_of<Plant>()

fn main() {
  reported = Packing.of_record<Plant>().report.map(line => line.guard)
  Console.print("{guards.size} {guards == reported} {guards[999]}")
}
END

stet build -o many
./many > printed
echo '1000 true 0 <= j.j.1.drift < 0.09999847412109375' | diff - printed
