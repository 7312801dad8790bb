#!/bin/sh
# Gives site limits to all 1,000 fields of a record, in reverse order, in a released program.
. test/setup.sh

cat > src/main.stet <<'END'
import ops/steplimits { Guard, Limit, Packing }

type Hertz = F64 where 45 <= it <= 65

data Ten<T> { a: T, b: T, c: T, d: T, e: T, f: T, g: T, h: T, i: T, j: T }

type Plant = Ten<Ten<Ten<Hertz>>>

fn main() {
  guards = Packing.of_record<Plant>().report.map(line => line.guard)
  tuned = List.filled_by(guards.size, i => {
    Guard { ..guards[i], high: Limit { value: F64(5005 + i) / 100.0 } }
  })

  tolerances = Map.of(guards, guard => (guard.field, 0.0))
  packing = Packing.of_record<Plant>(tolerances, tuned.reversed())
  by_hand = Packing.by_hand(tuned, tolerances)
  is_same = packing.table.pack() == by_hand.table.pack() and packing.report == by_hand.report
  Console.print("{packing.report.size} {is_same}")
}
END

stet release -o out/many
out/many > printed
echo '1000 true' | diff - printed
