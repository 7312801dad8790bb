#!/bin/sh
# Gives 1,000 guards their scales in a built program, within a second, and again in its build.
. test/setup.sh

cat > src/main.stet <<'END'
import ops/steplimits { Guard, Limit, Packing }

// A lower limit, an upper one and a tolerance, for each of four kinds of guard that need scales.
fn limits(i: Int) -> (F64, F64, F64) {
  x = F64(i)
  match i % 4 {
    0 => ((4995.0 + x) / 100.0, (5006.0 + x) / 100.0, 0.0)
    1 => (90_000.0 + x, 110_000.0 + x, 8.0)
    2 => (0.0, 70_000.0 + x * 100.0, 500.0)
    else => (-F64.infinity(), 81.3 + x, 0.0001)
  }
}

fn words() -> List<u16> {
  guards = List.filled_by(1000, i => {
    Guard { field: "{i}", low: Limit { value: limits(i).0 }, high: Limit { value: limits(i).1 } }
  })

  tolerances = Map.of_pairs(List.filled_by(1000, i => ("{i}", limits(i).2)))
  Packing.by_hand(guards, tolerances).table.pack()
}

const built = words()

fn main() {
  start = Clock.monotonic()
  made = words()
  Console.print("{made.size} {made == built} {Clock.monotonic() - start < 1s}")
}
END

stet build -o many
./many > printed
echo '4000 true true' | diff - printed
