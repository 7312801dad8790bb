// Times the check of a good reading, and the making of a table, for several numbers of guards.
import steplimits { Guard, Limit, Packing, Table }
import extra/timing

fn main() {
  for size in [2, 4, 8, 64, 100_000] {
    guards = List.filled_by(size, i => {
      reach = F64(i % 1000) + 1.1
      Guard { field: "sensor_{i}", low: Limit { value: -reach }, high: Limit { value: reach } }
    })

    table = Table.of(guards)
    tolerances = Map.of(guards, guard => (guard.field, 0.0))
    scaled = Packing.by_hand(guards, tolerances).table
    readings = timing.inputs(List.filled_by(8, i => List.filled(size, F64(i) / 8.0)))
    runbooks = timing.inputs([guards])
    report = timing.run((edit bench) => {
      bench.time("accepts, {size} guards", readings, reading => table.accepts(reading))
      bench.time("Table.of, {size} guards", runbooks, runbook => Table.of(runbook).pack())
      bench.time("accepts, {size} scaled", readings, reading => scaled.accepts(reading))
      bench.time(
        "by_hand, {size} scaled",
        runbooks,
        runbook => Packing.by_hand(runbook, tolerances),
      )
    })

    Console.print(report.text())
  }
}
