// Makes a table together with a report of what each limit lost.

part of steplimits

// A table, and a line for each of its guards, in order.
pub data Packing { table: Table, report: List<ReportLine> }

// How one guard was packed. `least` and `greatest` are its packed limits, in its field's own units.
pub data ReportLine {
  guard: Guard,
  least: F64,
  greatest: F64,
  low_loss: F64,
  high_loss: F64,
  scale: Scale?,
}

ReportLine is Shown {
  fn text(self) -> Text {
    on = if @scale is some(scale) { ", on a scale with {scale}" } else { "" }
    "{@guard} is packed as {@least} to {@greatest}, losing {@low_loss} and {@high_loss}{on}"
  }
}

// Packs the guards that `guards_of` would collect from R.
pub fn Packing.of_record<R: Reading>() -> Packing fails Unreadable | Refusal {
  limited = R.numbers("").filter(number => number.is_limited)
  confirm<R>(limited)
  Packing.of(limited)
}

// Packs guards whose fields can hold any F64.
pub fn Packing.by_hand(guards: [Guard]) -> Packing fails Refusal {
  Packing.of(guards.map(guard => Number { guard, kind: :f64 }))
}

fn Packing.of(numbers: [Number]) -> Packing fails Refusal {
  var ranges = List<Range>(), report = List<ReportLine>()
  for number in numbers {
    range = number.packed()
    ranges.push(range)
    report.push(ReportLine.of(number.guard, range))
  }

  Packing { table: Table.holding(ranges), report }
}

fn ReportLine.of(guard: Guard, range: Range) -> ReportLine {
  (least, greatest) = (range.least(), range.greatest())
  (low_loss, high_loss) = (loss(guard.low, least), loss(guard.high, greatest))
  ReportLine { guard, least, greatest, low_loss, high_loss, scale: range.scale() }
}

// A side with no limit is an infinity, and subtracting it from itself would give a NaN.
fn loss(limit: Limit, packed: F64) -> F64 {
  if packed == limit.value { 0.0 } else { (packed - limit.value).abs() }
}
