// Shows that ranks list every 16-bit value in order. The prover doesn't know what a bit pattern
// stands for, so the build tries all 65,536, and the type of its answer carries the fact.

part of rounding

type Survey { has_passed: Bool }
  claim if @has_passed { each_step_rises() and each_value_has_a_rank() }

spec fn each_step_rises() -> Bool {
  every rank in -top..top { value_at(none, rank) < value_at(none, rank + 1) }
}

spec fn each_value_has_a_rank() -> Bool {
  every bits in 0..1 << 16 { is_at_its_rank(F16.from_bits(u16(bits))) }
}

fn is_at_its_rank(x: F16) -> Bool { widen(x).is_nan() or widen(x) == value_at(none, rank_of(x)) }

fn survey_all_values() -> Survey {
  for rank in -top..top {
    if not (value_at(none, rank) < value_at(none, rank + 1)) { return Survey { has_passed: false } }
  }

  for bits in 0..1 << 16 {
    if not is_at_its_rank(F16.from_bits(u16(bits))) { return Survey { has_passed: false } }
  }

  Survey { has_passed: true }
}

const survey = survey_all_values()

proof fn ranks_order_all_values(scale: Scale?) {
  claim every x: F16 {
    value_on(scale, x).is_nan() or value_on(scale, x) == value_at(scale, rank_of(x))
  }

  claim every a: Rank {
    every b: Rank {
      if a <= b { value_at(scale, a) <= value_at(scale, b) }
    }
  }

  prove survey.has_passed
  prove every x: F16 {
    value_on(scale, x).is_nan() or value_on(scale, x) == value_at(scale, rank_of(x))
  } by {
    keeps_order(scale, x, half_at(rank_of(x)))
    keeps_order(scale, half_at(rank_of(x)), x)
  }

  prove every a: Rank {
    every b: Rank {
      if a <= b { value_at(scale, a) <= value_at(scale, b) }
    }
  } by {
    rises(a, b)
    keeps_order(scale, half_at(a), half_at(b))
  }
}

proof fn keeps_order(scale: Scale?, x: F16, y: F16) {
  claim if widen(x) <= widen(y) { value_on(scale, x) <= value_on(scale, y) }
  claim if widen(x).is_nan() { value_on(scale, x).is_nan() }
}

proof fn rises(a: Rank, b: Rank) {
  require each_step_rises()
  decreases b + top
  claim if a <= b { value_at(none, a) <= value_at(none, b) }

  if a < b { rises(a, b - 1) }
}
