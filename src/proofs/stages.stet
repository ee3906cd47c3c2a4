part of stages

proof fn rows_rise(stages: Stages) {
  claim every j in 0..stages.rows.size {
    every i in 0..j { stages.rows[j].is_above(stages.rows[i]) }
  }
}

// More water never stands at a lower level.
pub proof fn level_rises(stages: Stages, less: Int, more: Int) {
  require 0 <= less <= more <= stages.capacity()
  claim stages.exact_level(less) <= stages.exact_level(more)

  rows_rise(stages)
}
