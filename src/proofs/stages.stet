part of stages

proof fn rows_rise(stages: Stages) {
  claim every j in 0..stages.rows.size {
    every i in 0..j { stages.rows[j].is_above(stages.rows[i]) }
  }
}

proof fn segment_rises(below: Stage, above: Stage, less: Int, more: Int) {
  require above.is_above(below), below.volume <= less <= more <= above.volume
  claim below.level
    <= level_between(below, above, less)
    <= level_between(below, above, more)
    <= above.level
}

pub proof fn level_at_ends(stages: Stages) {
  claim stages.exact_level(0) == stages.lowest_level()
  claim stages.exact_level(stages.capacity()) == stages.highest_level()

  rows_rise(stages)
}

// More water never stands at a lower level.
pub proof fn level_rises(stages: Stages, less: Int, more: Int) {
  require 0 <= less <= more <= stages.capacity()
  claim stages.exact_level(less) <= stages.exact_level(more)

  rows_rise(stages)
  i = stages.row_holding(less, 1)
  j = stages.row_holding(more, 1)
  if i == j {
    segment_rises(stages.rows[i - 1], stages.rows[i], less, more)
  } else {
    prove i < j
    segment_rises(stages.rows[i - 1], stages.rows[i], less, less)
    segment_rises(stages.rows[j - 1], stages.rows[j], more, more)
  }
}
