part of allowance

proof fn padding_keeps_raised_readings(
  shorter: [Reading],
  longer: [Reading],
  allowance: Percent,
  count: Int,
) {
  require is_padded(shorter, longer), can_raise(shorter, allowance), can_raise(longer, allowance)
  require every i in 1..longer.size { longer[i - 1].time < longer[i].time }
  require 0 <= count <= longer.size
  claim if count <= shorter.size {
    exact_raised_readings(shorter, allowance, count)
      == exact_raised_readings(longer, allowance, count)
  }

  claim if count >= shorter.size {
    is_padded(
      exact_raised_readings(shorter, allowance, shorter.size),
      exact_raised_readings(longer, allowance, count),
    )
  }

  if count > 0 {
    padding_keeps_raised_readings(shorter, longer, allowance, count - 1)
  }
}

// Rows of zero flow at the end are still just that once they're raised, so P10 holds at any
// allowance.
pub proof fn raising_keeps_padding(shorter: [Reading], longer: [Reading], allowance: Percent) {
  require is_padded(shorter, longer), can_raise(shorter, allowance)
  require every i in 1..longer.size { longer[i - 1].time < longer[i].time }
  claim can_raise(longer, allowance)
  claim is_padded(
    exact_raised_readings(shorter, allowance, shorter.size),
    exact_raised_readings(longer, allowance, longer.size),
  )

  padding_keeps_raised_readings(shorter, longer, allowance, longer.size)
}

proof fn peak_is_kept(readings: [Reading], allowance: Percent, top: Int, count: Int) {
  require can_raise(readings, allowance), 0 <= count <= readings.size, 0 <= top < readings.size
  require not lies_on_slope(readings, top),
    every reading in readings { reading.flow <= readings[top].flow }
  claim every reading in exact_raised_readings(readings, allowance, count) {
    reading.flow <= raised_flow(readings[top].flow, allowance)
  }

  claim if top < count {
    any reading in exact_raised_readings(readings, allowance, count) {
      reading.flow == raised_flow(readings[top].flow, allowance)
    }
  }

  if count > 0 { peak_is_kept(readings, allowance, top, count - 1) }
}

// Leaving rows out never cuts a storm's peak: the greatest flow that's routed is the greatest that
// was written, raised.
pub proof fn peak_is_raised(readings: [Reading], allowance: Percent, top: Int) {
  require can_raise(readings, allowance), 0 <= top < readings.size
  require every i in 1..readings.size { readings[i - 1].time < readings[i].time }
  require every reading in readings { reading.flow <= readings[top].flow }
  claim every reading in exact_raised_readings(readings, allowance, readings.size) {
    reading.flow <= raised_flow(readings[top].flow, allowance)
  }

  claim any reading in exact_raised_readings(readings, allowance, readings.size) {
    reading.flow == raised_flow(readings[top].flow, allowance)
  }

  peak_is_kept(readings, allowance, top, readings.size)
}
