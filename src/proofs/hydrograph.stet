part of hydrograph

pub proof fn times_rise(hydrograph: Hydrograph) {
  claim every j in 0..hydrograph.readings.size {
    every i in 0..j { hydrograph.readings[i].time < hydrograph.readings[j].time }
  }
}

proof fn doubled_inflow_is_bounded(hydrograph: Hydrograph, row: Int) {
  require 0 <= row < hydrograph.readings.size
  claim 0
    <= doubled_inflow(hydrograph.readings, row)
    <= 2_000_000_000 * hydrograph.readings[row].time

  if row > 0 {
    doubled_inflow_is_bounded(hydrograph, row - 1)
    (a, b) = (hydrograph.readings[row - 1], hydrograph.readings[row])
    product_grows(a.flow + b.flow, b.time - a.time, 2_000_000_000, b.time - a.time)
  }
}

// At a segment's ends, R9's formula gives half of P.
proof fn segment_ends(p: Int, start: Reading, end: Reading) {
  require p >= 0, start.time < end.time
  claim inflow_between(p, start, end, start.time) == p / 2
  claim inflow_between(p, start, end, end.time)
    == (p + (start.flow + end.flow) * (end.time - start.time)) / 2
}

proof fn segment_second(p: Int, start: Reading, end: Reading, time: Int) {
  require start.time < time <= end.time
  claim min(start.flow, end.flow)
    <= inflow_between(p, start, end, time) - inflow_between(p, start, end, time - 1)
    <= max(start.flow, end.flow)

  d = end.time - start.time
  s = time - start.time
  (low, high) = (min(start.flow, end.flow), max(start.flow, end.flow))
  before = p * d + 2 * start.flow * (s - 1) * d + (end.flow - start.flow) * (s - 1) * (s - 1)
  after = p * d + 2 * start.flow * s * d + (end.flow - start.flow) * s * s

  // Over 2d, this is the flow at the middle of the second: a weighted mean of the two readings.
  prove after - before == start.flow * (2 * d - 2 * s + 1) + end.flow * (2 * s - 1)
  quotients_differ(before, after, 2 * d, low, high)
}

proof fn quotients_differ(before: Int, after: Int, divisor: Int, low: Int, high: Int) {
  require divisor >= 1, low * divisor <= after - before <= high * divisor
  claim low <= after.floor_div(divisor) - before.floor_div(divisor) <= high
}

// A time at a reading is in two segments, and R9 gives the same answer for both.
pub proof fn any_segment_will_do(hydrograph: Hydrograph, row: Int, time: Int) {
  require 1 <= row < hydrograph.readings.size
  require hydrograph.readings[row - 1].time <= time <= hydrograph.readings[row].time
  claim hydrograph.exact_inflow(time) == inflow_between(
    doubled_inflow(hydrograph.readings, row - 1),
    hydrograph.readings[row - 1],
    hydrograph.readings[row],
    time,
  )

  readings = hydrograph.readings
  times_rise(hydrograph)
  if row > 1 and time == readings[row - 1].time {
    segment_ends(doubled_inflow(readings, row - 2), readings[row - 2], readings[row - 1])
    segment_ends(doubled_inflow(readings, row - 1), readings[row - 1], readings[row])
  }
}

// By each reading, the inflow is the area under the hydrograph so far, less any half mL. So
// rounding never builds up, however many readings there are.
pub proof fn inflow_is_the_area(hydrograph: Hydrograph, row: Int) {
  require 0 <= row < hydrograph.readings.size
  claim hydrograph.exact_inflow(hydrograph.readings[row].time)
    == doubled_inflow(hydrograph.readings, row) / 2

  readings = hydrograph.readings
  end = max(row, 1)
  any_segment_will_do(hydrograph, end, readings[row].time)
  doubled_inflow_is_bounded(hydrograph, end - 1)
  segment_ends(doubled_inflow(readings, end - 1), readings[end - 1], readings[end])
}

// A second brings no less than the lower of the two readings around it, and no more than the
// higher.
pub proof fn inflow_stays_between_readings(hydrograph: Hydrograph, row: Int, time: Int) {
  require 1 <= row < hydrograph.readings.size
  require hydrograph.readings[row - 1].time < time <= hydrograph.readings[row].time
  claim min(hydrograph.readings[row - 1].flow, hydrograph.readings[row].flow)
    <= hydrograph.exact_inflow(time) - hydrograph.exact_inflow(time - 1)
    <= max(hydrograph.readings[row - 1].flow, hydrograph.readings[row].flow)

  readings = hydrograph.readings
  any_segment_will_do(hydrograph, row, time - 1)
  any_segment_will_do(hydrograph, row, time)
  segment_second(doubled_inflow(readings, row - 1), readings[row - 1], readings[row], time)
}

// Nothing arrives in the tail.
pub proof fn inflow_stops(hydrograph: Hydrograph, time: Int) {
  require time >= hydrograph.last_time()
  claim hydrograph.exact_inflow(time) == hydrograph.exact_inflow(hydrograph.last_time())

  times_rise(hydrograph)
}

// The storm never takes water back, which settling relies on, and never passes the limit on flows.
pub proof fn inflow_never_falls(hydrograph: Hydrograph, time: Int) {
  require time >= 1
  claim 0 <= hydrograph.exact_inflow(time) - hydrograph.exact_inflow(time - 1) <= 1_000_000_000

  if time <= hydrograph.last_time() {
    inflow_stays_between_readings(hydrograph, hydrograph.row_reaching(time, 1), time)
  } else {
    inflow_stops(hydrograph, time - 1)
  }
}

pub proof fn inflow_is_bounded(hydrograph: Hydrograph, time: Int) {
  require time >= 0
  claim 0 <= hydrograph.exact_inflow(time) <= 1_000_000_000 * time

  if time > 0 {
    inflow_is_bounded(hydrograph, time - 1)
    inflow_never_falls(hydrograph, time)
  }
}

// `longer` is `shorter`, which ends at zero flow, followed by any rows of zero flow.
pub spec fn is_padded(shorter: [Reading], longer: [Reading]) -> Bool {
  1 <= shorter.size <= longer.size
    and every i in 0..shorter.size { longer[i] == shorter[i] }
    and every i in shorter.size - 1..longer.size { longer[i].flow == 0 }
}

proof fn padding_keeps_rows(shorter: [Reading], longer: [Reading], row: Int) {
  require is_padded(shorter, longer), 0 <= row < longer.size
  claim doubled_inflow(longer, row) == doubled_inflow(shorter, min(row, shorter.size - 1))
  claim greatest_flow(longer, row + 1) == greatest_flow(shorter, min(row + 1, shorter.size))

  if row > 0 { padding_keeps_rows(shorter, longer, row - 1) }
}

pub proof fn padding_keeps_peak(shorter: [Reading], longer: [Reading]) {
  require is_padded(shorter, longer)
  claim greatest_flow(longer, longer.size) == greatest_flow(shorter, shorter.size)
}

pub proof fn padding_keeps_inflow(shorter: Hydrograph, longer: Hydrograph, time: Int) {
  require is_padded(shorter.readings, longer.readings), time >= 0
  claim longer.exact_inflow(time) == shorter.exact_inflow(time)

  times_rise(longer)
  if time <= shorter.last_time() {
    row = shorter.row_reaching(time, 1)
    padding_keeps_rows(shorter.readings, longer.readings, row - 1)
  } else {
    padding_keeps_inflow(shorter, longer, time - 1)
    inflow_stops(shorter, time - 1)
    if time <= longer.last_time() {
      inflow_stays_between_readings(longer, longer.row_reaching(time, 1), time)
    }
  }
}
