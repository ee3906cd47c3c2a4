// Raises a storm by a climate allowance (R24 and R25).
import ./hydrograph { Reading, is_padded }
import ./units { Flow, Percent }

part proofs/allowance

// The result may be past the limit on flows.
pub fn raised_flow(flow: Flow, allowance: Percent) -> Int {
  // It's the nearest to the exact flow, and the higher on a tie.
  claim -50 < 100 * result - flow * (100 + allowance) <= 50

  // An allowance never makes a storm look milder.
  claim result >= flow

  (flow * (100 + allowance) + 50) / 100
}

// Whether the flow is still within the limit once it's raised.
pub fn fits_when_raised(flow: Flow, allowance: Percent) -> Bool {
  Flow.of(raised_flow(flow, allowance)) is not none
}

pub spec fn can_raise(readings: [Reading], allowance: Percent) -> Bool {
  every reading in readings { raised_flow(reading.flow, allowance) <= 1_000_000_000 }
}

// R25: the row is on the line that joins its neighbours, and that line isn't level.
spec fn lies_on_slope(readings: [Reading], row: Int) -> Bool {
  if row <= 0 or row >= readings.size - 1 { return false }
  (a, b, c) = (readings[row - 1], readings[row], readings[row + 1])
  a.flow != b.flow
    and b.flow * (c.time - a.time) == a.flow * (c.time - b.time) + c.flow * (b.time - a.time)
}

// What the first `count` readings become, by R24 and R25. `raised_readings` is proved against this.
pub spec fn exact_raised_readings(
  readings: [Reading],
  allowance: Percent,
  count: Int,
) -> [Reading] {
  require can_raise(readings, allowance), 0 <= count <= readings.size
  claim if allowance == 0 { result == readings[..count] }

  if count == 0 { return [] }
  earlier = exact_raised_readings(readings, allowance, count - 1)
  if allowance > 0 and lies_on_slope(readings, count - 1) { return earlier }
  row = readings[count - 1]
  earlier + [Reading { time: row.time, flow: raised_flow(row.flow, allowance) }]
}

// Whether the reading at `row` is partway along a straight rise or fall.
fn is_mid_slope(readings: [Reading], row: Int) -> Bool {
  require 0 <= row < readings.size
  claim result == lies_on_slope(readings, row)

  if row == 0 or row == readings.size - 1 { return false }
  (before, here, after) = (readings[row - 1], readings[row], readings[row + 1])
  here.flow != before.flow
    and (here.flow - before.flow) * (after.time - here.time)
      == (after.flow - here.flow) * (here.time - before.time)
}

// A row on the line between its neighbours mustn't change the summary (P7). Rounding could take it
// off a sloping line, so there it's left out. A level line stays level.
pub fn raised_readings(take readings: List<Reading>, allowance: Percent) -> List<Reading> {
  require every reading in readings { fits_when_raised(reading.flow, allowance) }
  claim result == exact_raised_readings(readings, allowance, readings.size)

  // P11
  claim if allowance == 0 { result == readings }

  // The storm still ends when it did.
  claim if readings.size > 0 {
    result.size > 0 and result[result.size - 1].time == readings[readings.size - 1].time
  }

  if allowance == 0 { return readings }
  var raised = List<Reading>()
  raised.reserve_exact(readings.size)  // A check holds all its storms in memory at once.
  for row, reading in readings {
    if is_mid_slope(readings, row) { continue }
    raised.push(Reading { time: reading.time, flow: raised_flow(reading.flow, allowance) })
  }

  raised
}
