// Raises a storm by a climate allowance (R24 and R25).
import ./hydrograph { Reading }
import ./units { Flow, Percent }

// The result may be past the limit on flows.
pub fn raised_flow(flow: Flow, allowance: Percent) -> Int { (flow * (100 + allowance) + 50) / 100 }

// Whether the reading at `row` is partway along a straight rise or fall.
fn is_mid_slope(readings: [Reading], row: Int) -> Bool {
  require 0 <= row < readings.size

  if row == 0 or row == readings.size - 1 { return false }
  (before, here, after) = (readings[row - 1], readings[row], readings[row + 1])
  here.flow != before.flow
    and (here.flow - before.flow) * (after.time - here.time)
      == (after.flow - here.flow) * (here.time - before.time)
}

// A row on the line between its neighbours mustn't change the summary (P7). Rounding could take it
// off a sloping line, so there it's left out. A level line stays level.
pub fn raised_readings(written: [Reading], allowance: Percent) -> List<Reading> {
  require every reading in written { Flow.of(raised_flow(reading.flow, allowance)) is not none }

  var raised = List<Reading>()
  for row, reading in written {
    if allowance > 0 and is_mid_slope(written, row) { continue }
    raised.push(Reading { time: reading.time, flow: raised_flow(reading.flow, allowance) })
  }

  raised
}
