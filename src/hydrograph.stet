// The storm's inflow, which runs linearly between the hydrograph's rows (R9).
import ./units { Flow, Seconds }

part proofs/hydrograph

pub data Reading { time: Seconds, flow: Flow }

// R9's P: twice the volume that has come by the reading at `row`. It's always a whole number of mL.
pub spec fn doubled_inflow(readings: [Reading], row: Int) -> Int {
  require 0 <= row < readings.size

  if row == 0 { return 0 }
  (a, b) = (readings[row - 1], readings[row])
  doubled_inflow(readings, row - 1) + (a.flow + b.flow) * (b.time - a.time)
}

// R9's formula, for a time between two neighbouring readings.
pub spec fn inflow_between(p: Int, start: Reading, end: Reading, time: Int) -> Int {
  require start.time < end.time

  d = end.time - start.time
  s = time - start.time
  (p * d + 2 * start.flow * s * d + (end.flow - start.flow) * s * s).floor_div(2 * d)
}

pub type Hydrograph { pub readonly readings: List<Reading>, doubled_inflows: List<Int> }
  where readings.size >= 2,
    readings[0].time == 0,
    every i in 1..readings.size { readings[i - 1].time < readings[i].time }
  claim @doubled_inflows.size == @readings.size
  claim every row in 0..@readings.size { @doubled_inflows[row] == doubled_inflow(@readings, row) }

pub fn Hydrograph.new(take readings: List<Reading>) -> Hydrograph {
  require readings.size >= 2, readings[0].time == 0
  require every i in 1..readings.size { readings[i - 1].time < readings[i].time }
  claim result.readings == old readings
  claim never panics

  var doubled_inflows: List<Int> = [0], doubled = 0
  for i in 1..readings.size {
    invariant doubled_inflows.size == i and doubled == doubled_inflow(readings, i - 1)
    invariant 0 <= doubled <= 2_000_000_000 * readings[i - 1].time

    start = readings[i - 1]
    end = readings[i]
    doubled += (start.flow + end.flow) * (end.time - start.time)
    doubled_inflows.push(doubled)
  }

  Hydrograph { readings, doubled_inflows }
}

pub fn Hydrograph.last_time(self) -> Seconds { @readings[@readings.size - 1].time }

// The greatest flow of the first `count` readings (R21).
pub spec fn greatest_flow(readings: [Reading], count: Int) -> Int {
  require 0 <= count <= readings.size

  if count == 0 {
    0
  } else {
    max(greatest_flow(readings, count - 1), readings[count - 1].flow)
  }
}

pub fn Hydrograph.peak_flow(self) -> Flow {
  claim result == greatest_flow(@readings, @readings.size)

  var peak: Flow = 0
  for reading in @readings { peak = max(peak, reading.flow) }

  peak
}

// The index of the first reading, from `row` on, that isn't before `time`, or else of the last one.
pub spec fn Hydrograph.row_reaching(self, time: Int, row: Int) -> Int {
  require 1 <= row < @readings.size
  decreases @readings.size - row
  claim row <= result < @readings.size
  claim result == row or @readings[result - 1].time < time
  claim result == @readings.size - 1 or time <= @readings[result].time

  if row == @readings.size - 1 or time <= @readings[row].time {
    row
  } else {
    @row_reaching(time, row + 1)
  }
}

// C(t), by R9.
pub spec fn Hydrograph.exact_inflow(self, time: Int) -> Int {
  row = @row_reaching(time, 1)
  (start, end) = (@readings[row - 1], @readings[row])
  inflow_between(doubled_inflow(@readings, row - 1), start, end, min(time, end.time))
}

// C(t): the whole mL that have arrived by `time`.
pub fn Hydrograph.inflow_by(self, time: Seconds) -> Int {
  claim result == @exact_inflow(time)
  claim never panics

  until = min(time, @last_time())  // Nothing arrives after the last reading.
  row = 1 + @readings[1..].partition_point(reading => reading.time < until)
  proof times_rise(self)
  proof inflow_is_bounded(self, time)
  start = @readings[row - 1]
  end = @readings[row]
  duration = i128(end.time - start.time)
  elapsed = i128(until - start.time)
  numerator = @doubled_inflows[row - 1] * duration
    + 2 * start.flow * elapsed * duration
    + (end.flow - start.flow) * elapsed * elapsed
  prove numerator.floor_div(2 * duration) == @exact_inflow(time)
  Int(numerator.floor_div(2 * duration))
}
