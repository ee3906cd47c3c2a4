// The storm's inflow, which runs linearly between the hydrograph's rows (R9).
import ./units { Flow, Seconds }

pub data Reading { time: Seconds, flow: Flow }

// The stretch between two readings. `doubled_before` is R9's P: twice the volume that came before
// it, which is always a whole number of mL.
data Segment { start: Reading, end: Reading, doubled_before: Int } where start.time < end.time

pub type Hydrograph { segments: List<Segment> } where segments.size >= 1

pub fn Hydrograph.new(readings: [Reading]) -> Hydrograph {
  require readings.size >= 2, readings[0].time == 0
  require every i in 1..readings.size { readings[i - 1].time < readings[i].time }

  var segments = List<Segment>(), doubled_before = 0
  for i in 1..readings.size {
    start = readings[i - 1]
    end = readings[i]
    segments.push(Segment { start, end, doubled_before })
    doubled_before += (start.flow + end.flow) * (end.time - start.time)
  }

  Hydrograph { segments }
}

pub fn Hydrograph.last_time(self) -> Seconds { @segments[@segments.size - 1].end.time }

// C(t): the whole mL that have arrived by `time`.
pub fn Hydrograph.inflow_by(self, time: Seconds) -> Int {
  until = min(time, @last_time())  // Nothing arrives after the last reading.
  segment = @segments[@segments.partition_point(each => each.end.time < until)]
  duration = i128(segment.end.time - segment.start.time)
  elapsed = i128(until - segment.start.time)
  numerator = segment.doubled_before * duration
    + 2 * segment.start.flow * elapsed * duration
    + (segment.end.flow - segment.start.flow) * elapsed * elapsed
  Int(numerator.floor_div(2 * duration))
}
