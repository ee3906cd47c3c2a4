// Reads the HYDRO file, a line at a time.
import ./allowance { can_raise, exact_raised_readings, raised_flow, raised_readings }
import ./fields { Number, Problem, Rejection, in_range, thousandths, whole }
import ./hydrograph { Hydrograph, Reading }
import ./units { Flow, Percent, Seconds }

const max_rows = 100_000

// A time has no limit of its own. Only the end time does, and that's checked after every line.
data Row { line_number: Int, time: Number, flow: Flow }

// The lines that have been read so far, as they're written. The allowance is known from the start,
// since a flow that it raises too far comes before a later bad line.
pub type HydrographFile { pub readonly allowance: Percent, rows: List<Row> = [] }

pub fn HydrographFile.new(allowance: Percent) -> HydrographFile { HydrographFile { allowance } }

// Takes a line that isn't blank or a comment.
pub fn HydrographFile.add_line(edit self, line_number: Int, fields: [List<u8>]) {
  [time_field, flow_field] = fields else fail Problem.malformed
  time = whole(time_field)
  flow = in_range(Flow.of(thousandths(flow_field).value()))
  if Flow.of(raised_flow(flow, @allowance)) is none { fail Problem.range }
  if @rows.size == max_rows or (@rows.is_empty() and not time.is_zero()) { fail Problem.range }
  if @rows.last() is some(previous) and not time.exceeds(previous.time) { fail Problem.order }
  @rows.push(Row { line_number, time, flow })
}

pub fn HydrographFile.ends_flowing(self) -> Bool { @rows.last() is some(row) and row.flow > 0 }

pub fn HydrographFile.finish(self) -> StormRows {
  // No row is lost or changed.
  claim if succeeds {
    result.readings.size == @rows.size and every i, row in @rows {
      result.readings[i].time == row.time.value() and result.readings[i].flow == row.flow
    }
  }

  if @rows.size < 2 { fail Rejection { problem: :incomplete } }

  // A time that's too late is a failure of the end time, so it names no line.
  readings = @rows.map(row => Reading {
    time: in_range(Seconds.of(row.time.value())),
    flow: row.flow,
  }) catch problem {
    fail Rejection { problem }
  }

  StormRows { readings, line_numbers: @rows.map(row => row.line_number) }
}

// A whole file's rows, which several storms may each raise by their own allowance.
pub type StormRows { pub readonly readings: List<Reading>, line_numbers: List<Int> }
  where readings.size >= 2, line_numbers.size == readings.size

// R10: when a run with this tail ends.
pub fn StormRows.end_time(self, tail: Seconds) -> Seconds {
  claim if succeeds { result == @readings[@readings.size - 1].time + tail }

  Seconds.of(@readings[@readings.size - 1].time + tail) else fail Rejection { problem: :range }
}

// R24 and R25: the hydrograph is all the written rows, raised by this allowance.
pub spec fn StormRows.gives(self, hydrograph: Hydrograph, allowance: Percent) -> Bool {
  can_raise(@readings, allowance)
    and hydrograph.readings == exact_raised_readings(@readings, allowance, @readings.size)
}

pub fn StormRows.raised(self, allowance: Percent) -> Hydrograph {
  claim succeeds == can_raise(@readings, allowance)
  claim if succeeds {
    @gives(result, allowance) and result.last_time() == @readings[@readings.size - 1].time
  }

  // P11
  claim if succeeds and allowance == 0 { result.readings == @readings }

  for row, reading in @readings {
    if Flow.of(raised_flow(reading.flow, allowance)) is none {
      fail Rejection { problem: :range, line_number: @line_numbers[row] }
    }
  }

  Hydrograph(raised_readings(@readings, allowance))
}
