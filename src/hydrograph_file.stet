// Reads the HYDRO file, a line at a time.
import ./allowance { can_raise, exact_raised_readings, fits_when_raised, raised_readings }
import ./fields { Number, Problem, Rejection, in_range, thousandths, whole }
import ./hydrograph { Hydrograph, Reading }
import ./line { Line }
import ./units { Flow, Percent, Seconds }

const max_rows = 100_000

// A time has no limit of its own. Only the end time does, and that's checked after every line.
data Row { line_number: Int, time: Number, flow: Flow }

// The lines that have been read so far, as they're written. The allowance is known from the start,
// since a flow that it raises too far comes before a later bad line.
pub type HydrographFile {
  pub readonly allowance: Percent,
  rows: List<Row> = [],
  last_row_has_end: Bool = false,
}
  claim every row in @rows { fits_when_raised(row.flow, @allowance) }

pub fn HydrographFile.new(allowance: Percent) -> HydrographFile { HydrographFile { allowance } }

// Takes a line that isn't blank or a comment.
pub fn HydrographFile.add_line(edit self, line: Line) {
  [time_field, flow_field] = line.fields else fail Problem.malformed
  time = whole(time_field)
  flow = in_range(Flow.of(thousandths(flow_field).value()))
  if not fits_when_raised(flow, @allowance) { fail Problem.range }
  if @rows.size == max_rows or (@rows.is_empty() and not time.is_zero()) { fail Problem.range }
  if @rows.last() is some(previous) and not time.exceeds(previous.time) { fail Problem.order }
  @rows.push(Row { line_number: line.number, time, flow })
  @last_row_has_end = line.has_end
}

// What a storm is read for.
pub type Purpose = single_run | check

// R26: a check refuses a last row that may have lost some of its flow's digits.
fn HydrographFile.is_cut_short(self, purpose: Purpose) -> Bool {
  purpose is :check and @rows.last() is some(row) and row.flow > 0 and not @last_row_has_end
}

pub fn HydrographFile.finish(self, purpose: Purpose) -> StormRows {
  // No row is lost or changed.
  claim if succeeds {
    result.readings.size == @rows.size and every i, row in @rows {
      result.readings[i].time == row.time.value() and result.readings[i].flow == row.flow
    }
  }

  claim if succeeds { result.allowance == @allowance }

  if @rows.size < 2 or @is_cut_short(purpose) { fail Rejection { problem: :incomplete } }

  // A time that's too late is a failure of the end time, so it names no line.
  readings = @rows.map(row => Reading {
    time: in_range(Seconds.of(row.time.value())),
    flow: row.flow,
  }) catch problem {
    fail Rejection { problem }
  }

  StormRows { readings, line_numbers: @rows.map(row => row.line_number), allowance: @allowance }
}

// A whole file's rows as they're written, and an allowance that they can all be raised by.
pub type StormRows {
  pub readonly readings: List<Reading>,
  line_numbers: List<Int>,
  pub readonly allowance: Percent,
} where readings.size >= 2, line_numbers.size == readings.size
  claim every reading in @readings { fits_when_raised(reading.flow, @allowance) }

// R10: when a run with this tail ends.
pub fn StormRows.end_time(self, tail: Seconds) -> Seconds {
  claim if succeeds { result == @readings[@readings.size - 1].time + tail }

  Seconds.of(@readings[@readings.size - 1].time + tail) else fail Rejection { problem: :range }
}

// R24 and R25: the hydrograph is all the written rows, raised by this allowance.
pub spec fn StormRows.gives(self, hydrograph: Hydrograph, allowance: Percent) -> Bool {
  can_raise(@readings, allowance)
    and hydrograph.readings == exact_raised_readings(@readings, allowance, @readings.size)
}

pub fn StormRows.raised(self) -> Hydrograph {
  claim @gives(result, @allowance) and result.last_time() == @readings[@readings.size - 1].time

  // P11
  claim if @allowance == 0 { result.readings == @readings }

  Hydrograph(raised_readings(@readings, @allowance))
}

// R27: a later storm with the same PATH uses these rows too. They were only checked against an
// earlier storm's allowance, so a larger one may take a flow past the limit.
pub fn StormRows.change_allowance(edit self, allowance: Percent) {
  claim succeeds == can_raise(@readings, allowance)
  claim if succeeds { @allowance == allowance }
  claim @readings == old @readings

  for row, reading in @readings {
    if not fits_when_raised(reading.flow, allowance) {
      fail Rejection { problem: :range, line_number: @line_numbers[row] }
    }
  }

  @allowance = allowance
}
