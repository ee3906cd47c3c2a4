// Reads the HYDRO file, a line at a time.
import ./allowance { raised_flow, raised_readings }
import ./fields { Number, Problem, Rejection, in_range, thousandths, whole }
import ./hydrograph { Hydrograph, Reading }
import ./units { Flow, Percent, Seconds }

const max_rows = 100_000

// A time has no limit of its own. Only the end time does, and that's checked after every line.
data Row { time: Number, flow: Flow }

// The lines that have been read so far, as they're written.
pub type HydrographFile { pub readonly allowance: Percent, rows: List<Row> = [] }

pub fn HydrographFile.new(allowance: Percent) -> HydrographFile { HydrographFile { allowance } }

// Takes a line that isn't blank or a comment.
pub fn HydrographFile.add_line(edit self, fields: [List<u8>]) {
  [time_field, flow_field] = fields else fail Problem.malformed
  time = whole(time_field)
  flow = in_range(Flow.of(thousandths(flow_field).value()))
  if Flow.of(raised_flow(flow, @allowance)) is none { fail Problem.range }
  if @rows.size == max_rows or (@rows.is_empty() and not time.is_zero()) { fail Problem.range }
  if @rows.last() is some(previous) and not time.exceeds(previous.time) { fail Problem.order }
  @rows.push(Row { time, flow })
}

pub fn HydrographFile.ends_flowing(self) -> Bool { @rows.last() is some(row) and row.flow > 0 }

// Returns the raised hydrograph, and the time at which a run with this tail ends.
pub fn HydrographFile.finish(self, tail: Seconds) -> (Hydrograph, Seconds) {
  // With no allowance, no row is lost or changed (P11).
  claim if succeeds and @allowance == 0 {
    readings = result.0.readings
    readings.size == @rows.size and every i, row in @rows {
      readings[i].time == row.time.value() and readings[i].flow == row.flow
    }
  }

  // At any allowance, it's all the written rows that are raised, and by this file's allowance.
  claim if succeeds {
    any raised_readings(written, allowance) returned readings {
      allowance == @allowance
        and result.0.readings == readings
        and written.size == @rows.size
        and every i, row in @rows {
          written[i].time == row.time.value() and written[i].flow == row.flow
        }
    }
  }

  // R10
  claim if succeeds {
    result.1 == result.0.readings[result.0.readings.size - 1].time + tail
  }

  if @rows.size < 2 { fail Rejection { problem: :incomplete } }
  {
    written =
      @rows.map(row => Reading { time: in_range(Seconds.of(row.time.value())), flow: row.flow })

    hydrograph = Hydrograph(raised_readings(written, @allowance))
    end_time = in_range(Seconds.of(hydrograph.last_time() + tail))
    (hydrograph, end_time)
  } catch problem {
    fail Rejection { problem }
  }
}
