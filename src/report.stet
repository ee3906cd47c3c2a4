// The program's output: the table, if it was asked for, and then the summary.
import io
import ./expected
import ./routing { Run, Totals }
import ./scenario { Scenario }
import ./units { Seconds }

const output_chunk_bytes = 65_536

pub type Step = Seconds where it >= 1

// Writes a count of small units as a number of large ones, with `places` decimals.
fn fixed_point(count: Int, places: Size) -> Text {
  require places == 3 or places == 6

  unit = 10.pow(places)
  sign = if count < 0 { "-" } else { "" }
  "{sign}{count.abs() / unit}.{(count.abs() % unit).zero_pad(places)}"
}

pub fn metres(micrometres: Int) -> Text {
  claim result == expected.six_decimals(micrometres)

  fixed_point(micrometres, 6)
}

pub fn cubic_metres(millilitres: Int) -> Text {
  claim result == expected.six_decimals(millilitres)

  fixed_point(millilitres, 6)
}

pub fn litres(millilitres: Int) -> Text {
  claim if millilitres >= 0 { result == expected.three_decimals(millilitres) }

  fixed_point(millilitres, 3)
}

fn table_row(run: Run, previous: Totals) -> Text {
  proved require previous.are_of(run.scenario)
  claim result == expected.row(run.scenario, previous.time, run.totals.time)

  now = run.totals
  inflow = cubic_metres(now.inflow - previous.inflow)
  outflow = cubic_metres(now.outflow - previous.outflow)
  spill = cubic_metres(now.spill - previous.spill)
  "row {now.time} {metres(run.level())} {cubic_metres(now.storage)} {inflow} {outflow} {spill}\n"
}

fn peak_lines(run: Run) -> Text {
  require run.is_finished()
  claim result == expected.peak_lines(run.scenario)

  prove run.peak_storage.time == run.scenario.fullest_time(run.scenario.end_time)
  prove run.peak_outflow.time == run.scenario.busiest_time(run.scenario.end_time)
  var text = ""
  text.add("peak_level {metres(run.peak_level())} {run.peak_storage.time}\n")
  text.add("peak_outflow {litres(run.peak_outflow.value)} {run.peak_outflow.time}\n")
  text
}

fn balance_lines(run: Run) -> Text {
  require run.is_finished()
  claim result == expected.balance_lines(run.scenario)

  var text = ""
  text.add("start_storage {cubic_metres(run.scenario.start_storage)}\n")
  text.add("inflow {cubic_metres(run.totals.inflow)}\n")
  text.add("outflow {cubic_metres(run.totals.outflow)}\n")
  text.add("spill {cubic_metres(run.totals.spill)}\n")
  text.add("end_storage {cubic_metres(run.totals.storage)}\n")
  text
}

fn outlet_line(run: Run, i: Size) -> Text {
  require run.is_finished(), i < run.scenario.pond.outlets.size
  claim result == expected.outlet_line(run.scenario, run.scenario.pond.outlets[i])

  outlet = run.scenario.pond.outlets[i]
  first = if run.first_flows[i] is some(time) { "{time}" } else { "never" }
  "outlet {outlet.name} {first} {litres(outlet.rated_flow(run.peak_level()))}\n"
}

fn summary(run: Run) -> Text {
  require run.is_finished()
  claim result == expected.summary(run.scenario)

  var text = peak_lines(run) + balance_lines(run)
  for i in 0..run.scenario.pond.outlets.size {
    invariant text
      == expected.peak_lines(run.scenario)
        + expected.balance_lines(run.scenario)
        + run.scenario.pond.outlets[..i].flat_map(
          outlet => expected.outlet_line(run.scenario, outlet)
        )

    text.add(outlet_line(run, i))
  }

  text
}

// Routes the storm, and prints the output as it's made, since a table can be long. `io.with_stdout`
// would buffer it too, but chooses its own exit code when output is lost.
pub fn print_report(take scenario: Scenario, step: Step?) {
  claim if succeeds { io.printed() == expected.output(old scenario, step) }
  claim never panics

  end_time = scenario.end_time
  var run = Run(scenario), pending = ""
  if step is some(interval) {
    pending.add(table_row(run, run.totals))
    while run.totals.time < end_time {
      invariant run.scenario == old scenario
      invariant run.totals.time == end_time or run.totals.time % interval == 0
      invariant io.printed() is some(printed)
        and printed + pending.bytes == expected.rows(run.scenario, interval, run.totals.time)

      previous = run.totals
      run.advance_to(min(previous.time + interval, end_time))
      prove previous.time == (run.totals.time - 1) / interval * interval
      pending.add(table_row(run, previous))
      if pending.size >= output_chunk_bytes {
        io.write_stdout(pending)
        pending.clear()
      }
    }
  } else {
    run.advance_to(end_time)
  }

  pending.add(summary(run))
  io.write_stdout(pending)
}
