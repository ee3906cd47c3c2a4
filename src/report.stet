// The program's output: the table, if it was asked for, and then the summary.
import ./routing { Run, Totals }
import ./scenario { Scenario }
import ./units { Seconds }

pub type Step = Seconds where it >= 1

// Writes a count of small units as a number of large ones, with `places` decimals.
fn fixed_point(count: Int, places: Size) -> Text {
  unit = 10.pow(places)
  sign = if count < 0 { "-" } else { "" }
  "{sign}{count.abs() / unit}.{(count.abs() % unit).zero_pad(places)}"
}

fn metres(micrometres: Int) -> Text { fixed_point(micrometres, 6) }
fn cubic_metres(millilitres: Int) -> Text { fixed_point(millilitres, 6) }
fn litres(millilitres: Int) -> Text { fixed_point(millilitres, 3) }

fn table_row(run: Run, previous: Totals) -> Text {
  now = run.totals
  inflow = cubic_metres(now.inflow - previous.inflow)
  outflow = cubic_metres(now.outflow - previous.outflow)
  spill = cubic_metres(now.spill - previous.spill)
  "row {now.time} {metres(run.level())} {cubic_metres(now.storage)} {inflow} {outflow} {spill}\n"
}

fn summary(run: Run) -> Text {
  var text = ""
  text.add("peak_level {metres(run.peak_level())} {run.peak_storage.time}\n")
  text.add("peak_outflow {litres(run.peak_outflow.value)} {run.peak_outflow.time}\n")
  text.add("start_storage {cubic_metres(run.scenario.start_storage)}\n")
  text.add("inflow {cubic_metres(run.totals.inflow)}\n")
  text.add("outflow {cubic_metres(run.totals.outflow)}\n")
  text.add("spill {cubic_metres(run.totals.spill)}\n")
  text.add("end_storage {cubic_metres(run.totals.storage)}\n")
  for i, outlet in run.scenario.pond.outlets {
    first = if run.first_flows[i] is some(time) { "{time}" } else { "never" }
    text.add("outlet {outlet.name} {first} {litres(outlet.rated_flow(run.peak_level()))}\n")
  }

  text
}

// Routes the storm, and passes the output to `write` as it's made, since a table can be long.
pub fn write_report<E>(take scenario: Scenario, step: Step?, write: fn(Str) fails E) {
  end_time = scenario.end_time
  var run = Run(scenario)
  if step is some(interval) {
    write(table_row(run, run.totals))
    while run.totals.time < end_time {
      previous = run.totals
      run.advance_to(min(previous.time + interval, end_time))
      write(table_row(run, previous))
    }
  } else {
    run.advance_to(end_time)
  }

  write(summary(run))
}
