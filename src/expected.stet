// The output that SPEC.md's Interface asks for, byte for byte. src/report.stet is proved against
// this, so the two are kept apart however alike they look.
import ./outlets { Outlet }
import ./scenario { Scenario }

// Levels and volumes
pub spec fn six_decimals(count: Int) -> [u8] {
  size = count.abs()
  digits = signed_decimal(size / 1_000_000) + "." + zero_padded(size % 1_000_000, 6)
  if count < 0 { "-" + digits } else { digits }
}

// Flows
pub spec fn three_decimals(count: Int) -> [u8] {
  signed_decimal(count / 1000) + "." + zero_padded(count % 1000, 3)
}

// The table's row for `time`, when the row before it was for `previous`.
pub spec fn row(scenario: Scenario, previous: Int, time: Int) -> [u8] {
  storm = scenario.hydrograph
  level = six_decimals(scenario.level_at(time))
  storage = six_decimals(scenario.storage_at(time))
  inflow = six_decimals(storm.exact_inflow(time) - storm.exact_inflow(previous))
  outflow = six_decimals(scenario.outflow_by(time) - scenario.outflow_by(previous))
  spill = six_decimals(scenario.spill_by(time) - scenario.spill_by(previous))
  volumes = inflow + " " + outflow + " " + spill
  "row " + signed_decimal(time) + " " + level + " " + storage + " " + volumes + "\n"
}

pub spec fn peak_lines(scenario: Scenario) -> [u8] {
  fullest = scenario.fullest_time(scenario.end_time)
  busiest = scenario.busiest_time(scenario.end_time)
  level = six_decimals(scenario.level_at(fullest))
  flow = three_decimals(scenario.leaving_in(busiest))
  ("peak_level " + level + " " + signed_decimal(fullest) + "\n")
    + ("peak_outflow " + flow + " " + signed_decimal(busiest) + "\n")
}

pub spec fn balance_lines(scenario: Scenario) -> [u8] {
  end = scenario.end_time
  ("start_storage " + six_decimals(scenario.storage_at(0)) + "\n")
    + ("inflow " + six_decimals(scenario.hydrograph.exact_inflow(end)) + "\n")
    + ("outflow " + six_decimals(scenario.outflow_by(end)) + "\n")
    + ("spill " + six_decimals(scenario.spill_by(end)) + "\n")
    + ("end_storage " + six_decimals(scenario.storage_at(end)) + "\n")
}

pub spec fn outlet_line(scenario: Scenario, outlet: Outlet) -> [u8] {
  first_time = scenario.first_time_above(outlet.level, scenario.end_time)
  first = if first_time is some(time) { signed_decimal(time) } else { "never".bytes }
  peak_level = scenario.level_at(scenario.fullest_time(scenario.end_time))
  rated = three_decimals(outlet.exact_flow(peak_level))
  "outlet " + outlet.name.bytes + " " + first + " " + rated + "\n"
}

pub spec fn summary(scenario: Scenario) -> [u8] {
  peak_lines(scenario)
    + balance_lines(scenario)
    + scenario.pond.outlets.flat_map(outlet => outlet_line(scenario, outlet))
}

// A row for each multiple of `step` before `time`, and then one for `time`.
pub spec fn rows(scenario: Scenario, step: Int, time: Int) -> [u8] {
  require step >= 1
  decreases time

  if time <= 0 { return row(scenario, 0, 0) }
  previous = (time - 1) / step * step
  rows(scenario, step, previous) + row(scenario, previous, time)
}

// The summary is the same whatever the step (P7).
pub spec fn output(scenario: Scenario, step: Int?) -> [u8] {
  if step is some(interval) and interval >= 1 {
    rows(scenario, interval, scenario.end_time) + summary(scenario)
  } else {
    summary(scenario)
  }
}
