// How a pond responds to one of a plan's storms: its peaks, and how long it takes to drain (R20).
import ./routing { Run }
import ./scenario { Scenario }
import ./units { Flow, Level, Seconds, max_seconds }

// What a storm's line shows (R21). None of these can change once the hydrograph has ended.
pub data Figures { peak_inflow: Flow, peak_outflow: Int, peak_level: Level, spill: Int }

// The run stops when the hydrograph ends, and goes on only as far as a drain time needs.
pub type Response {
  pub readonly figures: Figures,
  peak_time: Seconds,
  pub readonly run: Run,
  levels: List<Level>,  // at each second so far
}

pub fn Response.new(scenario: Scenario) -> Response {
  require scenario.end_time == max_seconds

  var run = Run(scenario)
  var levels: List<Level> = [run.level()]
  while run.totals.time < scenario.hydrograph.last_time() {
    run.advance_to(run.totals.time + 1)
    levels.push(run.level())
  }

  figures = Figures {
    peak_inflow: scenario.hydrograph.peak_flow(),
    peak_outflow: run.peak_outflow.value,
    peak_level: run.peak_level(),
    spill: run.totals.spill,
  }

  Response { figures, peak_time: run.peak_storage.time, run, levels }
}

// Returns the seconds from the peak until the water stays at or below `level`, or none for `never`.
pub fn Response.drain_time(edit self, level: Level) -> Int? {
  // With no inflow the water can't rise again, and if it stands still for a second, it stays there.
  while @levels[@levels.size - 1] > level {
    if @run.is_finished() { return none }
    before = @run.totals
    @run.advance_to(before.time + 1)
    @levels.push(@run.level())
    if @run.totals.storage == before.storage { return none }
  }

  last_above = @levels.find_last_where(each => each > level) else return 0
  last_above + 1 - @peak_time
}
