// How a pond responds to one of a plan's storms: its peaks, and how long it takes to drain (R20).
import ./hydrograph { greatest_flow }
import ./routing { Run }
import ./scenario { Scenario, still_water_stays, tail_changes_no_figure, tail_never_rises }
import ./units { Flow, Level, Seconds, max_seconds }

// What a storm's line shows (R21). None of these can change once the hydrograph has ended.
pub data Figures { peak_inflow: Flow, peak_outflow: Int, peak_level: Level, spill: Int }
  where peak_outflow >= 0, spill >= 0

// These are the figures that the spec gives the scenario's whole run.
pub spec fn Figures.are_of(self, scenario: Scenario) -> Bool {
  readings = scenario.hydrograph.readings
  @peak_inflow == greatest_flow(readings, readings.size)
    and @peak_outflow == scenario.peak_outflow()
    and @peak_level == scenario.peak_level()
    and @spill == scenario.spill()
}

// The run stops when the hydrograph ends, and goes on only as far as a drain time needs.
pub type Response {
  pub readonly figures: Figures,
  peak_time: Seconds,
  pub readonly run: Run,
  levels: List<Level>,  // at each second so far
}
  claim @figures.are_of(@run.scenario)
  claim @peak_time == @run.scenario.fullest_time(@run.scenario.end_time)
  claim @run.totals.time >= @run.scenario.hydrograph.last_time()
  claim @levels.size == @run.totals.time + 1
  claim every time, level in @levels { level == @run.scenario.level_at(time) }

pub fn Response.new(scenario: Scenario) -> Response {
  require scenario.end_time == max_seconds
  claim result.run.scenario == scenario
  claim never panics

  var run = Run(scenario)
  var levels: List<Level> = [run.level()]
  while run.totals.time < scenario.hydrograph.last_time() {
    invariant run.scenario == scenario and run.totals.time <= scenario.hydrograph.last_time()
    invariant levels.size == run.totals.time + 1
    invariant every time, level in levels { level == scenario.level_at(time) }

    run.advance_to(run.totals.time + 1)
    levels.push(run.level())
  }

  proof tail_changes_no_figure(scenario, scenario.end_time)
  prove run.peak_outflow.time == scenario.busiest_time(run.totals.time)
  figures = Figures {
    peak_inflow: scenario.hydrograph.peak_flow(),
    peak_outflow: run.peak_outflow.value,
    peak_level: run.peak_level(),
    spill: run.totals.spill,
  }

  Response { figures, peak_time: run.peak_storage.time, run, levels }
}

// Returns the seconds from the peak until the water stays at or below `level`, or none for `never`.
pub fn Response.drain_time(edit self, level: Level) -> Int? {
  claim @run.scenario == old @run.scenario
  claim result == @run.scenario.drain_time(level)
  claim never panics

  // With no inflow the water can't rise again, and if it stands still for a second, it stays there.
  while @levels[@levels.size - 1] > level {
    if @run.is_finished() { return none }
    before = @run.totals
    @run.advance_to(before.time + 1)
    @levels.push(@run.level())
    if @run.totals.storage == before.storage {
      proof still_water_stays(@run.scenario, @run.totals.time, @run.scenario.end_time)
      return none
    }
  }

  prove every time in @run.totals.time..=@run.scenario.end_time {
    @run.scenario.level_at(time) <= level
  } by {
    tail_never_rises(@run.scenario, @run.totals.time, time)
  }

  last_above = @levels.find_last_where(each => each > level) else return 0
  last_above + 1 - @peak_time
}
