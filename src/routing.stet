// A run of a storm through a pond, a second at a time, with its totals and peaks (R10 to R15).
import ./hydrograph
import ./pond { Pond }
import ./scenario { Scenario }
import ./stages
import ./units { Level, Seconds, Volume }

// The storage at a time, and the volumes that have come and gone since time 0, all in mL.
pub data Totals { time: Seconds, storage: Volume, inflow: Int, outflow: Int, spill: Int }
  where inflow >= 0, outflow >= 0, spill >= 0

// These are the totals that the spec gives the scenario at their time.
pub spec fn Totals.are_of(self, scenario: Scenario) -> Bool {
  @storage == scenario.storage_at(@time)
    and @inflow == scenario.hydrograph.exact_inflow(@time)
    and @outflow == scenario.outflow_by(@time)
    and @spill == scenario.spill_by(@time)
}

// The greatest value so far, and the earliest time that had it.
pub data Peak { value: Int, time: Seconds }

pub type Run {
  pub readonly scenario: Scenario,
  pub readonly totals: Totals,
  pub readonly peak_storage: Peak,
  pub readonly peak_outflow: Peak,  // This includes spill.

  // For each outlet, the first time at which the level was above it.
  pub readonly first_flows: List<Seconds?>,
}
  // No water is gained or lost over a run.
  claim @scenario.start_storage + @totals.inflow
    == @totals.outflow + @totals.spill + @totals.storage

  // A pond that spilled is never reported as having had room left.
  claim if @totals.spill > 0 { @peak_storage.value == @scenario.pond.capacity() }

  // The peak outflow is never too small to account for the water that left.
  claim @totals.outflow + @totals.spill <= @peak_outflow.value * @totals.time

  // R9 to R11, and R15
  claim @totals.time <= @scenario.end_time and @totals.are_of(@scenario)

  // R12
  claim @scenario.is_fullest_at(@peak_storage.time, @totals.time)
  claim @peak_storage.value == @scenario.storage_at(@peak_storage.time)

  // R13
  claim if @totals.time == 0 {
    @peak_outflow.value == 0 and @peak_outflow.time == 1
  } else {
    @scenario.is_busiest_at(@peak_outflow.time, @totals.time)
      and @peak_outflow.value == @scenario.leaving_in(@peak_outflow.time)
  }

  // R14
  claim @first_flows.size == @scenario.pond.outlets.size
  claim every i, outlet in @scenario.pond.outlets {
    @scenario.is_first_above(outlet.level, @first_flows[i], @totals.time)
  }

pub fn Run.new(take scenario: Scenario) -> Run {
  claim result.scenario == old scenario and result.totals.time == 0
  claim never panics
  claim terminates

  storage = scenario.start_storage
  var first_flows = List<Seconds?>.filled(scenario.pond.outlets.size, none)
  note_first_flows(edit first_flows, scenario.pond, storage, 0)
  Run {
    scenario,
    totals: Totals { time: 0, storage, inflow: 0, outflow: 0, spill: 0 },
    peak_storage: Peak { value: storage, time: 0 },
    peak_outflow: Peak { value: 0, time: 1 },
    first_flows,
  }
}

pub fn Run.is_finished(self) -> Bool { @totals.time == @scenario.end_time }

pub fn Run.level(self) -> Level {
  claim result == @scenario.level_at(@totals.time)
  claim never panics

  @scenario.pond.stages.level_at(@totals.storage)
}

pub fn Run.peak_level(self) -> Level {
  claim result == @scenario.level_at(@peak_storage.time)
  claim never panics

  // The water never stood higher, so an outlet is `never` exactly when this isn't above it.
  claim every time in 0..=@totals.time { @scenario.level_at(time) <= result }
  claim every i, outlet in @scenario.pond.outlets {
    (@first_flows[i] is none) == (result <= outlet.level)
  }

  level = @scenario.pond.stages.level_at(@peak_storage.value)
  prove every time in 0..=@totals.time { @scenario.level_at(time) <= level } by {
    stages.level_rises(@scenario.pond.stages, @scenario.storage_at(time), @peak_storage.value)
  }

  level
}

// Settles each second up to `time`.
pub fn Run.advance_to(edit self, time: Seconds) {
  require @totals.time <= time <= @scenario.end_time
  claim @scenario == old @scenario and @totals.time == time
  claim never panics
  claim terminates

  while @totals.time < time { @settle_next_second() }
}

fn Run.settle_next_second(edit self) {
  require @totals.time < @scenario.end_time
  claim @scenario == old @scenario and @totals.time == old @totals.time + 1
  claim never panics

  before = @totals
  time = before.time + 1
  proof hydrograph.inflow_never_falls(@scenario.hydrograph, time)
  proof hydrograph.inflow_is_bounded(@scenario.hydrograph, time)
  inflow = @scenario.hydrograph.inflow_by(time)
  settled = @scenario.pond.settle(before.storage + inflow - before.inflow, guess: before.storage)
  @totals = Totals {
    time,
    storage: settled.storage,
    inflow,
    outflow: before.outflow + settled.outflow,
    spill: before.spill + settled.spill,
  }

  leaving = settled.outflow + settled.spill
  if leaving > @peak_outflow.value { @peak_outflow = Peak { value: leaving, time } }
  if settled.storage > @peak_storage.value {
    @peak_storage = Peak { value: settled.storage, time }

    // The level can only pass an outlet for the first time at a new peak.
    note_first_flows(edit @first_flows, @scenario.pond, settled.storage, time)
  } else {
    proof stages.level_rises(@scenario.pond.stages, settled.storage, @peak_storage.value)
    prove @scenario.level_at(time) <= @scenario.level_at(@peak_storage.time)
  }
}

// Gives `time` to each outlet that's under water at this storage, and has no time yet.
fn note_first_flows(edit first_flows: List<Seconds?>, pond: Pond, storage: Volume, time: Seconds) {
  require first_flows.size == pond.outlets.size, storage <= pond.capacity()
  claim first_flows.size == pond.outlets.size
  claim every i, outlet in pond.outlets {
    if (old first_flows)[i] is none and pond.stages.exact_level(storage) > outlet.level {
      first_flows[i] == time
    } else {
      first_flows[i] == (old first_flows)[i]
    }
  }

  level = pond.stages.level_at(storage)
  for i, outlet in pond.outlets {
    if first_flows[i] is none and level > outlet.level { first_flows[i] = time }
  }
}
