part of scenario

// What leaves in a second is the water that isn't stored, and is at least the rated flow.
proof fn leaving_covers_flow(scenario: Scenario, time: Int) {
  require time >= 1
  claim scenario.leaving_in(time) >= scenario.pond.exact_flow(scenario.storage_at(time))

  hydrograph.inflow_never_falls(scenario.hydrograph, time)
}

// After the hydrograph, the water doesn't rise or spill, and leaves no faster than it did.
proof fn tail_second(scenario: Scenario, time: Int) {
  require time > scenario.hydrograph.last_time()
  claim scenario.storage_at(time) <= scenario.storage_at(time - 1)
  claim scenario.spill_in(time) == 0
  claim scenario.leaving_in(time) <= scenario.leaving_in(time - 1)

  hydrograph.inflow_stops(scenario.hydrograph, time)
  hydrograph.inflow_stops(scenario.hydrograph, time - 1)
  hydrograph.times_rise(scenario.hydrograph)
  leaving_covers_flow(scenario, time - 1)
  (before, after) = (scenario.storage_at(time - 1), scenario.storage_at(time))
  prove scenario.pond.exact_flow(after) >= 0
  if after < before {
    prove not scenario.pond.can_store(after + 1, before)
    pond.total_flow_rises(scenario.pond, after + 1, before)
  }
}

// P9: a run that ends at `until` has the same peaks and spill as one with no tail.
pub proof fn tail_changes_no_figure(scenario: Scenario, until: Int) {
  require until >= scenario.hydrograph.last_time() >= 1
  claim scenario.fullest_time(until) == scenario.fullest_time(scenario.hydrograph.last_time())
  claim scenario.busiest_time(until) == scenario.busiest_time(scenario.hydrograph.last_time())
  claim scenario.spill_by(until) == scenario.spill_by(scenario.hydrograph.last_time())

  if until > scenario.hydrograph.last_time() {
    tail_changes_no_figure(scenario, until - 1)
    tail_second(scenario, until)
  }
}

pub proof fn tail_never_rises(scenario: Scenario, earlier: Int, later: Int) {
  require scenario.hydrograph.last_time() <= earlier <= later
  claim scenario.level_at(later) <= scenario.level_at(earlier)

  if later > earlier {
    tail_never_rises(scenario, earlier, later - 1)
    tail_second(scenario, later)
    stages.level_rises(
      scenario.pond.stages,
      scenario.storage_at(later),
      scenario.storage_at(later - 1),
    )
  }
}

pub proof fn still_water_stays(scenario: Scenario, time: Int, later: Int) {
  require scenario.hydrograph.last_time() < time <= later
  require scenario.storage_at(time) == scenario.storage_at(time - 1)
  claim scenario.storage_at(later) == scenario.storage_at(time)

  if later > time {
    still_water_stays(scenario, time, later - 1)
    hydrograph.inflow_stops(scenario.hydrograph, time - 1)
  }
}

// The two differ only by rows of zero flow at the end of `longer`'s hydrograph.
pub spec fn Scenario.is_padded_to(self, longer: Scenario) -> Bool {
  @pond == longer.pond
    and @start_storage == longer.start_storage
    and @end_time == longer.end_time
    and hydrograph.is_padded(@hydrograph.readings, longer.hydrograph.readings)
}

pub proof fn padding_keeps_run(a: Scenario, b: Scenario, level: Int, until: Int) {
  require a.is_padded_to(b), until >= 0
  claim every t in 0..=until { a.storage_at(t) == b.storage_at(t) }
  claim every t in 1..=until { a.leaving_in(t) == b.leaving_in(t) }
  claim a.spill_by(until) == b.spill_by(until)
  claim a.fullest_time(until) == b.fullest_time(until)
  claim until == 0 or a.busiest_time(until) == b.busiest_time(until)
  claim a.drained_from(level, until) == b.drained_from(level, until)

  if until > 0 {
    padding_keeps_run(a, b, level, until - 1)
    hydrograph.padding_keeps_inflow(a.hydrograph, b.hydrograph, until - 1)
  }
}
