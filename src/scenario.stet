// A storm and a pond, and what the spec says happens in each second. The spec functions here are
// what a run is proved against, so they follow SPEC.md and never call the code that they judge.
import ./hydrograph { Hydrograph }
import ./pond { Pond }
import ./stages
import ./units { Seconds, Volume }

part proofs/scenario

// Everything that a run needs.
pub data Scenario { pond: Pond, start_storage: Volume, hydrograph: Hydrograph, end_time: Seconds }
  where start_storage <= pond.capacity(), end_time >= hydrograph.last_time()

// R9: the inflow of the second that ends at `time`.
pub spec fn Scenario.inflow_in(self, time: Int) -> Int {
  @hydrograph.exact_inflow(time) - @hydrograph.exact_inflow(time - 1)
}

// R10
pub spec fn Scenario.storage_at(self, time: Int) -> Int {
  claim 0 <= result <= @pond.capacity()

  if time <= 0 { return @start_storage }
  @pond.greatest_storable(@storage_at(time - 1) + @inflow_in(time), @pond.capacity())
}

// R11: the outflow of the second that ends at `time`.
pub spec fn Scenario.outflow_in(self, time: Int) -> Int {
  a = @storage_at(time - 1) + @inflow_in(time)
  v = @storage_at(time)
  if v < @pond.capacity() { a - v } else { @pond.exact_flow(v) }
}

// R11: the spill of the second that ends at `time`.
pub spec fn Scenario.spill_in(self, time: Int) -> Int {
  a = @storage_at(time - 1) + @inflow_in(time)
  v = @storage_at(time)
  if v < @pond.capacity() { 0 } else { a - v - @pond.exact_flow(v) }
}

// R15
pub spec fn Scenario.outflow_by(self, time: Int) -> Int {
  if time <= 0 { 0 } else { @outflow_by(time - 1) + @outflow_in(time) }
}

pub spec fn Scenario.spill_by(self, time: Int) -> Int {
  if time <= 0 { 0 } else { @spill_by(time - 1) + @spill_in(time) }
}

// R12: from time 0 to `until`, the storage is greatest at `time`, and is less at any earlier time.
pub spec fn Scenario.is_fullest_at(self, time: Int, until: Int) -> Bool {
  0 <= time <= until
    and every t in 0..=until { @storage_at(t) <= @storage_at(time) }
    and every t in 0..time { @storage_at(t) < @storage_at(time) }
}

pub spec fn Scenario.leaving_in(self, time: Int) -> Int { @outflow_in(time) + @spill_in(time) }

// R13: up to `until`, the most leaves in the second that ends at `time`, and less in any earlier
// one.
pub spec fn Scenario.is_busiest_at(self, time: Int, until: Int) -> Bool {
  1 <= time <= until
    and every t in 1..=until { @leaving_in(t) <= @leaving_in(time) }
    and every t in 1..time { @leaving_in(t) < @leaving_in(time) }
}

pub spec fn Scenario.level_at(self, time: Int) -> Int {
  @pond.stages.exact_level(@storage_at(time))
}

// R14: `first` is the earliest time up to `until` at which the water is above `level`, if there is
// one.
pub spec fn Scenario.is_first_above(self, level: Int, first: Int?, until: Int) -> Bool {
  if first is some(time) {
    0 <= time <= until and @level_at(time) > level and every t in 0..time { @level_at(t) <= level }
  } else {
    every t in 0..=until { @level_at(t) <= level }
  }
}

// The next three find the times that R12 to R14 describe.
pub spec fn Scenario.fullest_time(self, until: Int) -> Int {
  require until >= 0
  claim @is_fullest_at(result, until)

  if until == 0 { return 0 }
  earlier = @fullest_time(until - 1)
  if @storage_at(until) > @storage_at(earlier) { until } else { earlier }
}

pub spec fn Scenario.busiest_time(self, until: Int) -> Int {
  require until >= 1
  claim @is_busiest_at(result, until)

  if until == 1 { return 1 }
  earlier = @busiest_time(until - 1)
  if @leaving_in(until) > @leaving_in(earlier) { until } else { earlier }
}

pub spec fn Scenario.first_time_above(self, level: Int, until: Int) -> Int? {
  claim @is_first_above(level, result, until)

  if until < 0 { return none }
  if @first_time_above(level, until - 1) is some(earlier) { return earlier }
  if @level_at(until) > level { until } else { none }
}

// The figures of a whole run (R12, R13 and R21).
pub spec fn Scenario.peak_level(self) -> Int { @level_at(@fullest_time(@end_time)) }

pub spec fn Scenario.peak_outflow(self) -> Int {
  claim result >= 0 by { leaving_covers_flow(self, @busiest_time(@end_time)) }

  @leaving_in(@busiest_time(@end_time))
}

pub spec fn Scenario.spill(self) -> Int { @spill_by(@end_time) }

// The first second from which the water stays at or below `level`, as far as `until`.
pub spec fn Scenario.drained_from(self, level: Int, until: Int) -> Int {
  require until >= -1
  decreases until + 1
  claim 0 <= result <= until + 1
  claim every t in result..=until { @level_at(t) <= level }
  claim result == 0 or @level_at(result - 1) > level

  if until == -1 or @level_at(until) > level { until + 1 } else { @drained_from(level, until - 1) }
}

// R20's value, where none is `never`.
pub spec fn Scenario.drain_time(self, level: Int) -> Int? {
  if @level_at(@end_time) > level { return none }
  drained = @drained_from(level, @end_time)
  if drained == 0 { 0 } else { drained - @fullest_time(@end_time) }
}
