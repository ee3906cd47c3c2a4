// A storm and a pond, and what the spec says happens in each second. The spec functions here are
// what a run is proved against, so they follow SPEC.md and never call the code that they judge.
import ./hydrograph { Hydrograph }
import ./pond { Pond }
import ./units { Seconds, Volume }

// Everything that a run needs.
pub data Scenario { pond: Pond, start_storage: Volume, hydrograph: Hydrograph, end_time: Seconds }
  where start_storage <= pond.capacity()

// R9: the inflow of the second that ends at `time`.
pub spec fn Scenario.inflow_in(self, time: Int) -> Int {
  @hydrograph.exact_inflow(time) - @hydrograph.exact_inflow(time - 1)
}

// R10
pub spec fn Scenario.storage_at(self, time: Int) -> Int {
  claim 0 <= result <= @pond.capacity()

  if time <= 0 { return @start_storage }
  @pond.greatest_storable(@storage_at(time - 1) + @inflow_in(time), @pond.capacity())
}

// R11: the outflow of the second that ends at `time`.
pub spec fn Scenario.outflow_in(self, time: Int) -> Int {
  a = @storage_at(time - 1) + @inflow_in(time)
  v = @storage_at(time)
  if v < @pond.capacity() { a - v } else { @pond.exact_flow(v) }
}

// R11: the spill of the second that ends at `time`.
pub spec fn Scenario.spill_in(self, time: Int) -> Int {
  a = @storage_at(time - 1) + @inflow_in(time)
  v = @storage_at(time)
  if v < @pond.capacity() { 0 } else { a - v - @pond.exact_flow(v) }
}

// R15
pub spec fn Scenario.outflow_by(self, time: Int) -> Int {
  if time <= 0 { 0 } else { @outflow_by(time - 1) + @outflow_in(time) }
}

pub spec fn Scenario.spill_by(self, time: Int) -> Int {
  if time <= 0 { 0 } else { @spill_by(time - 1) + @spill_in(time) }
}
