import ./hydrograph { Hydrograph, Reading }
import ./pond { unit_pond, weir_at }
import ./units { Flow }

// Routes a flow for each second through a pond whose level in micrometres is its volume in mL.
fn routed(crests: [Level], start_storage: Volume, flows: [Flow], tail: Seconds = 0) -> Run {
  pond = unit_pond(crests.map(level => weir_at(level)))
  hydrograph = Hydrograph(List.filled_by(flows.size, time => Reading { time, flow: flows[time] }))
  end_time = hydrograph.last_time() + tail
  var run = Run(Scenario { pond, start_storage, hydrograph, end_time })
  run.advance_to(end_time)
  run
}

test "a storm fills the pond, which drains in the tail" {
  run = routed([500_000], 400_000, [146_000, 76_000, 0], tail: 1)
  expect run.totals
    == Totals { time: 3, storage: 533_789, inflow: 149_000, outflow: 15_211, spill: 0 }
  expect run.peak_storage == Peak { value: 540_000, time: 2 }
  expect run.peak_outflow == Peak { value: 8000, time: 2 }
  expect run.first_flows == [1]
}

test "the peak outflow includes spill, and a tie goes to the earliest second" {
  run = routed([990_000], 1_000_000, [5000, 5000, 5000, 5000])
  expect run.peak_storage == Peak { value: 1_000_000, time: 0 }
  expect run.peak_outflow == Peak { value: 5000, time: 1 }
}

test "if nothing leaves, the peak outflow is 0 at time 1" {
  expect routed([], 0, [5, 5, 5]).peak_outflow == Peak { value: 0, time: 1 }
}

test "an outlet first flows when the level is above it, which may be at time 0 or never" {
  expect routed([9, 10, 20, 30], 10, [10, 10, 10]).first_flows == [0, 1, 2, none]
}
