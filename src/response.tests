import ./hydrograph { Hydrograph, Reading }
import ./outlets { Outlet }
import ./pond { Pond }
import ./stages { Stage, Stages }
import ./units { Volume }

// The pond is 1 m deep, and has one orifice at `centre`.
fn response(
  readings: [(Seconds, Flow)],
  capacity: Volume = 1_000_000,
  centre: Level = 0,
  start_storage: Volume = 0,
) -> Response {
  rows: List<Stage> = [Stage { level: 0, volume: 0 }, Stage { level: 1_000_000, volume: capacity }]
  outlet = Outlet { name: "o", level: centre, shape: :orifice(10_000), coefficient: 1000 }
  Response(Scenario {
    pond: Pond { stages: Stages { rows }, outlets: [outlet] },
    start_storage,
    hydrograph: Hydrograph(readings.map(((time, flow)) => Reading { time, flow })),
    end_time: max_seconds,
  })
}

const one_burst: List<(Seconds, Flow)> = [(0, 0), (2, 400_000), (4, 0)]
const no_rain: List<(Seconds, Flow)> = [(0, 0), (1, 0)]

test "the peak inflow is the greatest row's, though no second brings that much" {
  expect response(one_burst).figures
    == Figures { peak_inflow: 400_000, peak_outflow: 36_749, peak_level: 688_587, spill: 0 }
}

test "draining is timed from the peak, whatever was asked before" {
  var routed = response(one_burst)
  _ = routed.drain_time(each(0, 100_000, 1_000_000))
  expect routed.drain_time(100_000) == 24
  expect routed.drain_time(688_586) == 1
  expect routed.drain_time(688_587) == 0
}

test "a smaller second burst keeps the clock running, and rows of zero flow don't" {
  var twice = response(one_burst + [(60, 0), (62, 200_000), (64, 0)])
  var padded = response(one_burst + [(500, 0)])
  expect twice.drain_time(100_000) == 72
  expect padded.drain_time(100_000) == 24
}

test "a pond that starts above the level is timed from 0" {
  var routed = response(no_rain, start_storage: 688_587)
  expect routed.drain_time(100_000) == 24
}

test "water below every outlet never drains" {
  var routed = response(one_burst, centre: 500_000)
  expect routed.drain_time(499_999) is none
  expect routed.drain_time(500_000) is not none
}

test "a level that stands still for a second may go on to fall" {
  capacity = 1_000_000_000_000  // A micrometre is 1000 L, and 44 L leave in a second.
  var routed = response(no_rain, capacity, start_storage: capacity)
  expect routed.drain_time(999_998) == 23
}

fn late_burst(start: Seconds) -> List<(Seconds, Flow)> {
  [(0, 0), (start, 0), (start + 2, 400_000), (start + 4, 0)]
}

test "the last second that counts is 604800" {
  set_time_limit(120s)
  var in_time = response(late_burst(604_772)), too_late = response(late_burst(604_773))
  expect in_time.drain_time(100_000) == 24
  expect too_late.drain_time(100_000) is none
}
