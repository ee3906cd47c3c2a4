import ./model { Case }

fn hydrograph_of(rows: [(Seconds, Flow)]) -> Hydrograph {
  Hydrograph(rows.map(((time, flow)) => Reading { time, flow }))
}

fn first_totals(hydrograph: Hydrograph, count: Seconds) -> List<Int> {
  List.filled_by(count, time => hydrograph.inflow_by(time))
}

test "parts of a mL add up, and nothing arrives after the last row" {
  expect first_totals(hydrograph_of([(0, 0), (3, 1)]), 6) == [0, 0, 0, 1, 1, 1]
}

test "half a mL carries over from one segment to the next" {
  expect first_totals(hydrograph_of([(0, 0), (1, 1), (2, 0), (4, 9)]), 5) == [0, 0, 1, 3, 10]
}

test "the greatest flow for the longest time is exact" {
  hydrograph = hydrograph_of([(0, 1_000_000_000), (302_400, 1_000_000_000), (604_800, 0)])
  expect hydrograph.inflow_by(302_400) == 302_400_000_000_000
  expect hydrograph.inflow_by(604_799) == 453_599_999_998_346
  expect hydrograph.inflow_by(604_800) == 453_600_000_000_000
}

type Gap = Int where 1 <= it <= 20

test "a second's inflow is between the flows at its segment's ends" (
  flows: [Flow; 3],
  first_gap: Gap,
  second_gap: Gap,
) {
  hydrograph =
    hydrograph_of([(0, flows[0]), (first_gap, flows[1]), (first_gap + second_gap, flows[2])])
  for time in 1..=first_gap + second_gap {
    other = if time <= first_gap { flows[0] } else { flows[2] }
    inflow = hydrograph.inflow_by(time) - hydrograph.inflow_by(time - 1)
    expect min(other, flows[1]) <= inflow <= max(other, flows[1])
  }
}

type LongGap = Int where 1 <= it <= 201_600

test "the inflow matches the model's, over segments of days" (
  first_flow: Flow,
  later: [(LongGap, Flow); 3],
  time: Seconds,
) {
  var rows: List<(Seconds, Flow)> = [(0, first_flow)]
  for (gap, flow) in later { rows.push((rows[rows.size - 1].0 + gap, flow)) }
  readings = rows.map(((at, flow)) => (Int(at), Int(flow)))
  case = Case { stages: [], outlets: [], start: none, readings, tail: 0 }
  expect hydrograph_of(rows).inflow_by(time) == case.arrived(time)
}
