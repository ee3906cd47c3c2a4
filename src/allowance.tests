import ./units { Seconds }

fn raised_pairs(rows: [(Seconds, Flow)], allowance: Percent) -> List<(Seconds, Flow)> {
  readings = rows.map(((time, flow)) => Reading { time, flow })
  raised_readings(readings, allowance).map(reading => (reading.time, reading.flow))
}

test "a flow is raised to the nearest mL/s, and halves go up" {
  expect raised_flow(5, 10) == 6 and raised_flow(4, 10) == 4 and raised_flow(15, 10) == 17
  expect raised_flow(1, 49) == 1 and raised_flow(1, 50) == 2 and raised_flow(1, 150) == 3
  expect raised_flow(0, 200) == 0 and raised_flow(1_000_000_000, 200) == 3_000_000_000
}

test "times are unchanged" {
  expect raised_pairs([(0, 5), (1000, 4), (2000, 15)], 10) == [(0, 6), (1000, 4), (2000, 17)]
}

test "rows along a straight rise or fall aren't rounded off it" {
  expect raised_pairs([(0, 0), (1, 5), (3, 15), (4, 20), (7, 5), (8, 0)], 10)
    == [(0, 0), (4, 22), (8, 0)]
}

test "a row that's just off the line is raised like any other" {
  expect raised_pairs([(0, 0), (1, 5), (2, 11)], 10) == [(0, 0), (1, 6), (2, 12)]
  expect raised_pairs([(0, 0), (1, 5), (3, 10)], 10) == [(0, 0), (1, 6), (3, 11)]
}

test "a level top stays level" {
  expect raised_pairs([(0, 0), (1, 5), (2, 5), (3, 5)], 10) == [(0, 0), (1, 6), (2, 6), (3, 6)]
}

test "an allowance of 0 changes no row" {
  rows: List<(Seconds, Flow)> = [(0, 0), (1, 5), (2, 10), (604_800, 1_000_000_000)]
  expect raised_pairs(rows, 0) == rows
}
