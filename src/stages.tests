fn stages_of(rows: [(Level, Volume)]) -> Stages {
  Stages { rows: rows.map(((level, volume)) => Stage { level, volume }) }
}

test "the level is interpolated between rows, and rounded down even below zero" {
  stages = stages_of([(-10, 0), (0, 3), (2, 10)])
  levels = List.filled_by(11, volume => Int(stages.level_at(volume)))
  expect levels == [-10, -7, -4, 0, 0, 0, 0, 1, 1, 1, 2]
}

test "the starting volume is the least that reaches the level" {
  stages = stages_of([(-10, 0), (0, 3), (2, 10)])
  volumes = List.filled_by(13, i => Int(stages.least_volume_reaching(i - 10)))
  expect volumes == [0, 1, 1, 1, 2, 2, 2, 3, 3, 3, 3, 7, 10]
}

test "the largest pond is exact" {
  stages = stages_of([(-1_000_000_000, 0), (10_000_000_000, 100_000_000_000_000)])
  expect stages.level_at(99_999_999_999_999) == 9_999_999_999
  expect stages.least_volume_reaching(0) == 9_090_909_090_910
  expect stages.least_volume_reaching(10_000_000_000) == stages.capacity()
}
