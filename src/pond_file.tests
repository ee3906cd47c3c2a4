import ./input { problem_from, read_text }

fn parse(text: Str) -> (Pond, Volume) {
  var file = PondFile()
  read_text(text, line => file.add_line(line))
  file.finish()
}

fn problem_in(text: Str) -> Text { problem_from(() => parse(text)) }

const two_stages = "stage 0 0\nstage 1 1\n"

test "lines may come in any order" {
  (pond, start_storage) =
    parse("weir W-1 0.5 2 1.7\nstage -1 0\nstart 0\norifice w_1 -1 300 0.6\nstage 1 2.5")
  expect pond.stages.rows
    == [Stage { level: -1_000_000, volume: 0 }, Stage { level: 1_000_000, volume: 2_500_000 }]
  expect pond.outlets == [
    Outlet { name: "W-1", level: 500_000, shape: :weir(2000), coefficient: 1700 },
    Outlet { name: "w_1", level: -1_000_000, shape: :orifice(300), coefficient: 600 },
  ]
  expect start_storage == 1_250_000
}

test "without a start line the pond is empty" { expect parse(two_stages).1 == 0 }

test "malformed lines" {
  line = each(
    "Stage 2 2",
    "pipe a 0 1 1",
    "stage 2",
    "stage 2 2 # top",
    "stage 2 -2",
    "start",
    "start 0 0",
    "weir a 0 1",
    "weir a 0 1 1 1",
    "weir a.b 0 1 1",
    "weir é 0 1 1",
    "orifice a 0 1.0 1",
    "weir {"n".repeat(33)} 0 1 1",
  )
  expect problem_in(two_stages + line) == "malformed 3"
}

test "each limit is allowed" {
  outlets = "orifice a -1000 1 0.001\norifice b 0 100000000 5\nweir c 0 0.001 1\nweir {"n".repeat(32)} 9999.999 1000 1"
  expect problem_in("stage -1000 0\nstage 10000 100000000\nstart 10000\n{outlets}") == "ok"
}

test "just past each limit is out of range" {
  line = each(
    "stage -1000.001 2",
    "stage 10000.001 2",
    "stage 2 100000000.001",
    "orifice a 0 0 1",
    "orifice a 0 100000001 1",
    "weir a 0 0 1",
    "weir a 0 1000.001 1",
    "weir a 0 1 0",
    "weir a 0 1 5.001",
    "weir a -0.001 1 1",
    "weir a 1 1 1",
    "start -0.001",
    "start 1.001",
    "start {"9".repeat(40)}",
  )
  expect problem_in(two_stages + line) == "range 3"
}

test "stages start from no volume, and rise" {
  expect problem_in("stage 0 0.001") == "range 1"
  expect problem_in(two_stages + each("stage 1 2", "stage 2 1", "stage 0.5 0.5")) == "order 3"
  expect problem_in(each("", "stage 0 0", "weir a 5 1 1")) == "incomplete"
}

test "a name or a start can't be repeated" {
  expect problem_in("weir a 0 1 1\norifice A 0 1 1\norifice a 0 1 1") == "repeat 3"
  expect problem_in("start 0\n" + each("start 0", "start 1")) == "repeat 2"
}

test "one row or outlet too many is out of range, before it's out of order or repeated" {
  rows = List.filled_by(1000, i => "stage {i} {i}\n").join("")
  outlets = List.filled_by(50, i => "weir w{i} 0 1 1\n").join("")
  expect problem_in(rows + outlets) == "ok"
  expect problem_in(rows + each("stage 1000 1000", "stage 0 0")) == "range 1001"
  expect problem_in(outlets + each("weir w50 0 1 1", "weir w0 0 1 1")) == "range 51"
  expect problem_in(rows + outlets + each("stage x 1000", "weir w50 x 1 1")) == "malformed 1051"
}

test "the first failure wins" {
  expect problem_in(each("stage 99999 x", "weir a 99999 0 x")) == "malformed 1"
  expect problem_in("start 0\nstart 99999") == "range 2"
  expect problem_in("weir a 5 1 1\n{two_stages}stage 0 0") == "order 4"
  expect problem_in("start 5\nweir a 5 1 1\n{two_stages}") == "range 1"
  expect problem_in("weir b 0 1 1\nweir a 5 1 1\nstart 5\n{two_stages}") == "range 2"
}
