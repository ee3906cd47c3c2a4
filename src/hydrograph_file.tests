import ./input { problem_from, read_text }

fn rows_of(text: Str, allowance: Percent = 0, purpose: Purpose = :single_run) -> StormRows {
  var file = HydrographFile(allowance)
  read_text(text, line => file.add_line(line))
  file.finish(purpose)
}

fn parse(text: Str, tail: Seconds, allowance: Percent = 0) -> (Hydrograph, Seconds) {
  rows = rows_of(text, allowance)
  (rows.raised(), rows.end_time(tail))
}

fn problem_in(text: Str, tail: Seconds = 0, allowance: Percent = 0) -> Text {
  problem_from(() => parse(text, tail, allowance))
}

test "the run ends a tail after the last row" {
  (hydrograph, end_time) = parse("00 1.5\n10 2.5", 5)
  expect end_time == 15
  expect hydrograph.inflow_by(end_time) == 20_000
}

test "bad lines" {
  expect problem_in("0 1\n" + each("1", "1 1 1", "1.0 1", "-1 1", "1 -1", "x 9999999"))
    == "malformed 2"
  expect problem_in("0 1000000\n" + each("1 1000000.001", "0 1000001")) == "range 2"
  expect problem_in("1 1\n2 1") == "range 1"
  expect problem_in("0 1\n5 1\n" + each("5 1", "04 1")) == "order 3"
  expect problem_in(each("", "0 1")) == "incomplete"
}

test "only a check refuses a last row that has a flow and no line end" {
  expect problem_in("0 0\n1 4") == "ok"
  expect problem_from(() => rows_of("0 0\n1 4", purpose: :check)) == "incomplete"
  expect problem_from(() => rows_of(each("0 0\n1 4\n", "0 4\n1 0", "0 0\n1 4\n#"), purpose: :check))
    == "ok"
}

test "the end time has a limit, which is checked after every line" {
  huge = "9".repeat(30)
  expect problem_in("0 1\n604800 1") == "ok"
  expect problem_in("0 1\n1 1", tail: 604_799) == "ok"
  expect problem_in("0 1\n1 1", tail: 604_800) == "range"
  expect problem_in(each("0 1\n604801 1", "0 1\n{huge} 1\n1{huge} 1")) == "range"
  expect problem_in("0 1\n604801 1\nx") == "malformed 3"
  expect problem_in("0 1\n{huge} 1\n{huge} 1") == "order 3"
}

test "one row too many is out of range" {
  rows = List.filled_by(100_000, time => "{time} 1\n").join("")
  expect problem_in(rows) == "ok"
  expect problem_in(rows + "0 1") == "range 100001"
  expect problem_in(rows + "100000 x") == "malformed 100001"
}

test "a raised flow has to be within the limit, once it's rounded" {
  expect problem_in("0 0\n1 800000", allowance: 25) == "ok"
  expect problem_in("0 0\n1 800000.001", allowance: 25) == "range 2"
  expect problem_in("0 0\n1 909090.909", allowance: 10) == "ok"  // 999999.9999
  expect problem_in("0 0\n1 990099.010", allowance: 1) == "ok"   // 1000000.0001
  expect problem_in("0 0\n1 990099.011", allowance: 1) == "range 2"
}

test "a flow that's raised too far is a failure of its own line" {
  expect problem_in("0 400000", allowance: 200) == "range 1"
  expect problem_in("0 0\n" + each("0 400000", "1 400000\nx", "1 400000\n2 800000"), allowance: 200)
    == "range 2"
  expect problem_in("0 0\nx 400000", allowance: 200) == "malformed 2"
}

test "the rows can be raised by another allowance, unless it takes a flow past the limit" {
  var rows = rows_of("0 0\n# peak\n1 800000\n2 0", allowance: 10)
  expect rows.raised().peak_flow() == 880_000_000
  rows.change_allowance(25)
  expect rows.raised().peak_flow() == 1_000_000_000
  expect problem_from(() => rows.change_allowance(26)) == "range 3"
}
