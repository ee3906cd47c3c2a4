import system { FakeStdout }
import ./hydrograph { Hydrograph, Reading }
import ./outlets { Outlet }
import ./pond { Pond }
import ./stages { Stage, Stages }

test "numbers have all their decimals, and only a negative one has a sign" {
  expect metres(0) == "0.000000"
  expect metres(-1) == "-0.000001"
  expect metres(-1_000_000_000) == "-1000.000000"
  expect cubic_metres(100_000_000_000_000) == "100000000.000000"
  expect litres(14_004) == "14.004"
}

// Three seconds of 1 L/s, into a pond whose floor is 2 mm below zero.
fn report(step: Step?) -> Text {
  rows: List<Stage> = [Stage { level: -2000, volume: 0 }, Stage { level: 8000, volume: 10_000 }]
  weir = Outlet { name: "top", level: 5000, shape: :weir(1000), coefficient: 1000 }
  hydrograph = Hydrograph([Reading { time: 0, flow: 1000 }, Reading { time: 3, flow: 1000 }])
  pond = Pond { stages: Stages { rows }, outlets: [weir] }
  var stdout = FakeStdout()
  with Stdout = edit stdout {
    print_report(Scenario { pond, start_storage: 0, hydrograph, end_time: 3 }, step)
  }

  stdout.out.utf8_lossy()
}

const expected_summary = """
  peak_level 0.001000 3
  peak_outflow 0.000 1
  start_storage 0.000000
  inflow 0.003000
  outflow 0.000000
  spill 0.000000
  end_storage 0.003000
  outlet top never 0.000

  """

test "without a step there's only the summary" { expect report(none) == expected_summary }

test "the table ends with one row for the end time" {
  first_row = "row 0 -0.002000 0.000000 0.000000 0.000000 0.000000\n"
  expect report(2)
    == first_row
      + "row 2 0.000000 0.002000 0.002000 0.000000 0.000000\n"
      + "row 3 0.001000 0.003000 0.001000 0.000000 0.000000\n"
      + expected_summary
  expect report(each(3, 4, 604_800))
    == first_row + "row 3 0.001000 0.003000 0.003000 0.000000 0.000000\n" + expected_summary
}
