// Climate allowances, in a single run and in a check: what's routed, and then what's refused.
import random
import server/scenarios { CommandResult }
import ../main { expect_run, refusal, result_of, run_check }
import ../model { ordinary_case }
import ./samples { plain_pond, short_storm, site_pond, weir_pond }
import ./single_run { expect_model_output, total }

test "the table and the summary are those of the raised storm" with scenarios {
  stdout = """
    row 0 0.400000 0.400000 0.000000 0.000000 0.000000
    row 1 0.510000 0.510000 0.111000 0.001000 0.000000
    peak_level 0.510000 1
    peak_outflow 1.000 1
    start_storage 0.400000
    inflow 0.111000
    outflow 0.001000
    spill 0.000000
    end_storage 0.510000
    outlet crest 1 1.000

    """
  expect_run("--uplift 50 --step 1 p.txt h.txt", weir_pond, "0 74\n1 74\n", CommandResult {
    stdout,
  })
}

test "raised flows are rounded before they're routed" with scenarios {
  stdout = """
    peak_level 0.015500 2000
    peak_outflow 0.000 1
    start_storage 0.000000
    inflow 0.015500
    outflow 0.000000
    spill 0.000000
    end_storage 0.015500

    """
  input = "0 0.005\n1000 0.004\n2000 0.015\n"
  expect_run("p.txt - --uplift 10", plain_pond, "", CommandResult { stdout }, input: input)
}

test "P11: an allowance of 0 is the same as none" with scenarios {
  stdout = """
    peak_level 0.540000 2
    peak_outflow 8.000 2
    start_storage 0.400000
    inflow 0.149000
    outflow 0.015211
    spill 0.000000
    end_storage 0.533789
    outlet crest 1 8.000

    """
  arguments = "p.txt {each("--uplift 0", "")} h.txt --tail 1"
  expect_run(arguments, weir_pond, short_storm, CommandResult { stdout })
}

test "P7: a row on the line changes nothing, though it would round off it" with scenarios {
  storm = "0 0\n{each("", "1000 0.005\n")}2000 0.010\n"
  outcome = result_of("--uplift 10 p.txt h.txt", [("p.txt", plain_pond), ("h.txt", storm)])
  expect total(outcome.stdout, "inflow") == 11_000
}

// Its flows are so close together that many rows fall on the line between their neighbours.
test "P7: nor does it on standard input, with a byte-order mark and no last line end"
    with scenarios {
  stdout = """
    peak_level 0.011000 2000
    peak_outflow 0.000 1
    start_storage 0.000000
    inflow 0.011000
    outflow 0.000000
    spill 0.000000
    end_storage 0.011000

    """
  input = "\u{feff}0 0\n1000 0.005\n2000 0.010"
  expect_run("--uplift 10 p.txt -", plain_pond, "", CommandResult { stdout }, input: input)
}

test "a raised storm with straight and level runs of rows matches the model" with scenarios {
  var rng = random.new(2), case = ordinary_case(0, start: none, tail: 0)
  case.allowance = each(1, 10, 50, 137, 200)
  case.readings = [(0, 5000)]
  for _ in 1..200 {
    (time, flow) = case.readings[case.readings.size - 1]
    gap = 1 + rng.below(3)
    case.readings.push((time + gap, flow + gap * 7 * (rng.below(3) - 1)))
  }

  _ = expect_model_output(case, step: 1)
}

test "storms may name one file with different allowances" with scenarios {
  plan = """
    storm today y100 h.txt
    storm future y100cc h.txt 40
    storm most test h.txt 200
    dry y100 spillway
    release y100 22
    release y100cc 22
    freeboard y100cc 0.3
    freeboard test 0

    """
  stdout = """
    storm today 400.000 21.426 101.069794 0.000000
    storm future 560.000 24.184 101.349191 0.000000
    storm most 1200.000 692.077 101.756973 0.000000
    pass dry y100 spillway 0.430206 today
    pass release y100 22.000 21.426 today
    fail release y100cc 22.000 24.184 future
    pass freeboard y100cc 0.300000 0.650809 future
    pass freeboard test 0.000000 0.243027 most
    verdict fail

    """
  expect run_check(plan) == CommandResult { exit_code: 1, stdout }
}

test "a flow that's raised past the limit is named by its line" with scenarios {
  storm = "0 800000\n1 0\n2 800000.001\n"
  expect_run("--uplift 25 p.txt h.txt", plain_pond, storm, refusal(4, "range: h.txt:3"))
}

test "a flow that's raised past the limit comes before a later bad line" with scenarios {
  storm = "0 0\n1 800000.001\nx\n"
  expect_run("--uplift 25 p.txt h.txt", plain_pond, storm, refusal(4, "range: h.txt:2"))
}

test "a shared file's flow that's raised past the limit comes before a later storm's file"
    with scenarios {
  plan = "storm a e h.txt\nstorm b e h.txt 25\nstorm c e nope.txt\nrelease e 22\n"
  expect run_check(plan, "0 0\n# peak\n1 800000.001\n2 0\n") == refusal(4, "range: h.txt:3")
}

test "a bad allowance names the plan, and a flow that it raises too far names the storm's file"
    with scenarios {
  (plan, message) = each(
    ("storm a y10 h.txt 200\nstorm a y10 h.txt 201\nrelease y10 5\n", "range: plan.txt:2"),
    ("release y10 5\nstorm a y10 h.txt 12.5\n", "malformed: plan.txt:2"),
    ("release y10 5\nstorm a y10 big.txt 25\nstorm b y10 big.txt 26\n", "range: big.txt:2"),
  )
  outcome = result_of("--check plan.txt p.txt", [
    ("p.txt", weir_pond),
    ("h.txt", short_storm),
    ("big.txt", "0 0\n1 800000\n"),
    ("plan.txt", plan),
  ])
  expect outcome == refusal(4, message)
}

test "a flow that only a later storm raises too far fails on its line, at that storm's turn"
    with scenarios {
  (between, message) = each(("bad.txt", "order: bad.txt:3"), ("h.txt 10", "range: h.txt:4"))
  outcome = result_of("--check plan.txt p.txt", [
    ("p.txt", site_pond),
    (
      "plan.txt",
      "storm a e h.txt\nstorm b e {between}\nstorm c e h.txt 25\nstorm d e nope.txt\nrelease e 22\n",
    ),
    ("h.txt", "0 0\n\n# peak\n1 800000.001\n2 900000\n3 0\n"),
    ("bad.txt", "0 1\n5 1\n5 2\n"),
  ])
  expect outcome == refusal(4, message)
}
