// Checking a plan: examples, then comparisons with the slow model, then the spec's promises.
import random
import server/scenarios { CommandResult }
import ../check_model { CheckCase, ModelLimit, ModelStorm, drawn_check }
import ../input_model { laid_out, lines_of, respell_numbers }
import ../main { as_bytes, result_of, run_check }
import ../model { Case, WideDrawn }
import ./samples { plain_plan, plain_pond, plain_storm, short_storm, site_pond, site_storm }
import ./single_run { output_for }

const plain_check =
  "storm a 1.000 0.000 0.001000 0.000000\npass release e 0.000 0.000 a\nverdict pass\n"

// The path and the text of POND, of PLAN and then of each storm.
pub fn check_files(check: CheckCase, plan: Str) -> List<(Text, Text)> {
  var files: List<(Text, Text)> = [("p.txt", check.storms[0].case.pond_text()), ("plan.txt", plan)]
  for i, storm in check.storms { files.push(("s{i}", storm.case.hydrograph_text())) }
  files
}

fn check_result(check: CheckCase, plan: Str) -> CommandResult {
  files = check_files(check, plan)
  result_of("--check plan.txt p.txt", as_bytes(files))
}

// Returns the output.
fn expect_model_check(seed: u64) -> Text {
  var rng = random.new(seed)
  check = drawn_check(seed)
  var plan = lines_of(check.plan_text())
  respell_numbers(edit rng, edit plan)
  stdout = check.expected_output()
  exit_code = if stdout.ends_with("verdict pass\n") { 0 } else { 1 }
  expect check_result(check, laid_out(edit rng, plan)) == CommandResult { exit_code, stdout }
  stdout
}

// What a run with no --check gives for PEAK_OUTFLOW, PEAK_LEVEL and SPILL.
fn figures_alone(case: Case) -> Text {
  lines = lines_of(output_for(case, none))
  "{lines[1][1]} {lines[0][1]} {lines[5][1]}"
}

test "every limit is met with nothing to spare" with scenarios {
  plan = """
    # every limit is met with nothing to spare
    release y10 8
    freeboard y10 0.46
    storm a y10 h.txt
    dry y10 spillway
    drain y10 0.534 1
    drain y10 0.54 0

    """
  stdout = """
    storm a 146.000 8.000 0.540000 0.000000
    pass release y10 8.000 8.000 a
    pass freeboard y10 0.460000 0.460000 a
    pass dry y10 spillway 0.000000 a
    pass drain y10 0.534000 1 1 a
    pass drain y10 0.540000 0 0 a
    verdict pass

    """
  outcome = result_of("--check plan.txt p.txt", [
    ("p.txt", "stage 0 0\nstage 1 1\nweir crest 0.5 1 1\nweir spillway 0.54 1 1\nstart 0.4\n"),
    ("h.txt", short_storm),
    ("plan.txt", plan),
  ])
  expect outcome == CommandResult { exit_code: 0, stdout }
}

test "a plan in another folder, with two events" with scenarios {
  plan = """
    storm 10-short y10 storms/10-short.txt
    storm 10-long y10 storms/10-long.txt
    storm 100-short y100 storms/100-short.txt
    storm 100-long y100 storms/2027-01-06_site-A_100yr_000000360min.txt
    release y10 25
    dry y10 spillway
    release y100 150
    freeboard y100 0.3
    dry y100 spillway
    drain y100 100.05 86400

    """
  stdout = """
    storm 10-short 300.000 18.727 100.829051 0.000000
    storm 10-long 80.000 20.552 100.988278 0.000000
    storm 100-short 800.000 237.278 101.619507 0.000000
    storm 100-long 110.000 78.159 101.547140 0.000000
    pass release y10 25.000 20.552 10-long
    pass dry y10 spillway 0.511722 10-long
    fail release y100 150.000 237.278 100-short
    pass freeboard y100 0.300000 0.380493 100-short
    fail dry y100 spillway -0.119507 100-short
    pass drain y100 100.050000 86400 47042 100-long
    verdict fail

    """
  outcome = result_of("p.txt --check job/plan.txt", [
    ("p.txt", site_pond),
    ("job/storms/10-short.txt", "0 0\n600 300\n1800 0\n"),
    ("job/storms/10-long.txt", "0 0\n3600 80\n10800 0\n"),
    ("job/storms/100-short.txt", "0 0\n600 800\n1800 0\n"),
    ("job/storms/2027-01-06_site-A_100yr_000000360min.txt", "0 0\n7200 110\n21600 0\n"),
    ("job/plan.txt", plan),
  ])
  expect outcome == CommandResult { exit_code: 1, stdout }
}

test "a spill fails the verdict, and a tie goes to the first storm" with scenarios {
  plan = """
    storm z big big.txt
    storm s small small.txt
    storm a big big.txt
    release big 200
    freeboard big 0
    freeboard small 0.5

    """
  stdout = """
    storm z 1200.000 200.000 1.000000 0.199000
    storm s 100.000 0.000 0.100000 0.000000
    storm a 1200.000 200.000 1.000000 0.199000
    pass release big 200.000 200.000 z
    pass freeboard big 0.000000 0.000000 z
    pass freeboard small 0.500000 0.900000 s
    verdict fail

    """
  outcome = result_of("--check plan.txt p.txt", [
    ("p.txt", "stage 0 0\nstage 1 1\nweir w 0.99 1 1\n"),
    ("big.txt", "0 1200\n1 1200\n"),
    ("small.txt", "0 100\n1 100\n"),
    ("plan.txt", plan),
  ])
  expect outcome == CommandResult { exit_code: 1, stdout }
}

test "a storm that never drains is the worst" with scenarios {
  plan = """
    storm a e a.txt
    storm b e b.txt
    storm c e c.txt
    drain e -0.6 604800
    drain e -0.5 3600
    drain e 0 0
    dry e low

    """
  stdout = """
    storm a 200.000 0.000 -0.800000 0.000000
    storm b 600.000 0.836 -0.400836 0.000000
    storm c 900.000 1.677 -0.101677 0.000000
    fail drain e -0.600000 604800 never b
    pass drain e -0.500000 3600 479 c
    pass drain e 0.000000 0 0 a
    fail dry e low -0.398323 c
    verdict fail

    """
  outcome = result_of("--check plan.txt p.txt", [
    ("p.txt", "stage -1 0\nstage 0 1\norifice low -0.5 1000 0.6\n"),
    ("a.txt", "0 200\n1 200\n"),
    ("b.txt", "0 600\n1 600\n"),
    ("c.txt", "0 900\n1 900\n"),
    ("plan.txt", plan),
  ])
  expect outcome == CommandResult { exit_code: 1, stdout }
}

test "draining waits for a second burst, and not for rows of zero flow" with scenarios {
  plan = """
    storm one once one.txt
    storm two twice two.txt
    storm padded late padded.txt
    drain once 0.1 30
    drain twice 0.1 30
    drain late 0.1 30

    """
  stdout = """
    storm one 400.000 36.749 0.688587 0.000000
    storm two 400.000 36.749 0.688587 0.000000
    storm padded 400.000 36.749 0.688587 0.000000
    pass drain once 0.100000 30 24 one
    fail drain twice 0.100000 30 72 two
    pass drain late 0.100000 30 24 padded
    verdict fail

    """
  outcome = result_of("--check plan.txt p.txt", [
    ("p.txt", "stage 0 0\nstage 1 1\norifice low 0 10000 1\n"),
    ("one.txt", "0 0\n2 400\n4 0\n"),
    ("two.txt", "0 0\n2 400\n4 0\n60 0\n62 200\n64 0\n"),
    ("padded.txt", "0 0\n2 400\n4 0\n500 0\n"),
    ("plan.txt", plan),
  ])
  expect outcome == CommandResult { exit_code: 1, stdout }
}

test "water never drains to a weir's crest, but does to 1 mm above it" with scenarios {
  pond = "stage 100 0\nstage 101 300\nstage 102 800\nweir spillway 101.5 3 1.7\nstart 101.5\n"
  plan = "storm a e h.txt\ndrain e 101.5 604800\ndrain e 101.501 86400\n"
  stdout = """
    storm a 400.000 330.555 101.661355 0.000000
    fail drain e 101.500000 604800 never a
    pass drain e 101.501000 86400 6397 a
    verdict fail

    """
  expect run_check(plan, pond: pond) == CommandResult { exit_code: 1, stdout }
}

test "draining counts from the highest peak, so a larger second burst can take less time"
    with scenarios {
  plan = "storm smaller a a.txt\nstorm larger b b.txt\ndrain a 100.1 36000\ndrain b 100.1 36000\n"
  stdout = """
    storm smaller 400.000 21.426 101.069794 0.000000
    storm larger 400.000 22.546 101.179170 0.000000
    fail drain a 100.100000 36000 41381 smaller
    pass drain b 100.100000 36000 25421 larger
    verdict fail

    """
  outcome = result_of("--check plan.txt p.txt", [
    ("p.txt", site_pond),
    ("a.txt", "{site_storm}20000 0\n20600 300\n21800 0\n"),
    ("b.txt", "{site_storm}20000 0\n20600 400\n21800 0\n"),
    ("plan.txt", plan),
  ])
  expect outcome == CommandResult { exit_code: 1, stdout }
}

test "a storm's path starts from PLAN's folder, unless it starts with a slash" with scenarios {
  (plan, path_in_plan, actual) = each(
    ("plan.txt", "-", "-"),
    ("job/plan.txt", "-", "job/-"),
    ("job/plan.txt", "h.txt", "job/h.txt"),
    ("./job//plan.txt", "./../other/./h.txt", "other/h.txt"),
    ("job/plan.txt", "/storms/h.txt", "/storms/h.txt"),
    ("/plan.txt", "storms/h.txt", "/storms/h.txt"),
  )
  outcome = result_of("--check {plan} p.txt", [
    ("p.txt", plain_pond),
    ("h.txt", "not this one"),
    (plan.replace("./job//", "job/"), plain_plan.replace("h.txt", path_in_plan)),
    (actual, plain_storm),
  ])
  expect outcome == CommandResult { stdout: plain_check }
}

test "a check matches the model, however its plan is laid out" (seed: u64) with scenarios {
  set_time_limit(120s)
  _ = expect_model_check(seed)
}

test "the generated checks pass and fail in every way" with scenarios {
  set_time_limit(120s)
  output = List.filled_by(100, seed => expect_model_check(u64(seed))).join("")
  for word in ["release", "freeboard", "dry", "drain"] {
    expect output.count("pass {word}") >= 5 and output.count("fail {word}") >= 5
  }

  expect output.count("verdict pass") >= 5 and output.count(" never ") >= 5
}

test "P9: a storm's figures are those of routing it alone, with any tail" (seed: u64, tail: u8)
    with scenarios {
  set_time_limit(120s)
  check = drawn_check(seed)
  lines = lines_of(check_result(check, check.plan_text()).stdout)
  for i, storm in check.storms {
    expect lines[i][3..].join(" ") == figures_alone(Case { ..storm.case, tail })
  }
}

test "P9: and so they are out to the limits" (drawn: WideDrawn) with scenarios {
  case = drawn.case()
  check = CheckCase {
    storms: [ModelStorm { event: "e", case }],
    limits: [ModelLimit { word: "release", event: "e" }],
  }

  lines = lines_of(check_result(check, check.plan_text()).stdout)
  expect lines[0][3..].join(" ") == figures_alone(case)
}

test "P10: rows of zero flow after a storm has ended change nothing" (seed: u64, gaps: [u8; 2])
    with scenarios {
  set_time_limit(120s)
  var check = drawn_check(seed)
  for edit storm in check.storms { storm.case.readings[storm.case.readings.size - 1].1 = 0 }
  expected = check_result(check, check.plan_text())
  for gap in gaps {
    for edit storm in check.storms {
      storm.case.readings.push((storm.case.readings[storm.case.readings.size - 1].0 + 1 + gap, 0))
    }

    expect check_result(check, check.plan_text()) == expected
  }
}
