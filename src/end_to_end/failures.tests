// Which failure is reported: for the command line, a single run, a check, a storm that's cut short
// and the output. Then damaged files are compared with the model.
import random
import server/scenarios { CommandResult, run_command, start_command, write_file }
import ../arguments { check_synopsis, synopsis }
import ../input_model { damage, interleaved, laid_out, lines_of }
import ../main { expect_run, failure_of, on_machine, refusal, result_of, run_check }
import ../model { Case, Drawn, WideDrawn }
import ../refusal_model { first_failure, first_plan_failure, first_storm_failure }
import ./samples {
  plain_plan, plain_pond, plain_storm, short_storm, site_pond, site_storm, weir_pond,
}

type Damages = Int where 0 <= it <= 6

// Returns the failure's word, or "ok".
fn expect_model_failure(case: Case, seed: u64, to_pond: Damages, to_storm: Damages) -> Text {
  var rng = random.new(seed)
  var pond = interleaved(edit rng, lines_of(case.pond_text()))
  var storm = lines_of(case.hydrograph_text())
  for _ in 0..to_pond { damage(edit rng, edit pond) }
  for _ in 0..to_storm { damage(edit rng, edit storm) }
  pond_text = laid_out(edit rng, pond)
  storm_text = laid_out(edit rng, storm)
  expected = first_failure(pond_text, storm_text, case.tail, case.allowance)
  outcome = result_of("{case.options()} p.txt h.txt", [("p.txt", pond_text), ("h.txt", storm_text)])
  if expected is some(message) {
    expect outcome == refusal(4, message)
  } else {
    expect outcome.exit_code == 0 and outcome.stderr == ""
  }

  expected?.cut(':').0 else "ok"
}

// Runs the program with its standard output closed.
fn expect_write_failure(arguments: Str, files: [(Str, [u8])]) {
  on_machine(files, () => {
    process = start_command(arguments)
    process.close_output()
    expect process.wait_for_exit(1m) == 5
    expect process.stderr() == "pondroute: write: standard output\n"
  })
}

test "a failure gives its word, its exit code and the file or line at fault" with scenarios {
  (arguments, pond, storm, expected) = each(
    ("", "", "", refusal(2, "usage: expected two paths ({synopsis})")),
    ("nope.txt h.txt", "", plain_storm, refusal(3, "missing: nope.txt")),
    ("p.txt h.txt", "stage 0 0\nstage 1 abc\n", plain_storm, refusal(4, "malformed: p.txt:2")),
    ("p.txt h.txt", plain_pond, "0 1\n5 1\n5 2\n", refusal(4, "order: h.txt:3")),
    ("p.txt h.txt", plain_pond, "", refusal(4, "incomplete: h.txt")),
    ("p.txt h.txt", "{plain_pond}weir w 1 1 1.7\n", plain_storm, refusal(4, "range: p.txt:3")),
  )
  expect_run(arguments, pond, storm, expected)
}

test "a path with a line break still gives one line" with scenarios {
  expect_run("p.txt 'a\nb'", plain_pond, "", refusal(3, "missing: a\\x0ab"))
}

test "a usage failure shows both forms, on one line" with scenarios {
  reason = "--uplift needs a whole number from 0 to 200"
  forms =
    "pondroute [--step N] [--tail N] [--uplift PERCENT] POND HYDRO, or pondroute --check PLAN POND"
  expect_run("p.txt h.txt --uplift 201", "", "", refusal(2, "usage: {reason} ({forms})"))
}

test "--check takes no tail" with scenarios {
  outcome = result_of("--check plan.txt --tail 60 p.txt", [
    ("p.txt", plain_pond),
    ("h.txt", plain_storm),
    ("plan.txt", "storm a e h.txt\nrelease e 5\n"),
  ])
  expect outcome
    == refusal(2, "usage: expected --check PLAN, and one other path ({check_synopsis})")
}

test "--check takes no --uplift" with scenarios {
  outcome = result_of("--uplift 40 --check plan.txt p.txt", [
    ("p.txt", weir_pond),
    ("h.txt", short_storm),
    ("plan.txt", "release y10 5\nstorm a y10 h.txt\n"),
  ])
  expect outcome
    == refusal(2, "usage: expected --check PLAN, and one other path (pondroute --check PLAN POND)")
}

test "usage comes before POND, and all of POND before HYDRO" with scenarios {
  (arguments, expected) = each(
    ("nope.txt h.txt --x", refusal(2, "usage: unknown or repeated option --x ({synopsis})")),
    ("p.txt nope.txt", refusal(4, "range: p.txt:1")),
  )
  expect_run(arguments, "start 2\n" + plain_pond, "", expected)
}

test "a HYDRO that's missing is named" with scenarios {
  expect_run("p.txt nope.txt", plain_pond, "", refusal(3, "missing: nope.txt"))
}

test "an end time that's too late names HYDRO, and prints no rows" with scenarios {
  expect_run(
    "--step 1 --tail 604800 p.txt h.txt",
    plain_pond,
    plain_storm,
    refusal(4, "range: h.txt"),
  )
}

test "a check reads POND, then PLAN, then each storm" with scenarios {
  (arguments, plan, expected) = each(
    ("nope.txt bad.txt", "", refusal(4, "malformed: bad.txt:1")),
    ("nope.txt p.txt", "", refusal(3, "missing: nope.txt")),
    ("plan.txt p.txt", "storm a e nope.txt\n", refusal(4, "incomplete: plan.txt")),
    ("plan.txt p.txt", "storm a e nope.txt\n\ndrain e 2 0", refusal(4, "range: plan.txt:3")),
    ("plan.txt p.txt", "{plain_plan}storm b e ./nope.txt", refusal(3, "missing: ./nope.txt")),
    ("plan.txt p.txt", "{plain_plan}storm b e h.txt\u{0}", refusal(3, "missing: h.txt\\x00")),
    ("plan.txt p.txt", "storm b e late.txt\n{plain_plan}", refusal(4, "range: late.txt")),
  )
  outcome = result_of("--check {arguments}", [
    ("p.txt", plain_pond),
    ("plan.txt", plan),
    ("h.txt", plain_storm),
    ("bad.txt", "x"),
    ("late.txt", "0 1\n604801 1\n"),
  ])
  expect outcome == expected
}

test "a limit with no storm comes before a later LEVEL, and any storm's file" with scenarios {
  outcome = result_of("--check plan.txt p.txt", [
    ("p.txt", "stage 0 0\nstage 1 1\nweir w 0.5 1 1\n"),
    ("plan.txt", "storm a y10 nope.txt\ndry y10 w\nrelease y100 5\ndrain y10 2 60\n"),
  ])
  expect outcome == refusal(4, "unknown: plan.txt:3")
}

test "a storm whose event has no limit is unknown, before any storm's file is read" with scenarios {
  plan = "storm a y100 {each("h.txt", "nope.txt")}\nstorm b Y100 h.txt 200\nrelease y100 22\n"
  expect run_check(plan) == refusal(4, "unknown: plan.txt:2")
}

test "a storm whose event has no limit is unknown, though the other events have theirs"
    with scenarios {
  plan = """
    storm today y100 h.txt
    storm future y100cc h.txt 40
    storm most test h.txt 200
    dry y100 spillway
    release y100 22
    release y100cc 22
    freeboard y100cc 0.3

    """
  expect run_check(plan) == refusal(4, "unknown: plan.txt:3")
}

test "storms' files are read in plan order" with scenarios {
  outcome = result_of("--check job/plan.txt p.txt", [
    ("p.txt", plain_pond),
    ("job/a.txt", plain_storm),
    ("job/b.txt", "0 1\n5 1\n5 2\n"),
    ("job/plan.txt", "storm a e a.txt\nstorm b e b.txt\nstorm c e nope.txt\nrelease e 5\n"),
  ])
  expect outcome == refusal(4, "order: b.txt:3")
}

test "a storm that's cut off in a flow is incomplete" with scenarios {
  plan = "storm a e h.txt\nrelease e 20\n"
  expect run_check(plan).exit_code == 1
  expect run_check(plan, "0 0\n600 4") == refusal(4, "incomplete: h.txt")
}

test "a storm that's cut off is incomplete, though it also ends too late" with scenarios {
  expect run_check("storm a e h.txt\nrelease e 22\n", "0 0\n604801 4")
    == refusal(4, "incomplete: h.txt")
}

test "a cut comes after bad lines, and before the end time and the next storm" with scenarios {
  (storm, message) = each(
    ("0 0\n0 4", "order: h.txt:2"),
    ("0 0\n600 800001", "range: h.txt:2"),
    ("0 0\n604801 4", "incomplete: h.txt"),
    ("0 0\n600 0.001 ", "incomplete: h.txt"),
  )
  plan = "storm a e h.txt 25\nstorm b e nope.txt\nrelease e 20\n"
  expect run_check(plan, storm) == refusal(4, message)
}

test "a storm's last row may lack its end, or have a flow" with scenarios {
  plan = """
    storm a y100 h.txt
    storm base y100 base.txt
    storm most test h.txt 200
    release y100 22
    freeboard test 0
    """
  stdout = """
    storm a 400.000 21.426 101.069794 0.000000
    storm base 4.000 0.000 100.004000 0.000000
    storm most 1200.000 692.077 101.756973 0.000000
    pass release y100 22.000 21.426 a
    pass freeboard test 0.000000 0.243027 most
    verdict pass

    """
  outcome = result_of("--check plan.txt p.txt", [
    ("p.txt", site_pond.trim_end()),
    ("plan.txt", plan),
    ("h.txt", site_storm.trim_end()),
    ("base.txt", "0 0\n600 4\n# still flowing"),
  ])
  expect outcome == CommandResult { stdout }
}

test "a storm that's cut at any byte fails as the model says, or not at all" (
  drawn: Drawn,
  seed: u64,
) with scenarios {
  set_time_limit(120s)
  var rng = random.new(seed)
  storm = laid_out(edit rng, lines_of(drawn.case().hydrograph_text()))
  files: List<(Str, [u8])> = [("p.txt", plain_pond), ("plan.txt", plain_plan)]
  on_machine(files, () => {
    for size in 0..=storm.size {
      cut = storm[..size]
      write_file("h.txt", cut)
      expect failure_of(run_command("--check plan.txt p.txt")) == first_storm_failure(cut, 0)
      expect failure_of(run_command("p.txt h.txt")) == first_failure(plain_pond, cut, 0, 0)
    }
  })
}

test "output that can't be written is a failure" with scenarios {
  expect_write_failure("p.txt h.txt", [("p.txt", plain_pond), ("h.txt", plain_storm)])
}

test "a check that can't be written is a failure, whatever its verdict" with scenarios {
  plan = plain_plan + each("", "freeboard e 1")
  files: List<(Str, [u8])> = [("p.txt", plain_pond), ("plan.txt", plan), ("h.txt", plain_storm)]
  expect_write_failure("--check plan.txt p.txt", files)
}

test "damaged files fail as the model says, or not at all" (
  drawn: Drawn,
  seed: u64,
  to_pond: Damages,
  to_storm: Damages,
) with scenarios {
  _ = expect_model_failure(drawn.case(), seed, to_pond, to_storm)
}

test "damage to a pond with several rows and outlets reaches every failure" with scenarios {
  set_time_limit(120s)
  var failures = Set<Text>()
  for seed in 0..1500 {
    case = WideDrawn { seed: u64(seed), stages: 2 + seed % 4, outlets: 3, readings: 3 }.case()
    failures.add(expect_model_failure(case, u64(seed), seed % 5, seed % 3))
  }

  expect failures == Set.of(["ok", "malformed", "range", "repeat", "order", "incomplete"])
}

test "damaged plans fail as the model says, or not at all" with scenarios {
  set_time_limit(120s)
  storms = lines_of("storm a e h.txt\nstorm b 1 h.txt{each("", " 200")}")
  limits = lines_of("release e 5\nfreeboard 1 0.5\ndry e o0\ndrain e 0 60")
  var failures = Set<Text>()
  for seed in 0..1500 {
    var rng = random.new(u64(seed))
    var lines = storms[..1 + rng.below(2)] + limits[rng.below(4)..]
    for _ in 0..seed % 4 { damage(edit rng, edit lines) }
    plan = laid_out(edit rng, lines)
    pond = "stage -1 0\nstage 1 1\nweir o0 0 1 1\n"
    outcome = run_check(plan, plain_storm, pond)
    expected = first_plan_failure(plan)
    if expected is some(message) {
      expect outcome == refusal(if message.starts_with("missing") { 3 } else { 4 }, message)
    } else {
      expect outcome.stderr == ""
      expect outcome.stdout.ends_with(["verdict pass\n", "verdict fail\n"][outcome.exit_code])
    }

    failures.add(expected?.cut(':').0 else "ok")
  }

  expect failures
    == Set.of(["ok", "malformed", "range", "repeat", "incomplete", "unknown", "missing"])
}
