// Routing one storm: examples, then comparisons with the slow model, then the spec's promises.
import random
import server/scenarios { CommandResult }
import ../main { expect_run, result_of }
import ../model { Case, Drawn, WideDrawn, ordinary_case }
import ../report { Step }
import ./samples { plain_pond, short_storm, site_pond, site_storm, weir_pond }

type ShortStep = Int where 1 <= it <= 7

// Returns what the program prints for a valid input.
pub fn output_for(case: Case, step: Step?) -> Text {
  options = if step is some(n) { "--step {n}" } else { "" }
  outcome = result_of(
    "{options} {case.options()} p.txt -",
    [("p.txt", case.pond_text())],
    input: case.hydrograph_text(),
  )
  expect outcome.exit_code == 0 and outcome.stderr == ""
  outcome.stdout
}

// Compares line by line, so that a failure shows the first second that's wrong.
pub fn expect_model_output(case: Case, step: Step) -> Text {
  output = output_for(case, step)
  model_output = case.expected_output(step)
  (lines, model_lines) = (output.lines(), model_output.lines())
  for i in 0..min(lines.size, model_lines.size) { expect lines[i] == model_lines[i] }
  expect output == model_output
  output
}

// Reads a printed volume as mL.
fn millilitres(word: Str) -> Int {
  word.replace(".", "").to_int() else panic("{word} isn't a number")
}

pub fn total(output: Str, name: Str) -> Int {
  line =
    output.lines().first_where(each => each.starts_with("{name} ")) else panic("there's no {name}")
  millilitres(line[name.size + 1..])
}

fn summary_of(output: Str) -> Text {
  output.lines().filter(line => not line.starts_with("row ")).map(line => "{line}\n").join("")
}

// Splits one of the storm's segments. Its flows have to be multiples of the two parts' sum.
fn expect_extra_row_changes_nothing(
  take case: Case,
  choice: u8,
  parts_before: Int,
  parts_after: Int,
) {
  // Scaling every time by `parts` puts a whole point at each part of a segment.
  parts = parts_before + parts_after
  case.readings = case.readings.map(((time, flow)) => (time * parts, flow))
  expected = output_for(case, none)

  at = 1 + choice % (case.readings.size - 1)
  (t0, q0) = case.readings[at - 1]
  (t1, q1) = case.readings[at]
  case.readings.insert(
    at,
    (t0 + (t1 - t0) / parts * parts_before, q0 + (q1 - q0) / parts * parts_before),
  )
  expect output_for(case, none) == expected
}

test "a storm of half an hour in a site's pond" with scenarios {
  stdout = """
    row 0 100.000000 0.000000 0.000000 0.000000 0.000000
    row 900 100.725206 217.561994 225.000000 7.438006 0.000000
    row 1800 101.068418 334.209106 135.000000 18.352888 0.000000
    row 2700 101.030242 315.121198 0.000000 19.087908 0.000000
    row 2800 101.026045 313.022828 0.000000 2.098370 0.000000
    peak_level 101.069794 1736
    peak_outflow 21.426 1724
    start_storage 0.000000
    inflow 360.000000
    outflow 46.977172
    spill 0.000000
    end_storage 313.022828
    outlet low 213 21.426
    outlet spillway never 0.000

    """
  expect_run("--step 900 --tail 1000 p.txt h.txt", site_pond, site_storm, CommandResult { stdout })
}

test "a weir starts within a second" with scenarios {
  pond = "# test pond\n{weir_pond}"
  stdout = """
    row 0 0.400000 0.400000 0.000000 0.000000 0.000000
    row 1 0.510000 0.510000 0.111000 0.001000 0.000000
    row 2 0.540000 0.540000 0.038000 0.008000 0.000000
    row 3 0.533789 0.533789 0.000000 0.006211 0.000000
    peak_level 0.540000 2
    peak_outflow 8.000 2
    start_storage 0.400000
    inflow 0.149000
    outflow 0.015211
    spill 0.000000
    end_storage 0.533789
    outlet crest 1 8.000

    """
  expect_run("--step 1 --tail 1 p.txt h.txt", pond, short_storm, CommandResult { stdout })
}

test "an orifice, with HYDRO on standard input" with scenarios {
  pond = "stage 0 0\nstage 1 1\norifice low 0 10000 1\nweir high 0.9 2 1.7\n"
  stdout = """
    peak_level 0.100000 1
    peak_outflow 14.004 1
    start_storage 0.000000
    inflow 0.114004
    outflow 0.014004
    spill 0.000000
    end_storage 0.100000
    outlet low 1 14.004
    outlet high never 0.000

    """
  expect_run("p.txt -", pond, "", CommandResult { stdout }, input: "0 114.004\n1 114.004\n")
}

test "a full pond spills" with scenarios {
  pond = "stage 0 0\nstage 1 1\nweir w 0.99 1 1\n"
  stdout = """
    peak_level 1.000000 1
    peak_outflow 200.000 1
    start_storage 0.000000
    inflow 1.200000
    outflow 0.001000
    spill 0.199000
    end_storage 1.000000
    outlet w 1 1.000

    """
  expect_run("p.txt h.txt", pond, "0 1200\n1 1200\n", CommandResult { stdout })
}

test "a pond that starts full, in a file whose name starts with a dash" with scenarios {
  stdout = """
    peak_level 1.000000 0
    peak_outflow 5.000 1
    start_storage 1.000000
    inflow 0.015000
    outflow 0.003000
    spill 0.012000
    end_storage 1.000000
    outlet w 0 1.000

    """
  pond = "start 1\nweir w 0.99 1 1\nstage -0 0\nstage 1 1\n"
  expect result_of("-p h.txt", [("-p", pond), ("h.txt", "0 5\n3 5\n")]) == CommandResult { stdout }
}

test "one mL arrives in the third second" with scenarios {
  stdout = """
    row 0 0.000000 0.000000 0.000000 0.000000 0.000000
    row 2 0.000000 0.000000 0.000000 0.000000 0.000000
    row 3 0.000001 0.000001 0.000001 0.000000 0.000000
    peak_level 0.000001 3
    peak_outflow 0.000 1
    start_storage 0.000000
    inflow 0.000001
    outflow 0.000000
    spill 0.000000
    end_storage 0.000001

    """
  expect_run("--step 2 p.txt h.txt", plain_pond, "0 0\n3 0.001\n", CommandResult { stdout })
}

test "the whole output matches the model's" (drawn: Drawn, step: ShortStep?) with scenarios {
  expect output_for(drawn.case(), step) == drawn.case().expected_output(step)
}

test "the output matches the model's, out to the limits" (drawn: WideDrawn, step: ShortStep?)
    with scenarios {
  case = drawn.case()
  expect output_for(case, step) == case.expected_output(step)
}

// Generated counts lean small, so these are fixed. The counts at the end keep the generator honest.
test "ponds with the most rows and outlets match the model" with scenarios {
  set_time_limit(120s)
  var spilled = 0, drained_below_bank = 0, huge = 0
  for seed in 0..40 {
    case = WideDrawn { seed: u64(seed), stages: 1000, outlets: 50, readings: 8 }.case()
    output = output_for(case, 1)
    expect output == case.expected_output(1)
    if total(output, "spill") > 0 { spilled += 1 }
    if total(output, "spill") == 0 and total(output, "outflow") > 0 { drained_below_bank += 1 }
    if total(output, "end_storage") > 10_000_000_000_000 { huge += 1 }
  }

  expect spilled >= 3 and drained_below_bank >= 3 and huge >= 3
}

test "a storm of hours that the orifices can carry matches the model" with scenarios {
  set_time_limit(120s)
  output = expect_model_output(ordinary_case(900_007, start: none, tail: 3600), step: 900)
  expect total(output, "spill") == 0 and output.ends_with("outlet o2 never 0.000\n")
}

// This table is also long enough to be written in many pieces.
test "a storm of hours that tops the bank matches the model in every second" with scenarios {
  set_time_limit(120s)
  output = expect_model_output(ordinary_case(4_200_013, start: 101_650_000, tail: 3600), step: 1)
  expect total(output, "spill") > 0 and not output.contains("never")
}

test "a storm of thousands of uneven rows matches the model" with scenarios {
  set_time_limit(120s)
  var rng = random.new(1), case = ordinary_case(0, start: none, tail: 60)
  case.readings = [(0, 0)]
  for row in 1..3000 {
    case.readings.push((row * 2 + rng.below(2), rng.below(3_000_000)))
  }

  output = expect_model_output(case, step: 1)
  expect total(output, "spill") > 0
}

test "P6: the summary and every row balance as printed" (drawn: Drawn, step: ShortStep)
    with scenarios {
  output = output_for(drawn.case(), step)
  expect total(output, "start_storage") + total(output, "inflow")
    == total(output, "outflow") + total(output, "spill") + total(output, "end_storage")

  var before = total(output, "start_storage")
  for line in output.lines() {
    ["row", _, _, storage, inflow, outflow, spill] = line.words().list() else continue
    expect before + millilitres(inflow)
      == millilitres(outflow) + millilitres(spill) + millilitres(storage)
    before = millilitres(storage)
  }

  expect before == total(output, "end_storage")
}

test "P7: the step doesn't change the summary" (drawn: Drawn, step: ShortStep) with scenarios {
  expect summary_of(output_for(drawn.case(), step)) == output_for(drawn.case(), none)
}

test "P7: a row on the line between its neighbours doesn't change the summary" (
  drawn: Drawn,
  choice: u8,
  parts_before: ShortStep,
  parts_after: ShortStep,
) with scenarios {
  var case = drawn.case()
  for edit reading in case.readings { reading.1 *= parts_before + parts_after }
  expect_extra_row_changes_nothing(case, choice, parts_before, parts_after)
}

test "P7: nor does it out to the limits" (
  drawn: WideDrawn,
  choice: u8,
  parts_before: ShortStep,
  parts_after: ShortStep,
) with scenarios {
  var case = drawn.case()
  for edit reading in case.readings { reading.1 -= reading.1 % (parts_before + parts_after) }
  expect_extra_row_changes_nothing(case, choice, parts_before, parts_after)
}
