// How the input files may be written: blanks, comments, line ends and byte-order marks.
import random
import system
import server/scenarios { CommandResult, run_command, write_file }
import ../check_model { drawn_check }
import ../input_model { damage, interleaved, laid_out, lines_of, respell_numbers }
import ../main { as_bytes, expect_run, failure_of, on_machine, refusal, run_check }
import ../model { Drawn }
import ../refusal_model { first_failure, first_plan_failure, first_storm_failure }
import ./check { check_files }
import ./samples { plain_pond, plain_storm, site_pond }

const mark = "\u{feff}"

// Puts `stray` at each place in each kind of file, and expects the failure that the model gives.
fn expect_model_with_stray(stray: Str, seed: u64) {
  var rng = random.new(seed)
  pond = laid_out(edit rng, lines_of("# p\nstage -1 0\nstage 1 1\nweir o0 0 1 1\n# a b"))
  plan = laid_out(edit rng, lines_of("storm a e h.txt\n# a b\ndry e o0"))
  storm = laid_out(edit rng, lines_of("0 1\n1 0\n# a b"))
  files: List<(Text, Text)> = [("p.txt", pond), ("plan.txt", plan), ("h.txt", storm)]
  on_machine(as_bytes(files), () => {
    for (path, text) in files {
      for at in 0..=text.size {
        changed = "{text[..at]}{stray}{text[at..]}"
        expected = match path {
          "p.txt" => first_failure(changed, storm, 0, 0)
          "h.txt" => first_storm_failure(changed, 0)
          else => first_plan_failure(changed)
        }

        write_file(path, changed)
        expect failure_of(run_command("--check plan.txt p.txt"))
          == expected.map(message => "{system.unquoted_line(message)}")
      }

      write_file(path, text)
    }
  })
}

test "levels below zero, CRLF, comments and no last line end" with scenarios {
  pond = "stage -1 0\r\nstage 0 2\r\n"
  stdout = """
    peak_level -0.500000 1
    peak_outflow 0.000 1
    start_storage 0.000000
    inflow 1.000000
    outflow 0.000000
    spill 0.000000
    end_storage 1.000000

    """
  expect_run("p.txt h.txt --tail 2", pond, "# storm\n\n 0\t1000\n1 1000", CommandResult { stdout })
}

test "skipped lines are counted, and standard input is named by a dash" with scenarios {
  expect_run(
    "p.txt -",
    plain_pond,
    "",
    refusal(4, "order: -:5"),
    input: "# storm\r\n\r\n0 1\n \t\n0 1",
  )
}

test "the layout of the files doesn't change the output" (drawn: Drawn, seed: u64) with scenarios {
  var rng = random.new(seed)
  case = drawn.case()
  var pond = interleaved(edit rng, lines_of(case.pond_text()))
  var storm = lines_of(case.hydrograph_text())
  respell_numbers(edit rng, edit pond)
  respell_numbers(edit rng, edit storm)
  pond_text = laid_out(edit rng, pond)
  storm_text = laid_out(edit rng, storm)
  expected = CommandResult { stdout: case.expected_output(none) }
  expect_run("p.txt {case.options()} h.txt", pond_text, storm_text, expected)
}

test "a comment may hold any bytes but a bare CR" with scenarios {
  pond = concat(["#", [u8(0xff), 0, '\r'], "\nstart 0\nstart 0"])
  expect_run("p.txt h.txt", pond, plain_storm, refusal(4, "repeat: p.txt:3"))
}

test "a comment can't hide a line behind a bare CR" with scenarios {
  plan = "storm a e h.txt\nrelease e 22\n"
  pond = site_pond + "# wet pond\r\nstart 101\n"
  expect run_check(plan, pond: pond).stdout.contains("fail release e 22.000 117.951 a")
  expect run_check(plan, pond: pond.replace("\r\n", "\r")) == refusal(4, "malformed: p.txt:6")
}

test "a CR at any place in any file fails as the model says, or not at all" (seed: u64)
    with scenarios {
  set_time_limit(120s)
  expect_model_with_stray("\r", seed)
}

test "a second byte-order mark, or a CR that isn't part of a CRLF, is malformed" with scenarios {
  storm = each("{mark}{mark}0 1\n1 1\n", "0 1\r1 1\n", "0 1\r\r\n1 1\n", "0 1\r")
  expect_run("p.txt h.txt", plain_pond, storm, refusal(4, "malformed: h.txt:1"))
}

test "a byte-order mark at the start of each file is skipped" with scenarios {
  stdout = """
    storm a 400.000 21.426 101.069794 0.000000
    pass release e 22.000 21.426 a
    verdict pass

    """
  outcome = run_check(
    "{mark}storm a e h.txt\r\nrelease e 22\r\n",
    storm: "{mark}0 0\r\n600 400\r\n1800 0\r\n",
    pond: "{mark}# site pond\n{site_pond}",
  )
  expect outcome == CommandResult { stdout }
}

test "P14: a mark at the start of any input, good or bad, changes no result" (seed: u64)
    with scenarios {
  set_time_limit(120s)
  var rng = random.new(seed)
  check = drawn_check(seed)
  var files = check_files(check, check.plan_text())
  for edit file in files {
    var lines = lines_of(file.1)
    if rng.below(6) == 0 { damage(edit rng, edit lines) }
    file.1 = laid_out(edit rng, lines)
  }

  storm = files[2].1
  on_machine(as_bytes(files), () => {
    checked = run_command("--check plan.txt p.txt")
    routed = run_command("p.txt s0")
    expect run_command("p.txt -", input: mark + storm) == run_command("p.txt -", input: storm)
    for (path, text) in files {
      write_file(path, mark + text)
      expect run_command("--check plan.txt p.txt") == checked
      expect run_command("p.txt s0") == routed
    }
  })
}

test "a mark at any place in any file fails as the model says, or not at all" (seed: u64)
    with scenarios {
  set_time_limit(120s)
  expect_model_with_stray(mark, seed)
}
