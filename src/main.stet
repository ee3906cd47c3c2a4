// pondroute [--step N] [--tail N] [--uplift PERCENT] POND HYDRO
// pondroute --check PLAN POND
//
// Routes a storm through a detention pond, or checks the pond against a plan of storms and limits.
// This module picks the command, has its input read and its results printed, and gives the exit
// code. Its claims are about the program as a whole.
import io
import system
import ./arguments { check_synopsis, synopsis }
import ./check_report { print_check }
import ./expected
import ./expected_check
import ./failure { usage_failure, write_failure }
import ./fields
import ./hydrograph_file { HydrographFile, StormRows }
import ./input { read_lines }
import ./loading { read_design, read_scenario }
import ./pond_file { PondFile }
import ./report { print_report }

// Returns the exit code.
fn run() -> u8 {
  words = Env.args()
  if arguments.asks_for_check(words) {
    given = arguments.parse_check(words) catch e { fail usage_failure(e, check_synopsis) }
    design = read_design(given)
    is_approved = print_check(design) catch _ { fail write_failure() }
    return if is_approved { 0 } else { 1 }
  }

  given = arguments.parse(words) catch e { fail usage_failure(e, synopsis) }
  scenario = read_scenario(given)
  print_report(scenario, given.step) catch _ { fail write_failure() }
  0
}

// The list is the spec's Reach: no clock, randomness or network, and no file is changed.
fn main() -> u8 uses Env.args, files.read, system.any_path, Stdin, Stdout, Log {
  // A run that doesn't fail has printed all that the spec asks for the input it read, and no more.
  claim if result <= 1 { read_scenario returned _ or read_design returned _ }
  claim every read_scenario(given) returned scenario {
    if result <= 1 { io.printed() == expected.output(scenario, given.step) }
  }

  claim every read_design(_) returned design {
    if result <= 1 { io.printed() == expected_check.output(design) }
  }

  // P8
  claim every read_design(_) returned design {
    if result <= 1 { (result == 0) == design.is_approved() }
  }

  // The files, the step, the tail and the allowance are those of the command line.
  claim before arguments.parse(words) {
    any Env.args() returned args { words == args }
  }

  claim before read_scenario(given) {
    any arguments.parse(_) returned parsed { given == parsed }
  }

  claim before arguments.parse_check(words) {
    any Env.args() returned args { words == args }
  }

  claim before read_design(given) {
    any arguments.parse_check(_) returned parsed { given == parsed }
  }

  // Standard error gets one report from a run that fails, and nothing from any other.
  claim io.report.calls.size == if result <= 1 { 0 } else { 1 }
  claim never uses Log except [io.report]

  // Bad input gives no results, and good input fails only if the output can't be written.
  claim before io.write_stdout(_) { read_scenario returned _ or read_design returned _ }
  claim never uses Stdout except [io.write_stdout]
  claim if read_scenario returned _ {
    result == if io.write_stdout failed _ { 5 } else { 0 }
  }

  claim if read_design returned _ {
    if io.write_stdout failed _ { result == 5 } else { result <= 1 }
  }

  // Once the input has been read and its storms raised, nothing can crash. These run before that.
  claim never panics except [
    read_lines,
    PondFile.finish,
    HydrographFile.add_line,
    StormRows.raised,
    fields.Number.value,
  ]

  run() catch e {
    io.report(e.exit_code, "pondroute: {system.unquoted_line("{e.word}: {e.detail}")}")
  }
}
