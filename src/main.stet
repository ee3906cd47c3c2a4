// pondroute [--step N] [--tail N] POND HYDRO
//
// Routes a storm through a detention pond. This module joins the parts, and words the failures.
import io
import system { Setting }
import ./arguments { Arguments, UsageError, synopsis }
import ./expected
import ./fields { Rejection }
import ./hydrograph_file { HydrographFile }
import ./input { read_lines }
import ./pond_file { PondFile }
import ./report { print_report }
import ./scenario { Scenario }

data Failure { exit_code: u8, word: Text, detail: Text }

// Runs `read_file`, and puts the file's name in any failure.
fn naming_file<T>(name: Str, read_file: fn() -> T fails io.Error | Rejection) -> T {
  read_file() catch e {
    match e {
      io.Error(_) => fail Failure { exit_code: 3, word: "missing", detail: name }
      Rejection(rejection) => {
        detail = if rejection.line_number is some(number) { "{name}:{number}" } else { "{name}" }
        fail Failure { exit_code: 4, word: rejection.problem.name, detail }
      }
    }
  }
}

fn read_scenario(given: Arguments) -> Scenario {
  // What's routed is what the files gave, with the tail that was asked for.
  claim if succeeds {
    any PondFile.finish(_) returned (pond, start_storage) {
      result.pond == pond and result.start_storage == start_storage
    }
  }

  claim if succeeds {
    any HydrographFile.finish(_, tail) returned (hydrograph, end_time) {
      tail == given.tail and result.hydrograph == hydrograph and result.end_time == end_time
    }
  }

  (pond, start_storage) = naming_file(given.pond, () => {
    var file = PondFile()
    read_lines("{given.pond}", (line_number, fields) => file.add_line(line_number, fields))
    file.finish()
  })

  (hydrograph, end_time) = naming_file(given.hydrograph, () => {
    path: Path? = if given.hydrograph == "-" { none } else { "{given.hydrograph}" }
    var file = HydrographFile()
    read_lines(path, (_, fields) => file.add_line(fields))
    file.finish(given.tail)
  })

  Scenario { pond, start_storage, hydrograph, end_time }
}

fn run() {
  given = arguments.parse(Env.args()) catch e {
    fail Failure { exit_code: 2, word: "usage", detail: "{e.reason} ({synopsis})" }
  }

  scenario = read_scenario(given)
  print_report(scenario, given.step) catch _ {
    fail Failure { exit_code: 5, word: "write", detail: "standard output" }
  }
}

// The list is the spec's Reach: no clock, randomness or network, and no file is changed.
fn main() -> u8 uses Env.args, files.read, Stdin, Stdout, Log {
  // A run that exits with 0 has printed all that the spec asks for the input it read, and no more.
  claim if result == 0 {
    any read_scenario(given) returned scenario {
      io.printed() == expected.output(scenario, given.step)
    }
  }

  // The files, the step and the tail are those of the command line.
  claim before arguments.parse(words) {
    any Env.args() returned args { words == args }
  }

  claim before read_scenario(given) {
    any arguments.parse(_) returned parsed { given == parsed }
  }

  // Standard error gets one report from a run that fails, and nothing from one that succeeds.
  claim io.report.calls.size == if result == 0 { 0 } else { 1 }
  claim never uses Log except [io.report]

  // Bad input gives no results, and good input fails only if the output can't be written.
  claim before io.write_stdout(_) { read_scenario returned _ }
  claim never uses Stdout except [io.write_stdout]
  claim if read_scenario returned _ {
    result == if io.write_stdout failed _ { 5 } else { 0 }
  }

  // Once both files have been accepted, nothing can crash. These all run before that.
  claim never panics except [
    read_lines,
    PondFile.finish,
    HydrographFile.add_line,
    HydrographFile.finish,
    fields.Number.value,
  ]

  run() catch e {
    return io.report(e.exit_code, "pondroute: {system.unquoted_line("{e.word}: {e.detail}")}")
  }

  0
}
