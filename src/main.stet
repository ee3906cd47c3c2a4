// pondroute [--step N] [--tail N] [--uplift PERCENT] POND HYDRO
// pondroute --check PLAN POND
//
// Routes a storm through a detention pond, or checks the pond against a plan of storms and limits.
// This module joins the parts, and words the failures.
import io
import system { Setting }
import ./arguments { Arguments, CheckArguments, UsageError, check_synopsis, synopsis }
import ./check_report { print_check }
import ./design { Design, Storm }
import ./expected
import ./expected_check
import ./fields { Rejection }
import ./hydrograph { Hydrograph }
import ./hydrograph_file { HydrographFile, Purpose, StormRows }
import ./input { read_lines }
import ./plan { PlannedStorm }
import ./plan_file { PlanFile }
import ./pond { Pond }
import ./pond_file { PondFile }
import ./report { print_report }
import ./scenario { Scenario }
import ./units { Percent, Volume, max_seconds }

// Exit codes 0 and 1 are for runs that gave their results.
data Failure { exit_code: u8, word: Text, detail: Text } where exit_code >= 2

// Runs `read_file`, and puts the file's name in any failure.
fn naming_file<T>(name: Str, read_file: fn() -> T fails io.Error | Rejection) -> T {
  read_file() catch e {
    match e {
      io.Error(_) => fail Failure { exit_code: 3, word: "missing", detail: name }
      Rejection(rejection) => {
        detail = if rejection.line_number is some(number) { "{name}:{number}" } else { "{name}" }
        fail Failure { exit_code: 4, word: rejection.problem.name, detail }
      }
    }
  }
}

fn read_pond(name: Setting) -> (Pond, Volume) {
  naming_file(name, () => {
    var file = PondFile()
    read_lines("{name}", line => file.add_line(line))
    file.finish()
  })
}

// Reads standard input if there's no path.
fn read_storm(name: Str, path: Path?, allowance: Percent, purpose: Purpose) -> StormRows {
  claim if succeeds {
    any HydrographFile.finish(file, _) returned rows {
      file.allowance == allowance and result == rows and result.allowance == allowance
    }
  }

  naming_file(name, () => {
    var file = HydrographFile(allowance)
    read_lines(path, line => file.add_line(line))
    file.finish(purpose)
  })
}

fn read_scenario(given: Arguments) -> Scenario {
  // What's routed is what the files gave, with the tail and the allowance that were asked for.
  claim if succeeds {
    any PondFile.finish(_) returned (pond, start_storage) {
      result.pond == pond and result.start_storage == start_storage
    }
  }

  claim if succeeds {
    any HydrographFile.finish(file, _) returned rows {
      file.allowance == given.allowance
        and rows.gives(result.hydrograph, given.allowance)
        and result.end_time == result.hydrograph.last_time() + given.tail
    }
  }

  (pond, start_storage) = read_pond(given.pond)
  path: Path? = if given.hydrograph == "-" { none } else { "{given.hydrograph}" }
  rows = read_storm(given.hydrograph, path, given.allowance, :single_run)
  end_time = naming_file(given.hydrograph, () => rows.end_time(given.tail))
  Scenario { pond, start_storage, hydrograph: rows.raised(), end_time }
}

// R16 lets a plan name any file, so this is the one place where data chooses what's read.
fn storm_path(plan: Setting, path: Str) -> Path {
  system.any_path(if path.starts_with("/") { path } else { "{plan.parent_folder()}/{path}" })
}

// The hydrograph is what the storm's PATH gave, raised by the storm's allowance.
spec fn is_read_for(hydrograph: Hydrograph, planned: PlannedStorm) -> Bool {
  any read_storm(name, _, _, _) returned rows {
    name == planned.path and rows.gives(hydrograph, planned.allowance)
  }
}

// Every storm is read before any is routed, so that a bad file is reported without a long wait.
fn read_design(given: CheckArguments) -> Design {
  // The limits and the storms are the plan's, and each storm begins at the pond's start.
  claim if succeeds {
    any PlanFile.finish(_, _) returned plan {
      result.limits == plan.limits
        and result.storms.size == plan.storms.size
        and every i, storm in result.storms {
          storm.name == plan.storms[i].name and storm.event == plan.storms[i].event
        }
    }
  }

  claim if succeeds {
    any PondFile.finish(_) returned (pond, start_storage) {
      every storm in result.storms {
        storm.scenario.pond == pond and storm.scenario.start_storage == start_storage
      }
    }
  }

  // Each storm is raised by its own allowance, and in the same way as a single run's (P9).
  claim if succeeds {
    any PlanFile.finish(_, _) returned plan {
      result.storms.size == plan.storms.size and every i, storm in result.storms {
        is_read_for(storm.scenario.hydrograph, plan.storms[i])
      }
    }
  }

  // No PATH is read twice, so the storms that share one get the same rows (P13).
  claim before read_storm(name, _, _, _) { read_storm(name: name) never called }

  (pond, start_storage) = read_pond(given.pond)
  plan = naming_file(given.plan, () => {
    var file = PlanFile()
    read_lines("{given.plan}", line => file.add_line(line))
    file.finish(pond)
  })

  var storms = List<Storm>(), still_needed = Map<Text, StormRows>()
  for i, planned in plan.storms {
    invariant storms.size == i
    invariant every j, storm in storms {
      storm.name == plan.storms[j].name
        and storm.event == plan.storms[j].event
        and storm.scenario.pond == pond
        and storm.scenario.start_storage == start_storage
        and is_read_for(storm.scenario.hydrograph, plan.storms[j])
    }

    invariant every path, kept in still_needed {
      any read_storm(name, _, _, _) returned rows {
        name == path and rows.readings == kept.readings
      }
    }

    invariant every j in i..plan.storms.size {
      still_needed.has(plan.storms[j].path) or read_storm(name: plan.storms[j].path) never called
    }

    if edit still_needed.get(planned.path) is some(rows) {
      naming_file(planned.path, () => rows.change_allowance(planned.allowance))
    } else {
      path = storm_path(given.plan, planned.path)
      still_needed[planned.path] = read_storm(planned.path, path, planned.allowance, :check)
    }

    hydrograph = still_needed[planned.path].raised()

    // Keeping every file's rows to the end would double the memory that a large plan takes.
    if not plan.storms[i + 1..].any(later => later.path == planned.path) {
      _ = still_needed.swap_remove(planned.path)
    }

    scenario = Scenario { pond, start_storage, hydrograph, end_time: max_seconds }
    storms.push(Storm { name: planned.name, event: planned.event, scenario })
  }

  prove every i, planned in plan.storms { storms[i].event == planned.event }
  Design { storms, limits: plan.limits }
}

fn usage_failure(error: UsageError, form: Str) -> Failure {
  Failure { exit_code: 2, word: "usage", detail: "{error.reason} ({form})" }
}

fn write_failure() -> Failure {
  Failure { exit_code: 5, word: "write", detail: "standard output" }
}

// Returns the exit code.
fn run() -> u8 {
  words = Env.args()
  if arguments.asks_for_check(words) {
    given = arguments.parse_check(words) catch e { fail usage_failure(e, check_synopsis) }
    design = read_design(given)
    is_approved = print_check(design) catch _ { fail write_failure() }
    return if is_approved { 0 } else { 1 }
  }

  given = arguments.parse(words) catch e { fail usage_failure(e, synopsis) }
  scenario = read_scenario(given)
  print_report(scenario, given.step) catch _ { fail write_failure() }
  0
}

// The list is the spec's Reach: no clock, randomness or network, and no file is changed.
fn main() -> u8 uses Env.args, files.read, system.any_path, Stdin, Stdout, Log {
  // A run that doesn't fail has printed all that the spec asks for the input it read, and no more.
  claim if result <= 1 { read_scenario returned _ or read_design returned _ }
  claim every read_scenario(given) returned scenario {
    if result <= 1 { io.printed() == expected.output(scenario, given.step) }
  }

  claim every read_design(_) returned design {
    if result <= 1 { io.printed() == expected_check.output(design) }
  }

  // P8
  claim every read_design(_) returned design {
    if result <= 1 { (result == 0) == design.is_approved() }
  }

  // The files, the step, the tail and the allowance are those of the command line.
  claim before arguments.parse(words) {
    any Env.args() returned args { words == args }
  }

  claim before read_scenario(given) {
    any arguments.parse(_) returned parsed { given == parsed }
  }

  claim before arguments.parse_check(words) {
    any Env.args() returned args { words == args }
  }

  claim before read_design(given) {
    any arguments.parse_check(_) returned parsed { given == parsed }
  }

  // Standard error gets one report from a run that fails, and nothing from any other.
  claim io.report.calls.size == if result <= 1 { 0 } else { 1 }
  claim never uses Log except [io.report]

  // Bad input gives no results, and good input fails only if the output can't be written.
  claim before io.write_stdout(_) { read_scenario returned _ or read_design returned _ }
  claim never uses Stdout except [io.write_stdout]
  claim if read_scenario returned _ {
    result == if io.write_stdout failed _ { 5 } else { 0 }
  }

  claim if read_design returned _ {
    if io.write_stdout failed _ { result == 5 } else { result <= 1 }
  }

  // Once every file has been accepted, nothing can crash. These all run before that.
  claim never panics except [
    read_lines,
    PondFile.finish,
    HydrographFile.add_line,
    StormRows.raised,
    fields.Number.value,
  ]

  run() catch e {
    io.report(e.exit_code, "pondroute: {system.unquoted_line("{e.word}: {e.detail}")}")
  }
}
