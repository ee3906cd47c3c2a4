// Reads all of a command's files, in the order in which their failures are reported, and puts
// together what's to be routed.
import system { Setting }
import ./arguments { Arguments, CheckArguments }
import ./design { Design, Storm }
import ./failure { naming_file }
import ./hydrograph { Hydrograph }
import ./hydrograph_file { HydrographFile, StormRows }
import ./input_files { read_plan, read_pond, read_storm }
import ./plan { PlannedStorm }
import ./plan_file { PlanFile }
import ./pond_file { PondFile }
import ./scenario { Scenario }
import ./units { max_seconds }

pub fn read_scenario(given: Arguments) -> Scenario {
  // What's routed is what the files gave, with the tail and the allowance that were asked for.
  claim if succeeds {
    any PondFile.finish(_) returned (pond, start_storage) {
      result.pond == pond and result.start_storage == start_storage
    }
  }

  claim if succeeds {
    any HydrographFile.finish(file, _) returned rows {
      file.allowance == given.allowance
        and rows.gives(result.hydrograph, given.allowance)
        and result.end_time == result.hydrograph.last_time() + given.tail
    }
  }

  (pond, start_storage) = read_pond(given.pond)
  path: Path? = if given.hydrograph == "-" { none } else { "{given.hydrograph}" }
  rows = read_storm(given.hydrograph, path, given.allowance, :single_run)
  end_time = naming_file(given.hydrograph, () => rows.end_time(given.tail))
  Scenario { pond, start_storage, hydrograph: rows.raised(), end_time }
}

// R16 lets a plan name any file, so this is the one place where data chooses what's read.
fn storm_path(plan: Setting, path: Str) -> Path {
  system.any_path(if path.starts_with("/") { path } else { "{plan.parent_folder()}/{path}" })
}

// The hydrograph is what the storm's PATH gave, raised by the storm's allowance.
spec fn is_read_for(hydrograph: Hydrograph, planned: PlannedStorm) -> Bool {
  any read_storm(name, _, _, _) returned rows {
    name == planned.path and rows.gives(hydrograph, planned.allowance)
  }
}

// Every storm is read before any is routed, so that a bad file is reported without a long wait.
pub fn read_design(given: CheckArguments) -> Design {
  // The limits and the storms are the plan's, and each storm begins at the pond's start.
  claim if succeeds {
    any PlanFile.finish(_, _) returned plan {
      result.limits == plan.limits
        and result.storms.size == plan.storms.size
        and every i, storm in result.storms {
          storm.name == plan.storms[i].name and storm.event == plan.storms[i].event
        }
    }
  }

  claim if succeeds {
    any PondFile.finish(_) returned (pond, start_storage) {
      every storm in result.storms {
        storm.scenario.pond == pond and storm.scenario.start_storage == start_storage
      }
    }
  }

  // Each storm is raised by its own allowance, and in the same way as a single run's (P9).
  claim if succeeds {
    any PlanFile.finish(_, _) returned plan {
      result.storms.size == plan.storms.size and every i, storm in result.storms {
        is_read_for(storm.scenario.hydrograph, plan.storms[i])
      }
    }
  }

  // No PATH is read twice, so the storms that share one get the same rows (P13).
  claim before read_storm(name, _, _, _) { read_storm(name: name) never called }

  (pond, start_storage) = read_pond(given.pond)
  plan = read_plan(given.plan, pond)

  var storms = List<Storm>(), still_needed = Map<Text, StormRows>()
  for i, planned in plan.storms {
    invariant storms.size == i
    invariant every j, storm in storms {
      storm.name == plan.storms[j].name
        and storm.event == plan.storms[j].event
        and storm.scenario.pond == pond
        and storm.scenario.start_storage == start_storage
        and is_read_for(storm.scenario.hydrograph, plan.storms[j])
    }

    invariant every path, kept in still_needed {
      any read_storm(name, _, _, _) returned rows {
        name == path and rows.readings == kept.readings
      }
    }

    invariant every j in i..plan.storms.size {
      still_needed.has(plan.storms[j].path) or read_storm(name: plan.storms[j].path) never called
    }

    if edit still_needed.get(planned.path) is some(rows) {
      naming_file(planned.path, () => rows.change_allowance(planned.allowance))
    } else {
      path = storm_path(given.plan, planned.path)
      still_needed[planned.path] = read_storm(planned.path, path, planned.allowance, :check)
    }

    hydrograph = still_needed[planned.path].raised()

    // Keeping every file's rows to the end would double the memory that a large plan takes.
    if not plan.storms[i + 1..].any(later => later.path == planned.path) {
      _ = still_needed.swap_remove(planned.path)
    }

    scenario = Scenario { pond, start_storage, hydrograph, end_time: max_seconds }
    storms.push(Storm { name: planned.name, event: planned.event, scenario })
  }

  prove every i, planned in plan.storms { storms[i].event == planned.event }
  Design { storms, limits: plan.limits }
}
