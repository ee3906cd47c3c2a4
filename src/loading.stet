// Reads all of a command's files, in the order in which their failures are reported, and puts
// together what's to be routed.
import ./arguments { Arguments, CheckArguments }
import ./design { Design }
import ./failure { naming_file }
import ./hydrograph_file { HydrographFile }
import ./input_files { read_plan, read_pond, read_storm }
import ./plan_file { PlanFile }
import ./plan_storms { is_read_for, read_hydrographs }
import ./pond_file { PondFile }
import ./scenario { Scenario }

pub fn read_scenario(given: Arguments) -> Scenario {
  // What's routed is what the files gave, with the tail and the allowance that were asked for.
  claim if succeeds {
    any PondFile.finish(_) returned (pond, start_storage) {
      result.pond == pond and result.start_storage == start_storage
    }
  }

  claim if succeeds {
    any HydrographFile.finish(file, _) returned rows {
      file.allowance == given.allowance
        and rows.gives(result.hydrograph, given.allowance)
        and result.end_time == result.hydrograph.last_time() + given.tail
    }
  }

  (pond, start_storage) = read_pond(given.pond)
  path: Path? = if given.hydrograph == "-" { none } else { "{given.hydrograph}" }
  rows = read_storm(given.hydrograph, path, given.allowance, :single_run)
  end_time = naming_file(given.hydrograph, () => rows.end_time(given.tail))
  hydrograph = rows.raised()
  prove start_storage <= pond.capacity()
  Scenario { pond, start_storage, hydrograph, end_time }
}

// Every storm is read before any is routed, so that a bad file is reported without a long wait.
pub fn read_design(given: CheckArguments) -> Design {
  // The limits and the storms are the plan's, and each storm begins at the pond's start.
  claim if succeeds {
    any PlanFile.finish(_, _) returned plan {
      result.limits == plan.limits
        and result.storms.size == plan.storms.size
        and every i, storm in result.storms {
          storm.name == plan.storms[i].name and storm.event == plan.storms[i].event
        }
    }
  }

  claim if succeeds {
    any PondFile.finish(_) returned (pond, start_storage) {
      every storm in result.storms {
        storm.scenario.pond == pond and storm.scenario.start_storage == start_storage
      }
    }
  }

  // Each storm is raised by its own allowance, and in the same way as a single run's (P9).
  claim if succeeds {
    any PlanFile.finish(_, _) returned plan {
      result.storms.size == plan.storms.size and every i, storm in result.storms {
        is_read_for(storm.scenario.hydrograph, plan.storms[i])
      }
    }
  }

  // No PATH is read twice, so the storms that share one get the same rows (P13).
  claim before read_storm(name, _, _, _) { read_storm(name: name) never called }

  (pond, start_storage) = read_pond(given.pond)
  plan = read_plan(given.plan, pond)

  hydrographs = read_hydrographs(given.plan, plan.storms)
  Design(plan, pond, start_storage, hydrographs)
}
