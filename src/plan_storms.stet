// Reads the storm files that a plan names, each just once (R16 and R27).
import system { Setting }
import ./failure { naming_file }
import ./hydrograph { Hydrograph }
import ./hydrograph_file { StormRows }
import ./input_files { read_storm }
import ./plan { PlannedStorm }

// R16 lets a plan name any file, so this is the one place where data chooses what's read.
fn storm_path(plan: Setting, path: Str) -> Path {
  system.any_path(if path.starts_with("/") { path } else { "{plan.parent_folder()}/{path}" })
}

// The hydrograph is what the storm's PATH gave, raised by the storm's allowance.
pub spec fn is_read_for(hydrograph: Hydrograph, planned: PlannedStorm) -> Bool {
  any read_storm(name, _, _, _) returned rows {
    name == planned.path and rows.gives(hydrograph, planned.allowance)
  }
}

// Returns each storm's raised hydrograph, in plan order.
pub fn read_hydrographs(plan: Setting, storms: [PlannedStorm]) -> List<Hydrograph> {
  claim if succeeds {
    result.size == storms.size
      and every i, hydrograph in result { is_read_for(hydrograph, storms[i]) }
  }

  // No PATH is read twice, so the storms that share one get the same rows (P13).
  claim before read_storm(name, _, _, _) { read_storm(name: name) never called }

  var hydrographs = List<Hydrograph>(), rows_by_path = Map<Text, StormRows>()
  for i, storm in storms {
    invariant hydrographs.size == i

    // The rows that are kept are those that their PATH gave.
    invariant every path, kept in rows_by_path {
      any read_storm(name, _, _, _) returned rows {
        name == path and rows.readings == kept.readings
      }
    }

    // A PATH that's still to come is either kept, or hasn't been read yet.
    invariant every j in i..storms.size {
      rows_by_path.has(storms[j].path) or read_storm(name: storms[j].path) never called
    }

    if edit rows_by_path.get(storm.path) is some(rows) {
      naming_file(storm.path, () => rows.change_allowance(storm.allowance))
    } else {
      rows_by_path[storm.path] =
        read_storm(storm.path, storm_path(plan, storm.path), storm.allowance, :check)
    }

    hydrographs.push(rows_by_path[storm.path].raised())

    // Keeping every file's rows to the end would double the memory that a large plan takes.
    if not storms[i + 1..].any(later => later.path == storm.path) {
      _ = rows_by_path.swap_remove(storm.path)
    }
  }

  hydrographs
}
