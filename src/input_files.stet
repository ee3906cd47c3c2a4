// Reads one input file of each kind. Any failure names the file.
import system { Setting }
import ./failure { naming_file }
import ./hydrograph_file { HydrographFile, Purpose, StormRows }
import ./input { read_lines }
import ./plan { Plan }
import ./plan_file { PlanFile }
import ./pond { Pond }
import ./pond_file { PondFile }
import ./units { Percent, Volume }

// Returns the pond, and the volume that it starts with.
pub fn read_pond(name: Setting) -> (Pond, Volume) {
  naming_file(name, () => {
    var file = PondFile()
    read_lines("{name}", line => file.add_line(line))
    file.finish()
  })
}

pub fn read_plan(name: Setting, pond: Pond) -> Plan {
  naming_file(name, () => {
    var file = PlanFile()
    read_lines("{name}", line => file.add_line(line))
    file.finish(pond)
  })
}

// Reads standard input if there's no path.
pub fn read_storm(name: Str, path: Path?, allowance: Percent, purpose: Purpose) -> StormRows {
  claim if succeeds {
    any HydrographFile.finish(file, _) returned rows {
      file.allowance == allowance and result == rows and result.allowance == allowance
    }
  }

  naming_file(name, () => {
    var file = HydrographFile(allowance)
    read_lines(path, line => file.add_line(line))
    file.finish(purpose)
  })
}
