// Routes each of a design's storms, and finds the worst for each limit (R17 to R20, and R23).
import ./design { Design, Storm }
import ./plan { Limit, Requirement }
import ./response { Figures, Response }

// Returns the value that a requirement gives a storm. Here and below, none is `never`.
fn measure(requirement: Requirement, edit routed: Response) -> Int? {
  peak_level = routed.figures.peak_level
  match requirement {
    :release(_) => routed.figures.peak_outflow
    :freeboard(_) => routed.run.scenario.pond.stages.highest_level() - peak_level
    :dry(outlet) => outlet.level - peak_level
    :drain(level, _) => routed.drain_time(level)
  }
}

pub fn meets(requirement: Requirement, value: Int?) -> Bool {
  amount = value else return false
  match requirement {
    :release(most) => amount <= most
    :freeboard(least) => amount >= least
    :dry(_) => amount >= 0
    :drain(_, most) => amount <= most
  }
}

fn is_worse(requirement: Requirement, value: Int?, than: Int?) -> Bool {
  other = than else return false
  amount = value else return true
  match requirement {
    :release(_) | :drain(_, _) => amount > other
    :freeboard(_) | :dry(_) => amount < other
  }
}

// A limit's worst storm, by its position in the plan, and the value that it gives that storm.
pub data Worst { storm: Size, value: Int? }

// The figures of each storm, and the worst storm of each limit.
pub data Assessment { figures: List<Figures>, worsts: List<Worst>, is_approved: Bool }

// Routes the storm at `position`, and makes it the worst of each limit for which it's the worst
// yet.
fn add_storm(edit worsts: List<Worst?>, design: Design, position: Size) -> Figures {
  require worsts.size == design.limits.size, position < design.storms.size

  storm = design.storms[position]
  var routed = Response(storm.scenario)
  for i, limit in design.limits {
    if limit.event != storm.event { continue }
    value = measure(limit.requirement, edit routed)
    if worsts[i] is some(worst) and not is_worse(limit.requirement, value, worst.value) { continue }
    worsts[i] = Worst { storm: position, value }
  }

  routed.figures
}

pub fn assess(design: Design) -> Assessment {
  var figures = List<Figures>(), found = List<Worst?>.filled(design.limits.size, none)
  for position in 0..design.storms.size { figures.push(add_storm(edit found, design, position)) }

  var worsts = List<Worst>(), is_approved = figures.all(each => each.spill == 0)
  for i, limit in design.limits {
    worst = found[i] else panic("every limit's event has a storm")
    if not meets(limit.requirement, worst.value) { is_approved = false }
    worsts.push(worst)
  }

  Assessment { figures, worsts, is_approved }
}
