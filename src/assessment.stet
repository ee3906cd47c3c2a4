// Routes each of a design's storms, and finds the worst for each limit (R17 to R20, and R23).
import ./design { Design, Storm, is_allowed, ranks_worse, value_of }
import ./plan { Limit, Requirement }
import ./response { Figures, Response }

// A flow, a time or the difference of two levels. Where it's optional, none is `never`.
pub type Value = Int where it >= -11_000_000_000

// Returns the value that a requirement gives a storm.
fn measure(requirement: Requirement, edit routed: Response) -> Value? {
  claim routed.run.scenario == old routed.run.scenario
  claim result == value_of(routed.run.scenario, requirement)
  claim never panics

  peak_level = routed.figures.peak_level
  match requirement {
    :release(_) => routed.figures.peak_outflow
    :freeboard(_) => routed.run.scenario.pond.stages.highest_level() - peak_level
    :dry(outlet) => outlet.level - peak_level
    :drain(level, _) => routed.drain_time(level)
  }
}

pub fn meets(requirement: Requirement, value: Value?) -> Bool {
  claim result == is_allowed(requirement, value)

  amount = value else return false
  match requirement {
    :release(most) => amount <= most
    :freeboard(least) => amount >= least
    :dry(_) => amount >= 0
    :drain(_, most) => amount <= most
  }
}

fn is_worse(requirement: Requirement, value: Value?, than: Value?) -> Bool {
  claim result == ranks_worse(requirement, value, than)

  other = than else return false
  amount = value else return true
  match requirement {
    :release(_) | :drain(_, _) => amount > other
    :freeboard(_) | :dry(_) => amount < other
  }
}

// A limit's worst storm, by its position in the plan, and the value that it gives that storm.
pub data Worst { storm: Size, value: Value? }

// This is the limit's worst storm among the first `count`, if it has any there.
pub spec fn is_worst(found: Worst?, design: Design, limit: Limit, count: Int) -> Bool {
  require 0 <= count <= design.storms.size

  if design.worst_storm(limit, count) is some(position) {
    found is some(worst)
      and worst.storm == position
      and worst.value == design.storms[position].value(limit.requirement)
  } else {
    found is none
  }
}

// The figures of each storm, and the worst storm of each limit.
pub data Assessment { figures: List<Figures>, worsts: List<Worst>, is_approved: Bool }

// Routes the storm at `position`, and makes it the worst of each limit for which it's the worst
// yet.
fn add_storm(edit worsts: List<Worst?>, design: Design, position: Size) -> Figures {
  require worsts.size == design.limits.size, position < design.storms.size
  proved require every i, limit in design.limits { is_worst(worsts[i], design, limit, position) }
  claim worsts.size == design.limits.size
  claim every i, limit in design.limits { is_worst(worsts[i], design, limit, position + 1) }
  claim result.are_of(design.storms[position].scenario)
  claim never panics

  storm = design.storms[position]
  var routed = Response(storm.scenario)
  for i, limit in design.limits {
    invariant every j in 0..i { is_worst(worsts[j], design, design.limits[j], position + 1) }

    if limit.event != storm.event { continue }
    value = measure(limit.requirement, edit routed)
    if worsts[i] is some(worst) and not is_worse(limit.requirement, value, worst.value) { continue }
    worsts[i] = Worst { storm: position, value }
  }

  routed.figures
}

pub fn assess(design: Design) -> Assessment {
  claim never panics

  // P9: a storm's figures depend on nothing but its own scenario.
  claim result.figures.size == design.storms.size
  claim every i, storm in design.storms { result.figures[i].are_of(storm.scenario) }

  // R22
  claim result.worsts.size == design.limits.size
  claim every i, limit in design.limits {
    is_worst(result.worsts[i], design, limit, design.storms.size)
  }

  // P8
  claim result.is_approved == design.is_approved()

  var figures = List<Figures>(), found = List<Worst?>.filled(design.limits.size, none)
  for position in 0..design.storms.size { figures.push(add_storm(edit found, design, position)) }

  var worsts = List<Worst>(), all_pass = true
  for i, limit in design.limits {
    invariant worsts.size == i and every j in 0..i { found[j] == worsts[j] }
    invariant all_pass == every j in 0..i { design.passes(design.limits[j]) }

    worst = found[i] else panic("every limit's event has a storm")

    // Every storm of the event meets the limit exactly when the worst one does.
    prove is_allowed(limit.requirement, worst.value) == design.passes(limit)
    if not meets(limit.requirement, worst.value) { all_pass = false }
    worsts.push(worst)
  }

  is_approved = all_pass and figures.all(each => each.spill == 0)
  Assessment { figures, worsts, is_approved }
}
