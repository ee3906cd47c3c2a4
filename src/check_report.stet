// A check's output: a line for each storm and each limit, and then the verdict (R21 to R23).
import io
import ./assessment { Worst, assess, meets }
import ./design { Design, Storm }
import ./plan { Limit, Requirement }
import ./report { cubic_metres, litres, metres }
import ./response { Figures }

fn pass_or_fail(passes: Bool) -> Str {
  if passes { "pass" } else { "fail" }
}

fn storm_line(storm: Storm, figures: Figures) -> Text {
  flows = "{litres(figures.peak_inflow)} {litres(figures.peak_outflow)}"
  "storm {storm.name} {flows} {metres(figures.peak_level)} {cubic_metres(figures.spill)}\n"
}

fn limit_fields(limit: Limit) -> Text {
  match limit.requirement {
    :release(flow) => "release {limit.event} {litres(flow)}"
    :freeboard(depth) => "freeboard {limit.event} {metres(depth)}"
    :dry(outlet) => "dry {limit.event} {outlet.name}"
    :drain(level, seconds) => "drain {limit.event} {metres(level)} {seconds}"
  }
}

fn value_field(requirement: Requirement, value: Int?) -> Text {
  amount = value else return "never"
  match requirement {
    :release(_) => litres(amount)
    :freeboard(_) | :dry(_) => metres(amount)
    :drain(_, _) => "{amount}"
  }
}

fn limit_line(limit: Limit, storms: [Storm], worst: Worst) -> Text {
  require worst.storm < storms.size

  outcome = pass_or_fail(meets(limit.requirement, worst.value))
  value = value_field(limit.requirement, worst.value)
  "{outcome} {limit_fields(limit)} {value} {storms[worst.storm].name}\n"
}

// Routes every storm, and prints the results. Returns whether the verdict is `pass`.
pub fn print_check(design: Design) -> Bool {
  assessed = assess(design)
  var text = ""
  for i, storm in design.storms { text.add(storm_line(storm, assessed.figures[i])) }
  for i, limit in design.limits {
    text.add(limit_line(limit, design.storms, assessed.worsts[i]))
  }

  text.add("verdict {pass_or_fail(assessed.is_approved)}\n")
  io.write_stdout(text)
  assessed.is_approved
}
