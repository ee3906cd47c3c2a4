// A check's output: a line for each storm and each limit, and then the verdict (R21 to R23).
import io
import ./assessment { Value, Worst, assess, is_worst, meets }
import ./design { Design, Storm, is_allowed }
import ./expected_check as expected
import ./plan { Limit, Requirement }
import ./report { cubic_metres, litres, metres }
import ./response { Figures }

fn pass_or_fail(passes: Bool) -> Str {
  if passes { "pass" } else { "fail" }
}

fn storm_line(storm: Storm, figures: Figures) -> Text {
  proved require figures.are_of(storm.scenario)
  claim result == expected.storm_line(storm)

  flows = "{litres(figures.peak_inflow)} {litres(figures.peak_outflow)}"
  "storm {storm.name} {flows} {metres(figures.peak_level)} {cubic_metres(figures.spill)}\n"
}

fn limit_fields(limit: Limit) -> Text {
  claim result == expected.limit_fields(limit)

  match limit.requirement {
    :release(flow) => "release {limit.event} {litres(flow)}"
    :freeboard(depth) => "freeboard {limit.event} {metres(depth)}"
    :dry(outlet) => "dry {limit.event} {outlet.name}"
    :drain(level, seconds) => "drain {limit.event} {metres(level)} {seconds}"
  }
}

fn value_field(requirement: Requirement, value: Value?) -> Text {
  proved require if requirement is :release(_) and value is some(flow) { flow >= 0 }
  claim result == expected.value_field(requirement, value)

  amount = value else return "never"
  match requirement {
    :release(_) => litres(amount)
    :freeboard(_) | :dry(_) => metres(amount)
    :drain(_, _) => "{amount}"
  }
}

fn limit_line(design: Design, limit: Limit, worst: Worst) -> Text {
  require worst.storm < design.storms.size
  proved require is_worst(worst, design, limit, design.storms.size)
  claim result == expected.limit_line(design, limit)

  outcome = pass_or_fail(meets(limit.requirement, worst.value))
  value = value_field(limit.requirement, worst.value)
  "{outcome} {limit_fields(limit)} {value} {design.storms[worst.storm].name}\n"
}

// Routes every storm, and prints the results. Returns whether the verdict is `pass`.
pub fn print_check(design: Design) -> Bool {
  claim if succeeds {
    io.printed() == expected.output(design) and result == design.is_approved()
  }

  claim never panics

  assessed = assess(design)
  var text = ""
  for i, storm in design.storms {
    invariant text == design.storms[..i].flat_map(each => expected.storm_line(each))

    text.add(storm_line(storm, assessed.figures[i]))
  }

  for i, limit in design.limits {
    invariant text
      == design.storms.flat_map(each => expected.storm_line(each))
        + design.limits[..i].flat_map(each => expected.limit_line(design, each))

    text.add(limit_line(design, limit, assessed.worsts[i]))
  }

  text.add("verdict {pass_or_fail(assessed.is_approved)}\n")
  io.write_stdout(text)
  assessed.is_approved
}
