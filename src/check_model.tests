// Generated plans, and a slow model of what a check should print for them. The model is written
// from SPEC.md, on top of src/model.tests, and shares no code with the program.
import random { Rng }
import ./model { Case, CaseOutlet, Second, decimals, raised }

pub data ModelStorm { event: Text, case: Case }

// `bound` is the FLOW, DEPTH or SECONDS, in R1's units. Only drain has a level, and dry an outlet.
pub data ModelLimit { word: Text, event: Text, bound: Int = 0, level: Int = 0, outlet: Int = 0 }

// The storms' cases all have the same pond.
pub data CheckCase { storms: List<ModelStorm>, limits: List<ModelLimit> }

// This stands for `never`.
const endless = 1_000_000

// Routes until the storm is over and nothing moves, so the rest of the week is like the last
// second.
fn whole_history(take case: Case) -> List<Second> {
  case.tail = 16
  loop {
    history = case.history()
    if history[history.size - 1].outflow == 0 { return history }
    case.tail *= 4
  }
}

data Routed { levels: List<Int>, peak_time: Int, peak_outflow: Int, spill: Int }

fn routed(case: Case) -> Routed {
  history = whole_history(case)
  Routed {
    levels: history.map(second => case.level(second.storage)),
    peak_time: history.find_min_by(second => -second.storage) else panic("there's a time 0"),
    peak_outflow: history.map(second => second.outflow + second.spill).max() else 0,
    spill: history.sum(second => second.spill),
  }
}

// R17 to R20
fn ModelLimit.value(self, case: Case, run: Routed) -> Int {
  peak = run.levels[run.peak_time]
  match @word {
    "release" => run.peak_outflow
    "freeboard" => case.stages[case.stages.size - 1].0 - peak
    "dry" => case.outlets[@outlet].level - peak
    else => {
      for time in run.peak_time..run.levels.size {
        if run.levels[time..].all(level => level <= @level) { return time - run.peak_time }
      }

      endless
    }
  }
}

// The limit's fields, with levels and depths to 3 places as in a plan, or 6 as in the output.
fn ModelLimit.text(self, places: Int) -> Text {
  unit = 10.pow(6 - places)
  rest = match @word {
    "release" => decimals(@bound, 3)
    "freeboard" => decimals(@bound / unit, places)
    "dry" => "o{@outlet}"
    else => "{decimals(@level / unit, places)} {@bound}"
  }

  "{@word} {@event} {rest}"
}

// Each storm's NAME is s0, s1 and so on. Its PATH is the NAME of the first with the same rows.
pub fn CheckCase.plan_text(self) -> Text {
  var text = @limits.map(limit => "{limit.text(3)}\n").join("")
  for i, storm in @storms {
    percent = if storm.case.allowance > 0 { " {storm.case.allowance}" } else { "" }
    first = @storms[..i].find_where(other => other.case.readings == storm.case.readings) else i
    text.add("storm s{i} {storm.event} s{first}{percent}\n")
  }

  text
}

// R21 to R23
pub fn CheckCase.expected_output(self) -> Text {
  runs = @storms.map(storm => routed(storm.case))
  var text = "", is_approved = true
  for i, run in runs {
    case = @storms[i].case
    inflow = case.readings.map(((_, flow)) => raised(flow, case.allowance)).max() else 0
    flows = "{decimals(inflow, 3)} {decimals(run.peak_outflow, 3)}"
    text.add(
      "storm s{i} {flows} {decimals(run.levels[run.peak_time], 6)} {decimals(run.spill, 6)}\n"
    )
    if run.spill > 0 { is_approved = false }
  }

  for limit in @limits {
    sign = if limit.word == "release" or limit.word == "drain" { -1 } else { 1 }
    var ranked = List<(Int, Int)>()
    for i, storm in @storms {
      if storm.event == limit.event { ranked.push((sign * limit.value(storm.case, runs[i]), i)) }
    }

    ranked.sort()
    (value, worst) = (sign * ranked[0].0, ranked[0].1)
    passes = ranked.all(((signed, _)) => signed >= sign * limit.bound)
    shown = match limit.word {
      "release" => decimals(value, 3)
      "drain" => if value == endless { "never" } else { "{value}" }
      else => decimals(value, 6)
    }

    text.add("{if passes { "pass" } else { "fail" }} {limit.text(6)} {shown} s{worst}\n")
    if not passes { is_approved = false }
  }

  text + if is_approved { "verdict pass\n" } else { "verdict fail\n" }
}

// A pond of 20 to 200 L, whose outlets are large enough for the model to see it drain.
fn small_pond(edit rng: Rng) -> Case {
  floor = (rng.below(2000) - 1500) * 1000
  lower_volume = (10 + rng.below(90)) * 1000
  capacity = lower_volume + (10 + rng.below(90)) * 1000
  var outlets = List<CaseOutlet>()
  for _ in 0..=rng.below(3) {
    is_weir = rng.below(2) == 0
    level = floor + rng.below(10) * 100_000
    outlets.push(CaseOutlet { is_weir, level, size: 2000 + rng.below(3000), coefficient: 600 })
  }

  start: Int? = if rng.below(2) == 0 { none } else { floor + rng.below(11) * 100_000 }
  stages: List<(Int, Int)> = [
    (floor, 0),
    (floor + 400_000, lower_volume),
    (floor + 1_000_000, capacity),
  ]
  Case { stages, outlets, start, readings: [], tail: 0 }
}

// Storms may tie, share a file or have several bursts, and each limit is close to the value of one
// of them.
pub fn drawn_check(seed: u64) -> CheckCase {
  var rng = random.new(seed)
  var case = small_pond(edit rng), storms = List<ModelStorm>(), limits = List<ModelLimit>()
  for i in 0..=rng.below(4) {
    if i == 0 or rng.below(4) > 0 {
      case.allowance = rng.below(2) * rng.below(201)
      case.readings = []
      for row in 0..2 + rng.below(5) {
        time = if row == 0 { 0 } else { case.readings[row - 1].0 + 1 + rng.below(6) }
        case.readings.push((time, rng.below(2) * rng.below(30_000)))
      }

      if i > 0 and rng.below(3) == 0 { case.readings = storms[rng.below(i)].case.readings }
    }

    storms.push(ModelStorm { event: "e{rng.below(2)}", case })
  }

  for _ in 0..=rng.below(4) {
    storm = storms[rng.below(storms.size)]
    var limit = ModelLimit {
      word: ["release", "freeboard", "dry", "drain", "drain"][rng.below(5)],
      event: storm.event,
      level: case.stages[0].0 + rng.below(21) * 50_000,
      outlet: rng.below(case.outlets.size),
    }

    value = limit.value(storm.case, routed(storm.case))
    slack = rng.below(4) - 1
    limit.bound = match limit.word {
      "release" => max(value + slack, 0)
      "freeboard" => max(value / 1000 - slack, 0) * 1000
      "dry" => 0
      else => (value + slack).clamp(0, 604_800)
    }

    limits.push(limit)
  }

  // These storms only have to avoid spilling.
  for storm in storms {
    if limits.all(limit => limit.event != storm.event) {
      limits.push(ModelLimit { word: "freeboard", event: storm.event })
    }
  }

  CheckCase { storms, limits }
}
