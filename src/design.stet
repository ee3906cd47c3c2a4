// A design: a plan's limits, and each of its storms in the pond.
import ./hydrograph { Hydrograph }
import ./plan { Limit, Plan, Requirement }
import ./pond { Pond }
import ./scenario { Scenario }
import ./units { Volume, max_seconds }

// A storm may be routed for as long as any run may last (R20).
pub data Storm { name: Text, event: Text, scenario: Scenario }
  where scenario.end_time == max_seconds

// Only a design gets a verdict, so no storm gets one without being held to a limit (P12).
pub data Design { storms: List<Storm>, limits: List<Limit> }
  where every limit in limits {
    any storm in storms { storm.event == limit.event }
  },
    every storm in storms {
      any limit in limits { limit.event == storm.event }
    }

// Takes the hydrograph of each of the plan's storms, in order.
pub fn Design.new(
  plan: Plan,
  pond: Pond,
  start_storage: Volume,
  take hydrographs: List<Hydrograph>,
) -> Design {
  require hydrographs.size == plan.storms.size, start_storage <= pond.capacity()
  claim result.limits == plan.limits and result.storms.size == plan.storms.size
  claim every i, storm in result.storms {
    storm.name == plan.storms[i].name
      and storm.event == plan.storms[i].event
      and storm.scenario.pond == pond
      and storm.scenario.start_storage == start_storage
      and storm.scenario.hydrograph == (old hydrographs)[i]
  }

  var storms = List<Storm>()
  for i, hydrograph in take hydrographs {
    scenario = Scenario { pond, start_storage, hydrograph, end_time: max_seconds }
    storms.push(Storm { name: plan.storms[i].name, event: plan.storms[i].event, scenario })
  }

  prove every i, planned in plan.storms { storms[i].event == planned.event }
  Design { storms, limits: plan.limits }
}

// The rest is what a check is proved against. It follows SPEC.md, and never calls the code that it
// judges.

// R17 to R20: the value that a requirement gives a storm, where none is `never`.
pub spec fn value_of(scenario: Scenario, requirement: Requirement) -> Int? {
  match requirement {
    :release(_) => scenario.peak_outflow()
    :freeboard(_) => scenario.pond.stages.highest_level() - scenario.peak_level()
    :dry(outlet) => outlet.level - scenario.peak_level()
    :drain(level, _) => scenario.drain_time(level)
  }
}

pub spec fn Storm.value(self, requirement: Requirement) -> Int? { value_of(@scenario, requirement) }

pub spec fn is_allowed(requirement: Requirement, value: Int?) -> Bool {
  value is some(amount) and match requirement {
    :release(flow) => amount <= flow
    :freeboard(depth) => amount >= depth
    :dry(_) => amount >= 0
    :drain(_, seconds) => amount <= seconds
  }
}

pub spec fn ranks_worse(requirement: Requirement, value: Int?, than: Int?) -> Bool {
  if value is some(a) and than is some(b) {
    if requirement is :release(_) | :drain(_, _) { a > b } else { a < b }
  } else {
    than is not none
  }
}

// R22: the position of the limit's worst storm among the first `count`, and the first on a tie.
pub spec fn Design.worst_storm(self, limit: Limit, count: Int) -> Int? {
  require 0 <= count <= @storms.size
  claim if result is some(worst) { 0 <= worst < count and @storms[worst].event == limit.event }
  claim every i in 0..count {
    if @storms[i].event == limit.event {
      result is some(worst)
        and not ranks_worse(
          limit.requirement,
          @storms[i].value(limit.requirement),
          @storms[worst].value(limit.requirement),
        )
    }
  }

  if count == 0 { return none }
  (storm, earlier) = (@storms[count - 1], @worst_storm(limit, count - 1))
  if storm.event != limit.event { return earlier }
  worst = earlier else return count - 1
  (value, worst_value) = (storm.value(limit.requirement), @storms[worst].value(limit.requirement))
  if ranks_worse(limit.requirement, value, worst_value) { count - 1 } else { worst }
}

// This looks at every storm of the event, and not just the worst.
pub spec fn Design.passes(self, limit: Limit) -> Bool {
  every storm in @storms {
    if storm.event == limit.event {
      is_allowed(limit.requirement, storm.value(limit.requirement))
    }
  }
}

// P8
pub spec fn Design.is_approved(self) -> Bool {
  every limit in @limits { @passes(limit) }
    and every storm in @storms { storm.scenario.spill() == 0 }
}
