// A design: a plan's limits, and each of its storms in the pond.
import ./plan { Limit }
import ./scenario { Scenario }
import ./units { max_seconds }

// A storm may be routed for as long as any run may last (R20).
pub data Storm { name: Text, event: Text, scenario: Scenario }
  where scenario.end_time == max_seconds

pub data Design { storms: List<Storm>, limits: List<Limit> }
  where every limit in limits {
    any storm in storms { storm.event == limit.event }
  }
