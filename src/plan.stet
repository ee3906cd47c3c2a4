// A plan: the storms of each design event, and the limits that they have to meet (R16 to R20).
import ./outlets { Outlet }
import ./units { Depth, Flow, Level, Percent, Seconds }

pub type Requirement = release(Flow) | freeboard(Depth) | dry(Outlet) | drain(Level, Seconds)

pub data Limit { event: Text, requirement: Requirement }

// The path is as the plan writes it.
pub data PlannedStorm { name: Text, event: Text, path: Text, allowance: Percent }

pub data Plan { storms: List<PlannedStorm>, limits: List<Limit> }
  where every limit in limits {
    any storm in storms { storm.event == limit.event }
  },
    every storm in storms {
      any limit in limits { limit.event == storm.event }
    }
