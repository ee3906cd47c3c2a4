import ./hydrograph { Hydrograph, Reading }
import ./outlets { Outlet }
import ./pond { Pond }
import ./scenario { Scenario }
import ./stages { Stage, Stages }
import ./units { Flow, max_seconds }

fn weir() -> Outlet {
  Outlet { name: "w", level: 500_000, shape: :weir(1000), coefficient: 1000 }
}

// Each storm is an event, and the flow of its one second. The pond holds 1 m³, and has that weir.
// The requirement is event e's, and any other event only has to avoid spilling.
fn assessed(storms: [(Str, Flow)], requirement: Requirement) -> Assessment {
  rows: List<Stage> = [Stage { level: 0, volume: 0 }, Stage { level: 1_000_000, volume: 1_000_000 }]
  var limits: List<Limit> = [Limit { event: "e", requirement }]
  for (event, _) in storms {
    if event != "e" { limits.push(Limit { event, requirement: :freeboard(0) }) }
  }

  assess(Design {
    storms: storms.map(((event, flow)) => Storm {
      name: "s",
      event,
      scenario: Scenario {
        pond: Pond { stages: Stages { rows }, outlets: [weir()] },
        start_storage: 0,
        hydrograph: Hydrograph([Reading { time: 0, flow }, Reading { time: 1, flow }]),
        end_time: max_seconds,
      },
    }),
    limits,
  })
}

// These raise the pond to 0.1, 0.51 and 0.54 m, where 0, 1 and 8 L/s leave.
const small = 100_000
const medium = 511_000
const large = 548_000

test "the worst storm is the first of its event with the worst value" {
  (requirement, value): (Requirement, Int) = each(
    (:release(0), 1000),
    (:freeboard(0), 490_000),
    (:dry(weir()), -10_000),
    (:drain(509_999, 0), 1),
  )
  storms: List<(Str, Flow)> = [
    ("other", large),
    ("e", small),
    ("e", medium),
    ("e", medium),
    ("e", small),
  ]
  expect assessed(storms, requirement).worsts
    == [Worst { storm: 2, value }, Worst { storm: 0, value: 460_000 }]
}

test "a limit is met with nothing to spare, and not with less" {
  (met, missed): (Requirement, Requirement) = each(
    (:release(8000), :release(7999)),
    (:freeboard(460_000), :freeboard(460_001)),
    (:dry(Outlet { ..weir(), level: 540_000 }), :dry(Outlet { ..weir(), level: 539_999 })),
    (:drain(534_000, 1), :drain(534_000, 0)),
  )
  expect assessed([("e", large)], met).is_approved
  expect not assessed([("e", large)], missed).is_approved
}

test "never is worst of all, and fails the longest limit" {
  assessment = assessed([("e", small), ("e", medium), ("e", large)], :drain(400_000, max_seconds))
  expect assessment.worsts == [Worst { storm: 1, value: none }] and not assessment.is_approved
}

test "a spill fails the design, even in an event whose only limit is a freeboard of 0" {
  expect assessed([("e", small), ("other", large)], :release(0)).is_approved
  expect not assessed([("e", small), ("other", 2_000_000)], :release(0)).is_approved
}
