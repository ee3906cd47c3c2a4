import ./hydrograph { Hydrograph, Reading }
import ./pond { unit_pond, weir_at }
import ./scenario { Scenario }
import ./units { Flow, max_seconds }

const crest = 500_000

// Each storm is an event, and the flow of its one second. The pond holds 1 m³, and has a weir at
// `crest`. The requirement is event e's, and any other event only has to avoid spilling.
fn assessed(storms: [(Str, Flow)], requirement: Requirement) -> Assessment {
  var limits: List<Limit> = [Limit { event: "e", requirement }]
  for (event, _) in storms {
    if event != "e" { limits.push(Limit { event, requirement: :freeboard(0) }) }
  }

  assess(Design {
    storms: storms.map(((event, flow)) => Storm {
      name: "s",
      event,
      scenario: Scenario {
        pond: unit_pond([weir_at(crest)]),
        start_storage: 0,
        hydrograph: Hydrograph([Reading { time: 0, flow }, Reading { time: 1, flow }]),
        end_time: max_seconds,
      },
    }),
    limits,
  })
}

// These raise the pond to 0.1, 0.51 and 0.54 m, where 0, 1 and 8 L/s leave.
const small = 100_000
const medium = 511_000
const large = 548_000

test "the worst storm is the first of its event with the worst value" {
  (requirement, value): (Requirement, Int) = each(
    (:release(0), 1000),
    (:freeboard(0), 490_000),
    (:dry(weir_at(crest)), -10_000),
    (:drain(509_999, 0), 1),
  )
  storms: List<(Str, Flow)> = [
    ("other", large),
    ("e", small),
    ("e", medium),
    ("e", medium),
    ("e", small),
  ]
  expect assessed(storms, requirement).worsts
    == [Worst { storm: 2, value }, Worst { storm: 0, value: 460_000 }]
}

test "a limit is met with nothing to spare, and not with less" {
  (met, missed): (Requirement, Requirement) = each(
    (:release(8000), :release(7999)),
    (:freeboard(460_000), :freeboard(460_001)),
    (:dry(weir_at(540_000)), :dry(weir_at(539_999))),
    (:drain(534_000, 1), :drain(534_000, 0)),
  )
  expect assessed([("e", large)], met).is_approved
  expect not assessed([("e", large)], missed).is_approved
}

test "never is worst of all, and fails the longest limit" {
  assessment = assessed([("e", small), ("e", medium), ("e", large)], :drain(400_000, max_seconds))
  expect assessment.worsts == [Worst { storm: 1, value: none }] and not assessment.is_approved
}

test "a spill fails the design, even in an event whose only limit is a freeboard of 0" {
  expect assessed([("e", small), ("other", large)], :release(0)).is_approved
  expect not assessed([("e", small), ("other", 2_000_000)], :release(0)).is_approved
}
