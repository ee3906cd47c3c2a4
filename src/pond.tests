import ./stages { Stage }
import ./units { Level }

// A pond of one cubic metre and one metre deep, so its level in micrometres is its volume in mL.
pub fn unit_pond(take outlets: List<Outlet>) -> Pond {
  rows: List<Stage> = [Stage { level: 0, volume: 0 }, Stage { level: 1_000_000, volume: 1_000_000 }]
  Pond { stages: Stages { rows }, outlets }
}

// A weir of 1 m with a coefficient of 1, as in SPEC.md's examples.
pub fn weir_at(level: Level) -> Outlet {
  Outlet { name: "w", level, shape: :weir(1000), coefficient: 1000 }
}

test "a weir starts within the second, and nothing is lost" {
  expect unit_pond([weir_at(500_000)]).settle(511_000)
    == Settlement { storage: 510_000, outflow: 1000, spill: 0 }
}

test "a full pond spills only what its outlets can't carry" {
  pond = unit_pond([weir_at(990_000)])
  expect pond.settle(1_000_999) == Settlement { storage: 999_999, outflow: 1000, spill: 0 }
  expect pond.settle(1_001_000) == Settlement { storage: 1_000_000, outflow: 1000, spill: 0 }
  expect pond.settle(1_200_000) == Settlement { storage: 1_000_000, outflow: 1000, spill: 199_000 }
  expect pond.settle(Int.max_value()).spill == Int.max_value() - 1_001_000
}

test "a pond with no outlets keeps all that fits" {
  expect unit_pond([]).settle(0) == Settlement { storage: 0, outflow: 0, spill: 0 }
  expect unit_pond([]).settle(7) == Settlement { storage: 7, outflow: 0, spill: 0 }
  expect unit_pond([]).settle(1_000_001) == Settlement { storage: 1_000_000, outflow: 0, spill: 1 }
}

// R14 and R19 go by the level alone, so they don't count this as the outlet flowing.
test "water can leave while the level only reaches an outlet" {
  orifice = Outlet { name: "o", level: 100, shape: :orifice(1_000_000), coefficient: 1000 }
  expect unit_pond([orifice]).settle(150) == Settlement { storage: 100, outflow: 50, spill: 0 }
}

test "the guess doesn't change the result" (available: u32, guess: Volume) {
  pond = unit_pond([weir_at(0), weir_at(500_000)])
  expect pond.settle(available, guess) == pond.settle(available)
}
