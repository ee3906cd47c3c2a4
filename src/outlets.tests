fn outlet(level: Level, shape: Shape, coefficient: Coefficient) -> Outlet {
  Outlet { name: "a", level, shape, coefficient }
}

test "nothing flows until the level is above the outlet" {
  shape: Shape = each(:orifice(100_000_000), :weir(1_000_000))
  expect outlet(500, shape, 5000).rated_flow(each(-1, 499, 500)) == 0
  expect outlet(500, shape, 5000).rated_flow(501) > 0
}

test "the flows in the spec's examples" {
  expect outlet(500_000, :weir(1000), 1000).rated_flow(510_000) == 1000
  expect outlet(0, :orifice(10_000), 1000).rated_flow(100_000) == 14_004
}

test "the largest outlets are exact under the greatest head" {
  expect outlet(-1_000_000_000, :orifice(100_000_000), 5000).rated_flow(10_000_000_000)
    == 232_242_491_805
  expect outlet(-1_000_000_000, :weir(1_000_000), 5000).rated_flow(10_000_000_000)
    == 5_768_448_664_935_833
}
