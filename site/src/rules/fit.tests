import ./geometry { origin, pose }

expect misfit_between(origin, pose(3.0, 4.0, 178.5)) == Misfit { gap: 5.00, angle: 1.50 }
expect misfit_between(pose(0.0, 0.0, 179.0), pose(0.0, 0.0, 1.0)).angle == 2.00
expect misfit_between(origin, origin).angle == 180.00

test "an error is rounded up, but a trace from the arithmetic isn't" {
  expect misfit_between(origin, pose(2.001, 0.0, 180.001)) == Misfit { gap: 2.01, angle: 0.01 }
  expect misfit_between(origin, pose(1e-11, 0.0, 180.00000000001)) == perfect
}

test "the gap and the angle both have to be within the tolerance" {
  tolerance = Tolerance { gap: 2.00, angle: 1.00 }
  expect tolerance.allows(Misfit { gap: 2.00, angle: 1.00 })
  expect not tolerance.allows(Misfit { gap: 2.01, angle: 0.00 })
  expect not tolerance.allows(Misfit { gap: 0.00, angle: 1.01 })
}

expect misfit_between(origin, pose(F64.nan(), 0.0, 180.0)).gap > 1000
