import ./geometry { origin, pose }

expect misfit_between(origin, pose(3.0, 4.0, 178.5)) == Misfit { gap: 5.00, angle: 1.50 }
expect misfit_between(pose(0.0, 0.0, 179.0), pose(0.0, 0.0, 1.0)).angle == 2.00
expect misfit_between(origin, origin).angle == 180.00

test "an error is rounded up, but a trace from the arithmetic isn't" {
  expect misfit_between(origin, pose(2.001, 0.0, 180.001)) == Misfit { gap: 2.01, angle: 0.01 }
  expect misfit_between(origin, pose(1e-11, 0.0, 180.00000000001)) == perfect
}

test "the gap and the angle both have to be within the tolerance" {
  tolerance = Tolerance { gap: 2.00, angle: 1.00 }
  expect tolerance.allows(Misfit { gap: 2.00, angle: 1.00 })
  expect not tolerance.allows(Misfit { gap: 2.01, angle: 0.00 })
  expect not tolerance.allows(Misfit { gap: 0.00, angle: 1.01 })
}

expect misfit_between(origin, pose(F64.nan(), 0.0, 180.0)).gap > 1000
expect misfit_between(origin, pose(each(1e7, 1e300), 0.0, 180.0)).gap > 1000

test "a known gap and kink are read back, whichever way the ends lie" (
  gap: u16,
  kink: i16,
  heading: i16,
  toward: u8,
) {
  (apart, bent) = (F64(gap) / 100.0, Int(kink) % 18_000)
  a = pose(700.0, -40.0, F64(heading))
  b = pose(
    700.0 + apart * F64(toward).cos(),
    -40.0 + apart * F64(toward).sin(),
    F64(heading) - 180.0 + F64(bent) / 100.0,
  )

  expected = Misfit { gap: Hundredths.units(gap), angle: Hundredths.units(bent.abs()) }
  expect misfit_between(a, b) == expected and misfit_between(b, a) == expected
}
