// How badly two track ends miss each other, and how much of that the owner will put up with.
import json { Json }
import ./geometry { Pose, distance, turn_between }

// Errors are kept in hundredths, so the figures that the page shows are the ones that are compared.
pub type Hundredths = Decimal(2)

// `gap` is in millimeters, and `angle` is in degrees.
pub data Misfit { gap: Hundredths, angle: Hundredths } where gap >= 0 and angle >= 0

pub const perfect = Misfit { gap: 0, angle: 0 }

pub type GapLimit = Hundredths where 0 <= it <= 20, "Enter 0 to 20 mm."
pub type AngleLimit = Hundredths where 0 <= it <= 10, "Enter 0 to 10 degrees."

pub data Tolerance { gap: GapLimit, angle: AngleLimit }
pub Tolerance is Json

pub fn Tolerance.allows(self, misfit: Misfit) -> Bool {
  misfit.gap <= @gap and misfit.angle <= @angle
}

// Rounding up keeps an error from passing for less than it is. The first millionth is let go, since
// the arithmetic leaves a trace even where two ends meet exactly.
fn round_up(error: F64) -> Hundredths {
  claim result >= 0
  claim if 0.0 <= error <= 1e6 { F64(result.units) >= error * 100.0 - 0.001 }
  claim error < 0.0 or is_rounded_up(error, result)

  most = 1_000_000_000
  if error.is_nan() { return Hundredths.units(most) }
  Hundredths.units((error * 100.0 - 0.0001).ceil().to_int_clamped(0, most))
}

// Both ends face out of their pieces, so they fit perfectly when they face each other.
pub fn misfit_between(a: Pose, b: Pose) -> Misfit {
  claim is_rounded_up(gap_between(a, b), result.gap)
  claim is_rounded_up(kink_between(a, b), result.angle)

  Misfit {
    gap: round_up(distance(a.at, b.at)),
    angle: round_up(turn_between(a.heading + 180.0, b.heading).abs()),
  }
}

spec fn gap_between(a: Pose, b: Pose) -> F64 { distance(a.at, b.at) }

spec fn kink_between(a: Pose, b: Pose) -> F64 { turn_between(a.heading + 180.0, b.heading).abs() }

// The figure hides at most 0.00001, and adds at most a hundredth. An error that's over a kilometer,
// or isn't a number, reads as a kilometer or more.
spec fn is_rounded_up(error: F64, figure: Hundredths) -> Bool {
  if error <= 1e6 {
    error * 100.0 - 0.001 <= F64(figure.units) <= error * 100.0 + 1.0
  } else {
    figure >= 1_000_000
  }
}

// No rounding lets ends pass that are really outside the tolerance, wherever they are.
pub proof fn rounding_lets_nothing_through(a: Pose, b: Pose, tolerance: Tolerance) {
  claim if tolerance.allows(misfit_between(a, b)) {
    gap_between(a, b) * 100.0 - 0.001 <= F64(tolerance.gap.units)
      and kink_between(a, b) * 100.0 - 0.001 <= F64(tolerance.angle.units)
  }
}

// One figure to rank misfits by. A kink of a degree counts for as much as a gap of two millimeters.
pub fn Misfit.strain(self) -> Int { @gap.units + 2 * @angle.units }
