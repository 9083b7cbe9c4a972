// How far each part of a pair is shifted, and how far apart the two then run. Usually the shifts
// give the distance. If a distance is chosen, it gives one gear's shift instead.
import math { pi }
import ./form { involute, pressure_angle }
import ./rejection { Rejection }
import ./request { Distance, Request }
import ./rounding

// Two distances that differ by no more than this are the same but for errors of arithmetic.
const noise = 1e-9

// Two gears that are shifted outward sit farther apart, and push on each other at a steeper angle.
pub data Spacing {
  spread: F64 = 0.0,
  stretch: F64 = 1.0,  // The circles that roll on each other, as a multiple of the pitch circles.
  slack: F64 = 0.0,    // The string between the two pitch circles.
}

pub type Side = gear | mate

pub data Setting {
  shift: F64,
  mate_shift: F64,
  apart: Spacing,
  fitted: Side? = none,  // The gear that's shifted to fit a distance, if this isn't the usual one.
}

// The least that clears a rack, and 0 from 18 teeth up.
pub spec fn is_usual_shift(teeth: Int, module: F64, shift: F64) -> Bool {
  form.clears_a_rack(teeth, module, shift)
    and if teeth >= 18 { shift == 0.0 } else { not form.clears_a_rack(teeth, module, shift - 1e-6) }
}

// Whether two gears that sit `spread` beyond their pitch circles are `distance` apart.
pub spec fn is_spread_to(request: Request, spread: F64, distance: F64) -> Bool {
  radius = F64(request.teeth) * request.sizes.module / 2.0
  mate_radius = F64(request.mate_teeth) * request.sizes.module / 2.0
  (mate_radius + radius + spread - distance).abs() <= 1e-6
}

// How far apart two gears would sit if neither were shifted. Spacings are worked out from this.
fn standard_distance(request: Request) -> F64 {
  F64(request.teeth + request.mate_teeth) * request.sizes.module / 2.0
}

// The distance to drill two gears at. This can differ from `standard_distance` plus the spread in
// its last bit, which decides how half a hundredth is printed. So using either sum for both jobs
// changes some answers, such as the 68.09 mm of 24:27,module=2.67.
pub fn axle_distance(request: Request, spread: F64) -> F64 {
  module = request.sizes.module
  F64(request.mate_teeth) * module / 2.0 + F64(request.teeth) * module / 2.0 + spread
}

fn spacing(request: Request, total_shift: F64) -> Spacing {
  if total_shift == 0.0 { return Spacing {} }
  standard = standard_distance(request)
  wanted = involute(pressure_angle) + total_shift * pressure_angle.tan() / standard
  angle = form.last_where(pressure_angle, pi / 2.0, trial => involute(trial) <= wanted)
  stretch = pressure_angle.cos() / angle.cos()
  Spacing {
    spread: standard * (stretch - 1.0),
    stretch,
    slack: standard * (stretch * angle.sin() - pressure_angle.sin()),
  }
}

fn usual_setting(request: Request) -> Setting {
  // A ring or a rack can't be undercut, so it gives way by as much as its gear is shifted.
  shift = form.shift_against_undercut(request.teeth, request.sizes.module)
  mate_shift = match request.mate {
    :gear => form.shift_against_undercut(request.mate_teeth, request.sizes.module)
    :ring | :rack => -shift
  }

  Setting { shift, mate_shift, apart: spacing(request, shift + mate_shift) }
}

// Works `spacing` backward, from a distance to the shift that gives it.
fn fitted_setting(request: Request, usual: Setting, distance: Distance) -> Setting {
  claim is_spread_to(request, result.apart.spread, distance)

  standard = standard_distance(request)
  stretch = distance / standard
  angle = (pressure_angle.cos() / stretch).acos()
  total_shift = (involute(angle) - involute(pressure_angle)) * standard / pressure_angle.tan()
  apart = Spacing {
    spread: distance - standard,
    stretch,
    slack: distance * angle.sin() - standard * pressure_angle.sin(),
  }

  // The gear with more teeth is shifted, or the second if they're equal.
  if request.teeth > request.mate_teeth {
    return Setting { ..usual, shift: total_shift - usual.mate_shift, apart, fitted: :gear }
  }

  Setting { ..usual, mate_shift: total_shift - usual.shift, apart, fitted: :mate }
}

// The axles may be moved a module either way, going by the printed figures.
fn limits_around(usual_distance: F64, module: F64) -> (F64, F64) {
  middle = rounding.as_printed(usual_distance)
  most = rounding.as_printed(module)
  ((middle - most).round_to(2), (middle + most).round_to(2))
}

// The closest and the widest that two gears' axles may be moved to.
pub fn distance_limits(request: Request) -> (F64, F64) {
  limits_around(axle_distance(request, usual_setting(request).apart.spread), request.sizes.module)
}

// The setting for the distance that was chosen, or the usual one.
pub fn choose(request: Request) -> Setting {
  claim if request.sizes.distance is none { succeeds and result.fitted is none }
  claim if succeeds and result.fitted is none { identical(result, usual_setting(request)) }

  // A chosen distance is met, unless it's the same as the one that the pair gets anyway.
  claim if succeeds and request.sizes.distance is some(distance) {
    given = axle_distance(request, result.apart.spread)
    if result.fitted is none {
      distance.to_fixed(2) == given.to_fixed(2) or (distance - given).abs() <= 1e-6
    } else {
      is_spread_to(request, result.apart.spread, distance)
    }
  }

  claim if succeeds and (result.fitted is none or request.teeth <= request.mate_teeth) {
    is_usual_shift(request.teeth, request.sizes.module, result.shift)
  }

  claim if succeeds and (result.fitted is none or request.teeth > request.mate_teeth) {
    request.mate is not :gear
      or is_usual_shift(request.mate_teeth, request.sizes.module, result.mate_shift)
  }

  usual = usual_setting(request)
  distance = request.sizes.distance else return usual

  // A distance that prints as the usual one means the usual one. The same distance can print in two
  // ways if it ends in half a hundredth.
  usual_distance = axle_distance(request, usual.apart.spread)
  if rounding.prints_same(distance, usual_distance) or (distance - usual_distance).abs() <= noise {
    return usual
  }

  module = request.sizes.module
  (closest, widest) = limits_around(usual_distance, module)
  if not (closest <= distance <= widest) { fail Rejection.too_far(usual_distance, module) }

  // With a tiny module, the base circles can overlap, which leaves no string to touch along.
  if distance <= standard_distance(request) * pressure_angle.cos() { fail Rejection.lets_go(0.0) }
  fitted_setting(request, usual, distance)
}
