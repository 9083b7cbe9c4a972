// Puts finished outlines on their axles and turns them, as a builder would. It uses only the
// outlines, the tooth counts and the distance that the drawing gives.
import math { pi, tau }
import ./form { Kind, Teeth }
import ./measure
import ./pair { Pair }
import ./plane { Loop, Point, point }
import ./request { Request, Sizes }

// Each outline is made of straight pieces, which may stray this far between them.
const slop = 0.005

// The two outlines after `turn` teeth have gone by, with the mate pushed ahead by `push` mm.
fn posed(pair: Pair, gear: [Point], mate: [Point], turn: F64, push: F64) -> (Loop, Loop) {
  teeth = F64(pair.request.teeth)
  mate_teeth = F64(pair.request.mate_teeth)
  distance = pair.distance()
  spun = gear.map(at => plane.turned(at, pi + tau * (turn + 0.5) / teeth))
  if pair.request.mate is :rack {
    back = mate.map(at => at.y).min() else panic("an outline has points")
    slide = (turn - (mate_teeth / 2.0).floor()) * pi * pair.request.sizes.module + push
    return (spun, mate.map(at => at + point(slide, -back - distance)))
  }

  side = if pair.request.mate is :ring { -1.0 } else { 1.0 }
  rolling_radius = distance * mate_teeth / (mate_teeth + side * teeth)
  angle = -side * (tau * turn / mate_teeth + push / rolling_radius)
  (spun.map(at => at + point(0.0, side * distance)), mate.map(at => plane.turned(at, angle)))
}

// How near some points come to the wood that `path` bounds. It's negative if one is in the wood.
fn clearance(points: [Point], path: [Point], is_hole: Bool) -> F64 {
  var least = F64.infinity()
  for at in points {
    in_wood = measure.encloses(path, at) != is_hole
    distance = measure.distance_within(path, at, if in_wood { F64.infinity() } else { 0.1 })
    least = min(least, if in_wood { -distance } else { distance })
  }

  least
}

// With the play taken up, the teeth have to touch at every moment, and never overlap. That shows
// that they turn at a steady ratio, that none lets go early, and that the play is what was asked.
fn expect_to_roll(pair: Pair, steps: Int) {
  gear_outline = pair.gear.outline(0.0)
  mate_outline = pair.mate.outline(0.0)
  for step in 0..steps {
    turn = F64(step) / F64(steps)
    (gear, mate) = posed(pair, gear_outline, mate_outline, turn, pair.request.sizes.play / 2.0)
    gap = min(clearance(gear, mate, pair.request.mate is :ring), clearance(mate, gear, false))
    expect gap.is_near(0.0, slop)
  }
}

test "pairs of every kind turn smoothly, with the play that was asked for" {
  (teeth, mate, mate_teeth): (Teeth, Kind, Teeth) = each(
    (20, :gear, 31),
    (8, :gear, 8),
    (6, :gear, 40),
    (25, :gear, 9),
    (6, :rack, 7),
    (17, :rack, 9),
    (7, :ring, 30),
    (18, :ring, 40),
  )
  sizes = Sizes { play: each(0.0, 0.5) }
  expect_to_roll(pair.design(Request { teeth, mate, mate_teeth, sizes }), 12)
}

test "the smallest ring that's accepted doesn't jam" {
  teeth: Teeth = each(7, 12, 30)
  for mate_teeth in teeth..teeth + 12 {
    request = Request { teeth, mate: :ring, mate_teeth, sizes: Sizes { play: 0.0 } }
    tightest = pair.design(request) catch _ { continue }
    expect_to_roll(tightest, 24)
    return
  }

  panic("no ring was accepted")
}

type FewTeeth = Int where 5 <= it <= 30
type Tenths = Int where 0 <= it <= 12

test "any pair that's accepted turns smoothly" (
  teeth: FewTeeth,
  mate: Kind,
  more: FewTeeth,
  play: Tenths,
) {
  mate_teeth = if mate is :ring { teeth + more } else { more }
  sizes = Sizes { module: 2.0, play: F64(play) / 10.0, axle: 2.0 }
  accepted = pair.design(Request { teeth, mate, mate_teeth, sizes }) catch _ { return }
  expect_to_roll(accepted, 5)
}
