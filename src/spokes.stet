// The cutouts between a gear's spokes.
import math { pi, tau }
import ./part { Part }
import ./plane { Loop, Point, point, polar }
import ./request { Sizes }

// Covers the straight pieces that stand in for arcs, and the rounding of the SVG's numbers.
const spare = 0.01

// The ring of wood that cutouts may come from, as distances from the axle's center.
data Band { inner: F64, outer: F64 }

fn band(root_radius: F64, sizes: Sizes) -> Band {
  require 0.0 <= root_radius <= 1e6

  // The chosen thickness is left around the axle hole and under the roots, and hardly any more.
  claim sizes.hub + 0.005 <= result.inner - sizes.axle / 2.0 <= sizes.hub + 0.02
  claim sizes.rim + 0.005 <= root_radius - result.outer <= sizes.rim + 0.02

  Band { inner: sizes.axle / 2.0 + sizes.hub + spare, outer: root_radius - sizes.rim - spare }
}

// The saw line for the cutout that's centered on the y axis, or none if there's no room for one.
//
// A cutout is all that a coin can cover as it slides about between the hub, the rim and two spokes,
// so its corners are round. This works out where the coin's center can go, and grows that shape.
fn cutout(band: Band, sizes: Sizes, blade: F64) -> Loop? {
  coin = max(3.0, sizes.blade)
  inner = band.inner + coin
  outer = band.outer - coin
  from_spoke = sizes.spoke_width / 2.0 + coin
  half_angle = pi / F64(sizes.spokes)
  spokes_meet = from_spoke / half_angle.sin()
  if outer <= max(inner, spokes_meet) { return none }

  growth = coin - blade / 2.0
  axle = point(0.0, 0.0)
  up = pi / 2.0
  spoke = up + half_angle
  at_rim = spoke - (from_spoke / outer).asin()
  var half = plane.arc(axle, outer + growth, up, at_rim)
  plane.continue_with(edit half, plane.arc(polar(outer, at_rim), growth, at_rim, spoke + up))
  if spokes_meet < inner {
    at_hub = spoke - (from_spoke / inner).asin()
    plane.continue_with(edit half, plane.arc(polar(inner, at_hub), growth, spoke + up, at_hub + pi))
    plane.continue_with(edit half, plane.arc(axle, inner - growth, at_hub, up))
  } else {
    plane.continue_with(edit half, plane.arc(polar(spokes_meet, up), growth, spoke + up, up + pi))
  }

  var whole = plane.mirrored(half)
  _ = whole.pop()
  whole
}

// How near a straight piece of a line comes to the axle's center.
fn nearest_to_axle(from: Point, to: Point) -> F64 {
  along = to - from
  if from.dot(along) >= 0.0 { return from.length() }
  if to.dot(along) <= 0.0 { return to.length() }
  from.cross(to).abs() / along.length()
}

// A closed line goes around the axle's center if it passes to the right of it an odd number of
// times.
fn goes_around_axle(line: [Point]) -> Bool {
  var is_odd = false
  for at, from in line {
    to = line[(at + 1) % line.size]
    if (from.y > 0.0) != (to.y > 0.0) and (from.cross(to) > 0.0) == (to.y > from.y) {
      is_odd = not is_odd
    }
  }

  is_odd
}

// Whether a blade that follows this line leaves the chosen thickness at the hub and at the rim.
fn leaves_hub_and_rim(line: [Point], gear: Part, sizes: Sizes, blade: F64) -> Bool {
  inner = sizes.axle / 2.0 + sizes.hub + blade / 2.0
  outer = gear.radius_at(gear.root()) - sizes.rim - blade / 2.0
  for at, from in line {
    to = line[(at + 1) % line.size]
    if not (nearest_to_axle(from, to) >= inner and from.length() <= outer) { return false }
  }

  not goes_around_axle(line)
}

// The saw lines for a part's cutouts, or with a blade of 0 their finished edges. It has none unless
// it's a plain gear with room for them.
pub fn cutouts(part: Part, sizes: Sizes, blade: F64) -> List<Loop> {
  claim every line in result { leaves_hub_and_rim(line, part, sizes, blade) }

  if part.form.kind is not :gear or sizes.spokes == 0 { return [] }
  first = cutout(band(part.radius_at(part.root()), sizes), sizes, blade) else return []
  lines = List.filled_by(sizes.spokes, number => {
    first.map(at => plane.turned(at, tau * F64(number) / F64(sizes.spokes)))
  })

  // A proof can't follow the trigonometry, so the lines are measured instead.
  if not lines.all(line => leaves_hub_and_rim(line, part, sizes, blade)) {
    panic("a cutout would cut into the hub or the rim")
  }

  lines
}
