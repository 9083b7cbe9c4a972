// Points and arcs, in millimeters, with y pointing up.
import vectors

pub type Point = vectors.Vec2<F64>

// A closed path, whose last point is joined to its first.
pub type Loop = List<Point>

// Curves are drawn as straight pieces that stray from them by no more than this.
pub const tolerance = 0.002

pub fn point(x: F64, y: F64) -> Point { vectors.vec2(x, y) }

pub fn polar(radius: F64, angle: F64) -> Point { point(angle.cos(), angle.sin()) * radius }

// Turns a point counterclockwise about the origin.
pub fn turned(at: Point, angle: F64) -> Point { at.rotate(polar(1.0, angle)) }

// How many straight pieces it takes to follow a curve that bends through `sweep` radians.
pub fn pieces(radius: F64, sweep: F64) -> Int {
  needed = (sweep.abs() * (radius.abs() / (8.0 * tolerance)).sqrt()).ceil()
  max(needed.to_int() else panic("a curve's size is finite"), 1)
}

// Evenly spaced numbers, including both ends.
pub fn spread(from: F64, to: F64, steps: Int) -> List<F64> {
  List.filled_by(steps + 1, step => from + (to - from) * F64(step) / F64(steps))
}

pub fn arc(center: Point, radius: F64, from: F64, to: F64) -> List<Point> {
  spread(from, to, pieces(radius, to - from)).map(angle => center + polar(radius, angle))
}

// Adds a stretch to a path, leaving out any point that only repeats the one before it.
pub fn continue_with(edit path: List<Point>, stretch: [Point]) {
  for next in stretch {
    if path.last() is some(last) and (next - last).length() < 1e-6 { continue }
    path.push(next)
  }
}

// Puts its mirror image in front of a path that starts on the y axis.
pub fn mirrored(half: [Point]) -> List<Point> {
  var whole = half.reversed().map(at => point(-at.x, at.y))
  continue_with(edit whole, half)
  whole
}

test "an arc's pieces stay within the tolerance" {
  radius = each(0.1, 3.0, 5000.0)
  points = arc(point(0.0, 0.0), radius, 0.0, 3.0)
  for at in 1..points.size {
    expect points[at - 1].mix(points[at], 0.5).length() >= radius - tolerance
  }
}
