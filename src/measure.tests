// Slow and plain measurements of closed paths, which know nothing about gears.
import ./plane { Point, point }

pub fn edges(path: [Point]) -> List<(Point, Point)> {
  List.filled_by(path.size, at => (path[at], path[(at + 1) % path.size]))
}

pub fn nearest_on_edge(at: Point, from: Point, to: Point) -> Point {
  along = to - from
  if along.length_squared() == 0.0 { return from }
  from.mix(to, ((at - from).dot(along) / along.length_squared()).clamp(0.0, 1.0))
}

// The distance from a point to a path, or `limit` if that's less.
pub fn distance_within(path: [Point], at: Point, limit: F64) -> F64 {
  var nearest = limit, from = path[path.size - 1]
  for to in path {
    if min(from.x, to.x) - nearest <= at.x <= max(from.x, to.x) + nearest {
      nearest = min(nearest, (at - nearest_on_edge(at, from, to)).length())
    }

    from = to
  }

  nearest
}

pub fn distance_to(path: [Point], at: Point) -> F64 { distance_within(path, at, F64.infinity()) }

pub fn encloses(path: [Point], at: Point) -> Bool {
  var inside = false, from = path[path.size - 1]
  for to in path {
    if (from.y > at.y) != (to.y > at.y)
        and ((to - from).cross(at - from) > 0.0) == (to.y > from.y) {
      inside = not inside
    }

    from = to
  }

  inside
}

fn straddles(edge: (Point, Point), line: (Point, Point)) -> Bool {
  along = line.1 - line.0
  along.cross(edge.0 - line.0) * along.cross(edge.1 - line.0) < -1e-18
}

// Whether any two of these edges cross.
pub fn any_cross(edges: [(Point, Point)]) -> Bool {
  sorted = edges.sorted_by(edge => min(edge.0.x, edge.1.x))
  for at, edge in sorted {
    for other in sorted[at + 1..] {
      if min(other.0.x, other.1.x) > max(edge.0.x, edge.1.x) { break }
      if straddles(edge, other) and straddles(other, edge) { return true }
    }
  }

  false
}

// How many times a path rises through a level, which is how many teeth it has.
pub fn rises(path: [Point], is_above: fn(Point) -> Bool) -> Int {
  edges(path).count(((from, to)) => not is_above(from) and is_above(to))
}

// The least and the most that a function gives for the points of a path.
pub fn range(path: [Point], of: fn(Point) -> F64) -> (F64, F64) {
  values = path.map(of)
  (values.min() else panic("a path has points"), values.max() else panic("a path has points"))
}

// Whether an edge has any point in the rectangle between two corners.
pub fn enters(edge: (Point, Point), low: Point, high: Point) -> Bool {
  least = edge.0.min(edge.1)
  most = edge.0.max(edge.1)
  if most.x < low.x or most.y < low.y or least.x > high.x or least.y > high.y { return false }

  corners = [low, point(low.x, high.y), high, point(high.x, low.y)]
  sides = corners.map(corner => (edge.1 - edge.0).cross(corner - edge.0))
  sides.any(side => side <= 0.0) and sides.any(side => side >= 0.0)
}
