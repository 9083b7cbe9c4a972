// Saws templates out, as a builder would. It knows only what's printed, and the blade's width.
import ./form { Kind }
import ./measure
import ./plane { Loop, Point, point }
import ./svg_reader { Drawn }

// How far a sawn edge may stray, as the line is made of straight pieces with rounded numbers.
pub const slop = 0.006

// The wood that's left. A wheel is measured from its crosshairs, and a rack from its back's left
// end.
pub data Piece {
  kind: Kind,
  edge: Loop,
  cutouts: List<Loop> = [],
  outside: F64 = 0.0,  // The radius of a ring's outside.
  marks: List<List<Point>> = [],
}

fn is_counterclockwise(path: [Point]) -> Bool {
  measure.edges(path).sum(((from, to)) => from.cross(to)) > 0.0
}

// Moves a point out of the cut that a blade makes along some edges.
fn out_of_cut(start: Point, nearby: [(Point, Point)], blade: F64) -> Point {
  var at = start
  for _ in 0..3 {
    on_line = nearby.map(((from, to)) => measure.nearest_on_edge(at, from, to))
    nearest = on_line.min_by(each => (at - each).length_squared()) else panic("expected edges")
    if (at - nearest).length() >= blade / 2.0 - 1e-4 { break }
    at = nearest + (at - nearest).normalize_or_zero() * (blade / 2.0)
  }

  at
}

// The edge of the wood, once a blade has been down the middle of a line.
pub fn saw(line: [Point], blade: F64, is_hole: Bool) -> Loop {
  to_wood = if is_counterclockwise(line) != is_hole { blade / 2.0 } else { -blade / 2.0 }
  edges = measure.edges(line)
  List.filled_by(line.size, at => {
    heading = line[(at + 1) % line.size] - line[(at - 1).floor_mod(line.size)]
    beside = line[at] + heading.normalize_or_zero().perpendicular() * to_wood
    nearby = List.filled_by(8, step => edges[(at + step - 4).floor_mod(line.size)])
    out_of_cut(beside, nearby, blade)
  })
}

// Where a punch is set: the place where the two crosshairs meet.
fn punch_mark(template: Drawn) -> Point {
  [level, upright] = template.strokes("drill") else panic("expected crosshairs")
  mark = point(upright[0].x, level[0].y)
  expect level[0].x < mark.x < level[1].x and level[1].y == mark.y
  expect upright[0].y < mark.y < upright[1].y and upright[1].x == mark.x
  mark
}

fn measured_from(origin: Point, path: [Point]) -> Loop { path.map(at => at - origin) }

// How far into the wood a cut reaches from the middle of a line, for someone who follows the
// advice.
fn wood_taken(advice: Str, blade: F64) -> F64 {
  match advice {
    "Saw down the middle of the line." => blade / 2.0
    "Saw in the waste, up to the middle of the line." => 0.0
    else => panic("can't follow: {advice}")
  }
}

fn sawing_advice(page: Str) -> Text {
  sizes = svg_reader.with_role(page, "heading")[0].texts[1]
  sizes.cut_text(" mm. ").1 else panic("no advice in {sizes}")
}

fn cut_out(template: Drawn, advice: Str, real_blade: F64) -> Piece {
  // Any cut leaves the same wood as some blade would, on the middle of the line.
  blade = 2.0 * wood_taken(advice, real_blade)
  kind = Kind.from_name(template.role.trim_prefix("template ")) else panic("not a template")
  expect template.outlines.all(outline => outline.role == "saw")
  edge = saw(template.outlines[0].points, blade, is_hole: kind is :ring)
  if kind is not :gear { expect template.outlines.size == 1 }
  if kind is :rack {
    corner = point(measure.range(edge, at => at.x).0, measure.range(edge, at => at.y).0)
    return Piece { kind, edge: measured_from(corner, edge) }
  }

  // A gear's hole and a ring's outside are centered on the crosshairs.
  center = punch_mark(template)
  [circle] = template.circles.filter(each => each.role != "tint") else panic("expected one circle")
  expect circle.center() == center
  expect circle.role == if kind is :gear { "drill" } else { "saw" }
  Piece {
    kind,
    edge: measured_from(center, edge),
    cutouts: template.outlines[1..].map(
      cutout => measured_from(center, saw(cutout.points, blade, is_hole: true))
    ),
    outside: if kind is :ring { circle.radius - blade / 2.0 } else { 0.0 },
    marks: template.strokes("mark").map(mark => measured_from(center, mark)),
  }
}

// The two parts of a drawing of one pair.
pub fn pieces(page: Str, blade: F64) -> (Piece, Piece) {
  [gear, mate] = svg_reader.with_role(page, "template") else panic("expected two templates")
  advice = sawing_advice(page)

  // Someone who asks for no allowance still has a blade with some width.
  real_blade = if blade == 0.0 { 0.3 } else { blade }
  (cut_out(gear, advice, real_blade), cut_out(mate, advice, real_blade))
}

// How far a point is from a wheel's center, or from a rack's back.
pub fn Piece.level(self, at: Point) -> F64 {
  if @kind is :rack { at.y } else { at.length() }
}

// The level of the tips.
pub fn Piece.tips(self) -> F64 {
  (low, high) = measure.range(@edge, at => @level(at))
  if @kind is :ring { low } else { high }
}

// The level of the bottom of the gaps.
pub fn Piece.roots(self) -> F64 {
  (low, high) = measure.range(@edge.filter(at => @level(at) > 0.05), at => @level(at))
  if @kind is :ring { high } else { low }
}

test "sawing takes half of the blade from each side of a line" {
  square = [point(0.0, 0.0), point(10.0, 0.0), point(10.0, 10.0), point(0.0, 10.0)]
  line = if each(false, true) { square.reversed() } else { square[..] }
  for at in saw(line, 2.0, is_hole: false) {
    expect (at.x - 5.0).abs().is_near(4.0, 1e-9) and (at.y - 5.0).abs().is_near(4.0, 1e-9)
  }

  for at in saw(line, 2.0, is_hole: true) {
    expect measure.distance_to(square, at).is_near(1.0, 1e-9) and not measure.encloses(square, at)
  }
}
