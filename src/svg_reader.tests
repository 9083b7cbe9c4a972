// Reads shapes back out of the SVG, so that tests can measure what the user gets.
import math { tau }
import ./drawing { Figure }
import ./measure
import ./plane { Loop, Point, point, polar }

pub data Circle { role: Text, x: F64, y: F64, radius: F64 }
pub data Outline { role: Text, points: Loop }
pub data Line { role: Text, points: List<Point> }

// How a shape is painted. A circle's points go around it.
pub data Paint {
  role: Text,
  stroke: Text,
  width: F64,
  is_dashed: Bool,
  is_filled: Bool,
  fill: Text,
  points: List<Point>,
}

// A figure. Its shapes are measured from its `origin` on the page, and y points up in both.
pub data Drawn {
  role: Text,
  origin: Point,
  outlines: List<Outline> = [],
  lines: List<Line> = [],
  circles: List<Circle> = [],
  texts: List<Text> = [],
  text_corners: List<Point> = [],
  paints: List<Paint> = [],  // For every shape but text, in the order that they're painted.
}

pub fn Circle.center(self) -> Point { point(@x, @y) }

pub fn attribute(tag: Str, name: Str) -> Text {
  (_, some(rest)) = tag.cut_text(" {name}=\"") else panic("no {name} in {tag}")
  rest.cut('"').0
}

fn number(text: Str) -> F64 { text.to_float() else panic("not a number: {text}") }

// The numbers among a text's words.
pub fn numbers_in(text: Str) -> List<F64> { text.words().filter_map(word => word.to_float()) }

fn place(text: Str) -> Point {
  (x, some(y)) = text.cut(' ') else panic("not a point: {text}")
  point(number(x), -number(y))
}

// Panics unless the path is one stroke of the pen, from a single M.
fn stroke(data: Str) -> List<Point> {
  (data.strip_prefix("M") else panic("the path has no start")).split('L').map(text => place(text))
}

// Panics if a figure is scaled or turned.
fn translation(transform: Str) -> Point {
  place(transform.strip_prefix("translate(")?.strip_suffix(")") else panic("{transform}"))
}

// Helvetica's letters are about half as wide as its size.
fn text_corners(tag: Str, words: Str) -> List<Point> {
  size = number(attribute(tag, "font-size"))
  width = F64(words.size) * size / 2.0
  at = point(number(attribute(tag, "x")), -number(attribute(tag, "y")))
  left = if attribute(tag, "text-anchor") == "middle" { -width / 2.0 } else { 0.0 }
  [at + point(left, -0.2 * size), at + point(left + width, 0.75 * size)]
}

fn Drawn.add(edit self, tag: Str) {
  if tag.starts_with("<text") {
    words = (tag.trim_suffix("</text>").cut_last('>').1 else "").replace("&#39;", "'")
    @text_corners.extend(text_corners(tag, words))
    @texts.push(words)
    return
  }

  role = attribute(tag, "class")
  var points = List<Point>(), is_filled = attribute(tag, "fill") != "none"
  if tag.contains("<circle") {
    circle = Circle {
      role,
      x: number(attribute(tag, "cx")),
      y: -number(attribute(tag, "cy")),
      radius: number(attribute(tag, "r")),
    }

    points = plane.spread(0.0, tau, 60).map(angle => circle.center() + polar(circle.radius, angle))
    @circles.push(circle)
  } else if attribute(tag, "d").strip_suffix("Z") is some(closed) {
    points = stroke(closed)
    @outlines.push(Outline { role, points })
  } else {
    if role == "saw" or role == "finished" { panic("an outline isn't closed") }
    points = stroke(attribute(tag, "d"))
    is_filled = is_filled and not tag.contains(`fill="none"/>`)
    @lines.push(Line { role, points })
  }

  width = number(attribute(tag, "stroke-width"))
  is_dashed = attribute(tag, "stroke-dasharray") != "none"
  @paints.push(Paint {
    role,
    stroke: attribute(tag, "stroke"),
    width,
    is_dashed,
    is_filled,
    fill: attribute(tag, "fill"),
    points,
  })
}

pub fn figures(svg: Str) -> List<Drawn> {
  var found = List<Drawn>()
  for line in svg.lines() {
    if line.contains(" transform=") {
      origin = translation(attribute(line, "transform"))
      found.push(Drawn { role: attribute(line, "class"), origin })
    } else if not found.is_empty() and not line.starts_with("</") {
      found[found.size - 1].add(line)
    }
  }

  found
}

// A figure as it's printed, with its top left corner at the page's.
pub fn printed(figure: Figure) -> Drawn { figures(figure.svg(point(0.0, 0.0)).text())[0] }

// A figure as it's printed, in its own coordinates.
pub fn in_place(figure: Figure) -> Drawn { figures(figure.svg_at(point(0.0, 0.0)).text())[0] }

pub fn with_role(svg: Str, role: Str) -> List<Drawn> {
  figures(svg).filter(figure => figure.role.starts_with(role))
}

// The points of each of a figure's open lines that has this role.
pub fn Drawn.strokes(self, role: Str) -> List<List<Point>> {
  @lines.filter(line => line.role == role).map(line => line.points)
}

// The bottom left and top right corners of all that a figure puts on the page.
pub fn Drawn.extent(self) -> (Point, Point) {
  points = @outlines.flat_map(outline => outline.points)
    + @lines.flat_map(line => line.points)
    + @circles.map(circle => circle.center() - point(circle.radius, circle.radius))
    + @circles.map(circle => circle.center() + point(circle.radius, circle.radius))
    + @text_corners
  var low = points[0], high = points[0]
  for at in points {
    low = low.min(at)
    high = high.max(at)
  }

  (@origin + low, @origin + high)
}

// The straight pieces of a figure's lines that enter a rectangle, each with its role and its ink.
pub fn Drawn.edges_within(self, low: Point, high: Point) -> List<(Text, Text, Point, Point)> {
  @paints.filter(paint => paint.stroke != "none").flat_map(paint => {
    measure.edges(paint.points)
      .filter(edge => measure.enters(edge, low, high))
      .map(((from, to)) => (paint.role, paint.stroke, from, to))
  })
}
