// Shapes on a sheet of paper, and the SVG for them. One unit is one millimeter, and y points up.
import markup
import math { tau }
import ./plane { Loop, Point, point }

pub table Ink | role: Str  | stroke: Str | width: F64 | fill: Str | dashes: Str {
  saw         | "saw"      | "#000000"   | 0.2        | "#fbf3e2" | "none"
  saw_hole    | "saw"      | "#000000"   | 0.2        | "#ffffff" | "none"
  saw_clear   | "saw"      | "#000000"   | 0.2        | "none"    | "none"
  tint        | "tint"     | "none"      | 0.0        | "#fbf3e2" | "none"
  blank       | "tint"     | "none"      | 0.0        | "#ffffff" | "none"
  rim_mark    | "mark"     | "#17569e"   | 0.25       | "none"    | "0.6 0.3"
  light_wood  | "finished" | "#5b3d1a"   | 0.2        | "#f0d5a0" | "none"
  dark_wood   | "finished" | "#5b3d1a"   | 0.2        | "#d3a56c" | "none"
  opening     | "finished" | "#5b3d1a"   | 0.2        | "#ffffff" | "none"
  drill       | "drill"    | "#000000"   | 0.15       | "#ffffff" | "none"
  drill_clear | "drill"    | "#000000"   | 0.15       | "none"    | "none"
  trim        | "trim"     | "#4daf62"   | 0.4        | "none"    | "5 2.5"
  cross       | "cross"    | "#4daf62"   | 0.3        | "none"    | "none"
  guide       | "guide"    | "#7d9cc0"   | 0.15       | "none"    | "3 1 0.5 1"
  measure     | "measure"  | "#17569e"   | 0.2        | "none"    | "none"
  extension   | "measure"  | "#17569e"   | 0.1        | "none"    | "none"
  undercut    | "undercut" | "#d7191c"   | 0.7        | "#d7191c" | "none"
  tip_path    | "guide"    | "#d7191c"   | 0.2        | "none"    | "1.2 0.8"
}

pub table Type   | size: F64 | weight: Str | color: Str | anchor: Str {
  heading        | 5.5       | "bold"      | "#000000"  | "start"
  note           | 3.2       | "normal"    | "#333333"  | "start"
  label          | 3.2       | "bold"      | "#000000"  | "middle"
  detail         | 2.8       | "normal"    | "#333333"  | "middle"
  measure        | 3.4       | "bold"      | "#17569e"  | "middle"
  measure_beside | 3.4       | "bold"      | "#17569e"  | "start"
}

// The viewer chooses the font, so this allows for a wide one.
pub fn Type.width_of(self, words: Str) -> F64 {
  F64(words.char_count()) * @size * if @weight == "bold" { 0.65 } else { 0.55 }
}

pub type Shape =
  | outline(Ink, Loop)
  | line(Ink, List<Point>)
  | circle(Ink, center: Point, radius: F64)
  | text(Type, at: Point, Text)

// Shapes that stay together. Later ones cover earlier ones.
pub data Figure { role: Text, shapes: List<Shape> = [] }

pub data Bounds { low: Point, high: Point }

pub fn Bounds.size(self) -> Point { @high - @low }

pub fn Bounds.middle(self) -> Point { (@low + @high) / 2.0 }

pub fn Bounds.grown(self, by: F64) -> Bounds {
  Bounds { low: @low - point(by, by), high: @high + point(by, by) }
}

pub fn Bounds.meets(self, other: Bounds) -> Bool {
  @low.x <= other.high.x
    and other.low.x <= @high.x
    and @low.y <= other.high.y
    and other.low.y <= @high.y
}

fn bounds_around(points: [Point]) -> Bounds {
  var low = points[0], high = points[0]
  for at in points {
    low = low.min(at)
    high = high.max(at)
  }

  Bounds { low, high }
}

fn Shape.bounds(self) -> Bounds {
  match self {
    :outline(_, points) | :line(_, points) => bounds_around(points)
    :circle(_, center, radius) =>
      bounds_around([center - point(radius, radius), center + point(radius, radius)])
    :text(style, at, words) => {
      width = style.width_of(words)
      left = if style.anchor == "middle" { at.x - width / 2.0 } else { at.x }
      bounds_around([point(left, at.y - style.size / 4.0), point(left + width, at.y + style.size)])
    }
  }
}

pub fn Figure.bounds(self) -> Bounds {
  bounds_around(@shapes.map(shape => shape.bounds()).flat_map(box => [box.low, box.high]))
}

fn Shape.ink(self) -> Ink? {
  match self {
    :outline(ink, _) | :line(ink, _) | :circle(ink, _, _) => ink
    :text(_, _, _) => none
  }
}

// Measured over the middle of the saw lines.
pub fn Figure.saw_bounds(self) -> Bounds {
  Figure { role: @role, shapes: @shapes.filter(shape => shape.ink()?.role == "saw") }.bounds()
}

// The bounds of each straight piece of a figure's lines.
pub fn Figure.pieces(self) -> List<Bounds> {
  var found = List<Bounds>()
  for shape in @shapes {
    path = match shape {
      :outline(_, points) => points + points[..1]
      :line(_, points) => points
      :circle(_, center, radius) => plane.arc(center, radius, 0.0, tau)
      :text(_, _, _) => continue
    }

    for at in 1..path.size { found.push(bounds_around(path[at - 1..at + 1])) }
  }

  found
}

pub fn Figure.add(edit self, take shape: Shape) { @shapes.push(shape) }

// Moves every point. Words stay level, and keep their size.
pub fn Figure.move(edit self, to: fn(Point) -> Point) {
  for edit shape in @shapes {
    match edit shape {
      :outline(_, points) | :line(_, points) => for edit at in points { at = to(at) }
      :circle(_, at, _) | :text(_, at, _) => at = to(at)
    }
  }
}

pub fn Figure.scale(edit self, factor: F64) {
  @move(at => at * factor)
  for edit shape in @shapes {
    if edit shape is :circle(_, _, radius) { radius *= factor }
  }
}

// The same shapes in other inks, without those for which there's none.
pub fn Figure.repainted(self, take role: Text, ink_for: fn(Ink) -> Ink?) -> Figure {
  shapes = @shapes.filter_map(shape => match shape {
    :outline(ink, points) => Shape.outline(try ink_for(ink), points)
    :line(ink, points) => Shape.line(try ink_for(ink), points)
    :circle(ink, center, radius) => Shape.circle(try ink_for(ink), center, radius)
    :text(_, _, _) => shape
  })

  Figure { role, shapes }
}

// Leaves out corners that can't be seen within some bounds. If three in a row are beyond the same
// side, cutting off the middle one changes neither the line nor the fill inside.
fn shortened(points: [Point], within: Bounds) -> Loop {
  var kept = Loop()
  for at, corner in points {
    if kept.last() is some(before) and points.get(at + 1) is some(after) {
      if not bounds_around([before, corner, after]).meets(within) { continue }
    }

    kept.push(corner)
  }

  kept
}

// A figure that looks the same within some bounds, but has little outside them.
pub fn Figure.cropped(self, within: Bounds) -> Figure {
  var figure = Figure { role: @role }
  for shape in @shapes {
    if not shape.bounds().meets(within) { continue }
    figure.add(
      if shape is :outline(ink, points) { :outline(ink, shortened(points, within)) } else { shape }
    )
  }

  figure
}

// Adds a line of text under all that's there, with its anchor at `x`.
pub fn Figure.add_below(edit self, style: Type, x: F64, take words: Text) {
  claim @shapes.last() is some(:text(_, _, added)) and added == words

  top = if @shapes.is_empty() { 0.0 } else { @bounds().low.y - 0.8 }
  @add(:text(style, point(x, top - style.size), words))
}

// Crosshairs, for setting a punch on.
pub fn Figure.add_center_mark(edit self, center: Point, radius: F64) {
  for arm in [point(radius, 0.0), point(0.0, radius)] {
    @add(:line(:drill, [center - arm, center + arm]))
  }
}

fn Figure.add_arrows(edit self, from: Point, to: Point) {
  @add(:line(:measure, [from, to]))
  inward = (to - from).normalize_or_zero() * 2.2
  for (end, back) in [(from, inward), (to, -inward)] {
    barb = back.perpendicular() * 0.3
    @add(:line(:measure, [end + back + barb, end, end + back - barb]))
  }
}

// Dimensions the horizontal distance between two points, along a line at height `y`. The words
// stand `lift` above that line.
pub fn Figure.add_width(
  edit self,
  from: Point,
  to: Point,
  y: F64,
  take words: Text,
  lift: F64 = 1.4,
) {
  for end in [from, to] { @add(:line(:extension, [end, point(end.x, y)])) }
  @add_arrows(point(from.x, y), point(to.x, y))
  @add(:text(:measure, point((from.x + to.x) / 2.0, y + lift), words))
}

// Dimensions the vertical distance between two points, along a line to their right at `x`.
pub fn Figure.add_height(edit self, from: Point, to: Point, x: F64, take words: Text) {
  for end in [from, to] { @add(:line(:extension, [end, point(x, end.y)])) }
  @add_arrows(point(x, from.y), point(x, to.y))
  @add(:text(:measure_beside, point(x + 1.4, (from.y + to.y) / 2.0 - 1.2), words))
}

fn number(value: F64) -> Text { value.to_fixed(3) }

fn path_data(points: [Point]) -> Text {
  var data = ""
  for at in points {
    data.add("{if data.is_empty() { "M" } else { "L" }}{number(at.x)} {number(-at.y)}")
  }

  data
}

fn inked(ink: Ink, shape: Html) -> Html {
  """
    <g class="{ink.role}" stroke="{ink.stroke}" stroke-width="{ink.width}" stroke-dasharray="{ink.dashes}" fill="{ink.fill}">{shape}</g>

    """
}

fn Shape.svg(self) -> Html {
  match self {
    :outline(ink, points) => inked(ink, "<path d=\"{path_data(points)}Z\"/>")
    :line(ink, points) => inked(ink, "<path d=\"{path_data(points)}\" fill=\"none\"/>")
    :circle(ink, at, radius) =>
      inked(ink, "<circle cx=\"{number(at.x)}\" cy=\"{number(-at.y)}\" r=\"{number(radius)}\"/>")
    :text(style, at, words) => """
      <text x="{number(at.x)}" y="{number(-at.y)}" font-size="{style.size}" font-weight="{style.weight}" fill="{style.color}" text-anchor="{style.anchor}">{words}</text>

      """
  }
}

// The figure, with its origin at `origin`, which is measured down from the top of the page.
pub fn Figure.svg_at(self, origin: Point) -> Html {
  """
    <g class="{@role}" transform="translate({number(origin.x)} {number(origin.y)})">
    {@shapes.map(shape => shape.svg())}</g>

    """
}

// Where the origin has to be, for the top left corner of these bounds to be at `corner`.
pub fn Bounds.origin_for(self, corner: Point) -> Point { corner + point(-@low.x, @high.y) }

// The figure, with its top left corner at `corner`.
pub fn Figure.svg(self, corner: Point) -> Html { @svg_at(@bounds().origin_for(corner)) }

pub fn picture(size: Point, figures: [Html]) -> Html {
  width = number(size.x)
  height = number(size.y)
  """
    <svg xmlns="http://www.w3.org/2000/svg" width="{width}mm" height="{height}mm" viewBox="0 0 {width} {height}" font-family="Helvetica, Arial, sans-serif" stroke-linejoin="round">
    <rect width="{width}" height="{height}" fill="#ffffff"/>
    {figures}</svg>

    """
}

pub fn document(size: Point, figures: [Html]) -> Text { picture(size, figures).xml() }
