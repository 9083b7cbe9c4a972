// A gear, a ring or a rack, and its outline. The first tooth points up the y axis. A wheel's center
// is at the origin, and a rack's pitch line is the x axis.
import math { pi }
import ./form { Form }
import ./plane { Loop, Point, point, polar }

// Tells apart two gears that have equal counts, but aren't twins.
pub type Ordinal = first | second

pub data Part {
  form: Form,
  tip: F64,    // The height of the tips.
  reach: F64,  // The lowest height that the mate's tips come to. The gaps are rounded below it.
  rim: F64,    // The wood behind the roots of a ring or a rack.
  ordinal: Ordinal? = none,
}

// The round bottom of a gap. It's the circle that touches both flanks at the mate's reach, so it
// can't be in the mate's way, and the blade has no corner to turn.
data Gullet { center: Point, radius: F64 }

pub fn Part.place(self, along: F64, height: F64) -> Point {
  radius = @form.radius() else return point(along, height)
  polar(radius + height, pi / 2.0 - along / radius)
}

// Where a point goes when the part moves forward by `along`.
pub fn Part.advanced(self, at: Point, along: F64) -> Point {
  radius = @form.radius() else return at + point(along, 0.0)
  plane.turned(at, -along / radius)
}

// The direction of "up" at a place along the pitch line.
fn Part.upward(self, along: F64) -> F64 {
  radius = @form.radius() else return pi / 2.0
  pi / 2.0 - along / radius
}

// The direction that leads squarely out of the first tooth's right flank.
fn Part.outward(self, height: F64) -> F64 {
  @upward(@form.flank(height)) - pi / 2.0 + @form.lean(height)
}

// A point on that flank, moved `offset` out into the waste.
fn Part.on_flank(self, height: F64, offset: F64) -> Point {
  @place(@form.flank(height), height) + polar(offset, @outward(height))
}

fn Part.gullet(self) -> Gullet {
  middle = @form.pitch() / 2.0
  across = polar(1.0, @upward(middle) - pi / 2.0)
  half_gap = (@place(middle, @reach) - @on_flank(@reach, 0.0)).dot(across)
  radius = half_gap / polar(1.0, @outward(@reach)).dot(across)
  Gullet { center: @on_flank(@reach, radius), radius }
}

fn Part.height_of(self, at: Point) -> F64 {
  radius = @form.radius() else return at.y
  at.length().copysign(radius) - radius
}

// The height of the bottom of a gap.
pub fn Part.root(self) -> F64 {
  gullet = @gullet()
  @height_of(gullet.center) - gullet.radius
}

// The height of a rack's back, or of a ring's outside.
pub fn Part.back(self) -> F64 { @root() - @rim }

// A height on a wheel, as a distance from its center.
pub fn Part.radius_at(self, height: F64) -> F64 {
  ((@form.radius() else panic("a rack has no center")) + height).abs()
}

// A blade has to be narrower than this to follow the outline.
pub fn Part.widest_blade(self) -> F64 {
  gullet = 2.0 * @gullet().radius
  if @form.kind is not :ring { return gullet }

  // A ring's flanks are hollow too, and most of all at the tip.
  min(gullet, 2.0 * @radius_at(@tip) * @form.lean(@tip).sin())
}

// Heights down the flank, which are closer together where the involute is tighter.
fn Part.flank_heights(self, offset: F64) -> List<F64> {
  if @form.kind is :rack { return [@tip, @reach] }
  base = @radius_at(0.0) * form.pressure_angle.cos()
  at_tip = @form.lean(@tip).tan()
  at_reach = @form.lean(@reach).tan()
  steps = plane.pieces(base * max(at_tip, at_reach) + offset, at_tip - at_reach)
  travels = plane.spread(@form.travel_to(@tip), @form.travel_to(@reach), steps)
  travels.map(travel => @form.height_after(travel)) + [@reach]
}

// The path from the middle of the first tooth's tip to the middle of the next gap.
pub fn Part.half_tooth(self, offset: F64) -> List<Point> {
  corner = @form.flank(@tip)
  bend = @upward(corner) - @upward(0.0)
  steps = plane.pieces(@place(0.0, @tip + offset).y, bend)
  var path = plane.spread(0.0, corner, steps).map(along => @place(along, @tip + offset))

  around_corner = plane.arc(@place(corner, @tip), offset, @upward(corner), @outward(@tip))
  plane.continue_with(edit path, around_corner)
  plane.continue_with(edit path, @flank_heights(offset).map(height => @on_flank(height, offset)))

  gullet = @gullet()
  from = @outward(@reach) + pi
  to = @upward(@form.pitch() / 2.0) + pi
  plane.continue_with(edit path, plane.arc(gullet.center, gullet.radius - offset, from, to))
  path
}

// The first tooth, from the middle of one gap up to the point where the next tooth starts.
fn Part.tooth(self, offset: F64) -> List<Point> {
  var path = plane.mirrored(@half_tooth(offset))
  _ = path.pop()
  path
}

fn Part.all_teeth(self, tooth: [Point]) -> List<Point> {
  // One tooth is repeated exactly as many times as were asked for.
  claim result.size == @form.teeth * tooth.size

  var path = List<Point>()
  for number in 0..@form.teeth {
    for at in tooth { path.push(@advanced(at, F64(number) * @form.pitch())) }
  }

  path
}

// Counts the teeth on a line, by how often it climbs past the halfway point from roots to tips.
fn Part.teeth_on(self, line: [Point], blade: F64) -> Int {
  halfway = (@root() + @tip + blade) / 2.0
  var count = 0, was_above = line.last() is some(last) and @height_of(last) > halfway
  for at in line {
    is_above = @height_of(at) > halfway
    if is_above and not was_above { count += 1 }
    was_above = is_above
  }

  count
}

// The line for the middle of a blade to follow. With a blade of 0, it's the finished edge.
pub fn Part.outline(self, blade: F64) -> Loop {
  claim @teeth_on(result, blade) == @form.teeth

  // A proof can't follow the trigonometry, so the teeth are counted instead.
  line = @traced(blade / 2.0)
  if @teeth_on(line, blade) != @form.teeth { panic("an outline has the wrong number of teeth") }
  line
}

fn Part.traced(self, offset: F64) -> Loop {
  var path = @all_teeth(@tooth(offset))
  if @form.kind is not :rack { return path }

  // A rack ends in the middle of a gap, so that two of them can be butted together.
  left = -@form.pitch() / 2.0 - offset
  end = (F64(@form.teeth) - 0.5) * @form.pitch()
  top = @root() + offset
  bottom = @back() - offset
  right = end + offset
  plane.continue_with(edit path, [
    point(end, top),
    point(right, top),
    point(right, bottom),
    point(left, bottom),
  ])
  if offset > 0.0 { path.push(point(left, top)) }
  path
}
