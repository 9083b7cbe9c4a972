// The view of a finished pair on its axles, with its dimensions.
import math { pi }
import ./drawing { Figure, Ink }
import ./pair { Pair }
import ./part { Part }
import ./plane { Point, point }
import ./request { Sizes }
import ./spokes
import ./words

// How far a dimension stands off from the parts.
const standoff = 6.0

// Where a part goes. It's moved forward by `advance`, turned, and then put at `origin`.
data Pose { origin: Point, turn: F64 = 0.0, advance: F64 = 0.0 }

fn Pose.apply(self, part: Part, path: [Point]) -> List<Point> {
  path.map(at => @origin + plane.turned(part.advanced(at, @advance), @turn))
}

// The gear is at the origin, and has a gap facing one of its mate's teeth.
fn poses(pair: Pair) -> (Pose, Pose) {
  pitch = pair.gear.form.pitch()
  gear = Pose { origin: point(0.0, 0.0), advance: pitch / 2.0 }
  beside = point(pair.distance(), 0.0)
  match pair.request.mate {
    :gear => (Pose { ..gear, turn: -pi / 2.0 }, Pose { origin: beside, turn: pi / 2.0 })
    :ring => (Pose { ..gear, turn: pi / 2.0 }, Pose { origin: beside, turn: -pi / 2.0 })
    :rack => {
      below = point(0.0, -pair.distance() - pair.mate.back())
      middle = F64(pair.request.mate_teeth / 2) * pitch
      (Pose { ..gear, turn: pi }, Pose { origin: below, advance: -middle })
    }
  }
}

fn add_part(edit figure: Figure, part: Part, pose: Pose, wood: Ink, sizes: Sizes) {
  edge = pose.apply(part, part.outline(0.0))
  match part.form.kind {
    :gear => {
      figure.add(:outline(wood, edge))
      for cutout in spokes.cutouts(part, sizes, blade: 0.0) {
        figure.add(:outline(:opening, pose.apply(part, cutout)))
      }

      figure.add(:circle(:drill, pose.origin, sizes.axle / 2.0))
      figure.add_center_mark(pose.origin, sizes.axle / 2.0 + 1.0)
    }
    :ring => {
      figure.add(:circle(wood, pose.origin, part.radius_at(part.back())))
      figure.add(:outline(:opening, edge))
    }
    :rack => figure.add(:outline(wood, edge))
  }
}

fn rack_ends(rack: Part, height: F64) -> List<Point> {
  [-0.5, F64(rack.form.teeth) - 0.5].map(teeth => point(teeth * rack.form.pitch(), height))
}

// The circles that roll on each other without slipping. A rack's is a straight line.
fn add_rolling_line(edit figure: Figure, pair: Pair, part: Part, pose: Pose) {
  if part.form.kind is :rack {
    figure.add(:line(:guide, pose.apply(part, rack_ends(part, 0.0))))
    return
  }

  share = F64(part.form.teeth) / F64(pair.request.teeth + pair.request.mate_teeth)
  figure.add(:circle(:guide, pose.origin, part.radius_at(0.0) + pair.spread * share))
}

// The ends of the room that two wheels need to turn in, or the ends of a rack.
fn span(pair: Pair, pose: Pose) -> (Point, Point) {
  gear = pair.gear
  mate = pair.mate
  match pair.request.mate {
    :gear =>
      (point(-gear.radius_at(gear.tip), 0.0), pose.origin + point(mate.radius_at(mate.tip), 0.0))
    :ring => {
      across = point(mate.radius_at(mate.back()), 0.0)
      (pose.origin - across, pose.origin + across)
    }
    :rack => {
      corners = pose.apply(mate, rack_ends(mate, mate.back()))
      (corners[0], corners[1])
    }
  }
}

// The parts are drawn to `scale`, but the dimensions give their true lengths.
pub fn draw(pair: Pair, scale: F64 = 1.0) -> Figure {
  (gear, mate) = poses(pair)
  var figure = Figure { role: "meshed" }
  add_part(edit figure, pair.mate, mate, :dark_wood, pair.request.sizes)
  add_part(edit figure, pair.gear, gear, :light_wood, pair.request.sizes)
  parts = figure.bounds()
  add_rolling_line(edit figure, pair, pair.mate, mate)
  add_rolling_line(edit figure, pair, pair.gear, gear)
  figure.scale(scale)

  axle = gear.origin * scale
  center = mate.origin * scale
  if pair.request.mate is :ring { figure.add_center_mark(center, 4.0) }

  distance = words.drilling_distance(pair)
  if pair.request.mate is :rack {
    back = point(0.0, -pair.distance()) * scale
    figure.add_height(axle, back, parts.high.x * scale + standoff, distance)
  } else {
    figure.add_width(axle, center, parts.high.y * scale + standoff, distance)
  }

  // A shrunk view can be narrower than its width's words, which would cross the lines beside them.
  is_shrunk = scale < 1.0
  (left, right) = span(pair, mate)
  figure.add_width(
    left * scale,
    right * scale,
    parts.low.y * scale - standoff,
    words.mm(right.x - left.x),
    lift: if is_shrunk { -4.0 } else { 1.4 },
  )

  middle = (left.x + right.x) / 2.0 * scale
  label = if is_shrunk { "In mesh, not to scale" } else { "In mesh, at full size" }
  figure.add_below(:label, middle, label)
  figure.add_below(:detail, middle, words.drilling(pair))
  figure
}

// The view at full size, or shrunk if that's too large for a page's window.
pub fn draw_within(pair: Pair, window: Point) -> Figure {
  var scale = 1.0
  loop {
    figure = draw(pair, scale)
    size = figure.bounds().size()
    if size.x <= window.x and size.y <= window.y { return figure }

    // The words don't shrink, so this can take a few tries.
    scale *= 0.99 * min(window.x / size.x, window.y / size.y)
  }
}
