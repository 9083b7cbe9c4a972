// Puts a template on paper at full size.
import ./drawing { Bounds, Figure }
import ./grid { Grid }
import ./paper { Paper }
import ./part { Part }
import ./plane { Point, point }
import ./request { Sizes }
import ./template

// How far moved captions stay from lines and edges, and how far apart the places tried for them
// are.
const caption_clearance = 1.5
const caption_step = 4.0

pub type Tiling {
  pub readonly part: Part,
  pub readonly grid: Grid,
  sizes: Sizes,
  window: Point,
  lines: Figure,  // These are already turned, if the grid says so.
}

pub fn Tiling.new(part: Part, sizes: Sizes, chosen: Paper) -> Tiling {
  var lines = template.lines(part, sizes)
  needed = grid.to_hold(lines.saw_bounds(), chosen)
  if needed.is_turned { lines.move(at => at.perpendicular()) }
  Tiling { part, grid: needed, sizes, window: chosen.window(), lines }
}

// A rectangle that hangs from its top left corner.
fn hanging(corner: Point, size: Point) -> Bounds {
  Bounds { low: corner - point(0.0, size.y), high: corner + point(size.x, 0.0) }
}

fn Tiling.top_left(self) -> Point {
  bounds = @lines.saw_bounds()
  point(bounds.low.x, bounds.high.y)
}

// The captions, at the first place in `room` where they cross the fewest lines.
fn Tiling.captions_within(self, room: Bounds) -> Figure {
  var captions = Figure { role: "captions" }
  template.add_captions(edit captions, @part, @sizes, 0.0)
  written = captions.bounds()
  size = written.size() + point(caption_clearance, caption_clearance) * 2.0

  var places = List<Bounds>(), y = room.high.y
  while y - size.y >= room.low.y {
    var x = room.low.x
    while x + size.x <= room.high.x {
      places.push(hanging(point(x, y), size))
      x += caption_step
    }

    y -= caption_step
  }

  pieces = @lines.pieces().filter(piece => piece.meets(room))
  best = places.min_by(place => pieces.count(piece => piece.meets(place)))
    else panic("captions are smaller than a window")
  captions.move(at => at + best.middle() - written.middle())
  captions
}

// A template that takes one page, with its captions under it if there's room.
pub fn Tiling.whole(self) -> Figure {
  var figure = copy @lines
  template.add_captions(edit figure, @part, @sizes, figure.bounds().middle().x)
  if figure.bounds().size().y <= @window.y { return figure }

  captions = @captions_within(hanging(@top_left(), @window))
  Figure { role: @lines.role, shapes: @lines.shapes + captions.shapes }
}
