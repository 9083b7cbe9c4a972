// Puts a template on paper at full size, whole or split over a grid of pages.
import ./drawing { Bounds, Figure, Ink }
import ./grid { Grid, overlap }
import ./paper { Paper }
import ./part { Part }
import ./plane { Point, point }
import ./request { Sizes }
import ./template

// How far moved captions stay from lines and edges, and how far apart the places tried for them
// are.
const caption_clearance = 1.5
const caption_step = 4.0

// How far a seam passes from a wheel's center, if the pages have that much to spare.
const seam_offset = 20.0

// This is more than any line's ink spreads from its middle.
const ink_spread = 0.5

// How far a cross is from the end of its trim line, and how far its arms reach to each side. Even
// on the shortest side of a window, 190 mm, two crosses are then over 100 mm apart.
const cross_inset = 40.0
const cross_arm = 3.5

pub type Tiling {
  pub readonly part: Part,
  pub readonly grid: Grid,
  sizes: Sizes,
  window: Point,
  lines: Figure,  // These are already turned, if the grid says so.
}

pub fn Tiling.new(part: Part, sizes: Sizes, chosen: Paper) -> Tiling {
  var lines = template.lines(part, sizes)
  needed = grid.to_hold(lines.saw_bounds(), chosen)
  if needed.is_turned { lines.move(at => at.perpendicular()) }
  Tiling { part, grid: needed, sizes, window: chosen.window(), lines }
}

pub fn Tiling.is_split(self) -> Bool { @grid.pages() > 1 }

// A rectangle that hangs from its top left corner.
fn hanging(corner: Point, size: Point) -> Bounds {
  Bounds { low: corner - point(0.0, size.y), high: corner + point(size.x, 0.0) }
}

fn Tiling.top_left(self) -> Point {
  bounds = @lines.saw_bounds()
  point(bounds.low.x, bounds.high.y)
}

// The captions, at the first place in `room` where they cross the fewest lines.
fn Tiling.captions_within(self, room: Bounds) -> Figure {
  var captions = Figure { role: "captions" }
  template.add_captions(edit captions, @part, @sizes, 0.0)
  written = captions.bounds()
  size = written.size() + point(caption_clearance, caption_clearance) * 2.0

  var places = List<Bounds>(), y = room.high.y
  while y - size.y >= room.low.y {
    var x = room.low.x
    while x + size.x <= room.high.x {
      places.push(hanging(point(x, y), size))
      x += caption_step
    }

    y -= caption_step
  }

  pieces = @lines.pieces().filter(piece => piece.meets(room))
  best = places.min_by(place => pieces.count(piece => piece.meets(place)))
    else panic("captions are smaller than a window")
  captions.move(at => at + best.middle() - written.middle())
  captions
}

// A template that takes one page, with its captions under it if there's room.
pub fn Tiling.whole(self) -> Figure {
  var figure = copy @lines
  template.add_captions(edit figure, @part, @sizes, figure.bounds().middle().x)
  if figure.bounds().size().y <= @window.y { return figure }

  captions = @captions_within(hanging(@top_left(), @window))
  Figure { role: @lines.role, shapes: @lines.shapes + captions.shapes }
}

// How far the middle of a line of pages is from the middle of the template, whose center is at
// `center` from there. An even number of pages has a seam in its middle.
fn grid_offset(pages: Int, spare: F64, center: F64) -> F64 {
  leeway = max(spare / 2.0 - ink_spread, 0.0)
  (center + if pages % 2 == 0 { seam_offset } else { 0.0 }).clamp(-leeway, leeway)
}

// The window of the first page.
fn Tiling.first_window(self) -> Bounds {
  counts = point(F64(@grid.across), F64(@grid.down))
  joined = counts.times(@window - point(overlap, overlap)) + point(overlap, overlap)
  bounds = @lines.saw_bounds()
  spare = joined - bounds.size()
  center = if @part.form.kind is :rack { point(0.0, 0.0) } else { -bounds.middle() }
  middle = bounds.middle() + point(
    grid_offset(@grid.across, spare.x, center.x),
    grid_offset(@grid.down, spare.y, center.y),
  )

  // If this weren't rounded as it's printed, neighbors might round it differently.
  hanging((middle + point(-joined.x, joined.y) / 2.0).map(length => length.round_to(3)), @window)
}

// Where a page is trimmed, along the middle of its overlap with a neighbor.
type Seam = down(x: F64) | across(y: F64)

// A page's place in the grid. Its `window` and its `seams` are measured as the template is.
data Cell { row: Int, column: Int, window: Bounds, seams: List<Seam> }

// Where the pages and their seams are, row by row. The trim lines and the warning both go by this.
fn Tiling.cells(self) -> List<Cell> {
  first = @first_window()
  var cells = List<Cell>()
  for row in 0..@grid.down {
    for column in 0..@grid.across {
      step = point(F64(column), -F64(row)).times(@window - point(overlap, overlap))
      window = Bounds { low: first.low + step, high: first.high + step }
      inner = window.grown(-overlap / 2.0)
      var seams = List<Seam>()
      if column > 0 { seams.push(:down(inner.low.x)) }
      if column + 1 < @grid.across { seams.push(:down(inner.high.x)) }
      if row > 0 { seams.push(:across(inner.high.y)) }
      if row + 1 < @grid.down { seams.push(:across(inner.low.y)) }
      cells.push(Cell { row, column, window, seams })
    }
  }

  cells
}

// How near a seam comes to a wheel's center, as they're printed.
fn Seam.distance_from_center(self) -> F64 {
  match self {
    :down(offset) | :across(offset) => offset.abs().round_to(3)
  }
}

pub fn Tiling.has_seam_in_axle_hole(self) -> Bool {
  if @part.form.kind is not :gear { return false }
  @cells().any(cell => cell.seams.any(seam => seam.distance_from_center() < @sizes.axle / 2.0))
}

fn add_trim_line(edit figure: Figure, from: Point, to: Point) {
  figure.add(:line(:trim, [from, to]))
  inward = (to - from).normalize_or_zero() * cross_inset
  for center in [from + inward, to - inward] {
    for arm in [point(cross_arm, cross_arm), point(cross_arm, -cross_arm)] {
      figure.add(:line(:cross, [center - arm, center + arm]))
    }
  }
}

// A line with crosses for each seam, from one side of the window to the other.
fn Cell.trim_lines(self) -> Figure {
  Bounds { low, high } = @window
  var figure = Figure { role: "seams" }
  for seam in @seams {
    match seam {
      :down(x) => add_trim_line(edit figure, point(x, high.y), point(x, low.y))
      :across(y) => add_trim_line(edit figure, point(low.x, y), point(high.x, y))
    }
  }

  figure
}

table only_fill(ink: Ink) -> Ink? {
  :saw or :tint       => :tint
  :saw_hole or :drill => :blank
  else                => none
}

table only_stroke(ink: Ink) -> Ink? {
  :saw or :saw_hole => :saw_clear
  :drill            => :drill_clear
  :tint             => none
  else              => ink
}

// One page of a split template. Its `window` and its figures are measured as the template is.
pub data Tile { row: Int, column: Int, window: Bounds, figures: List<Figure> }

// The pages of a template that takes more than one, row by row.
pub fn Tiling.tiles(self) -> List<Tile> {
  var tiles = List<Tile>()
  for cell in @cells() {
    // The seams go over the wood's color, so they can be seen, and under the lines, to hide none.
    shown = @lines.cropped(cell.window.grown(ink_spread))
    var figures: List<Figure> = [
      shown.repainted("tint", only_fill),
      cell.trim_lines(),
      shown.repainted(shown.role, only_stroke),
    ]

    if tiles.is_empty() { figures.push(@captions_within(cell.window.grown(-overlap))) }
    tiles.push(Tile { row: cell.row, column: cell.column, window: cell.window, figures })
  }

  tiles
}
