import ./form { Kind }
import ./measure
import ./samples { designed, drawn }
import ./svg_reader { Drawn }

// The second part of a pair, on paper and as the single sheet has it.
fn mate_of(text: Str, chosen: Paper) -> (Tiling, Drawn) {
  pair = designed(text)
  on_sheet = svg_reader.with_role(drawn(text), "template")[1]
  (Tiling.new(pair.mate, pair.request.sizes, chosen), on_sheet)
}

// Whether some line passes through one of the texts.
fn crosses_words(lines: Drawn, words: Drawn) -> Bool {
  words.text_corners.chunks(2).any(corners => {
    low = corners[0] + words.origin - lines.origin
    high = corners[1] + words.origin - lines.origin
    lines.paints.any(
      paint => measure.edges(paint.points).any(edge => measure.enters(edge, low, high))
    )
  })
}

test "a template is measured over its saw lines, without its captions or the width of its ink" {
  (text, pages) = each(
    ("10:ring40,rim=8.5", 2),
    ("10:ring40,rim=8.5,blade=0", 1),
    ("20:36,module=5,blade=0", 1),
    ("20:36,module=5,blade=0.002", 2),
    ("14:rack20,module=4.16", 1),
    ("14:rack20,module=4.17", 2),
  )
  expect mate_of(text, :a4).0.grid.pages() == pages
}

test "a template with room for its captions is just as it is on the sheet" {
  (tiling, on_sheet) = mate_of(each("12:36", "10:ring40", "14:rack12"), each(Paper.all))
  expect Drawn { ..svg_reader.printed(tiling.whole()), origin: on_sheet.origin } == on_sheet
}

test "a turned template keeps every point, and its captions stay clear of it in the window" {
  // The captions go below, beside, on the wood, and among the teeth.
  text = each(
    "14:rack20",
    "14:rack20,module=4.16",
    "14:rack20,module=4.16,rim=180",
    "14:rack3,module=27.7,rim=120",
  )
  (tiling, on_sheet) = mate_of(text, :a4)
  expect tiling.grid == Grid { across: 1, down: 1, is_turned: true }

  turned = svg_reader.printed(tiling.whole())
  expect turned.outlines[0].points == on_sheet.outlines[0].points.map(at => point(-at.y, at.x))
  expect turned.texts == on_sheet.texts and not crosses_words(turned, turned)

  (low, high) = turned.extent()
  expect high.x - low.x <= 190.0 and high.y - low.y <= 262.0
}

// Each tile's figures that have this role.
fn on_tiles(tiling: Tiling, role: Str) -> List<Drawn> {
  tiling.tiles()
    .flat_map(tile => tile.figures)
    .filter(figure => figure.role.starts_with(role))
    .map(figure => svg_reader.in_place(figure))
}

test "each tile shows all of the template that's in its window, and nothing else" {
  (tiling, on_sheet) = mate_of(each("8:60", "12:ring90", "20:rack5,module=20"), :letter)
  expect tiling.grid.pages() > 1 and not tiling.grid.is_turned
  shown = on_tiles(tiling, "template")
  for at, tile in tiling.tiles() {
    (low, high) = (tile.window.low, tile.window.high)
    expect shown[at].edges_within(low, high) == on_sheet.edges_within(low, high)
  }

  // What's far from a window is left out, or a fine gear would be written out on 50 pages.
  expect shown[0].outlines[0].points.size < on_sheet.outlines[0].points.size * 3 / 4
}

test "the seams miss a wheel's center when its pages have room to spare" {
  (tiling, _) = mate_of(each("8:60", "10:ring40,rim=8.5", "12:ring70", "9:7,module=40"), :a4)
  hub = Bounds { low: point(-10.0, -10.0), high: point(10.0, 10.0) }
  expect tiling.tiles().count(tile => tile.window.meets(hub)) == 1
}

type Tenths = Int where 20 <= it <= 400
type SomeTeeth = Int where 3 <= it <= 60
type Rim = Int where 1 <= it <= 400

test "a split template's captions are whole on its first page, and no line crosses them" (
  kind: Kind,
  teeth: SomeTeeth,
  module: Tenths,
  rim: Rim,
  chosen: Paper,
) {
  text = "14:{kind.name}{teeth},module={F64(module) / 10.0},rim={rim}"
  (tiling, on_sheet) = mate_of(text, chosen) catch _ { return }
  if not (1 < tiling.grid.pages() <= 50) { return }

  first = tiling.tiles()[0]
  [captions] = on_tiles(tiling, "captions") else panic("expected one set of captions")
  expect captions.texts == on_sheet.texts and first.figures.any(each => each.role == "captions")
  expect not crosses_words(on_tiles(tiling, "template")[0], captions)

  // They aren't in an overlap, where they could be trimmed off.
  (low, high) = captions.extent()
  expect low.x >= first.window.low.x and high.x <= first.window.high.x - 10.0
  expect high.y <= first.window.high.y and low.y >= first.window.low.y + 10.0
}

test "seams are painted over the wood's color and under every line, and don't look like one" {
  // On the last two, there's no room to keep a seam off the crosshairs or the ring's marks.
  text = each("8:60", "14:rack40", "20:72,module=5,blade=0", "10:ring80,rim=18.2")
  (tiling, on_sheet) = mate_of(text, :a4)
  for tile in tiling.tiles() {
    [tint, seams, lines, ..] =
      tile.figures.map(figure => svg_reader.in_place(figure)) else panic("expected three layers")
    expect tint.paints.all(paint => paint.stroke == "none")
    expect lines.role == on_sheet.role and not lines.paints.any(paint => paint.is_filled)
    expect not seams.paints.is_empty()
    for paint in seams.paints {
      expect paint.is_dashed == (paint.role == "trim") and not paint.is_filled
      expect on_sheet.paints.all(other => other.stroke != paint.stroke)
    }
  }
}

// The color of the last fill that covers a point.
fn color_at(figure: Drawn, at: Point) -> Text {
  top = figure.paints.last_where(paint => paint.is_filled and measure.encloses(paint.points, at))
  top?.fill else "#ffffff"
}

test "each tile colors the same wood as the sheet does" {
  (tiling, on_sheet) = mate_of(each("8:60,axle=20", "12:ring60", "20:rack5,module=20"), :letter)
  tints = on_tiles(tiling, "tint")
  for number, tile in tiling.tiles() {
    for across in plane.spread(0.01, 0.99, 14) {
      for up in plane.spread(0.01, 0.99, 14) {
        at = tile.window.low + tile.window.size().times(point(across, up))
        expect color_at(tints[number], at) == color_at(on_sheet, at)
      }
    }
  }
}
