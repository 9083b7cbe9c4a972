// These tests join printed pages on their crosses, and compare the result with the single sheet.
import ./form { Kind }
import ./html_reader { Leaf }
import ./measure
import ./paper { Paper }
import ./plane { Point, point }
import ./samples { bound, designed, drawn }
import ./svg_reader { Drawn }

// Numbers are printed to a thousandth of a millimeter.
const slop = 0.0011

fn expect_at(place: Point, expected: Point) {
  expect (place - expected).max_abs_component() <= slop
}

// The two crosses on the trim line that runs from `from` to `to` on the paper.
fn crosses_on(leaf: Leaf, from: Point, to: Point) -> List<Point> {
  seams = leaf.with_role("seams")[0]
  expect seams.strokes("trim").any(line => {
    (seams.origin + line[0] - from).length() + (seams.origin + line[1] - to).length() <= 2.0 * slop
  })

  var centers = List<Point>()
  for arms in seams.strokes("cross").chunks(2) {
    center = seams.origin + arms[0][0].mix(arms[0][1], 0.5)
    expect_at(seams.origin + arms[1][0].mix(arms[1][1], 0.5), center)
    if (center - measure.nearest_on_edge(center, from, to)).length() > slop { continue }

    // It's diagonal, and whole within the overlap.
    (one, other) = (arms[0][1] - arms[0][0], arms[1][1] - arms[1][0])
    expect 4.0 < one.x < 9.0 and one.y.is_near(one.x, slop) and other.y.is_near(-other.x, slop)
    centers.push(center)
  }

  expect centers.size == 2 and (centers[1] - centers[0]).length() >= 100.0
  centers
}

fn Leaf.crosses_down(self, x: F64) -> List<Point> {
  crosses_on(self, point(x, @high.y), point(x, @low.y))
}

fn Leaf.crosses_across(self, y: F64) -> List<Point> {
  crosses_on(self, point(@low.x, y), point(@high.x, y))
}

// How far each page is moved from the first, once every cross lies on its neighbor's.
fn join(tiles: [Leaf], across: Int) -> List<Point> {
  var moves = List<Point>()
  for at, tile in tiles {
    var matched = List<Point>()
    if at % across > 0 {
      theirs = tiles[at - 1].crosses_down(tile.high.x - 5.0)
      for number, own in tile.crosses_down(tile.low.x + 5.0) {
        matched.push(moves[at - 1] + theirs[number] - own)
      }
    }

    if at >= across {
      theirs = tiles[at - across].crosses_across(tile.low.y + 5.0)
      for number, own in tile.crosses_across(tile.high.y - 5.0) {
        matched.push(moves[at - across] + theirs[number] - own)
      }
    }

    moves.push(matched.first() else point(0.0, 0.0))
    for move in matched { expect_at(move, moves[at]) }
  }

  moves
}

// Every straight piece of a figure's lines that comes within a rectangle, and each of its circles.
fn seen(figure: Drawn, low: Point, high: Point) -> List<(Text, Point, Point)> {
  circles = figure.circles.filter(circle => circle.role != "tint").filter(circle => {
    (circle.center().max(low).min(high) - circle.center()).length() <= circle.radius
  })

  (
    figure.outlines.map(each => (each.role, each.points))
      + figure.lines.map(each => (each.role, each.points))
  ).flat_map(((role, points)) => {
    measure.edges(points)
      .filter(edge => measure.enters(edge, low, high))
      .map(((from, to)) => (role, from, to))
  }) + circles.map(circle => (circle.role, circle.center(), point(circle.radius, 0.0)))
}

fn turned(figure: Drawn) -> Drawn {
  var result = figure
  for edit outline in result.outlines {
    outline.points = outline.points.map(at => point(-at.y, at.x))
  }

  for edit line in result.lines { line.points = line.points.map(at => point(-at.y, at.x)) }
  result
}

// Joins the pages of a pair's second part, if it's split, and returns how many there are.
fn expect_joined(text: Str, chosen: Paper) -> Int {
  on_sheet = svg_reader.with_role(drawn(text), "template")[1]
  leaves = html_reader.leaves(bound(text, chosen))
  tiles = leaves.filter(leaf => leaf.footer.texts[0].starts_with("{on_sheet.texts[0]}, row"))
  if tiles.is_empty() { return 0 }

  across = tiles.count(tile => tile.footer.texts[0].contains(" row 1 of "))
  moves = join(tiles, across)
  shown = tiles.map(tile => tile.with_role("template")[0])
  origin = shown[0].origin
  whole = [on_sheet, turned(on_sheet)].first_where(expected => {
    List.filled_by(tiles.size, at => at).all(at => {
      (low, high) = (tiles[at].low + moves[at] - origin, tiles[at].high + moves[at] - origin)
      seen(shown[at], low, high) == seen(expected, low, high)
    })
  }) else panic("the pages show something else")

  // Every page puts the template in the same place, and between them they cover it.
  for at, figure in shown { expect_at(figure.origin + moves[at], origin) }
  last = tiles.size - 1
  (low, high) = Drawn { ..whole, origin, text_corners: [] }.extent()
  expect low.x >= tiles[0].low.x - slop and high.y <= tiles[0].high.y + slop
  expect high.x <= tiles[last].high.x + moves[last].x + slop
  expect low.y >= tiles[last].low.y + moves[last].y - slop

  // A page has a trim line only where it has a neighbor.
  down = tiles.size / across
  expect tiles.sum(tile => tile.with_role("seams")[0].strokes("trim").size)
    == 2 * ((across - 1) * down + across * (down - 1))
  tiles.size
}

test "pages joined on their crosses give the template of the single sheet" {
  (text, chosen, pages) = each(
    ("8:60", Paper.a4, 2),
    ("8:60", Paper.letter, 4),
    ("14:rack40", Paper.a4, 2),
    ("10:ring40,rim=8.5", Paper.a4, 2),
    ("12:ring151,module=6", Paper.tabloid, 12),
    ("14:rack9,module=30,rim=200", Paper.a3, 3),

    // These fill their pages from side to side, so a seam runs along the crosshairs and the marks.
    ("20:72,module=5,blade=0", Paper.a4, 4),
    ("10:ring80,rim=18.2", Paper.a4, 4),
  )
  expect expect_joined(text, chosen) == pages
}

type SomeTeeth = Int where 21 <= it <= 60
type Tenths = Int where 30 <= it <= 120

test "any split template joins up" (kind: Kind, teeth: SomeTeeth, module: Tenths, chosen: Paper) {
  set_time_limit(120s)
  text = "9:{kind.name}{teeth},module={F64(module) / 10.0}"
  _ = designed(text) catch _ { return }
  if expect_joined(text, chosen) > 0 { return }

  // Otherwise it's on one page, with its captions.
  on_sheet = svg_reader.with_role(drawn(text), "template")[1]
  leaves = html_reader.leaves(bound(text, chosen))
  [whole] = leaves
      .flat_map(leaf => leaf.with_role("template"))
      .filter(figure => figure.texts == on_sheet.texts)
    else panic("expected one template")
  expect [on_sheet, turned(on_sheet)].any(each => {
    each.outlines == whole.outlines and each.lines == whole.lines and each.circles == whole.circles
  })
}

// How near the trim lines on a template's pages come to its center, as they're printed.
fn nearest_seam(leaves: [Leaf], name: Str) -> F64 {
  var nearest = F64.infinity()
  for tile in leaves.filter(leaf => leaf.footer.texts[0].starts_with("{name}, row")) {
    seams = tile.with_role("seams")[0]
    center = tile.with_role("template")[0].origin - seams.origin
    for line in seams.strokes("trim") {
      nearest = min(nearest, (center - measure.nearest_on_edge(center, line[0], line[1])).length())
    }
  }

  nearest.round_to(3)
}

// Returns how many warnings there are.
fn expect_warned_of_seams(text: Str, chosen: Paper) -> Int {
  leaves = html_reader.leaves(bound(text, chosen))
  var expected = List<Text>()
  for template in svg_reader.with_role(drawn(text), "template") {
    name = template.texts[0]
    hole = template.circles.first_where(circle => circle.role == "drill") else continue
    if nearest_seam(leaves, name) < hole.radius {
      expected.push_unique(
        "Careful: a seam crosses the {name.lower_ascii()}'s axle hole, "
          + "so tape it exactly before you punch."
      )
    }
  }

  expect leaves[0].with_role("heading")[0].texts.filter(line => line.contains("seam")) == expected
  expected.size
}

test "a seam is warned of just when it's nearer to a gear's center than the axle's radius" {
  (text, chosen, warnings) = each(
    ("8:90", Paper.a4, 1),
    ("8:90", Paper.a3, 0),

    // These pages have room to spare, so their seam is 20 mm from the center.
    ("20:60,axle=40", Paper.a4, 0),
    ("20:60,axle=40.002", Paper.a4, 1),

    // Only the seam between the rows is near.
    ("20:124,axle=10", Paper.a4, 1),

    // Only the second seam between the rows is near.
    ("20:252", Paper.a4, 1),

    // With three pages each way, the center is in the middle of one.
    ("120:120,axle=185", Paper.letter, 0),
    ("120:120,axle=187", Paper.letter, 1),

    // A ring has no axle.
    ("10:ring80,rim=18.2", Paper.a4, 0),
  )
  expect expect_warned_of_seams(text, chosen) == warnings
}

type ManyTeeth = Int where 30 <= it <= 140
type Axle = Int where 1 <= it <= 100

test "any seam through an axle hole is warned of, and no other" (
  teeth: ManyTeeth,
  kind: Kind,
  mate_teeth: ManyTeeth,
  axle: Axle,
  chosen: Paper,
) {
  set_time_limit(120s)
  text = "{teeth}:{kind.name}{mate_teeth},axle={axle},spokes=0"
  _ = designed(text) catch _ { return }
  _ = expect_warned_of_seams(text, chosen)
}
