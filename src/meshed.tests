// These tests measure the printed view of a pair, against the wood that its templates give.
import ./form { Kind }
import ./measure
import ./paper { Paper }
import ./samples { designed, drawn }
import ./svg_reader { Drawn, numbers_in }
import ./workshop { Piece, slop }

const blade = 1.0

// A view and its sawn parts. The mate's `datum` is its center, or a point on a rack's back.
data Scene { view: Drawn, gear: Piece, mate: Piece, axle: Point, datum: Point }

fn scene(kind: Kind) -> Scene {
  page = drawn("16:{kind.name}37,module=5,blade={blade},axle=7,rim=6")
  view = svg_reader.with_role(page, "meshed")[0]
  (gear, mate) = workshop.pieces(page, blade)
  hole = view.circles.last_where(circle => circle.role == "drill") else panic("expected an axle")
  datum = match kind {
    :gear | :ring => view.circles[0].center()
    :rack => point(hole.x, measure.range(view.outlines[0].points, at => at.y).0)
  }

  Scene { view, gear, mate, axle: hole.center(), datum }
}

// The two places that a dimension points to, after checking that its arrow and its number agree.
fn dimension(view: Drawn, number: Int) -> (Point, Point) {
  strokes = view.lines.filter(line => line.role == "measure").map(line => line.points)
  [from, to, arrow, ..] = strokes[5 * number..] else panic("expected a dimension")
  expect arrow == [from[1], to[1]]
  along = arrow[1] - arrow[0]
  expect along.dot(from[1] - from[0]) == 0.0 and along.dot(to[1] - to[0]) == 0.0
  expect numbers_in(view.texts[number])[0].is_near(along.length(), 0.006)
  (from[0], to[0])
}

test "the distance is dimensioned from the axle to its mate's center, or to a rack's back" {
  shown = scene(each(Kind.all))
  expect dimension(shown.view, 0) == (shown.axle, shown.datum)
  expect shown.view.texts[3].contains(" {shown.view.texts[0]} ")
}

test "the width is dimensioned across all the room that the parts need" {
  shown = scene(each(Kind.all))
  (left, right) = match shown.mate.kind {
    :gear => (shown.axle.x - shown.gear.tips(), shown.datum.x + shown.mate.tips())
    :ring => (shown.datum.x - shown.mate.outside, shown.datum.x + shown.mate.outside)
    :rack => measure.range(shown.view.outlines[0].points, at => at.x)
  }

  (from, to) = dimension(shown.view, 1)
  expect from.x.is_near(left, slop) and to.x.is_near(right, slop)
}

test "the parts in mesh are as large as the sawn ones, and so are their cutouts and holes" {
  shown = scene(each(Kind.all))
  var unseen = shown.view.outlines.map(outline => outline.points)
  for (piece, origin) in [(shown.mate, shown.datum), (shown.gear, shown.axle)] {
    for edge in [piece.edge] + piece.cutouts {
      (low, high) = measure.range(edge, at => piece.level(at))
      (seen_low, seen_high) = measure.range(unseen.remove(0), at => piece.level(at - origin))
      expect seen_low.is_near(low, slop) and seen_high.is_near(high, slop)
    }
  }

  expect unseen.is_empty() and not shown.gear.cutouts.is_empty()
  for circle in shown.view.circles {
    if circle.role == "drill" { expect circle.radius == 3.5 }
    if circle.role == "finished" { expect circle.radius.is_near(shown.mate.outside, slop) }
  }
}

test "the rolling circles touch, and are in the ratio of the teeth" {
  shown = scene(each(Kind.all))
  guides = shown.view.circles.filter(circle => circle.role == "guide")
  gear = guides[guides.size - 1]
  expect gear.center() == shown.axle
  if shown.mate.kind is :rack {
    line = shown.view.lines.first_where(each => each.role == "guide") else panic("expected a line")
    expect gear.radius == 40.0 and line.points.all(at => at.y == shown.axle.y - 40.0)
    return
  }

  mate = guides[0]
  reach = mate.radius + if shown.mate.kind is :ring { -gear.radius } else { gear.radius }
  expect mate.center() == shown.datum and reach.is_near((shown.datum - shown.axle).length(), 0.002)
  expect (mate.radius / 37.0).is_near(gear.radius / 16.0, 0.0001)
}

test "a view is left at full size right up to the size of the window" {
  pair = designed("16:{each(Kind.all).name}37")
  full = draw(pair)
  size = full.bounds().size()
  expect draw_within(pair, size) == full
  expect svg_reader.printed(full).texts[2] == "In mesh, at full size"

  smaller = size - each(point(0.01, 0.0), point(0.0, 0.01))
  expect svg_reader.printed(draw_within(pair, smaller)).texts[2] == "In mesh, not to scale"
}

test "a shrunk view fills the window, and keeps its shape and its true dimensions" {
  text = each("8:90", "12:ring90", "14:rack40", "14:rack3,rim=1000", "7:9,module=100")
  pair = designed(text)
  window = each(Paper.a4, Paper.tabloid).window()
  full = svg_reader.printed(draw(pair))
  shrunk = svg_reader.printed(draw_within(pair, window))
  (low, high) = shrunk.extent()
  expect low.x >= -0.001 and high.x <= window.x and low.y >= -window.y and high.y <= 0.001
  expect high.x > 0.9 * window.x or low.y < -0.9 * window.y

  expect shrunk.texts == [full.texts[0], full.texts[1], "In mesh, not to scale", full.texts[3]]
  heights = [full, shrunk].map(view => view.text_corners[1].y - view.text_corners[0].y)
  expect heights[1].is_near(heights[0], 1e-6)

  widths = [full, shrunk].map(view => measure.range(view.outlines[0].points, at => at.x).1)
  scale = widths[1] / widths[0]
  for number, outline in full.outlines {
    for at, place in outline.points {
      expect (shrunk.outlines[number].points[at] - place * scale).length() < 0.05
    }
  }

  for number, circle in full.circles {
    expect (shrunk.circles[number].center() - circle.center() * scale).length() < 0.05
    expect shrunk.circles[number].radius.is_near(circle.radius * scale, 0.05)
  }

  // Each dimension still points to the same two places.
  for line in [0, 1, 5, 6] {
    pointed = full.strokes("measure")[line][0] * scale
    expect (shrunk.strokes("measure")[line][0] - pointed).length() < 0.05
  }
}
