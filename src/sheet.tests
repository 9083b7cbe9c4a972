// These tests measure the SVG itself.
import ./form { Kind }
import ./measure
import ./pair
import ./plane { point }
import ./request { Request, Sizes }
import ./samples { designed, drawn }
import ./svg_reader { Drawn }

test "the ruler is as long as its caption says, with a tick every 10 mm" {
  [ruler] = svg_reader.with_role(drawn("12:36"), "ruler") else panic("expected one ruler")
  expect ruler.texts == ["Print at 100%, and check that this ruler is 100 mm long."]
  [start, end] = ruler.lines[0].points else panic("expected a straight line")
  expect end - start == point(100.0, 0.0)

  ticks = ruler.lines[1..]
  expect ticks.size == 11
  for number, tick in ticks {
    [foot, top] = tick.points else panic("expected a straight line")
    expect foot == start + point(F64(number) * 10.0, 0.0) and top.x == foot.x and top.y > foot.y
  }
}

test "figures are on the page in reading order, and none covers another" {
  texts = each("12:36", "40:9 10:ring40 14:rack12", "7:rack60,module=1,axle=2 9:12,module=20")
  page = svg(texts.words().map(text => designed(text)))
  [_, _, width, height] =
    svg_reader.numbers_in(svg_reader.attribute(page, "viewBox")) else panic("expected a box")
  extents = svg_reader.figures(page).map(figure => figure.extent())

  // A printer can't reach the edge of the paper, and templates are cut apart with scissors.
  room = 5.0
  for at, (low, high) in extents {
    expect room <= low.x and high.x <= width - room and room - height <= low.y and high.y <= -room
    for (later_low, later_high) in extents[at + 1..] {
      expect later_low.x >= high.x + room or later_high.y <= low.y - room
    }
  }
}

test "nothing on a template or a meshed view is painted over" {
  page = drawn("16:{each(Kind.all).name}37")
  for figure in svg_reader.with_role(page, "template") + svg_reader.with_role(page, "meshed") {
    for at, paint in figure.paints {
      middle = paint.points[0].mix(paint.points[1], 0.5)
      for later in figure.paints[at + 1..] {
        expect not (later.is_filled and measure.encloses(later.points, middle))
      }
    }
  }
}

test "a template's lines are fine, and solid black unless they're a ring's marks" {
  for template in svg_reader.with_role(drawn("16:{each(Kind.all).name}37"), "template") {
    for paint in template.paints {
      match paint.role {
        "tint" => expect paint.stroke == "none"

        // The dashes set a mark apart even if it's printed without color.
        "mark" => expect paint.stroke == "#17569e" and paint.is_dashed
        else => expect paint.stroke == "#000000" and not paint.is_dashed
      }

      if paint.role != "tint" { expect 0.1 <= paint.width <= 0.25 }
    }
  }
}

test "a ring's saw lines are painted over its marks, and never under them" {
  ring = svg_reader.with_role(drawn("10:ring40,blade={each(0.0, 0.1, 0.3)}"), "template ring")[0]
  expect ring.paints.map(paint => paint.role).join(" ")
    == "tint mark mark mark mark saw saw drill drill"
}

test "only a ring's template has marks, and says how to use them" {
  for figure in svg_reader.figures(drawn("16:{each(Kind.all).name}37")) {
    is_ring = figure.role == "template ring"
    expect figure.strokes("mark").size == if is_ring { 4 } else { 0 }
    expect figure.texts.any(text => text.contains("marks")) == is_ring
    if is_ring {
      expect figure.texts[2..] == ["Join opposite marks to find the center."]
    }
  }
}

fn expect_teeth(template: Drawn, teeth: Int, module: F64) {
  outline = template.outlines[0].points
  is_rack = template.role == "template rack"
  level = if is_rack { 0.0 } else { F64(teeth) * module / 2.0 }
  expect measure.rises(outline, at => (if is_rack { at.y } else { at.length() }) > level) == teeth
  expect not measure.any_cross(template.outlines.flat_map(each => measure.edges(each.points)))
}

type SomeTeeth = Int where 5 <= it <= 70
type Tenths = Int where 0 <= it <= 50

test "every template is one closed path with the teeth that were asked for" (
  teeth: SomeTeeth,
  mate: Kind,
  more: SomeTeeth,
  play: Tenths,
  blade: Tenths,
) {
  mate_teeth = if mate is :ring { teeth + more } else { more }
  sizes = Sizes { play: F64(play) / 20.0, blade: F64(blade) / 10.0 }
  accepted = pair.design(Request { teeth, mate, mate_teeth, sizes }) catch _ { return }
  [first, second] = svg_reader.with_role(svg([accepted]), "template") else panic("expected two")
  expect first.role == "template gear" and second.role == "template {mate.name}"
  expect_teeth(first, teeth, sizes.module)
  expect_teeth(second, mate_teeth, sizes.module)
}

table Scale | module: F64 {
  tiny      | 0.1
  fine      | 0.7
  usual     | 3.175
  huge      | 100.0
}

type Thousandths = Int where 0 <= it <= 1000
type FewTeeth = Int where 5 <= it <= 40

test "templates are closed and uncrossed at any scale, with any blade" (
  counts: (FewTeeth, FewTeeth),
  mate: Kind,
  scale: Scale,
  play: Thousandths,
  blade: Thousandths,
) {
  (teeth, more) = counts
  mate_teeth = if mate is :ring { teeth + more } else { more }
  module = scale.module
  sizes = Sizes {
    module,
    play: module * F64(play) / 1000.0,
    blade: module * F64(blade) / 700.0,
    axle: 0.1,
  }

  accepted = pair.design(Request { teeth, mate, mate_teeth, sizes }) catch _ { return }
  [first, second] = svg_reader.with_role(svg([accepted]), "template") else panic("expected two")
  expect_teeth(first, teeth, module)
  expect_teeth(second, mate_teeth, module)
}

test "the widest blade that's accepted still has a line to follow" {
  var wanted = request.parse(each("7:9", "6:rack3", "7:ring13", "30:ring39"), Sizes { blade: 9.0 })
  _ = pair.design(wanted) catch :blade_too_wide(widest) {
    wanted.sizes.blade = widest - 0.001
    [first, second] =
      svg_reader.with_role(svg([pair.design(wanted)]), "template") else panic("expected two")
    for template in [first, second] {
      expect not measure.any_cross(measure.edges(template.outlines[0].points))
    }

    return
  }

  panic("a blade that's wider than the gaps was accepted")
}

test "templates are full size, plus half the blade" {
  page = drawn("20:40,module=5,blade=1,axle=8")
  width = svg_reader.attribute(page, "width").strip_suffix("mm") else panic("expected mm")
  height = svg_reader.attribute(page, "height").strip_suffix("mm") else panic("expected mm")
  expect svg_reader.attribute(page, "viewBox") == "0 0 {width} {height}"
  expect not page.contains("scale(")

  gear = svg_reader.with_role(page, "template")[0]
  expect gear.outlines[0].points.map(at => at.length()).max() is some(tip)
    and tip.is_near(55.5, 0.001)
  expect gear.circles.any(circle => circle.role == "drill" and circle.radius == 4.0)
}

test "a ring keeps its rim once it's sawn" {
  ring = svg_reader.with_role(drawn("12:ring48,blade=1,rim=11"), "template ring")[0]
  roots = ring.outlines[0].points.map(at => at.length()).max() else panic("expected points")
  outside = ring.circles.first_where(circle => circle.role == "saw") else panic("expected a circle")
  expect (outside.radius - roots - 1.0).is_near(11.0, 0.002)
}

// The least wood that's left once the blade has been down the middle of every line.
data Wood { hub: F64, rim: F64, spoke: F64 }

fn wood_left(gear: Drawn, blade: F64) -> Wood {
  axle = point(0.0, 0.0)
  cutouts = gear.outlines[1..].map(cutout => cutout.points)
  nearest = cutouts.map(cutout => measure.distance_to(cutout, axle)).sorted()[0]
  farthest = cutouts.flat_map(cutout => cutout.map(at => at.length())).max() else panic("no cutout")
  roots = measure.distance_to(gear.outlines[0].points, axle)
  between = cutouts[0].map(at => measure.distance_to(cutouts[1], at)).sorted()[0]
  Wood {
    hub: nearest - blade / 2.0 - gear.circles[0].radius,
    rim: roots - farthest - blade,
    spoke: between - blade,
  }
}

test "cutouts leave just the chosen thickness at the hub, the rim and the spokes" {
  page = drawn("10:50,blade=2,axle=10,hub=15,rim=9,spoke-width=7,spokes={each(2, 3, 6)}")
  wood = wood_left(svg_reader.with_role(page, "template")[1], 2.0)
  expect 15.0 <= wood.hub <= 15.02
  expect 9.0 <= wood.rim <= 9.02
  expect wood.spoke.is_near(7.0, 0.002)
}

type SomeSpokes = Int where 2 <= it <= 12
type Millimeters = Int where 1 <= it <= 20

test "cutouts never leave less than the chosen thickness" (
  teeth: SomeTeeth,
  spokes: SomeSpokes,
  blade: Tenths,
  thicknesses: (Millimeters, Millimeters, Millimeters, Millimeters),
) {
  (axle, hub, rim, spoke) = thicknesses
  page = drawn(
    "20:{teeth + 5},module=7,blade={F64(blade) / 10.0},spokes={spokes},"
      + "axle={axle},hub={hub},rim={rim},spoke-width={spoke}"
  )
  for gear in svg_reader.with_role(page, "template") {
    if gear.outlines.size == 1 {
      expect page.contains("{gear.texts[0]} is solid")
      continue
    }

    expect gear.outlines.size == 1 + spokes
    expect not measure.any_cross(gear.outlines.flat_map(each => measure.edges(each.points)))
    wood = wood_left(gear, F64(blade) / 10.0)
    expect wood.hub >= F64(hub) and wood.rim >= F64(rim) and wood.spoke >= F64(spoke) - 0.002
  }
}

test "a gear is solid if it has no room for cutouts, or none are wanted" {
  page = drawn(each("12:14", "12:60,spokes=0", "12:60,hub=1000", "12:60,spokes=100"))
  expect svg_reader.with_role(page, "template").all(gear => gear.outlines.size == 1)
}

test "the meshed view shows teeth in gaps, at the distance that it gives" {
  kind = each(Kind.all)
  view =
    svg_reader.with_role(drawn("{each(9, 20)}:{kind.name}{each(36, 37)},spokes=0"), "meshed")[0]
  [mate, gear] = view.outlines.map(each => each.points) else panic("expected two outlines")
  expect not measure.any_cross(measure.edges(mate) + measure.edges(gear))

  // With 0.4 mm of play, there's a little under 0.2 mm on each side of a tooth.
  expect gear.map(at => measure.distance_within(mate, at, 1.0)).min() is some(gap)
    and 0.17 < gap < 0.2

  axle = view.circles.last_where(circle => circle.role == "drill") else panic("expected an axle")
  distance = match kind {
    :gear | :ring => point(view.circles[0].x - axle.x, view.circles[0].y - axle.y).length()
    :rack => axle.y - mate.map(at => at.y).sorted()[0]
  }

  expect view.texts[0].strip_suffix(" mm")?.to_float() is some(given)
    and given.is_near(distance, 0.006)
}

test "the meshed view gives the room that a pair needs" {
  expect svg_reader.with_role(drawn("21:41"), "meshed")[0].texts[1] == "256.00 mm"
  expect svg_reader.with_role(drawn("21:rack10"), "meshed")[0].texts[1] == "125.66 mm"
}

test "each small gear has a close-up, with both flanks of the unshifted tooth in red" {
  (text, small_gears) = each(("18:40", 0), ("17:rack9", 1), ("40:9", 1), ("9:9", 1), ("9:12", 2))
  close_ups = svg_reader.with_role(drawn(text), "undercut")
  expect close_ups.size == small_gears
  for close_up in close_ups {
    expect close_up.outlines.map(each => each.role).join(" ")
      == "finished undercut undercut finished"
  }
}

fn expect_drawn_or_rejected(wanted: Request) {
  accepted = pair.design(wanted) catch _ { return }
  page = svg([accepted])
  expect not page.lower_ascii().contains("nan") and not page.contains("inf")
  expect svg_reader.with_role(page, "template").size == 2
}

test "any sizes in range are drawn or rejected" (
  teeth: SomeTeeth,
  mate: Kind,
  mate_teeth: SomeTeeth,
  sizes: Sizes,
) {
  distance = if mate is :gear { each(none, sizes.distance) } else { none }
  expect_drawn_or_rejected(Request { teeth, mate, mate_teeth, sizes: Sizes { ..sizes, distance } })
}

test "the ends of the ranges are drawn or rejected" {
  module = each(0.1, 100.0)
  thickness = each(0.1, 1000.0)
  sizes = Sizes {
    module,
    play: module * each(0.0, 1.0),
    blade: module * each(0.0, 0.4),
    axle: 0.1,
    hub: thickness,
    rim: thickness,
    spokes: each(2, 100),
    spoke_width: thickness,
  }

  (teeth, mate_teeth) = each((3, 3), (5, 40), (17, 26), (40, 3))
  expect_drawn_or_rejected(Request { teeth, mate: each(Kind.all), mate_teeth, sizes })
}
