// These tests saw the printed templates out, and measure the wood.
import math { pi }
import ./measure
import ./plane { Point }
import ./samples { designed, drawn }
import ./svg_reader { numbers_in }
import ./workshop { slop }

// Labels are rounded to a hundredth of a millimeter.
const label_slop = 0.005 + slop

fn expect_same_path(one: [Point], other: [Point]) {
  for at in one { expect measure.distance_within(other, at, 0.1) <= slop }
  for at in other { expect measure.distance_within(one, at, 0.1) <= slop }
}

test "sawing down the middle of the line leaves the finished shape, all the way around" {
  text = "{each("7:12", "9:ring20", "14:rack4")},blade={each(0.0, 0.3, 1.5)}"
  pair = designed(text)
  (gear, mate) = workshop.pieces(drawn(text), pair.request.sizes.blade)
  expect_same_path(gear.edge, pair.gear.outline(0.0))

  corner = if mate.kind is :rack { point(-2.0 * pi, pair.mate.back()) } else { point(0.0, 0.0) }
  expect_same_path(mate.edge, pair.mate.outline(0.0).map(at => at - corner))
}

test "a gear's label gives its teeth, its size across the tips and its axle hole" {
  page = drawn("{each(8, 21)}:30,blade=1,axle=7.5")
  (first, second) = workshop.pieces(page, 1.0)
  for at, template in svg_reader.with_role(page, "template") {
    gear = if at == 0 { first } else { second }
    teeth = measure.rises(gear.edge, each => each.length() > gear.tips() - 1.0)
    expect template.texts[0] == "{teeth}-tooth gear"

    [across, axle] = numbers_in(template.texts[1]) else panic("expected two numbers")
    expect template.texts[1] == "{across.to_fixed(2)} mm across, 7.5 mm axle"
    expect across.is_near(2.0 * gear.tips(), label_slop)
    expect axle == 2.0 * template.circles[0].radius
  }
}

test "a sawn ring has its rim, and is as large as its label says" {
  blade = each(0.0, 1.0)
  page = drawn("12:ring48,rim=11,blade={blade}")
  (_, ring) = workshop.pieces(page, blade)
  expect (ring.outside - ring.roots()).is_near(11.0, slop)

  texts = svg_reader.with_role(page, "template ring")[0].texts
  expect texts[0] == "48-tooth ring gear" and texts[1].ends_with(" mm across")
  expect numbers_in(texts[1])[0].is_near(2.0 * ring.outside, label_slop)
}

test "a ring's marks cross its finished rim, on the lines of its crosshairs" {
  (text, roots, outside) = each(("10:ring40", 86.46, 94.46), ("10:ring41,rim=3", 88.46, 91.46))
  (_, ring) = workshop.pieces(drawn(text), 0.3)
  sides = [point(0.0, 1.0), point(0.0, -1.0), point(-1.0, 0.0), point(1.0, 0.0)]
  expect ring.marks.size == 4
  for at, mark in ring.marks {
    [from, to] = mark else panic("expected a straight line")
    expect (from - sides[at] * roots).length() <= label_slop
    expect (to - sides[at] * outside).length() <= label_slop
  }
}

// Where the line through two points crosses the line through two others.
fn crossing(one: (Point, Point), other: (Point, Point)) -> Point {
  along = other.1 - other.0
  one.0.mix(one.1, (other.0 - one.0).cross(along) / (one.1 - one.0).cross(along))
}

// Four tooth counts in a row put the marks on teeth, in gaps and on flanks.
test "a sawn ring keeps all four marks, and they lead back to its center" {
  (teeth, module, blade, rim) =
    each((10, 4.0, 0.3, 8.0), (20, 4.0, 0.0, 0.1), (7, 9.0, 2.0, 0.5), (18, 0.5, 0.1, 30.0))
  sizes = "module={module},blade={blade},rim={rim},play=0.1,axle=1"
  (_, ring) = workshop.pieces(drawn("{teeth}:ring{each(40..44)},{sizes}"), blade)
  for mark in ring.marks {
    expect mark[0].length().is_near(ring.roots(), slop)
    expect mark[1].length().is_near(ring.outside, slop)
    for at in plane.spread(0.0, 1.0, 10).map(share => mark[0].mix(mark[1], share)) {
      expect not measure.encloses(ring.edge, at) or measure.distance_to(ring.edge, at) <= slop
    }
  }

  // The true center is the one that the teeth are evenly set around.
  [above, below, left, right] = ring.marks else panic("expected four marks")
  center = point(ring.edge.sum(at => at.x), ring.edge.sum(at => at.y)) / F64(ring.edge.size)
  for end in 0..2 {
    found = crossing((above[end], below[end]), (left[end], right[end]))
    expect (found - center).length() <= 0.001
  }
}

test "a sawn rack has its rim, and is as large as its label says" {
  blade = each(0.0, 0.3, 2.0)
  rim = each(0.5, 11.0)
  page = drawn("{each(9, 20)}:rack7,rim={rim},blade={blade}")
  (_, rack) = workshop.pieces(page, blade)
  expect rack.roots().is_near(rim, slop)

  texts = svg_reader.with_role(page, "template rack")[0].texts
  expect texts[0] == "7-tooth rack"
  [length, height] = numbers_in(texts[1]) else panic("expected two numbers")
  expect length.is_near(measure.range(rack.edge, at => at.x).1, label_slop)
  expect height.is_near(rack.tips(), label_slop)
}

test "two sawn racks butt together with no break in their teeth" {
  blade = each(0.0, 2.0)
  (_, short) = workshop.pieces(drawn("20:rack3,blade={blade}"), blade)
  (_, long) = workshop.pieces(drawn("20:rack6,blade={blade}"), blade)
  length = measure.range(short.edge, at => at.x).1
  butted = short.edge + short.edge.map(at => at + point(length, 0.0))
  for at in butted { expect measure.distance_to(long.edge, at) <= slop }
}

test "the heading says which side of the line to saw on" {
  (blade, advice) = each(
    ("0", "Saw in the waste, up to the middle of the line."),
    ("0.3", "Saw down the middle of the line."),
  )
  heading = svg_reader.with_role(drawn("20:rack5,blade={blade}"), "heading")[0]
  expect heading.texts[0] == "20-tooth gear and 5-tooth rack"
  expect heading.texts[1] == "Sizes: module 4 mm, play 0.4 mm, blade {blade} mm. {advice}"
}
