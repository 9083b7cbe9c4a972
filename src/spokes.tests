import ./form { Form, Teeth }
import ./measure
import ./samples { drawn }
import ./workshop

fn gear_with(teeth: Teeth, module: F64) -> Part {
  shape = Form { kind: :gear, teeth, module, shift: 0.0 }
  Part { form: shape, tip: module, reach: -module, rim: 8.0 }
}

test "the check refuses a line that's too near the hub or the rim, even between its points" {
  gear = gear_with(40, 4.0)
  sizes = Sizes { axle: 6.0, hub: 8.0, rim: 9.0 }
  highest = gear.radius_at(gear.root()) - 10.0
  (bottom, top, is_safe) = each(
    (12.001, highest - 0.001, true),
    (11.999, highest - 0.001, false),
    (12.001, highest + 0.001, false),
    (F64.nan(), highest - 0.001, false),
  )

  // Each side of the triangle takes a turn at being the one that closes the line.
  corners = [point(-20.0, bottom), point(20.0, bottom), point(0.0, top)]
  start = each(0..3)
  line = List.filled_by(3, at => corners[(start + at) % 3])
  expect leaves_hub_and_rim(line, gear, sizes, blade: 2.0) == is_safe
}

test "the check refuses a line that goes around the hub, which would cut it loose" {
  square = [point(30.0, 30.0), point(-30.0, 30.0), point(-30.0, -30.0), point(30.0, -30.0)]
  diamond = [point(30.0, 0.0), point(0.0, -30.0), point(-30.0, 0.0), point(0.0, 30.0)]
  expect not leaves_hub_and_rim(each(square, diamond), gear_with(40, 4.0), Sizes {}, blade: 0.3)
}

test "cutouts pass the check for any gear and sizes" (teeth: Teeth, sizes: Sizes) {
  lines = cutouts(gear_with(teeth, sizes.module), sizes, each(0.0, sizes.blade))
  expect lines.is_empty() or lines.size == sizes.spokes
}

test "the largest gear has its cutouts, at the ends of the ranges" {
  thickness = each(0.1, 1000.0)
  sizes = Sizes {
    blade: each(0.0, 100.0),
    axle: thickness,
    hub: thickness,
    rim: thickness,
    spokes: each(2, 3, 100),
    spoke_width: each(0.1, 1000.0),
  }

  expect cutouts(gear_with(10_000, 100.0), sizes, sizes.blade).size == sizes.spokes
}

test "a gear is only solid if a cutout's round corners wouldn't fit" {
  gear = gear_with(40, 4.0)
  (spare_room, count) = each((6.1, 5), (5.9, 0))
  hub = gear.radius_at(gear.root()) - 3.0 - 8.0 - spare_room
  expect cutouts(gear, Sizes { axle: 6.0, hub, rim: 8.0 }, 0.3).size == count
}

test "every sawn spoke has the chosen width" {
  count = each(2, 5, 7)
  (_, gear) = workshop.pieces(drawn("9:40,blade=1,spokes={count},spoke-width=6.5"), 1.0)
  expect gear.cutouts.size == count
  for at, one in gear.cutouts {
    next = gear.cutouts[(at + 1) % count]
    expect measure.range(one, each => measure.distance_to(next, each)).0.is_near(6.5, workshop.slop)
  }
}

// The radius of the circle through three points.
fn bend_radius(one: Point, two: Point, three: Point) -> F64 {
  sides = (two - one).length() * (three - two).length() * (one - three).length()
  sides / (2.0 * (two - one).cross(three - one).abs())
}

test "a cutout's corners have a radius of 3 mm or the blade's width, whichever is more" {
  (blade, radius) = each((0.3, 3.0), (5.0, 5.0))
  edge = cutouts(gear_with(40, 10.0), Sizes { blade, spokes: each(3, 12) }, 0.0)[0]
  bends = List.filled_by(edge.size - 2, at => bend_radius(edge[at], edge[at + 1], edge[at + 2]))
  expect bends.min() is some(tightest) and tightest.is_near(radius, 1e-6)
}
