import math { pi }
import ./form { Teeth }
import ./plane { Point, point }
import ./request { Sizes }
import ./samples { ask, drawn }
import ./workshop { slop }

test "large gears are standard, as in the handbooks" {
  pair = ask(20, :gear, 40)
  expect pair.distance() == 120.0
  expect pair.contact().is_near(1.635, 0.001)
  expect pair.gear.form.shift == 0.0 and pair.mate.form.shift == 0.0
}

test "it doesn't matter which gear is named first" {
  expect ask(9, :gear, 30).distance() == ask(30, :gear, 9).distance()
  expect ask(9, :gear, 30).gear == ask(30, :gear, 9).mate
}

expect ask(12, :ring, 48).distance() == 72.0
expect ask(4, :gear, 40) fails :lets_go(_)
expect ask(6, :gear, 6) fails :lets_go(_)
expect ask(20, :gear, 40, Sizes { play: 8.0 }) fails :lets_go(_)
expect ask(20, :gear, 40, Sizes { play: 1000.0 }) fails :too_much_play
expect ask(20, :gear, 40, Sizes { blade: 5.0 }) fails :blade_too_wide(_)
expect ask(40, :gear, 10, Sizes { axle: 35.0 }) fails :axle_too_wide(_)
expect ask(30, :ring, each(3, 29, 30, 31, 32, 35)) fails :ring_too_small

test "an axle is accepted right up to the sawn roots, whichever gear comes first" {
  counts = each("36:12", "12:36", "9:7", "7:9", "21:20", "15:15", "12:ring40", "30:rack3")
  (first, second) = workshop.pieces(drawn(counts), 0.3)
  roots = 2.0
    * if second.kind is :gear { min(first.roots(), second.roots()) } else { first.roots() }
  expect drawn("{counts},axle={roots - 2.0 * slop}") succeeds

  _ = drawn("{counts},axle={roots + 2.0 * slop}") catch :axle_too_wide(widest) {
    expect widest.is_near(roots, 2.0 * slop)
    return
  }

  panic("an axle that cuts through the roots was accepted")
}

// Where a corner of a gear's tip is after the gear turns, as the ring sees it. The tooth starts in
// the middle of a gap, on the y axis.
fn corner_in_ring(gear: Part, ring: Part, side: F64, turn: F64) -> Point {
  corner = gear.place(side * gear.form.flank(gear.tip), gear.tip)
  axle = point(0.0, ring.radius_at(0.0) - gear.radius_at(0.0))
  ring_turn = turn * F64(gear.form.teeth) / F64(ring.form.teeth)
  plane.turned(axle + plane.turned(corner, turn), -ring_turn)
}

// Follows both corners until they leave the gap, and says whether either goes into the ring's wood.
fn scrapes(gear: Part, ring: Part) -> Bool {
  [-1.0, 1.0].any(side => {
    exit = form.last_where(0.0, pi, turn => {
      corner_in_ring(gear, ring, side, turn).length() >= ring.radius_at(ring.tip)
    })

    plane.spread(0.0, exit, 100).any(turn => {
      at = corner_in_ring(gear, ring, side, turn)
      half_gap = ring.form.pitch() / 2.0 - ring.form.flank(ring.radius_at(0.0) - at.length())
      at.x.atan2(at.y).abs() * ring.radius_at(0.0) > half_gap + 1e-9
    })
  })
}

test "a ring is too small just when its gear's tips would scrape it" {
  teeth: Teeth = each(5, 8, 12, 17, 18, 25, 40, 70, 100, 300, 9980)
  mate_teeth = teeth + each(1..=20)
  shift = form.shift_against_undercut(teeth, 4.0)
  inner = Form { kind: :gear, teeth, module: 4.0, shift }
  outer = Form { kind: :ring, teeth: mate_teeth, module: 4.0, shift: -shift }
  gear = Part { form: inner, tip: tip_height(inner, outer, 0.0), reach: -4.0, rim: 8.0 }
  ring = Part { ..gear, form: outer, tip: tip_height(outer, inner, 0.0) }
  if scrapes(gear, ring) {
    expect ask(teeth, :ring, mate_teeth, Sizes { play: 0.0 }) fails :ring_too_small
  } else {
    expect ask(teeth, :ring, mate_teeth, Sizes { play: 0.0 }) succeeds
  }
}
