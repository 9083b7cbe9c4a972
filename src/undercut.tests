import ./form { Kind }
import ./measure
import ./pair
import ./request { Request, Sizes }
import ./samples { designed, drawn, is_accepted, requested }
import ./svg_reader { numbers_in }
import ./workshop

fn gear_on_rack(teeth: Int) -> Part {
  pair.design(Request { teeth, mate: :rack, mate_teeth: 10, sizes: Sizes { play: 0.0 } }).gear
}

test "a gear is shifted just when it would be undercut, and then it isn't" {
  gear = gear_on_rack(each(5..30))
  expect (bite(unshifted(gear)) is not none) == (gear.form.teeth < 18)
  expect (draw(gear) is not none) == (gear.form.teeth < 18)
  expect bite(gear) is none
  if gear.form.teeth < 18 { expect neck(gear).x > neck(unshifted(gear)).x }
}

test "a rack's tip, rolled past the gear, goes where the close-up says" {
  gear = unshifted(gear_on_rack(8))
  path = rack_tip_path(gear, -4.0, 4.0)
  corner = 4.0 * (3.14159265 / 4.0 + 20.0.to_radians().tan())
  var deepest = 0.0
  for slide in plane.spread(corner, corner + 14.0, 50) {
    at = plane.turned(point(corner - slide, 12.0), -slide / 16.0)
    expect measure.distance_to(path, at) < 0.02
    if measure.encloses(gear.outline(0.0), at) {
      deepest = max(deepest, measure.distance_to(gear.outline(0.0), at))
    }
  }

  expect deepest > 0.1
}

test "the close-up can be drawn with as much play as any pair accepts" {
  teeth = each(5..18)
  mate = each(Kind.all)
  mate_teeth = each(10, 24, 500)
  for tenths in 0..130 {
    request = Request { teeth, mate, mate_teeth, sizes: Sizes { play: F64(tenths) / 10.0 } }
    accepted = pair.design(request) catch _ { continue }
    expect draw(accepted.gear) is not none
  }
}

// The width of a wheel's first tooth at a radius, as the angle between its flanks.
fn angle_across(edge: [Point], radius: F64) -> F64 {
  var least = F64.infinity()
  for (from, to) in measure.edges(edge) {
    if (from.length() < radius) == (to.length() < radius) { continue }
    crossing = from.mix(to, (radius - from.length()) / (to.length() - from.length()))
    least = min(least, crossing.x.atan2(crossing.y).abs())
  }

  2.0 * least
}

test "no sawn tooth is cut in under its flanks, whatever its mate" {
  page = drawn("{each(7, 10, 17, 18)}:{each("9", "45", "ring40", "rack5")}")
  (first, second) = workshop.pieces(page, 0.3)
  for gear in [first, second].filter(piece => piece.kind is :gear) {
    // Seen from the axle, a tooth only gets wider from its tip down to its root.
    var widest = 0.0
    for radius in plane.spread(gear.tips() - 0.01, gear.roots() + 0.01, 40) {
      angle = angle_across(gear.edge, radius)
      expect angle >= widest - 2.0 * workshop.slop / radius
      widest = max(widest, angle)
    }
  }
}

test "a sawn gear has the shift that the handbooks ask for, and that its close-up gives" {
  (teeth, shift) = each((7, 0.5906), (10, 0.4151), (14, 0.1812), (17, 0.0057))
  page = drawn("30:{teeth},module=10,play=0")
  (_, gear) = workshop.pieces(page, 0.3)
  radius = F64(teeth) * 5.0
  width = 10.0 * (1.570796 + 2.0 * shift * 0.363970)
  expect (angle_across(gear.edge, radius) * radius).is_near(width, 2.0 * workshop.slop)

  close_up = svg_reader.with_role(page, "undercut")[0]
  expect close_up.texts[3] == "Shifted out {(10.0 * shift).to_fixed(2)} mm"
}

test "the close-up has the bitten tooth first, and gives each root's true width" {
  page = drawn("{each(7, 12)}:40")
  close_up = svg_reader.with_role(page, "undercut")[0]
  [plain, right_bite, left_bite, shifted] =
    close_up.outlines.map(each => each.points) else panic("expected two teeth and two bites")
  expect close_up.texts[2].starts_with("Unshifted") and close_up.texts[3].starts_with("Shifted")
  expect close_up.text_corners[5].x < 0.0 and close_up.text_corners[6].x > 0.0
  expect (plain + right_bite + left_bite).all(at => at.x < 0.0) and shifted.all(at => at.x > 0.0)

  // A module of 4 is shown as 15.
  arrows = close_up.lines.filter(line => line.role == "measure").map(line => line.points)
  for number, wood in [plain + right_bite, shifted] {
    [left, right] = arrows[5 * number + 2] else panic("expected an arrow")
    expect measure.distance_to(wood, right) < 0.002
    expect numbers_in(close_up.texts[number])[0].is_near((right.x - left.x) * 4.0 / 15.0, 0.006)
  }

  // The second tooth is the one on the template, which is thinnest somewhere inside the base
  // circle.
  (gear, _) = workshop.pieces(page, 0.3)
  widths = plane.spread(gear.roots() + 0.01, gear.roots() + 4.0, 80)
    .map(radius => 2.0 * radius * (angle_across(gear.edge, radius) / 2.0).sin())
  expect widths.min() is some(thinnest) and thinnest.is_near(numbers_in(close_up.texts[1])[0], 0.02)
}

test "only gears under 18 teeth get a close-up, whichever way a distance shifts the others" {
  (text, small_gears) = each(
    ("12:36,distance=100", 1),
    ("36:12,distance=96", 1),
    ("18:18,distance=73", 0),
    ("17:17,distance=69", 2),
    ("20:rack9", 0),
  )
  expect svg_reader.with_role(drawn(text), "undercut").size == small_gears
}

fn design_at(counts: Str, distance: F64) -> pair.Pair { designed("{counts},distance={distance}") }

test "axles can be moved closer right up to where a rack's tip would cut into a gear" {
  (counts, too_close) = each(("20:20", 78.5), ("12:14", 53.0), ("25:9", 68.0), ("18:8", 53.0))
  _ = design_at(counts, too_close) catch :undercut(named) {
    closest = form.last_where(designed(counts).distance(), too_close, trial => {
      is_accepted(requested(counts).with_distance(trial))
    })

    expect design_at(counts, closest - 1e-6) fails :undercut(_)
    tightest = design_at(counts, closest + 1e-6)
    gear = if tightest.mate.form.teeth == named.form.teeth { tightest.mate } else { tightest.gear }
    expect gear.form.teeth == max(tightest.request.teeth, tightest.request.mate_teeth)
    expect bite(gear) is none
    expect bite(Part { ..gear, form: Form { ..gear.form, shift: gear.form.shift - 0.05 } })
      is not none
    return
  }

  panic("a distance that undercuts a gear was accepted")
}

test "the close-up of a gear that's shifted to fit a distance shows the tooth on its template" {
  page = drawn(each("12:14,distance=54", "12:15,distance=57.5", "17:17,distance=72"))
  close_up = svg_reader.with_role(page, "undercut")[1]
  (_, gear) = workshop.pieces(page, 0.3)
  said = svg_reader.with_role(page, "heading")[0].texts.first_where(line => line.contains("to fit"))
    else panic("expected a shift")
  expect close_up.texts[3] == "Shifted out {numbers_in(said)[0].to_fixed(2)} mm"

  // A module of 4 is shown as 15. The tooth's last points only close its outline.
  [_, _, _, tooth] = close_up.outlines.map(each => each.points) else panic("expected no red on it")
  edge = tooth[..tooth.size - steps - 1]
  tip = edge[edge.size / 2]
  on_gear = edge.map(at => (at - tip) * (4.0 / 15.0) + point(0.0, gear.tips()))
  for at in on_gear { expect measure.distance_to(gear.edge, at) <= workshop.slop }

  // Its root is measured on the wood, in the lower part of the tooth.
  [_, right] = close_up.strokes("measure")[7] else panic("expected an arrow")
  measured = (right - tip) * (4.0 / 15.0) + point(0.0, gear.tips())
  expect measure.distance_to(gear.edge, measured) <= workshop.slop
  expect gear.roots() + 0.5 < measured.length() < gear.roots() + 3.0
  expect numbers_in(close_up.texts[1])[0].is_near(2.0 * measured.x, 0.01)

  // The path of the rack's tip is long enough to see.
  paths = close_up.lines.filter(line => line.role != "measure").map(line => line.points)
  expect paths.size == 4 and paths.all(path => (path[steps] - path[0]).length() > 5.0)
}

test "a close-up can be drawn at any distance and with any play that's accepted" {
  (teeth, mate_teeth) = each((5, 10), (5, 17), (8, 8), (12, 15), (17, 17), (5, 400))
  counts = "{teeth}:{mate_teeth}"
  usual = designed("{counts},play=0").distance()
  for moved in plane.spread(-4.0, 4.0, 16) {
    for play in plane.spread(0.0, 12.0, 24) {
      text = "{counts},distance={usual + moved},play={play}"
      accepted = designed(text) catch _ { continue }
      for gear in accepted.distinct_parts() {
        expect (draw(gear) is not none) == (gear.form.teeth < 18)
      }
    }
  }
}
