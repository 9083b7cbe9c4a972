import ./form { Kind }
import ./measure
import ./pair
import ./request { Request, Sizes }

fn gear_on_rack(teeth: Int) -> Part {
  pair.design(Request { teeth, mate: :rack, mate_teeth: 10, sizes: Sizes { play: 0.0 } }).gear
}

test "a gear is shifted just when it would be undercut, and then it isn't" {
  gear = gear_on_rack(each(5..30))
  expect (bite(unshifted(gear)) is not none) == (gear.form.teeth < 18)
  expect (draw(gear) is not none) == (gear.form.teeth < 18)
  expect bite(gear) is none
  if gear.form.teeth < 18 { expect neck(gear).x > neck(unshifted(gear)).x }
}

test "a rack's tip, rolled past the gear, goes where the close-up says" {
  gear = unshifted(gear_on_rack(8))
  path = rack_tip_path(gear, -4.0, 4.0)
  corner = 4.0 * (3.14159265 / 4.0 + 20.0.to_radians().tan())
  var deepest = 0.0
  for slide in plane.spread(corner, corner + 14.0, 50) {
    at = plane.turned(point(corner - slide, 12.0), -slide / 16.0)
    expect measure.distance_to(path, at) < 0.02
    if measure.encloses(gear.outline(0.0), at) {
      deepest = max(deepest, measure.distance_to(gear.outline(0.0), at))
    }
  }

  expect deepest > 0.1
}

test "the close-up can be drawn with as much play as any pair accepts" {
  teeth = each(5..18)
  mate = each(Kind.all)
  mate_teeth = each(10, 24, 500)
  for tenths in 0..130 {
    request = Request { teeth, mate, mate_teeth, sizes: Sizes { play: F64(tenths) / 10.0 } }
    accepted = pair.design(request) catch _ { continue }
    expect draw(accepted.gear) is not none
  }
}
