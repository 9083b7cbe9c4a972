import ./form { Kind, Teeth }
import ./request { Sizes }

fn ask(teeth: Teeth, mate: Kind, mate_teeth: Teeth, sizes: Sizes = Sizes {}) -> Pair {
  design(Request { teeth, mate, mate_teeth, sizes })
}

test "large gears are standard, as in the handbooks" {
  pair = ask(20, :gear, 40)
  expect pair.distance() == 120.0
  expect pair.contact().is_near(1.635, 0.001)
  expect pair.gear.form.shift == 0.0 and pair.mate.form.shift == 0.0
}

test "shifted gears are spaced as in the handbooks" {
  // Module 3, with 12 and 24 teeth that are shifted by 0.6 and 0.36 modules.
  request = Request { teeth: 12, mate: :gear, mate_teeth: 24, sizes: Sizes { module: 3.0 } }
  expect (54.0 + spacing(request, 0.96 * 3.0).spread).is_near(56.4999, 0.0001)
}

test "it doesn't matter which gear is named first" {
  expect ask(9, :gear, 30).distance() == ask(30, :gear, 9).distance()
  expect ask(9, :gear, 30).gear == ask(30, :gear, 9).mate
}

expect ask(12, :ring, 48).distance() == 72.0
expect ask(4, :gear, 40) fails :lets_go(_)
expect ask(6, :gear, 6) fails :lets_go(_)
expect ask(20, :gear, 40, Sizes { play: 8.0 }) fails :lets_go(_)
expect ask(20, :gear, 40, Sizes { play: 1000.0 }) fails :too_much_play
expect ask(20, :gear, 40, Sizes { blade: 5.0 }) fails :blade_too_wide(_)
expect ask(40, :gear, 10, Sizes { axle: 35.0 }) fails :axle_too_wide(_)
expect ask(30, :ring, each(3, 29, 30, 31, 32, 35)) fails :ring_too_small
