// A close-up of where a small gear would be undercut, beside the shifted tooth that's drawn
// instead.
//
// The worst mate is a rack. As its tip swings through a gap it makes a loop, and on an unshifted
// gear with too few teeth that loop cuts into the root.
import ./drawing { Figure }
import ./form { Form }
import ./part { Part }
import ./plane { Loop, Point, point }
import ./words

// The close-up is the same size on paper whatever the module, as if the module were this.
const shown_module = 15.0
const steps = 40

// A gear with this many teeth needs no shift against undercut.
const fewest_unshifted = 18

// The lowest height that a rack's tip comes to.
fn rack_reach(gear: Part) -> F64 { gear.form.shift - gear.form.module }

// How far the rack slides while a corner of its tip rises from its lowest to `height`.
fn slide_to(gear: Part, height: F64) -> F64 {
  max(gear.radius_at(height).powi(2) - gear.radius_at(rack_reach(gear)).powi(2), 0.0).sqrt()
}

// Where that corner is, as the gear sees it.
fn rack_tip(gear: Part, slide: F64) -> Point {
  lowest = rack_reach(gear)
  along = gear.form.flank(0.0) - lowest * form.pressure_angle.tan()
  gear.advanced(point(-slide, gear.radius_at(lowest)), along + slide)
}

fn rack_tip_path(gear: Part, from: F64, to: F64) -> List<Point> {
  plane.spread(slide_to(gear, from), slide_to(gear, to), steps).map(slide => rack_tip(gear, slide))
}

// The wood that the rack's tip would need out of the right flank, if any.
fn bite(gear: Part) -> Loop? {
  // If the tip cuts in anywhere, it does so where the involute begins.
  base = try gear.form.base_height()
  if base <= rack_reach(gear) or not cuts_in(gear, base) { return none }

  low = form.last_where(base, rack_reach(gear), height => cuts_in(gear, height))
  high = form.last_where(base, 0.0, height => cuts_in(gear, height))
  flank = plane.spread(high, low, steps).map(height => gear.place(gear.form.flank(height), height))
  rack_tip_path(gear, low, high) + flank
}

fn cuts_in(gear: Part, height: F64) -> Bool {
  flank = gear.place(gear.form.flank(height), height)
  rack_tip(gear, slide_to(gear, height)).x < flank.x - 1e-9 * gear.form.module
}

// A tooth's root is what's inside the base circle. A gear that's shifted far out has little or
// none of its tooth there, so its root goes up to the foot of the flank.
fn top_of_root(gear: Part) -> F64 {
  base = gear.radius_at(0.0) * form.pressure_angle.cos()
  is_far_out = gear.radius_at((gear.root() + gear.reach) / 2.0) >= base
  if is_far_out { gear.radius_at(gear.reach) + 1e-6 } else { base }
}

// The point on the right flank where the root is thinnest.
fn neck(gear: Part) -> Point {
  top = top_of_root(gear)
  edge = gear.half_tooth(0.0) + (bite(gear) else [])
  edge.filter(at => at.length() < top).min_by(at => at.x) else panic("a tooth has a root")
}

fn unshifted(gear: Part) -> Part {
  standard = Form { ..gear.form, shift: 0.0 }
  tip = standard.sturdy_tip(standard.full_height())
    else panic("a pair with that much play is rejected")
  Part { ..gear, form: standard, tip, reach: -standard.module }
}

// Enlarges a path on the gear, and moves the middle of its first tooth to (x, 0).
fn shown(gear: Part, x: F64, path: [Point]) -> List<Point> {
  scale = shown_module / gear.form.module
  path.map(at => (at - gear.place(0.0, 0.0)) * scale + point(x, 0.0))
}

fn both_sides(path: [Point]) -> List<List<Point>> { [path, path.map(at => point(-at.x, at.y))] }

fn add_tooth(edit figure: Figure, gear: Part, x: F64) {
  half_pitch = gear.form.pitch() / 2.0
  body = plane.spread(half_pitch, -half_pitch, steps)
    .map(along => gear.place(along, -2.0 * gear.form.module))
  figure.add(:outline(:light_wood, shown(gear, x, plane.mirrored(gear.half_tooth(0.0)) + body)))

  // On a gear that's shifted far out, the rack's tip never comes down to the pitch line.
  lowest = rack_reach(gear)
  highest = max(0.3 * gear.form.module, lowest + 0.5 * gear.form.module)
  for path in both_sides(rack_tip_path(gear, lowest, highest)) {
    figure.add(:line(:tip_path, shown(gear, x, path)))
  }

  if bite(gear) is some(lost) {
    for side in both_sides(lost) { figure.add(:outline(:undercut, shown(gear, x, side))) }
  }

  right = neck(gear)
  ends = shown(gear, x, [point(-right.x, right.y), right])
  figure.add_width(ends[0], ends[1], ends[0].y, words.mm(2.0 * right.x), lift: -4.0)
}

// Returns none for a part that wouldn't be undercut without a shift.
pub fn draw(gear: Part) -> Figure? {
  if gear.form.kind is not :gear or gear.form.teeth >= fewest_unshifted { return none }
  apart = 1.9 * shown_module
  var figure = Figure { role: "undercut" }
  add_tooth(edit figure, unshifted(gear), -apart)
  add_tooth(edit figure, gear, apart)

  below = figure.bounds().low.y - 4.0
  figure.add(:text(:label, point(-apart, below), "Unshifted: undercut in red"))
  figure.add(:text(:label, point(apart, below), "Shifted out {words.shift(gear)}"))
  figure.add_below(:detail, 0.0, "A tooth of the {words.part_name(gear)}, not to scale.")
  figure.add_below(:detail, 0.0, "The dashes are the path of a rack's tip, the worst case.")
  figure
}
