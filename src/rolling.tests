// Puts parts on their axles and turns them, as a builder would. It uses only their edges, the tooth
// counts and the distance that the drawing gives. The edges are either the outlines that were
// designed, or what's left of the printed templates once they've been sawn.
import math { pi, tau }
import ./form { Kind, Teeth }
import ./measure
import ./pair { Pair }
import ./plane { Loop, Point, point }
import ./request { Request, Sizes }
import ./samples { is_accepted, requested }
import ./sheet
import ./svg_reader
import ./workshop

// Each outline is made of straight pieces, which may stray this far between them.
const slop = 0.005

// The drawing's numbers are rounded too, and so is the distance that it gives.
const sawn_slop = 0.008

data Assembly { request: Request, gear: Loop, mate: Loop, distance: F64 }

// What the drawing says on the line of its heading that starts with these words.
fn numbers_said(page: Str, start: Str) -> List<F64> {
  lines = svg_reader.with_role(page, "heading")[0].texts
  svg_reader.numbers_in(lines.first_where(line => line.starts_with(start)) else panic("no {start}"))
}

fn sawn(request: Request) -> Assembly {
  page = sheet.svg([pair.design(request)])
  (gear, mate) = workshop.pieces(page, request.sizes.blade)
  first_tooth = point(if mate.kind is :rack { pi * request.sizes.module / 2.0 } else { 0.0 }, 0.0)
  Assembly {
    request,
    gear: gear.edge,
    mate: mate.edge.map(at => at - first_tooth),
    distance: numbers_said(page, "Drill")[0],
  }
}

// The two edges after `turn` teeth have gone by, with the mate pushed ahead by `push` mm.
fn Assembly.posed(self, turn: F64, push: F64) -> (Loop, Loop) {
  teeth = F64(@request.teeth)
  mate_teeth = F64(@request.mate_teeth)
  spun = @gear.map(at => plane.turned(at, pi + tau * (turn + 0.5) / teeth))
  if @request.mate is :rack {
    // The rack is put back by whole teeth before the gear would run off its end.
    run = mate_teeth - 3.0
    slide = (turn - run * (turn / run).floor() - run - 1.0) * pi * @request.sizes.module + push
    back = measure.range(@mate, at => at.y).0
    return (spun, @mate.map(at => at + point(slide, -back - @distance)))
  }

  side = if @request.mate is :ring { -1.0 } else { 1.0 }
  rolling_radius = @distance * mate_teeth / (mate_teeth + side * teeth)
  angle = -side * (tau * turn / mate_teeth + push / rolling_radius)
  (spun.map(at => at + point(0.0, side * @distance)), @mate.map(at => plane.turned(at, angle)))
}

// How near some points come to the wood that `path` bounds. It's negative if one is in the wood.
fn clearance(points: [Point], path: [Point], is_hole: Bool) -> F64 {
  (low, high) = measure.range(path, at => at.y)
  var least = F64.infinity()
  for at in points {
    if not is_hole and not (low - 0.1 <= at.y <= high + 0.1) { continue }
    in_wood = measure.encloses(path, at) != is_hole
    distance = measure.distance_within(path, at, if in_wood { F64.infinity() } else { 0.1 })
    least = min(least, if in_wood { -distance } else { distance })
  }

  least
}

fn Assembly.gap(self, turn: F64, push: F64) -> F64 {
  (gear, mate) = @posed(turn, push)
  min(clearance(gear, mate, @request.mate is :ring), clearance(mate, gear, false))
}

// With the play taken up, the teeth have to touch at every moment, and never overlap. That shows
// that they turn at a steady ratio, that none lets go early, and that the play is what was asked.
fn expect_to_roll(pair: Pair, steps: Int) {
  designed = Assembly {
    request: pair.request,
    gear: pair.gear.outline(0.0),
    mate: pair.mate.outline(0.0),
    distance: pair.distance(),
  }

  for step in 0..steps {
    expect designed.gap(F64(step) / F64(steps), pair.request.sizes.play / 2.0).is_near(0.0, slop)
  }
}

// The same for sawn templates. Each step is on another tooth, and takes up the play the other way.
fn expect_to_roll_once_sawn(request: Request, steps: Int) {
  wood = sawn(request)
  for step in 0..steps {
    push = request.sizes.play * if step % 2 == 0 { 0.5 } else { -0.5 }
    expect wood.gap(F64(step) + F64(step) / F64(steps), push).is_near(0.0, sawn_slop)
  }
}

test "pairs of every kind turn smoothly, with the play that was asked for" {
  (teeth, mate, mate_teeth): (Teeth, Kind, Teeth) = each(
    (20, :gear, 31),
    (8, :gear, 8),
    (6, :gear, 40),
    (25, :gear, 9),
    (6, :rack, 7),
    (17, :rack, 9),
    (7, :ring, 30),
    (18, :ring, 40),
  )
  sizes = Sizes { play: each(0.0, 0.5) }
  expect_to_roll(pair.design(Request { teeth, mate, mate_teeth, sizes }), 12)
}

test "the smallest ring that's accepted doesn't jam" {
  teeth: Teeth = each(7, 12, 30)
  for mate_teeth in teeth..teeth + 12 {
    request = Request { teeth, mate: :ring, mate_teeth, sizes: Sizes { play: 0.0 } }
    tightest = pair.design(request) catch _ { continue }
    expect_to_roll(tightest, 24)
    return
  }

  panic("no ring was accepted")
}

type FewTeeth = Int where 5 <= it <= 30
type Tenths = Int where 0 <= it <= 12

test "any pair that's accepted turns smoothly" (
  teeth: FewTeeth,
  mate: Kind,
  more: FewTeeth,
  play: Tenths,
) {
  mate_teeth = if mate is :ring { teeth + more } else { more }
  sizes = Sizes { module: 2.0, play: F64(play) / 10.0, axle: 2.0 }
  accepted = pair.design(Request { teeth, mate, mate_teeth, sizes }) catch _ { return }
  expect_to_roll(accepted, 5)
}

test "templates that are sawn, and drilled as the drawing says, turn with the play asked for" {
  counts = each("20:31", "8:8", "25:9", "6:rack7", "17:rack9", "7:ring30", "18:ring40")
  sizes = each("play=0,blade=0", "play=0.5,blade=0.3", "play=0.2,blade=2,module=5,rim=3")
  expect_to_roll_once_sawn(requested("{counts},{sizes}"), 9)
}

test "templates with hundreds of teeth turn smoothly once they're sawn" {
  set_time_limit(120s)
  counts = each("8:240", "1000:6", "150:301", "400:rack30", "9:ring300")
  wood = sawn(request.parse(counts, Sizes { spokes: 0 }))

  // The steps go all the way around the larger wheel, where any error in the pitch has added up.
  most = max(wood.request.teeth, wood.request.mate_teeth)
  for step in 0..7 {
    push = wood.request.sizes.play * if step % 2 == 0 { 0.5 } else { -0.5 }
    expect wood.gap(F64(step * (most - 3) / 6) + F64(step) / 7.0, push).is_near(0.0, sawn_slop)
  }
}

test "templates with no allowance for the blade don't jam, if they're sawn as the drawing says" {
  expect_to_roll_once_sawn(requested("20:40,blade=0"), 4)
}

type Halves = Int where 1 <= it <= 16

test "any templates that are drawn turn smoothly once they're sawn" (
  teeth: FewTeeth,
  mate: Kind,
  more: FewTeeth,
  size: Halves,
  play: Tenths,
  blade: Tenths,
) {
  set_time_limit(120s)
  mate_teeth = if mate is :ring { teeth + more } else { more }
  module = F64(size) / 2.0
  sizes = Sizes {
    module,
    play: module * F64(play) / 20.0,
    blade: module * F64(blade) / 15.0,
    axle: module,
  }

  wanted = Request { teeth, mate, mate_teeth, sizes }
  _ = pair.design(wanted) catch _ { return }
  expect_to_roll_once_sawn(wanted, 5)
}

// The contact ratio by the handbooks' formulas, from the sawn tips and the distance to drill at.
fn measured_contact(request: Request) -> F64 {
  page = sheet.svg([pair.design(request)])
  (gear, mate) = workshop.pieces(page, request.sizes.blade)
  distance = numbers_said(page, "Drill")[0]
  angle = 20.0.to_radians()
  module = request.sizes.module
  radius = F64(request.teeth) * module / 2.0
  base = radius * angle.cos()
  mate_base = F64(request.mate_teeth) * module / 2.0 * angle.cos()
  in_touch = leg(gear.tips(), base) + match request.mate {
    :gear => leg(mate.tips(), mate_base) - leg(distance, base + mate_base)
    :ring => leg(distance, mate_base - base) - leg(mate.tips(), mate_base)
    :rack => (mate.tips() - distance + radius) / angle.sin() - radius * angle.sin()
  }

  in_touch / (pi * module * angle.cos())
}

fn leg(hypotenuse: F64, other: F64) -> F64 { (hypotenuse.powi(2) - other.powi(2)).sqrt() }

test "the sawn teeth have the contact ratio that was worked out, and it's at least 1" (
  teeth: FewTeeth,
  mate: Kind,
  more: FewTeeth,
  play: Tenths,
) {
  mate_teeth = if mate is :ring { teeth + more } else { more }
  wanted = Request { teeth, mate, mate_teeth, sizes: Sizes { module: 10.0, play: F64(play) } }
  accepted = pair.design(wanted) catch _ { return }
  contact = measured_contact(wanted)
  expect contact.is_near(accepted.contact(), 0.002) and contact >= 0.998
}

fn with_play(wanted: Request, play: F64) -> Request {
  Request { ..wanted, sizes: Sizes { ..wanted.sizes, play } }
}

test "a pair is accepted right up to the point where its sawn teeth would let go" {
  counts = each("7:8", "30:9", "20:31", "6:rack7", "20:rack7", "8:ring30")
  wanted = request.parse(counts, Sizes { module: 10.0 })
  most = form.last_where(0.0, 30.0, play => is_accepted(with_play(wanted, play)))
  expect pair.design(with_play(wanted, most + 0.001)) fails :lets_go(_)
  expect measured_contact(with_play(wanted, most)).is_near(1.0, 0.002)
  expect_to_roll_once_sawn(with_play(wanted, most), 9)
}

test "templates for a chosen distance turn at just that distance, with the play asked for" {
  (counts, distance) = each(
    ("10:30", 80.0),
    ("8:32", 80.0),
    ("36:12", 96.0),
    ("12:36", 100.0),
    ("24:24", 97.0),
    ("20:40", 116.0),
    ("20:40", 124.0),
    ("60:7", 132.3),
  )
  sizes = each("play=0,blade=0", "play=0.8,blade=0.5")
  wanted = requested("{counts},distance={distance},{sizes}")
  expect sawn(wanted).distance == distance
  expect_to_roll_once_sawn(wanted, 6)
  expect measured_contact(wanted).is_near(pair.design(wanted).contact(), 0.005)
}

// Plenty of the small pairs are rejected, so this checks that enough of them aren't.
test "pairs turn smoothly once they're sawn, at each distance that's accepted" {
  set_time_limit(120s)
  counts = each("5:17", "9:9", "16:13", "17:17", "19:22", "45:6", "40:41")
  wanted = request.parse(counts, Sizes { spokes: 0, play: each(0.0, 0.6) })
  usual = pair.design(with_play(wanted, 0.0)).distance()
  var accepted = 0
  for moved in [-3.99, -2.0, -0.5, 0.1, 0.4, 2.0, 3.99] {
    at_distance = with_rounded_distance(wanted, usual + moved)
    if not is_accepted(at_distance) { continue }
    expect_to_roll_once_sawn(at_distance, 3)
    accepted += 1
  }

  expect accepted >= 2
}

// To a hundredth of a millimeter, as the drawing gives it.
fn with_rounded_distance(wanted: Request, distance: F64) -> Request {
  wanted.with_distance(distance.round_to(2))
}

type SomeTeeth = Int where 7 <= it <= 60
type Percent = Int where -100 <= it <= 100

test "any templates that are drawn for a distance are uncrossed, and turn at it" (
  counts: (FewTeeth, SomeTeeth),
  size: Halves,
  moved: Percent,
  play: Tenths,
  blade: Tenths,
) {
  set_time_limit(120s)
  module = F64(size) / 2.0
  sizes = Sizes { module, play: 0.0, blade: module * F64(blade) / 15.0, axle: module, spokes: 0 }
  plain = Request { teeth: counts.0, mate: :gear, mate_teeth: counts.1, sizes }
  usual = pair.design(plain) catch _ { return }
  distance = usual.distance() + module * F64(moved) / 100.0
  wanted = with_rounded_distance(with_play(plain, module * F64(play) / 15.0), distance)
  if not is_accepted(wanted) { return }

  page = sheet.svg([pair.design(wanted)])
  expect numbers_said(page, "Drill")[0] == wanted.sizes.distance
  for template in svg_reader.with_role(page, "template") {
    expect not measure.any_cross(measure.edges(template.outlines[0].points))
  }

  expect_to_roll_once_sawn(wanted, 5)
  expect measured_contact(wanted) >= 0.99
}

test "a distance is accepted right up to the point where the sawn teeth would let go" {
  (counts, usual) = each(("9:10", 41.1), ("14:7", 44.7))
  wanted = request.parse(counts, Sizes { play: 1.0 })
  most =
    form.last_where(usual + 0.1, usual + 4.0, at => is_accepted(with_rounded_distance(wanted, at)))
  expect pair.design(with_rounded_distance(wanted, most + 0.01)) fails :lets_go(_)
  expect measured_contact(with_rounded_distance(wanted, most)).is_near(1.0, 0.005)
  expect_to_roll_once_sawn(with_rounded_distance(wanted, most), 9)
}
