import ./form { Kind, Teeth }
import ./measure

fn standard(kind: Kind, teeth: Teeth) -> Part {
  Part { form: Form { kind, teeth, module: 4.0, shift: 0.0 }, tip: 4.0, reach: -4.0, rim: 8.0 }
}

test "an outline has its teeth, and doesn't cross itself" {
  part = standard(each(Kind.all), each(36, 61))
  outline = part.outline(each(0.0, 0.3, 2.5))
  teeth = measure.rises(outline, at => match part.form.kind {
    :gear | :ring => at.length() > F64(part.form.teeth) * 2.0
    :rack => at.y > 0.0
  })

  expect teeth == part.form.teeth
  expect not measure.any_cross(measure.edges(outline))
}

test "the count of teeth notices one that's missing" {
  part = standard(each(Kind.all), 36)
  line = part.outline(0.3)
  tooth = part.tooth(0.15).size
  expect part.teeth_on(line, 0.3) == 36
  expect part.teeth_on(line[tooth..], 0.3) == 35
  expect part.teeth_on(line[tooth / 2..] + line[..tooth / 2], 0.3) == 36
  expect part.teeth_on([], 0.3) == 0
}

test "a gear's flank is traced by a string that unwinds from the base circle" {
  base = 40.0 * 20.0.to_radians().cos()
  flank = standard(:gear, 20).half_tooth(0.0).filter(at => base + 0.01 < at.length() < 43.99)
  expect flank.size >= 10

  // Wound back onto the circle, the string's end always lands in the same place.
  landings = flank.map(at => {
    string = (at.length_squared() - base * base).sqrt()
    at.y.atan2(at.x) + string.atan2(base) - string / base
  })

  for landing in landings { expect landing.is_near(landings[0], 1e-9) }
}

test "a blade that follows the line just grazes the finished edge" {
  part = standard(each(Kind.all), 36)
  blade = each(0.3, 2.5)
  finished = part.outline(0.0)
  line = part.outline(blade)
  for at in part.tooth(blade / 2.0) {
    expect measure.distance_to(finished, at).is_near(blade / 2.0, 2.0 * plane.tolerance)
    expect measure.encloses(finished, at) == (part.form.kind is :ring)
  }

  for at in part.tooth(0.0) {
    expect measure.distance_to(line, at).is_near(blade / 2.0, 2.0 * plane.tolerance)
  }
}

test "a ring's widest blade fits the hollow of its flanks, as well as its gaps" {
  ring = Part { ..standard(:ring, 34), tip: 4.095 }
  base = 68.0 * 20.0.to_radians().cos()
  expect ring.widest_blade().is_near(2.0 * (63.905.powi(2) - base.powi(2)).sqrt(), 1e-6)
}

test "the root is the lowest point of a gap" {
  gear = standard(:gear, 20)
  expect gear.outline(0.0).map(at => at.length()).min() is some(nearest)
    and nearest.is_near(gear.radius_at(gear.root()), 1e-9)

  ring = standard(:ring, 40)
  expect ring.outline(0.0).map(at => at.length()).max() is some(farthest)
    and farthest.is_near(ring.radius_at(ring.root()), 1e-9)
}

test "a rack is a whole number of pitches long, plus the blade" {
  blade = each(0.0, 1.0)
  xs = standard(:rack, 10).outline(blade).map(at => at.x).sorted()
  expect (xs[xs.size - 1] - xs[0]).is_near(40.0 * pi + blade, 1e-9)
}
