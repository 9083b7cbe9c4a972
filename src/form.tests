fn standard(kind: Kind, teeth: Teeth) -> Form { Form { kind, teeth, module: 1.0, shift: 0.0 } }

// Values from gear handbooks.
expect involute(pressure_angle).is_near(0.014904, 1e-6)
expect standard(:gear, 20).width(1.0).is_near(0.6949, 1e-4)
expect standard(:rack, 20).width(1.0).is_near(0.8429, 1e-4)
expect shift_against_undercut(10, 1.0).is_near(0.4151, 1e-4)
expect shift_against_undercut(17, 1.0) > 0.0
expect shift_against_undercut(18, 1.0) == 0.0

test "a standard tooth is as wide as its gap" (kind: Kind, teeth: Teeth) {
  expect standard(kind, teeth).width(0.0).is_near(pi / 2.0, 1e-9)
}

test "a ring's tooth is the gap of a gear with as many teeth" {
  gear = standard(:gear, 40)
  ring = standard(:ring, 40)
  height = each(-1.0, -0.3, 0.5, 1.0)
  expect (gear.flank(height) + ring.flank(-height)).is_near(pi / 2.0, 1e-9)
}

test "height_after undoes travel_to" {
  form = standard(each(Kind.all), each(40, 10_000))
  height = each(-1.0, 0.0, 0.5, 1.0)
  expect form.height_after(form.travel_to(height)).is_near(height, 1e-9)
}

test "a tip is lowered only if it would chip" {
  expect standard(:gear, 20).sturdy_tip(1.0) == 1.0

  pointed = Form { ..standard(:gear, 7), shift: 0.6 }
  tip = pointed.sturdy_tip(1.6) else panic("the tooth is wide on its pitch line")
  expect tip < 1.6 and pointed.width(tip).is_near(0.25, 1e-9)

  expect Form { ..standard(:gear, 20), thinning: 1.4 }.sturdy_tip(1.0) is none
}

test "a gear that's shifted in may have its whole tooth below the pitch line" {
  sunk = Form { ..standard(:gear, 200), shift: -1.5, thinning: 0.4 }
  expect sunk.width(0.0) < 0.25 and sunk.sturdy_tip(-0.5) == -0.5

  thin = Form { ..sunk, thinning: 0.9 }
  tip = thin.sturdy_tip(-0.5) else panic("the tooth is wide lower down")
  expect -1.5 < tip < -0.5 and thin.width(tip).is_near(0.25, 1e-9)

  expect Form { ..sunk, thinning: 1.4 }.sturdy_tip(-0.5) is none
}
