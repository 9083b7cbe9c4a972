test "a pair's name reads back" (teeth: Teeth, mate: Kind, mate_teeth: Teeth, sizes: Sizes) {
  shared = Sizes { ..sizes, distance: if mate is :gear { sizes.distance } else { none } }
  request = Request { teeth, mate, mate_teeth, sizes: shared }
  expect parse(request.name(), shared) == request
}

test "a pair's own sizes replace the shared ones" {
  expect parse("12:36,module=5,play=0,blade=1.5,axle=8,rim=9", Sizes {}).sizes
    == Sizes { module: 5.0, play: 0.0, blade: 1.5, axle: 8.0, rim: 9.0 }
  expect parse("12:36,hub=3,spokes=0,spoke-width=4", Sizes {}).sizes
    == Sizes { hub: 3.0, spokes: 0, spoke_width: 4.0 }
  expect parse("12:36,play=1", Sizes { module: 7.0 }).sizes == Sizes { module: 7.0, play: 1.0 }
  expect parse("12:36,distance=96", Sizes { distance: 100.0 }).sizes == Sizes { distance: 96.0 }
}

test "both ends of each range are accepted, and nothing beyond them" {
  (name, least, most) = each(
    ("module", 0.1, 100.0),
    (each("play", "blade"), 0.0, 1000.0),
    (each("axle", "hub", "rim", "spoke-width", "distance"), 0.1, 1000.0),
  )
  expect parse("12:36,{name}={each(least, most)}", Sizes {}) succeeds
  expect parse("12:36,{name}={each(least - 1e-9, most + 1e-9)}", Sizes {}) fails :bad_size(_, _)
}

expect parse("12:36,spokes={each(0, 2, 100)}", Sizes {}) succeeds
expect parse("12:36,spokes={each(-1, 1, 101)}", Sizes {}) fails :bad_size(_, _)

test "a distance is only for two gears" {
  counts = each("10:ring40", "14:rack12")
  expect parse("{counts},distance=60", Sizes {}) fails :distance_for(_)
  expect parse(counts, Sizes { distance: 60.0 }) fails :distance_for(_)
}

test "mistakes are refused" {
  expect parse(
    each("", "12", "12:", ":36", "12:36:48", "ring48:12", "12:-36", "1.5:36"),
    Sizes {},
  ) fails :bad_counts
  expect parse(each("2:36", "12:10001", "12:rack99999999999999999999"), Sizes {}) fails :bad_teeth
  expect parse(each("12:36,", "12:36,size=4"), Sizes {}) fails :unknown_size(_)

  size = each(
    "module=0",
    "module=nan",
    "module",
    "play=-1",
    "blade=1e999",
    "rim=0",
    "axle=x",
    "spokes=1",
    "distance=0.09",
    "distance=1000.1",
    "distance",
  )
  expect parse("12:36,{size}", Sizes {}) fails :bad_size(_, _)
}
