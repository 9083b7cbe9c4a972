test "a pair's name reads back" (teeth: Teeth, mate: Kind, mate_teeth: Teeth, sizes: Sizes) {
  request = Request { teeth, mate, mate_teeth, sizes }
  expect parse(request.name(), sizes) == request
}

test "a pair's own sizes replace the shared ones" {
  expect parse("12:36,module=5,play=0,blade=1.5,axle=8,rim=9", Sizes {}).sizes
    == Sizes { module: 5.0, play: 0.0, blade: 1.5, axle: 8.0, rim: 9.0 }
  expect parse("12:36,hub=3,spokes=0,spoke-width=4", Sizes {}).sizes
    == Sizes { hub: 3.0, spokes: 0, spoke_width: 4.0 }
  expect parse("12:36,play=1", Sizes { module: 7.0 }).sizes == Sizes { module: 7.0, play: 1.0 }
}

test "mistakes are refused" {
  expect parse(
    each("", "12", "12:", ":36", "12:36:48", "ring48:12", "12:-36", "1.5:36"),
    Sizes {},
  ) fails :bad_counts
  expect parse(each("2:36", "12:10001", "12:rack99999999999999999999"), Sizes {}) fails :bad_teeth
  expect parse(each("12:36,", "12:36,size=4"), Sizes {}) fails :unknown_size(_)

  size = each(
    "module=0",
    "module=nan",
    "module",
    "play=-1",
    "blade=1e999",
    "rim=0",
    "axle=x",
    "spokes=1",
  )
  expect parse("12:36,{size}", Sizes {}) fails :bad_size(_, _)
}
