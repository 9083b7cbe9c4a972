import ./request { Sizes }

test "shifted gears are spaced as in the handbooks" {
  // Module 3, with 12 and 24 teeth that are shifted by 0.6 and 0.36 modules.
  request = Request { teeth: 12, mate: :gear, mate_teeth: 24, sizes: Sizes { module: 3.0 } }
  expect (54.0 + spacing(request, 0.96 * 3.0).spread).is_near(56.4999, 0.0001)
}
