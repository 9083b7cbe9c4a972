import ./plane { point }

fn grid_for(width: F64, height: F64, chosen: Paper) -> Grid {
  half = point(width, height) / 2.0
  to_hold(Bounds { low: -half, high: half }, chosen)
}

test "a template that just fits the window takes one page, and a hair more takes two" {
  (chosen, width, height) = each(
    (Paper.a4, 190.0, 262.0),
    (Paper.letter, 195.9, 244.4),
    (Paper.a3, 277.0, 385.0),
    (Paper.tabloid, 259.4, 396.8),
  )
  expect grid_for(width + 1e-9, height, chosen) == Grid { across: 1, down: 1, is_turned: false }
  expect grid_for(height, width + 1e-9, chosen) == Grid { across: 1, down: 1, is_turned: true }
  expect grid_for(width + 0.002, height, chosen) == Grid { across: 2, down: 1, is_turned: false }
  expect grid_for(width, height + 0.002, chosen) == Grid { across: 1, down: 2, is_turned: false }
}

test "each page after the first adds its window, less the overlap" {
  expect grid_for(370.0, 514.0, :a4) == Grid { across: 2, down: 2, is_turned: false }
  expect grid_for(370.002, 514.0, :a4) == Grid { across: 3, down: 2, is_turned: false }
  expect grid_for(370.0, 514.002, :a4) == Grid { across: 2, down: 3, is_turned: false }
  expect grid_for(1510.3, 1510.3, :a4) == Grid { across: 9, down: 6, is_turned: false }
}

test "a template is turned only if that saves pages" {
  expect grid_for(503.0, 17.5, :a4) == Grid { across: 1, down: 2, is_turned: true }
  expect grid_for(300.0, 17.5, :a4) == Grid { across: 2, down: 1, is_turned: false }
  expect grid_for(150.0, 17.5, :a4) == Grid { across: 1, down: 1, is_turned: false }
}
