expect as_printed(2.675) == 2.67 and as_printed(0.125) == 0.13
expect prints_same(2.675, 2.666) and not prints_same(2.675, 2.676)

test "a length prints as zero just when it's under 0.005 mm, either way" {
  side = each(-1.0, 1.0)
  expect prints_as_zero(side * each(0.0, 1e-12, 0.004999999999999999))
  expect not prints_as_zero(side * 0.005)
}

test "of two distances that are as near, the wider is advised" {
  (lower, middle, higher) = each((49.5, 50.0, 50.5), (52.13, 52.135, 52.14), (0.1, 500.045, 999.99))
  expect nearest_where(0.1, 1000.0, middle, trial => trial == lower or trial == higher) == higher
  expect nearest_where(0.1, 1000.0, middle - 1e-9, trial => trial == lower or trial == higher)
    == lower
}
