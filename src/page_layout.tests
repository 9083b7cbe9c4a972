const window = point(190.0, 262.0)

type Width = Int where 1 <= it <= 190
type Height = Int where 1 <= it <= 262
type Few = List<(Width, Height)> where it.size <= 8

test "figures stay in the window, are 5 mm apart, and leave no page blank" (drawn: Few) {
  sizes = drawn.map(((width, height)) => point(F64(width), F64(height)))
  spots = arrange(sizes, window)
  expect spots.size == sizes.size
  for at, spot in spots {
    end = spot.corner + sizes[at]
    expect spot.corner.x >= 0.0 and spot.corner.y >= 0.0 and end.x <= 190.0 and end.y <= 262.0
    expect spot.page == 0 or spots[..at].any(earlier => earlier.page == spot.page - 1)
    for other in 0..at {
      if spots[other].page != spot.page { continue }
      apart = (spot.corner - spots[other].corner - sizes[other]).max(spots[other].corner - end)
      expect apart.x >= 5.0 or apart.y >= 5.0
    }
  }
}

test "a figure goes on the first page with room, beside the others or below them" {
  sizes = [(150.0, 40.0), (190.0, 250.0), (30.0, 260.0), (100.0, 100.0), (40.0, 100.0)]
  expect arrange(sizes.map(((width, height)) => point(width, height)), window) == [
    Spot { page: 0, corner: point(0.5, 0.5) },
    Spot { page: 1, corner: point(0.0, 0.5) },
    Spot { page: 0, corner: point(155.5, 0.5) },
    Spot { page: 0, corner: point(0.5, 45.5) },
    Spot { page: 0, corner: point(105.5, 45.5) },
  ]
}
