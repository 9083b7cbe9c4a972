// Sets figures out on one sheet, like words on a page.
import markup
import ./drawing { Figure }
import ./plane { Point, point }

const margin = 10.0
const gap = 10.0

// What fits between the margins of A4 or US Letter paper.
const narrowest_row = 190.0

data Layout { size: Point, corners: List<Point> }

// Each row starts on a new line, and wraps if it's wider than the widest figure and the paper.
fn arrange(rows: [List<Point>]) -> Layout {
  var width = narrowest_row
  for row in rows {
    for size in row { width = max(width, size.x) }
  }

  var corners = List<Point>(), bottom = -gap
  for row in rows {
    var x = 0.0, y = bottom + gap
    for size in row {
      if x + size.x > width {
        x = 0.0
        y = bottom + gap
      }

      corners.push(point(margin + x, margin + y))
      x += size.x + gap
      bottom = max(bottom, y + size.y)
    }
  }

  Layout { size: point(width + 2.0 * margin, bottom + 2.0 * margin), corners }
}

pub fn svg(rows: [List<Figure>]) -> Text {
  layout = arrange(rows.map(row => row.map(figure => figure.bounds().size())))
  var placed = List<Html>()
  for row in rows {
    for figure in row { placed.push(figure.svg(layout.corners[placed.size])) }
  }

  drawing.document(layout.size, placed)
}

test "figures stay on the sheet, and never overlap" (drawn: List<List<(u8, u8)>>) {
  rows = drawn.map(row => row.map(((width, height)) => point(F64(width), F64(height))))
  sizes = rows.flat_map(row => row)
  layout = arrange(rows)
  expect layout.corners.size == sizes.size
  for at, corner in layout.corners {
    end = corner + sizes[at]
    expect corner.x > 0.0 and corner.y > 0.0 and end.x < layout.size.x and end.y < layout.size.y
    for later in layout.corners[at + 1..] { expect later.x > end.x or later.y > end.y }
  }
}
