import ./measure
import ./printout { Drawn }

// The second part of a pair, on paper and as the single sheet has it.
fn mate_of(text: Str, chosen: Paper) -> (Tiling, Drawn) {
  pair = printout.designed(text)
  on_sheet = printout.with_role(printout.drawn(text), "template")[1]
  (Tiling.new(pair.mate, pair.request.sizes, chosen), on_sheet)
}

// Whether some line passes through one of the texts.
fn crosses_words(lines: Drawn, words: Drawn) -> Bool {
  words.text_corners.chunks(2).any(corners => {
    low = corners[0] + words.origin - lines.origin
    high = corners[1] + words.origin - lines.origin
    lines.paints.any(
      paint => measure.edges(paint.points).any(edge => measure.enters(edge, low, high))
    )
  })
}

test "a template is measured over its saw lines, without its captions or the width of its ink" {
  (text, pages) = each(
    ("10:ring40,rim=8.5", 2),
    ("10:ring40,rim=8.5,blade=0", 1),
    ("20:36,module=5,blade=0", 1),
    ("20:36,module=5,blade=0.002", 2),
    ("14:rack20,module=4.16", 1),
    ("14:rack20,module=4.17", 2),
  )
  expect mate_of(text, :a4).0.grid.pages() == pages
}

test "a template with room for its captions is just as it is on the sheet" {
  (tiling, on_sheet) = mate_of(each("12:36", "10:ring40", "14:rack12"), each(Paper.all))
  expect Drawn { ..printout.printed(tiling.whole()), origin: on_sheet.origin } == on_sheet
}

test "a turned template keeps every point, and its captions stay clear of it in the window" {
  // The captions go below, beside, on the wood, and among the teeth.
  text = each(
    "14:rack20",
    "14:rack20,module=4.16",
    "14:rack20,module=4.16,rim=180",
    "14:rack3,module=27.7,rim=120",
  )
  (tiling, on_sheet) = mate_of(text, :a4)
  expect tiling.grid == Grid { across: 1, down: 1, is_turned: true }

  turned = printout.printed(tiling.whole())
  expect turned.outlines[0].points == on_sheet.outlines[0].points.map(at => point(-at.y, at.x))
  expect turned.texts == on_sheet.texts and not crosses_words(turned, turned)

  (low, high) = turned.extent()
  expect high.x - low.x <= 190.0 and high.y - low.y <= 262.0
}
