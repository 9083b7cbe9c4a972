// These tests measure the printed pages.
import ./html_reader { leaves }
import ./samples { bound, drawn }
import ./svg_reader

const mixed = "8:48 9:9 10:ring40,rim=8.5 14:rack20,module=4.16 20:36,module=5,blade=0 7:rack70"

test "every page is the paper's size, and its window is inside the margins and the footer" {
  (chosen, width, height) = each(
    (Paper.a4, 210.0, 297.0),
    (Paper.letter, 215.9, 279.4),
    (Paper.a3, 297.0, 420.0),
    (Paper.tabloid, 279.4, 431.8),
  )
  html = bound("12:36 8:90", chosen)
  expect html.starts_with("<!doctype html>") and html.ends_with("</html>\n")
  expect html.contains("@page \{ size: {width}mm {height}mm }")
  expect html.count("<svg ") == leaves(html).size
  for number, leaf in leaves(html) {
    expect leaf.size == point(width, height) and html.count(" id=\"window-{number + 1}\"") == 1
    expect (leaf.low - point(10.0, 25.0 - height)).length() < 1e-9
    expect (leaf.high - point(width - 10.0, -10.0)).length() < 1e-9
  }
}

test "every page has its ruler and its words in the footer, and none covers another" {
  on_sheet = svg_reader.with_role(drawn("12:36"), "ruler")[0]
  for leaf in leaves(bound("8:60 900:ring1000,module=0.3,play=0,blade=0", each(Paper.all))) {
    expect leaf.ruler.lines == on_sheet.lines and leaf.ruler.texts == on_sheet.texts

    words = leaf.footer.text_corners.map(at => at + leaf.footer.origin)
    boxes = [leaf.ruler.extent()] + words.chunks(2).map(corners => (corners[0], corners[1]))
    for at, (low, high) in boxes {
      expect low.x >= 10.1 and high.x <= leaf.size.x - 10.0
      expect low.y >= 10.0 - leaf.size.y and high.y < leaf.low.y
      for (other_low, other_high) in boxes[..at] {
        apart = (low - other_high).max(other_low - high)
        expect apart.x > 0.0 or apart.y > 0.0
      }
    }
  }
}

test "a footer gives the page, the pair, and a split template's name and place" {
  trim = "Trim on the dashes, and match the crosses."
  expect leaves(bound("9:9 14:rack40", :a4)).map(leaf => leaf.footer.texts) == [
    ["Pair 1, 9:9", "Page 1 of 4"],
    ["Pair 2, 14:rack40", "Page 2 of 4"],
    ["40-tooth rack, row 1 of 2, column 1 of 1", trim, "Pair 2, 14:rack40", "Page 3 of 4"],
    ["40-tooth rack, row 2 of 2, column 1 of 1", trim, "Pair 2, 14:rack40", "Page 4 of 4"],
  ]
}

test "figures that aren't split are whole in the window, and none covers another" {
  for leaf in leaves(bound(mixed, each(Paper.all))) {
    expect not leaf.clipped.is_empty()
    if leaf.is_tile() { continue }
    extents = leaf.clipped.map(figure => figure.extent())
    for at, (low, high) in extents {
      inside = (low - leaf.low).min(leaf.high - high)
      expect inside.x >= -0.001 and inside.y >= -0.001
      for (other_low, other_high) in extents[..at] {
        apart = (low - other_high).max(other_low - high)
        expect apart.x >= 4.0 or apart.y >= 4.0
      }
    }
  }
}

test "each pair starts a page with its heading, and has all of the sheet's close-ups and views" {
  all = leaves(bound(mixed, each(Paper.all)))
  for at, text in mixed.words().list() {
    name = "Pair {at + 1}, {text.cut(',').0}"
    own = all.filter(leaf => leaf.footer.texts.has(name))
    on_sheet = drawn(text)
    heading = own[0].clipped[0]
    expect heading.role == "heading"
    expect heading.texts.filter(line => not line.contains(" page"))
      == svg_reader.with_role(on_sheet, "heading")[0].texts

    for role in ["heading", "undercut", "meshed"] {
      expect own.sum(leaf => leaf.with_role(role).size) == svg_reader.with_role(on_sheet, role).size
    }
  }
}
