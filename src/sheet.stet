// The whole drawing, with a section for each pair.
import ./drawing { Figure, Type }
import ./layout
import ./meshed
import ./pair { Pair }
import ./plane { point }
import ./template
import ./undercut
import ./words

// A printer that shrinks the page to fit spoils the gears, and this gives it away.
pub fn ruler() -> Figure {
  var figure = Figure { role: "ruler" }
  figure.add(:line(:measure, [point(0.0, 0.0), point(100.0, 0.0)]))
  for tick in 0..=10 {
    x = F64(tick) * 10.0
    figure.add(:line(:measure, [point(x, 0.0), point(x, if tick % 5 == 0 { 3.0 } else { 1.5 })]))
  }

  figure.add_below(:note, 0.0, "Print at 100%, and check that this ruler is 100 mm long.")
  figure
}

pub spec fn ends_with_blade_warning(figure: Figure) -> Bool {
  figure.shapes.last() is some(:text(_, _, line)) and words.warns_of_blade(line)
}

// This is the only part of a heading that can be too wide for a page, if the sizes have many
// digits.
fn sizes_lines(pair: Pair, width: F64) -> List<Text> {
  lines: List<Text> = ["Sizes: {words.sizes(pair)}.", words.sawing(pair)]
  together = lines.join(" ")
  if Type.note.width_of(together) <= width { [together] } else { lines }
}

pub fn heading(pair: Pair, paging: [Text] = [], width: F64 = F64.infinity()) -> Figure {
  claim if pair.request.sizes.blade > 0.6 { ends_with_blade_warning(result) }

  var figure = Figure { role: "heading" }
  figure.add_below(:heading, 0.0, "{words.part_title(pair.gear)} and {words.part_name(pair.mate)}")
  for line in sizes_lines(pair, width) { figure.add_below(:note, 0.0, line) }
  for line in [words.drilling(pair), words.motion(pair)] + words.remarks(pair, paging) {
    figure.add_below(:note, 0.0, line)
  }

  figure
}

// Each part's template, followed by its close-up if it has one. Twins share a close-up.
fn templates(pair: Pair) -> List<Figure> {
  var row: List<Figure> = [template.draw(pair.gear, pair.request.sizes)]
  if undercut.draw(pair.gear) is some(close_up) { row.push(close_up) }
  row.push(template.draw(pair.mate, pair.request.sizes))
  if pair.mate != pair.gear and undercut.draw(pair.mate) is some(close_up) { row.push(close_up) }
  row
}

pub fn svg(pairs: [Pair]) -> Text {
  // Nothing is laid out without a warning at the head of each pair whose blade is over 0.6 mm.
  claim before layout.svg(rows) {
    rows.size == 1 + 3 * pairs.size and every at, pair in pairs {
      if pair.request.sizes.blade > 0.6 {
        rows[1 + 3 * at] is [head] and ends_with_blade_warning(head)
      }
    }
  }

  var rows: List<List<Figure>> = [[ruler()]]
  for pair in pairs {
    rows.push([heading(pair)])
    rows.push(templates(pair))
    rows.push([meshed.draw(pair)])
  }

  layout.svg(rows)
}
