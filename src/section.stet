// What the sheet and the pages both show for a pair: its heading, and then its templates.
import ./drawing { Figure, Type }
import ./pair { Pair }
import ./template
import ./undercut
import ./words

pub spec fn ends_with_blade_warning(figure: Figure) -> Bool {
  figure.shapes.last() is some(:text(_, _, line)) and words.warns_of_blade(line)
}

// This is the only part of a heading that can be too wide for a page, if the sizes have many
// digits.
fn sizes_lines(pair: Pair, width: F64) -> List<Text> {
  lines: List<Text> = ["Sizes: {words.sizes(pair)}.", words.sawing(pair)]
  together = lines.join(" ")
  if Type.note.width_of(together) <= width { [together] } else { lines }
}

pub fn heading(pair: Pair, paging: [Text] = [], width: F64 = F64.infinity()) -> Figure {
  claim if pair.request.sizes.blade > 0.6 { ends_with_blade_warning(result) }

  var figure = Figure { role: "heading" }
  figure.add_below(:heading, 0.0, "{words.part_title(pair.gear)} and {words.part_name(pair.mate)}")
  for line in sizes_lines(pair, width) { figure.add_below(:note, 0.0, line) }
  for line in [words.drilling(pair), words.motion(pair)] + words.remarks(pair, paging) {
    figure.add_below(:note, 0.0, line)
  }

  figure
}

// Each part's template, followed by its close-up if it has one. Twins share a close-up.
pub fn templates(pair: Pair) -> List<Figure> {
  var row: List<Figure> = [template.draw(pair.gear, pair.request.sizes)]
  if undercut.draw(pair.gear) is some(close_up) { row.push(close_up) }
  row.push(template.draw(pair.mate, pair.request.sizes))
  if pair.mate != pair.gear and undercut.draw(pair.mate) is some(close_up) { row.push(close_up) }
  row
}
