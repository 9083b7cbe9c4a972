// What the sheet and the pages both show for a pair: its heading, and then its templates.
import ./drawing { Figure, Type }
import ./pair { Pair }
import ./undercut
import ./words

pub spec fn ends_with_blade_warning(figure: Figure) -> Bool {
  figure.shapes.last() is some(:text(_, _, line)) and words.warns_of_blade(line)
}

// This is the only part of a heading that can be too wide for a page, if the sizes have many
// digits.
fn sizes_lines(pair: Pair, width: F64) -> List<Text> {
  lines: List<Text> = ["Sizes: {words.sizes(pair)}.", words.sawing(pair)]
  together = lines.join(" ")
  if Type.note.width_of(together) <= width { [together] } else { lines }
}

pub fn heading(pair: Pair, paging: [Text] = [], width: F64 = F64.infinity()) -> Figure {
  claim if pair.request.sizes.blade > 0.6 { ends_with_blade_warning(result) }

  var figure = Figure { role: "heading" }
  figure.add_below(:heading, 0.0, "{words.part_title(pair.gear)} and {words.part_name(pair.mate)}")
  for line in sizes_lines(pair, width) { figure.add_below(:note, 0.0, line) }
  for line in words.details(pair, paging) { figure.add_below(:note, 0.0, line) }
  figure
}

// The templates that are given, and each part's close-up after its template's place. Twins share a
// close-up.
pub fn with_close_ups(pair: Pair, take gear: Figure?, take mate: Figure?) -> List<Figure> {
  mate_close_up = if pair.has_twins() { none } else { undercut.draw(pair.mate) }
  in_order: List<Figure?> = [gear, undercut.draw(pair.gear), mate, mate_close_up]
  var figures = List<Figure>()
  for place in take in_order {
    if take place is some(figure) { figures.push(figure) }
  }

  figures
}
