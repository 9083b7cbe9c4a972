// The whole drawing as one sheet, with a section for each pair.
import ./drawing { Figure }
import ./meshed
import ./pair { Pair }
import ./ruler
import ./section
import ./sheet_layout
import ./template

pub fn svg(pairs: [Pair]) -> Text {
  // Nothing is laid out without a warning at the head of each pair whose blade is over 0.6 mm.
  claim before sheet_layout.svg(rows) {
    rows.size == 1 + 3 * pairs.size and every at, pair in pairs {
      if pair.request.sizes.blade > 0.6 {
        rows[1 + 3 * at] is [head] and section.ends_with_blade_warning(head)
      }
    }
  }

  var rows: List<List<Figure>> = [[ruler.draw()]]
  for pair in pairs {
    gear = template.draw(pair.gear, pair.request.sizes)
    mate = template.draw(pair.mate, pair.request.sizes)
    rows.push([section.heading(pair)])
    rows.push(section.with_close_ups(pair, gear, mate))
    rows.push([meshed.draw(pair)])
  }

  sheet_layout.svg(rows)
}
