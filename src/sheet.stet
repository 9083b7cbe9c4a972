// The whole drawing, with a section for each pair.
import ./drawing { Figure }
import ./layout
import ./meshed
import ./pair { Pair }
import ./plane { point }
import ./template
import ./words

// A printer that shrinks the page to fit spoils the gears, and this gives it away.
fn ruler() -> Figure {
  var figure = Figure { role: "ruler" }
  figure.add(:line(:measure, [point(0.0, 0.0), point(100.0, 0.0)]))
  for tick in 0..=10 {
    x = F64(tick) * 10.0
    figure.add(:line(:measure, [point(x, 0.0), point(x, if tick % 5 == 0 { 3.0 } else { 1.5 })]))
  }

  figure.add_below(:note, 0.0, "Print at 100%, and check that this ruler is 100 mm long.")
  figure
}

fn heading(pair: Pair) -> Figure {
  var figure = Figure { role: "heading" }
  figure.add_below(:heading, 0.0, "{words.part_name(pair.gear)} and {words.part_name(pair.mate)}")
  figure.add_below(:note, 0.0, "Sizes: {words.sizes(pair)}. {words.sawing(pair)}")
  for line in [words.drilling(pair), words.motion(pair)] + words.remarks(pair) {
    figure.add_below(:note, 0.0, line)
  }

  figure
}

pub fn svg(pairs: [Pair]) -> Text {
  var rows: List<List<Figure>> = [[ruler()]]
  for pair in pairs {
    sizes = pair.request.sizes
    rows.push([heading(pair)])
    rows.push([template.draw(pair.gear, sizes), template.draw(pair.mate, sizes)])
    rows.push([meshed.draw(pair)])
  }

  layout.svg(rows)
}
