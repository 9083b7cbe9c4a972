// The ruler at the top of the sheet, and in the footer of each page.
import ./drawing { Figure }
import ./plane { point }

// A printer that shrinks the page to fit spoils the gears, and this gives it away.
pub fn draw() -> Figure {
  var figure = Figure { role: "ruler" }
  figure.add(:line(:measure, [point(0.0, 0.0), point(100.0, 0.0)]))
  for tick in 0..=10 {
    x = F64(tick) * 10.0
    figure.add(:line(:measure, [point(x, 0.0), point(x, if tick % 5 == 0 { 3.0 } else { 1.5 })]))
  }

  figure.add_below(:note, 0.0, "Print at 100%, and check that this ruler is 100 mm long.")
  figure
}
