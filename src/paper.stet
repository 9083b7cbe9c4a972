// The papers that a drawing can be printed on, upright. Lengths are in millimeters.
import ./plane { Point, point }

pub table Paper | title: Str | width: F64 | height: F64 {
  a4            | "A4"       | 210.0      | 297.0
  letter        | "Letter"   | 215.9      | 279.4
  a3            | "A3"       | 297.0      | 420.0
  tabloid       | "Tabloid"  | 279.4      | 431.8
}

pub Paper is Shown {
  fn text(self) -> Text { @title }
}

pub Paper is FromText {
  misfit = "has to be a4, letter, a3 or tabloid"

  fn read(text: Str) -> Paper? { Paper.from_name(text.lower_ascii()) }
}

pub const margin = 10.0
const footer_height = 15.0

// The size of what's inside the margins and above the footer.
pub fn Paper.window(self) -> Point {
  point(@width - 2.0 * margin, @height - 2.0 * margin - footer_height)
}

expect Paper.a4.window() == point(190.0, 262.0)
