// Reads shapes back out of the SVG, so that tests can measure what the user gets.
import ./plane { Loop, point }

pub data Circle { role: Text, x: F64, y: F64, radius: F64 }
pub data Outline { role: Text, points: Loop }

pub data Drawn {
  role: Text,
  outlines: List<Outline> = [],
  circles: List<Circle> = [],
  texts: List<Text> = [],
}

pub fn attribute(tag: Str, name: Str) -> Text {
  (_, some(rest)) = tag.cut_text(" {name}=\"") else panic("no {name} in {tag}")
  rest.cut('"').0
}

fn number(text: Str) -> F64 { text.to_float() else panic("not a number: {text}") }

// Panics unless the path is one stroke of the pen, from a single M to a Z.
fn closed_path(data: Str) -> Loop {
  inside = data.strip_prefix("M")?.strip_suffix("Z") else panic("the path isn't closed")
  inside.split('L').map(place => {
    (x, some(y)) = place.cut(' ') else panic("not a point: {place}")
    point(number(x), -number(y))
  })
}

pub fn figures(svg: Str) -> List<Drawn> {
  var found = List<Drawn>()
  for line in svg.lines() {
    if line.contains(" transform=") {
      found.push(Drawn { role: attribute(line, "class") })
      continue
    }

    if found.is_empty() { continue }
    edit figure = found[found.size - 1]
    if line.starts_with("<text") {
      figure.texts.push(line.trim_suffix("</text>").cut_last('>').1 else "")
    } else if line.contains("<circle") {
      figure.circles.push(Circle {
        role: attribute(line, "class"),
        x: number(attribute(line, "cx")),
        y: -number(attribute(line, "cy")),
        radius: number(attribute(line, "r")),
      })
    } else if line.contains("<path") and not line.contains("fill=\"none\"/>") {
      points = closed_path(attribute(line, "d"))
      figure.outlines.push(Outline { role: attribute(line, "class"), points })
    }
  }

  found
}

pub fn with_role(svg: Str, role: Str) -> List<Drawn> {
  figures(svg).filter(figure => figure.role.starts_with(role))
}
