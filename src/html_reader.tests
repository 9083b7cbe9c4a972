// Reads pages back out of the HTML. Places are measured from the paper's top left, and y points up.
import ./plane { Point, point }
import ./svg_reader { Drawn, attribute, numbers_in }

// One sheet of paper. Only what's between `low` and `high` is printed of the `clipped` figures.
pub data Leaf {
  size: Point,
  low: Point,
  high: Point,
  clipped: List<Drawn>,
  ruler: Drawn,
  footer: Drawn,
}

fn length(tag: Str, name: Str) -> F64 { numbers_in(attribute(tag, name).trim_suffix("mm"))[0] }

// Panics unless a unit is a millimeter, and the window clips all but the ruler and the footer.
fn leaf(svg: Str) -> Leaf {
  [top, _, clip, group, ..] = svg.lines() else panic("expected a picture")
  size = point(length(top, "width"), length(top, "height"))
  expect attribute(top, "width").ends_with("mm") and attribute(top, "height").ends_with("mm")
  expect numbers_in(attribute(top, "viewBox")) == [0.0, 0.0, size.x, size.y]
  expect group == "<g clip-path=\"url(#{attribute(clip, "id")})\">"

  (inside, some(outside)) = svg.cut_text("\n</g>\n<g class=\"ruler\"") else panic("no ruler")
  expect inside.count("<g ") == inside.count("</g>") + 1
  [ruler, footer] =
    svg_reader.figures("<g class=\"ruler\"{outside}") else panic("expected a footer")
  corner = point(length(clip, "x"), -length(clip, "y"))
  Leaf {
    size,
    low: corner - point(0.0, length(clip, "height")),
    high: corner + point(length(clip, "width"), 0.0),
    clipped: svg_reader.figures(inside),
    ruler,
    footer,
  }
}

pub fn leaves(html: Str) -> List<Leaf> {
  html.split_text("<div class=\"page\">\n").list()[1..].map(page => leaf(page))
}

pub fn Leaf.with_role(self, role: Str) -> List<Drawn> {
  @clipped.filter(figure => figure.role.starts_with(role))
}

pub fn Leaf.is_tile(self) -> Bool { not @with_role("seams").is_empty() }
