// The whole drawing as pages, in one HTML document.
import markup
import ./drawing { Figure }
import ./paper { Paper, margin }
import ./plan { Page, Plan }
import ./plane { point }
import ./ruler

pub data Booklet { html: Text, pages: Int }

const style: Html = embed "style.html"

// A style can't be filled in with numbers, so each paper has its own.
table paper_style(chosen: Paper) -> Html {
  :a4      => "<style>@page \{ size: 210mm 297mm }</style>"
  :letter  => "<style>@page \{ size: 215.9mm 279.4mm }</style>"
  :a3      => "<style>@page \{ size: 297mm 420mm }</style>"
  :tabloid => "<style>@page \{ size: 279.4mm 431.8mm }</style>"
}

// Places in the footer, from its top left corner. The ruler's ink has to stay off the margin.
const ruler_corner = point(0.5, 6.9)
const second_column = 110.0

fn footer(page: Page, take pair_name: Text, take number: Text) -> Figure {
  var figure = Figure { role: "footer" }
  if page.place is some(place) {
    figure.add(:text(:note, point(ruler_corner.x, -5.0), place))
    advice = "Trim on the dashes, and match the crosses."
    figure.add(:text(:note, point(second_column, -5.0), advice))
  }

  figure.add(:text(:note, point(second_column, -9.5), pair_name))
  figure.add(:text(:note, point(second_column, -13.9), number))
  figure
}

fn page_html(page: Page, pair_name: Str, number: Int, count: Int, chosen: Paper) -> Html {
  window = chosen.window()
  below = point(margin, margin + window.y)
  clipped: Html = """
    <clipPath id="window-{number}"><rect x="{margin}" y="{margin}" width="{window.x.round_to(3)}" height="{window.y.round_to(3)}"/></clipPath>
    <g clip-path="url(#window-{number})">
    {page.figures.map(placed => placed.figure.svg_at(placed.origin))}</g>

    """
  picture = drawing.picture(point(chosen.width, chosen.height), [
    clipped,
    ruler.draw().svg(below + ruler_corner),
    footer(page, pair_name, "Page {number} of {count}").svg_at(below),
  ])
  "<div class=\"page\">\n{picture}</div>\n"
}

pub fn bind(plans: [Plan], chosen: Paper) -> Booklet {
  sections = plans.map(each_plan => each_plan.pages())
  count = sections.sum(section => section.size)
  var pages = List<Html>()
  for at, section in sections {
    pair_name = "Pair {at + 1}, {plans[at].pair.request.name()}"
    for page in section {
      pages.push(page_html(page, pair_name, pages.size + 1, count, chosen))
    }
  }

  document: Html = """
    <!doctype html>
    <html lang="en">
    <meta charset="utf-8">
    <title>Gear cutting templates</title>
    {style}{paper_style(chosen)}
    {pages}</html>

    """
  Booklet { html: document.into_text(), pages: count }
}
