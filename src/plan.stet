// How a pair is divided among pages.
import ./drawing { Figure }
import ./meshed
import ./page_layout
import ./pair { Pair }
import ./paper { Paper, margin }
import ./part { Part }
import ./plane { Point, point }
import ./section
import ./tiling { Tiling }
import ./words

const most_pages = 50

pub data TooManyPages { part: Part, pages: Int }

pub fn TooManyPages.message(self) -> Text {
  "the {words.part_name(@part)} would take {@pages} pages, and the limit is {most_pages}. "
    + "Use larger paper or a smaller module"
}

pub type Plan { pub readonly pair: Pair, window: Point, gear: Tiling, mate: Tiling }
  // No template takes over 50 pages.
  claim @gear.grid.across * @gear.grid.down <= 50 and @mate.grid.across * @mate.grid.down <= 50

// A figure, whose `origin` is measured down from the top left of the paper.
pub data Placed { figure: Figure, origin: Point }

// What's in a page's window. `place` says which piece of a split template that is.
pub data Page { figures: List<Placed> = [], place: Text? = none }

pub fn Plan.new(pair: Pair, chosen: Paper) -> Plan {
  gear = Tiling(pair.gear, pair.request.sizes, chosen)
  mate = Tiling(pair.mate, pair.request.sizes, chosen)
  larger = if gear.grid.pages() > mate.grid.pages() { gear } else { mate }
  if larger.grid.pages() > most_pages {
    fail TooManyPages { part: larger.part, pages: larger.grid.pages() }
  }

  Plan { pair, window: chosen.window(), gear, mate }
}

fn remarks_on(template: Tiling) -> List<Text> {
  if not template.is_split() { return [] }
  var lines: List<Text> = [words.split(template.part, template.grid)]
  if template.has_seam_in_axle_hole() { lines.push(words.seam_warning(template.part)) }
  lines
}

// What the summary and the heading say about the pages. Twins share their lines.
pub fn Plan.remarks(self) -> List<Text> {
  var lines = remarks_on(@gear)
  if not @pair.has_twins() { lines.append(remarks_on(@mate)) }
  if lines.is_empty() { ["Each template fits on one page."] } else { lines }
}

fn unless_split(template: Tiling) -> Figure? {
  if template.is_split() { none } else { template.whole() }
}

// All but the split templates, in the order that the single sheet has them.
fn Plan.whole_figures(self) -> List<Figure> {
  claim if @pair.request.sizes.blade > 0.6 {
    result.first() is some(heading) and section.ends_with_blade_warning(heading)
  }

  var figures: List<Figure> = [section.heading(@pair, @remarks(), @window.x)]
  figures.append(section.with_close_ups(@pair, unless_split(@gear), unless_split(@mate)))
  figures.push(meshed.draw_within(@pair, @window))
  figures
}

fn shared_pages(take figures: List<Figure>, window: Point) -> List<Page> {
  spots = page_layout.arrange(figures.map(figure => figure.bounds().size()), window)
  var pages = List<Page>()
  for at, figure in take figures {
    spot = spots[at]
    origin = figure.bounds().origin_for(point(margin, margin) + spot.corner)
    if spot.page == pages.size { pages.push(Page {}) }
    pages[spot.page].figures.push(Placed { figure, origin })
  }

  pages
}

fn own_pages(split: Tiling) -> List<Page> {
  split.tiles().map(tile => {
    origin = tile.window.origin_for(point(margin, margin))
    row = "row {tile.row + 1} of {split.grid.down}"
    column = "column {tile.column + 1} of {split.grid.across}"
    Page {
      figures: tile.figures.map(figure => Placed { figure, origin }),
      place: "{words.part_title(split.part)}, {row}, {column}",
    }
  })
}

pub fn Plan.pages(self) -> List<Page> {
  var pages = shared_pages(@whole_figures(), @window)
  if @gear.is_split() { pages.append(own_pages(@gear)) }
  if @mate.is_split() { pages.append(own_pages(@mate)) }
  pages
}
