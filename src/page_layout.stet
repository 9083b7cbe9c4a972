// Sets figures out on pages. Places are measured from the top left of a page's window, and y points
// down.
import ./plane { Point, point }

// The blank border around each figure, which keeps the width of its ink inside the window.
const border = 0.5

// Room for scissors, between two borders.
const gap = 4.0

// Where a figure's top left corner goes. Pages are counted from 0.
pub data Spot { page: Int, corner: Point }

data Slot { page: Int, low: Point, high: Point }

fn Slot.is_clear_of(self, other: Slot) -> Bool {
  @page != other.page
    or @low.x >= other.high.x + gap
    or @low.y >= other.high.y + gap
    or other.low.x >= @high.x + gap
    or other.low.y >= @high.y + gap
}

// The first free place in reading order, which is on a new page if the others have no room.
fn first_free(taken: [Slot], size: Point, window: Point) -> Slot {
  lefts = ([0.0] + taken.map(slot => slot.high.x + gap)).sorted_by(x => x)
  tops = ([0.0] + taken.map(slot => slot.high.y + gap)).sorted_by(y => y)
  for page in 0..=taken.size {
    for y in tops {
      for x in lefts {
        slot = Slot { page, low: point(x, y), high: point(x, y) + size }
        is_inside = slot.high.x <= window.x and slot.high.y <= window.y
        if is_inside and taken.all(other => slot.is_clear_of(other)) { return slot }
      }
    }
  }

  panic("an empty page has room")
}

// Finds a spot for each size of figure. The first is at the top of the first page.
pub fn arrange(sizes: [Point], window: Point) -> List<Spot> {
  var taken = List<Slot>(), spots = List<Spot>()
  for size in sizes {
    // A figure that nearly fills the window has to do with less of a border.
    slot = first_free(taken, window.min(size + point(border, border) * 2.0), window)
    spots.push(Spot { page: slot.page, corner: (slot.low + slot.high - size) / 2.0 })
    taken.push(slot)
  }

  spots
}
