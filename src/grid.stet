// How many pages a template takes.
//
// Lengths are counted in whole microns, as they're printed, so that rounding can't split a template
// that just fits.
import ./drawing { Bounds }
import ./paper { Paper }

// How much of a template two neighboring pages both show, in millimeters.
pub const overlap = 10.0

type Microns = Int where 0 <= it <= 10_000_000_000

data Extent { width: Microns, height: Microns }

// Upright pages, with the template on them either upright or turned a quarter turn.
pub data Grid { across: Int, down: Int, is_turned: Bool }

pub fn Grid.pages(self) -> Int { @across * @down }

fn microns(length: F64) -> Int {
  (length * 1000.0).round().to_int() else panic("a template's size is finite")
}

const shared_microns = microns(overlap)

fn pages_along(length: Microns, window: Microns) -> Int {
  require window > shared_microns

  if length <= window { return 1 }
  (length - shared_microns).ceil_div(window - shared_microns)
}

fn fewest(template: Extent, window: Extent) -> Grid {
  require window.width > shared_microns, window.height > shared_microns

  upright = Grid {
    across: pages_along(template.width, window.width),
    down: pages_along(template.height, window.height),
    is_turned: false,
  }

  turned = Grid {
    across: pages_along(template.height, window.width),
    down: pages_along(template.width, window.height),
    is_turned: true,
  }

  if turned.pages() < upright.pages() { turned } else { upright }
}

// The fewest pages that hold all that's within some bounds.
pub fn to_hold(bounds: Bounds, chosen: Paper) -> Grid {
  template = Extent {
    width: microns(bounds.high.x) - microns(bounds.low.x),
    height: microns(bounds.high.y) - microns(bounds.low.y),
  }

  window = chosen.window()
  fewest(template, Extent { width: microns(window.x), height: microns(window.y) })
}
