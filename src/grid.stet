// How many pages a template takes.
//
// Lengths are counted in whole microns, as they're printed, so that rounding can't split a template
// that just fits.
import ./drawing { Bounds }
import ./paper { Paper }

// How much of a template two neighboring pages both show, in millimeters.
pub const overlap = 10.0

type Microns = Int where 0 <= it <= 10_000_000_000

data Extent { width: Microns, height: Microns }

// Upright pages, with the template on them either upright or turned a quarter turn.
pub data Grid { across: Int, down: Int, is_turned: Bool }

pub fn Grid.pages(self) -> Int { @across * @down }

// Whether a line of pages, which overlap by 10 mm, is long enough.
spec fn spans(pages: Int, window: Int, length: Int) -> Bool {
  pages >= 1 and length <= pages * window - (pages - 1) * 10_000
}

spec fn holds(across: Int, down: Int, is_turned: Bool, window: Extent, template: Extent) -> Bool {
  spans(across, window.width, if is_turned { template.height } else { template.width })
    and spans(down, window.height, if is_turned { template.width } else { template.height })
}

fn microns(length: F64) -> Int {
  (length * 1000.0).round().to_int() else panic("a template's size is finite")
}

const shared_microns = microns(overlap)

fn pages_along(length: Microns, window: Microns) -> Int {
  require window > shared_microns

  claim spans(result, window, length)
  claim every pages: Int {
    if spans(pages, window, length) { result <= pages }
  }

  if length <= window { return 1 }
  (length - shared_microns).ceil_div(window - shared_microns)
}

fn fewest(template: Extent, window: Extent) -> Grid {
  require window.width > shared_microns, window.height > shared_microns

  // No part of the template is left off, and no other grid would hold it on fewer pages.
  claim holds(result.across, result.down, result.is_turned, window, template)
  claim every across: Int, down: Int, is_turned: Bool {
    if holds(across, down, is_turned, window, template) {
      result.across * result.down <= across * down
    }
  }

  // It's only turned if that saves some.
  claim every across: Int, down: Int {
    if result.is_turned and holds(across, down, false, window, template) {
      result.across * result.down < across * down
    }
  }

  // A template that can fit on one page is never split.
  claim if (template.width <= window.width and template.height <= window.height)
      or (template.height <= window.width and template.width <= window.height) {
    result.across == 1 and result.down == 1
  }

  upright = Grid {
    across: pages_along(template.width, window.width),
    down: pages_along(template.height, window.height),
    is_turned: false,
  }

  turned = Grid {
    across: pages_along(template.height, window.width),
    down: pages_along(template.width, window.height),
    is_turned: true,
  }

  if turned.pages() < upright.pages() { turned } else { upright }
}

// The fewest pages that hold all that's within some bounds.
pub fn to_hold(bounds: Bounds, chosen: Paper) -> Grid {
  template = Extent {
    width: microns(bounds.high.x) - microns(bounds.low.x),
    height: microns(bounds.high.y) - microns(bounds.low.y),
  }

  window = chosen.window()
  fewest(template, Extent { width: microns(window.x), height: microns(window.y) })
}
