// The shape of one part's teeth. Lengths are in millimeters, and angles are in radians.
//
// Gears, rings and racks share one way to name a place: how far it is `along` the pitch line from
// the middle of a tooth, and its `height` above that line, toward the tips. A wheel's pitch line is
// bent into a circle.
import math { pi }

pub table Kind | noun: Str {
  gear         | "gear"
  ring         | "ring gear"
  rack         | "rack"
}

pub type Teeth = Int where 3 <= it <= 10_000, "has to be from 3 to 10,000"

pub const pressure_angle = 20.0 * pi / 180.0

// A narrower tip than this many modules would chip off.
const narrowest_tip = 0.25

pub data Form {
  kind: Kind,
  teeth: Teeth,
  module: F64,
  shift: F64,           // How far the tooth shape is moved toward the tips.
  thinning: F64 = 0.0,  // What's taken off each tooth's width on the pitch line, to give play.
}

// The angle that a string's end has moved around the circle that it unwinds from, by the time that
// its path leans `angle` away from the radius.
pub fn involute(angle: F64) -> F64 { angle.tan() - angle }

// A rack's tips reach a module below its pitch line, and a gear's involute begins sin² 20° of its
// radius below its own. The sine is written out, so that a wrong pressure angle can't agree with
// it.
pub spec fn clears_a_rack(teeth: Int, module: F64, shift: F64) -> Bool {
  module - shift <= 0.1169777785 * F64(teeth) * module / 2.0
}

// The least shift that saves a gear from undercut. It keeps even a rack's tips from reaching past
// the point where the involute begins.
pub fn shift_against_undercut(teeth: Teeth, module: F64) -> F64 {
  require 0.1 <= module <= 100.0

  claim clears_a_rack(teeth, module, result)
  claim if teeth >= 18 { result == 0.0 } else { not clears_a_rack(teeth, module, result - 1e-6) }

  max(least_shift(teeth), 0.0) * module
}

// In modules. It's negative from 18 teeth up, as those gears can be shifted in.
fn least_shift(teeth: Teeth) -> F64 { 1.0 - F64(teeth) * pressure_angle.sin().powi(2) / 2.0 }

// Whether a gear with this shift is safe from undercut.
pub fn is_enough_shift(teeth: Teeth, module: F64, shift: F64) -> Bool {
  require 0.1 <= module <= 100.0

  claim if result { clears_a_rack(teeth, module, shift) }
  claim if not result { not clears_a_rack(teeth, module, shift - 1e-4) }

  shift >= least_shift(teeth) * module
}

// The distance from one tooth to the next, along the pitch line.
pub fn Form.pitch(self) -> F64 { pi * @module }

// The pitch circle's radius, which a rack doesn't have. A ring's is negative, as its teeth point
// toward its center. That lets one formula serve both kinds of wheel.
pub fn Form.radius(self) -> F64? {
  match @kind {
    :gear => F64(@teeth) * @module / 2.0
    :ring => -F64(@teeth) * @module / 2.0
    :rack => none
  }
}

// The height of the base circle, which the string unwinds from. Only a gear's lies below its teeth.
pub fn Form.base_height(self) -> F64? { (try @radius()) * (pressure_angle.cos() - 1.0) }

// How far a flank leans from upright at this height. Inside the base circle there's no involute,
// and the flank runs straight toward the axle.
pub fn Form.lean(self, height: F64) -> F64 {
  radius = @radius() else return pressure_angle
  cosine = radius * pressure_angle.cos() / (radius + height)
  if cosine < 1.0 { cosine.acos() } else { 0.0 }
}

// How far along the pitch line the flank is at this height.
pub fn Form.flank(self, height: F64) -> F64 {
  on_pitch_line = @pitch() / 4.0 + @shift * pressure_angle.tan() - @thinning / 2.0
  radius = @radius() else return on_pitch_line - height * pressure_angle.tan()
  on_pitch_line + radius * (involute(pressure_angle) - involute(@lean(height)))
}

// A tooth's width at this height, measured around the axle.
pub fn Form.width(self, height: F64) -> F64 {
  radius = @radius() else return 2.0 * @flank(height)
  2.0 * @flank(height) * (radius + height) / radius
}

// Teeth touch on a straight line, the string itself. This is how far their touching point travels
// along it while it climbs from the pitch line to `height`.
pub fn Form.travel_to(self, height: F64) -> F64 {
  radius = @radius() else return height / pressure_angle.sin()
  radius * pressure_angle.cos() * (@lean(height).tan() - pressure_angle.tan())
}

// The inverse of `travel_to`.
pub fn Form.height_after(self, travel: F64) -> F64 {
  radius = @radius() else return travel * pressure_angle.sin()
  unwound = radius * pressure_angle.sin() + travel
  unwound.hypot(radius * pressure_angle.cos()).copysign(radius) - radius
}

// The height of a standard tooth's tip.
pub fn Form.full_height(self) -> F64 { @module + @shift }

// The highest tip, up to `limit`, that's wide enough not to chip. It's none if the tooth is too
// thin even on the pitch line, or on a gear that's shifted in, as far below that as it's shifted.
pub fn Form.sturdy_tip(self, limit: F64) -> F64? {
  narrowest = narrowest_tip * @module
  lowest = if @kind is :gear { min(@shift, 0.0) } else { 0.0 }
  if @width(lowest) < narrowest { return none }
  if @width(limit) >= narrowest { return limit }
  last_where(lowest, limit, height => @width(height) >= narrowest)
}

// Finds where `holds` stops being true, given that it's true at `low` and false at `high`.
pub fn last_where(low: F64, high: F64, holds: fn(F64) -> Bool) -> F64 {
  var good = low, bad = high
  for _ in 0..60 {
    middle = (good + bad) / 2.0
    if holds(middle) { good = middle } else { bad = middle }
  }

  good
}
