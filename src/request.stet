// What the user asks for. Lengths are in millimeters.
import ./form { Kind, Teeth }

// These ranges are far wider than any saw needs. They keep every curve's points countable.
table Range | least: F64 | most: F64 {
  module    | 0.1        | 100.0
  allowance | 0.0        | 1000.0
  thickness | 0.1        | 1000.0
  distance  | 0.1        | 1000.0
}

const most_spokes = 100

fn Range.has(self, length: F64) -> Bool { @least <= length <= @most }

// An option that's out of range gets its type's message, which Stet needs to have written out.
pub type Module = F64 where Range.module.has(it), "has to be from 0.1 to 100"
pub type Allowance = F64 where Range.allowance.has(it), "has to be from 0 to 1,000"
pub type Thickness = F64 where Range.thickness.has(it), "has to be from 0.1 to 1,000"
pub type Distance = F64 where Range.distance.has(it), "has to be from 0.1 to 1,000"
pub type Spokes = Int where 0 <= it <= most_spokes and it != 1, "has to be 0, or from 2 to 100"

pub data Sizes {
  module: Module = 4.0,
  play: Allowance = 0.4,
  blade: Allowance = 0.3,
  axle: Thickness = 6.0,
  hub: Thickness = 8.0,
  rim: Thickness = 8.0,
  spokes: Spokes = 5,
  spoke_width: Thickness = 8.0,
  distance: Distance? = none,  // Between the axles, if it isn't to be the usual one.
}

// The first of a pair is always a plain gear.
pub data Request { teeth: Teeth, mate: Kind, mate_teeth: Teeth, sizes: Sizes = Sizes {} }
  where sizes.distance is none or mate is :gear

pub type Mistake =
  | bad_counts
  | bad_teeth
  | unknown_size(Text)
  | bad_size(Text, range: Text)
  | distance_for(Kind)

pub fn Mistake.message(self) -> Text {
  match self {
    :bad_counts => "expected two tooth counts, as in 12:36, 12:ring48 or 12:rack20"
    :bad_teeth => "a tooth count has to be from 3 to 10,000"
    :unknown_size(name) => "there's no size named '{name}'"
    :bad_size(name, range) => "expected {name}= and then {range}"
    :distance_for(mate) => "a distance is only for two gears, and not for a {mate.noun}"
  }
}

fn parse_teeth(digits: Str) -> Teeth {
  if digits.is_empty() or not digits.bytes.all(byte => byte.is_digit()) { fail Mistake.bad_counts }
  count = digits.to_int() else fail Mistake.bad_teeth
  Teeth.of(count) else fail Mistake.bad_teeth
}

fn parse_length(name: Str, value: Str, range: Range) -> F64 {
  claim if succeeds { range.has(result) }

  if value.to_float() is some(length) and range.has(length) { return length }
  fail Mistake.bad_size(name, "a number from {range.least} to {"{range.most}".with_commas()}")
}

fn parse_spokes(name: Str, value: Str) -> Spokes {
  if value.to_int() is some(number) and Spokes.of(number) is some(count) { return count }
  fail Mistake.bad_size(name, "0, or a count from 2 to {most_spokes}")
}

fn Sizes.set(edit self, name: Str, value: Str) {
  match name {
    "module" => @module = parse_length(name, value, :module)
    "play" => @play = parse_length(name, value, :allowance)
    "blade" => @blade = parse_length(name, value, :allowance)
    "axle" => @axle = parse_length(name, value, :thickness)
    "hub" => @hub = parse_length(name, value, :thickness)
    "rim" => @rim = parse_length(name, value, :thickness)
    "spokes" => @spokes = parse_spokes(name, value)
    "spoke-width" => @spoke_width = parse_length(name, value, :thickness)
    "distance" => @distance = parse_length(name, value, :distance)
    else => fail Mistake.unknown_size(name)
  }
}

// Reads a pair such as "12:36" or "10:ring48,module=5,play=0.2".
pub fn parse(text: Str, defaults: Sizes) -> Request {
  (counts, own_sizes) = text.cut(',')
  (first, some(second)) = counts.cut(':') else fail Mistake.bad_counts
  teeth = parse_teeth(first)
  mate = Kind.all.first_where(kind => second.starts_with(kind.name)) else Kind.gear
  mate_teeth = parse_teeth(second.trim_prefix(mate.name))

  var sizes = defaults
  if own_sizes is some(settings) {
    for setting in settings.split(',') {
      (name, value) = setting.cut('=')
      sizes.set(name, value else "")
    }
  }

  if sizes.distance is not none and mate is not :gear { fail Mistake.distance_for(mate) }
  Request { teeth, mate, mate_teeth, sizes }
}

pub fn Request.with_distance(self, distance: Distance?) -> Request {
  Request { ..self, sizes: Sizes { ..@sizes, distance } }
}

// The tooth counts, as they're written on the command line.
pub fn Request.name(self) -> Text {
  "{@teeth}:{if @mate is :gear { "" } else { @mate.name }}{@mate_teeth}"
}
