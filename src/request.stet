// What the user asks for. Lengths are in millimeters.
import ./form { Kind, Teeth }

// These ranges are far wider than any saw needs. They keep every curve's points countable.
pub type Module = F64 where 0.1 <= it <= 100.0, "has to be from 0.1 to 100"
pub type Allowance = F64 where 0.0 <= it <= 1000.0, "has to be from 0 to 1,000"
pub type Thickness = F64 where 0.1 <= it <= 1000.0, "has to be from 0.1 to 1,000"

pub data Sizes {
  module: Module = 4.0,
  play: Allowance = 0.4,
  blade: Allowance = 0.3,
  axle: Thickness = 6.0,
  rim: Thickness = 8.0,
}

// The first of a pair is always a plain gear.
pub data Request { teeth: Teeth, mate: Kind, mate_teeth: Teeth, sizes: Sizes = Sizes {} }
