// Lengths are printed to a hundredth of a millimeter, and some rules go by what's printed. Every
// length that's taken or returned here is in millimeters.

pub fn digits(length: F64) -> Text { length.to_fixed(2) }

pub fn prints_same(length: F64, other: F64) -> Bool { digits(length) == digits(other) }

pub fn prints_as_zero(length: F64) -> Bool { prints_same(length.abs(), 0.0) }

// The length that a reader sees. `round_to` would take some ties the other way.
pub fn as_printed(length: F64) -> F64 {
  digits(length).to_float() else panic("digits are a number")
}

fn hundredths(length: F64) -> Int {
  (length * 100.0).round().to_int() else panic("a length is finite")
}

// Of the lengths from `low` to `high` that print exactly and pass a test, the nearest to `wanted`,
// or the higher of two that are as near. Both ends have to print exactly.
pub fn nearest_where(low: F64, high: F64, wanted: F64, passes: fn(F64) -> Bool) -> F64? {
  // Counting in whole hundredths keeps the steps and the halfway points exact.
  var nearest: Int? = none
  for trial in hundredths(low)..=hundredths(high) {
    if nearest is some(found) and wanted < F64(found + trial) / 200.0 { break }
    if passes(F64(trial) / 100.0) { nearest = trial }
  }

  F64(try nearest) / 100.0
}
