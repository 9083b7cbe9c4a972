// The pattern for one part, to glue on the wood.
import ./drawing { Figure }
import ./part { Part }
import ./plane { point }
import ./request { Sizes }
import ./spokes
import ./words

// Four marks for finding a ring's center once its crosshairs have fallen out. They start at the
// roots, so they're on wood whether they meet a tooth or a gap.
fn add_rim_marks(edit figure: Figure, ring: Part) {
  roots = ring.radius_at(ring.root())
  outside = ring.radius_at(ring.back())
  for outward in [point(0.0, 1.0), point(0.0, -1.0), point(-1.0, 0.0), point(1.0, 0.0)] {
    figure.add(:line(:rim_mark, [outward * roots, outward * outside]))
  }
}

// A template without its captions.
pub fn lines(part: Part, sizes: Sizes) -> Figure {
  center = point(0.0, 0.0)
  outline = part.outline(sizes.blade)
  var figure = Figure { role: "template {part.form.kind.name}" }
  match part.form.kind {
    :gear => {
      figure.add(:outline(:saw, outline))
      for cutout in spokes.cutouts(part, sizes, sizes.blade) {
        figure.add(:outline(:saw_hole, cutout))
      }

      figure.add(:circle(:drill, center, sizes.axle / 2.0))
      figure.add_center_mark(center, sizes.axle / 2.0 + 1.0)
    }
    :ring => {
      saw_radius = part.radius_at(part.back()) + sizes.blade / 2.0

      // With a fine blade, the marks reach the ink of the saw lines, so those go on top.
      figure.add(:circle(:tint, center, saw_radius))
      add_rim_marks(edit figure, part)
      figure.add(:circle(:saw_clear, center, saw_radius))
      figure.add(:outline(:saw_hole, outline))
      figure.add_center_mark(center, 4.0)
    }
    :rack => figure.add(:outline(:saw, outline))
  }

  figure
}

fn measurements(part: Part, sizes: Sizes) -> Text {
  match part.form.kind {
    :gear => "{words.mm(2.0 * part.radius_at(part.tip))} across, {sizes.axle} mm axle"
    :ring => "{words.mm(2.0 * part.radius_at(part.back()))} across"
    :rack => {
      length = F64(part.form.teeth) * part.form.pitch()
      "{words.mm(length)} by {words.mm(part.tip - part.back())}"
    }
  }
}

// Adds the captions under all that's there, centered on `middle`.
pub fn add_captions(edit figure: Figure, part: Part, sizes: Sizes, middle: F64) {
  figure.add_below(:label, middle, words.part_title(part))
  figure.add_below(:detail, middle, measurements(part, sizes))
  if part.form.kind is :ring {
    figure.add_below(:detail, middle, "Join opposite marks to find the center.")
  }
}

pub fn draw(part: Part, sizes: Sizes) -> Figure {
  var figure = lines(part, sizes)
  add_captions(edit figure, part, sizes, figure.bounds().middle().x)
  figure
}
