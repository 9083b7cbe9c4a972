// The pattern for one part, to glue on the wood.
import ./drawing { Figure }
import ./part { Part }
import ./plane { point }
import ./request { Sizes }
import ./spokes
import ./words

pub fn draw(part: Part, sizes: Sizes) -> Figure {
  center = point(0.0, 0.0)
  outline = part.outline(sizes.blade)
  var figure = Figure { role: "template {part.form.kind.name}" }
  var detail = ""
  match part.form.kind {
    :gear => {
      figure.add(:outline(:saw, outline))
      for cutout in spokes.cutouts(part, sizes, sizes.blade) {
        figure.add(:outline(:saw_hole, cutout))
      }

      figure.add(:circle(:drill, center, sizes.axle / 2.0))
      figure.add_center_mark(center, sizes.axle / 2.0 + 1.0)
      detail = "{words.mm(2.0 * part.radius_at(part.tip))} across, {sizes.axle} mm axle"
    }
    :ring => {
      outside = part.radius_at(part.back())
      figure.add(:circle(:saw, center, outside + sizes.blade / 2.0))
      figure.add(:outline(:saw_hole, outline))
      figure.add_center_mark(center, 4.0)
      detail = "{words.mm(2.0 * outside)} across"
    }
    :rack => {
      figure.add(:outline(:saw, outline))
      length = F64(part.form.teeth) * part.form.pitch()
      detail = "{words.mm(length)} by {words.mm(part.tip - part.back())}"
    }
  }

  bounds = figure.bounds()
  middle = (bounds.low.x + bounds.high.x) / 2.0
  figure.add_below(:label, middle, words.part_name(part))
  figure.add_below(:detail, middle, detail)
  figure
}
