// What's said about a pair, in the summary and on the drawing.
import ./advice { Advice, Verdict }
import ./grid { Grid }
import ./pair { Pair }
import ./part { Part }
import ./rejection { Rejection }
import ./request { Sizes }
import ./rounding
import ./spokes

// Below this contact ratio, a small slip of the saw is enough to make a tooth let go early.
const comfortable_contact = 1.1

// A blade that's said to be wider than this may have been given by its depth from teeth to back.
const widest_usual_cut = 0.6

pub fn mm(length: F64) -> Text { "{rounding.digits(length)} mm" }

// How far a gear is shifted, which mustn't sound as if it weren't.
pub fn shift(gear: Part) -> Text {
  if rounding.prints_as_zero(gear.form.shift) { "less than 0.01 mm" } else { mm(gear.form.shift) }
}

// For limits, where rounding up would make a number that fails look like one that passes.
fn rounded_down(number: F64) -> Text { ((number * 100.0).floor() / 100.0).to_fixed(2) }

pub fn part_name(part: Part) -> Text {
  name = "{part.form.teeth}-tooth {part.form.kind.noun}"
  if part.ordinal is some(ordinal) { "{ordinal.name} {name}" } else { name }
}

// A part's name, for the start of a line.
pub fn part_title(part: Part) -> Text {
  name = part_name(part)
  "{name[..1].upper_ascii()}{name[1..]}"
}

pub fn sizes(pair: Pair) -> Text {
  chosen = pair.request.sizes
  "module {chosen.module} mm, play {chosen.play} mm, blade {chosen.blade} mm"
}

pub fn sawing(pair: Pair) -> Str {
  // The edge is under the middle of the ink, and leaving all of the ink would use up the play.
  if pair.request.sizes.blade == 0.0 { return "Saw in the waste, up to the middle of the line." }
  "Saw down the middle of the line."
}

pub fn drilling_distance(pair: Pair) -> Text {
  if pair.exact_distance is some(exact) { "{exact} mm" } else { mm(pair.distance()) }
}

pub fn drilling(pair: Pair) -> Text {
  distance = drilling_distance(pair)
  match pair.request.mate {
    :gear => "Drill the axles {distance} apart."
    :ring => "Drill the axle {distance} from the ring's center."
    :rack => "Drill the axle {distance} from the rack's back."
  }
}

fn motion(pair: Pair) -> Text {
  teeth = F64(pair.request.teeth)
  gearing = match pair.request.mate {
    :gear | :ring => "The ratio is {(F64(pair.request.mate_teeth) / teeth).round_to(4)} to 1"
    :rack => "Each turn moves the rack {mm(teeth * pair.gear.form.pitch())}"
  }

  "{gearing}, with {rounded_down(pair.contact())} teeth in contact on average."
}

fn remark_on_shift(pair: Pair, part: Part) -> Text? {
  outward = part.form.shift
  if pair.fitted_gear == part {
    if rounding.prints_as_zero(outward) { return none }
    way = if outward > 0.0 { "out" } else { "in" }
    return "The {part_name(part)} is shifted {way} {mm(outward.abs())} to fit the distance."
  }

  if outward <= 0.0 { return none }
  "The {part_name(part)} is shifted out {shift(part)} to avoid undercut."
}

fn remark_on_body(gear: Part, chosen: Sizes) -> Text? {
  around_axle = gear.radius_at(gear.root()) - chosen.axle / 2.0
  if around_axle < chosen.hub {
    return "Careful: the {part_name(gear)} is solid, with only {mm(around_axle)} around its axle."
  }

  if chosen.spokes == 0 or not spokes.cutouts(gear, chosen, chosen.blade).is_empty() { return none }
  "The {part_name(gear)} is solid, as it has no room for {chosen.spokes} spokes."
}

pub spec fn warns_of_blade(line: Str) -> Bool {
  line.ends_with(" mm is a wide cut. Give the width of a test cut, not the blade's depth.")
}

// What was changed from the standard shape, and what to be careful of. Any lines about `paging` go
// before the blade's warning.
fn remarks(pair: Pair, paging: [Text] = []) -> List<Text> {
  claim if pair.request.sizes.blade > 0.6 { result.last() is some(line) and warns_of_blade(line) }

  var lines = List<Text>()
  for part in pair.distinct_parts() {
    if remark_on_shift(pair, part) is some(remark) { lines.push(remark) }

    shortening = part.form.full_height() - part.tip
    if not rounding.prints_as_zero(shortening) {
      lines.push("The {part_name(part)} has its tips shortened by {mm(shortening)}.")
    }

    if part.form.kind is :gear and remark_on_body(part, pair.request.sizes) is some(remark) {
      lines.push(remark)
    }
  }

  if pair.contact() < comfortable_contact {
    lines.push("Careful: the teeth only just hand over, so saw and drill exactly.")
  }

  lines.extend(paging)
  blade = pair.request.sizes.blade
  if blade > widest_usual_cut {
    lines.push(
      "Careful: {blade} mm is a wide cut. Give the width of a test cut, not the blade's depth."
    )
  }

  lines
}

pub fn split(part: Part, grid: Grid) -> Text {
  "The {part_name(part)} takes {grid.pages()} pages, {grid.across} across by {grid.down} down."
}

pub fn seam_warning(gear: Part) -> Text {
  "Careful: a seam crosses the {part_name(gear)}'s axle hole, so tape it exactly before you punch."
}

// The lines that the summary and the heading both give, after the pair's name and sizes.
pub fn details(pair: Pair, paging: [Text]) -> List<Text> {
  [drilling(pair), motion(pair)] + remarks(pair, paging)
}

pub fn summary(pair: Pair, paging: [Text] = []) -> Text {
  "{pair.request.name()} ({sizes(pair)})\n  {details(pair, paging).join("\n  ")}"
}

fn reason_text(reason: Rejection) -> Text {
  match reason {
    :lets_go(contact) => "one tooth would let go before the next takes over "
      + "(contact ratio {rounded_down(contact)}, needs 1)"
    :too_much_play => "that much play leaves no tooth"
    :blade_too_wide(_) => "the blade can't turn between the teeth"
    :axle_too_wide(_) => "the axle hole would cut through the roots"
    :ring_too_small => "the gear's tips would hit the ring's"
    :too_far(usual, most) =>
      "the axles are usually {mm(usual)} apart, and can only be moved {mm(most)}"
    :undercut(gear) => "the {part_name(gear)} would be undercut at that distance"
  }
}

fn advice_text(advice: Advice) -> Text {
  match advice {
    :more_teeth_or_less_play => "Use more teeth or less play"
    :less_play => "Use less play or a larger module"
    :blade_under(widest) => "Use one under {rounded_down(widest)} mm, or a larger module"
    :axle_under(widest) => "Use an axle well under {rounded_down(widest)} mm, or a larger module"
    :larger_ring => "Give the ring more teeth"
    :different_module => "Use a different module"
    :distance_at_least(nearest) => "Use a distance of at least {mm(nearest)}, or a smaller module"
    :distance_at_most(nearest) => "Use a distance of at most {mm(nearest)}, or a larger module"
    :no_distance => "Use a smaller module, or no distance"
  }
}

pub fn why_rejected(verdict: Verdict) -> Text {
  "{reason_text(verdict.reason)}. {advice_text(verdict.advice)}"
}
