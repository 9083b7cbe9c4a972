// Fits two parts to each other, or says why they won't run together.
import ./form { Form, involute, pressure_angle }
import ./part { Part }
import ./rejection { Rejection }
import ./request { Distance, Request }
import ./rounding
import ./setting { Setting, is_spread_to, is_usual_shift }
import ./words

pub type Pair {
  pub readonly request: Request,  // This has no distance if the chosen one means the usual one.
  pub readonly gear: Part,
  pub readonly mate: Part,

  // How much farther apart the two sit than their pitch lines would put them.
  pub readonly spread: F64,

  // The gear that's shifted to fit a distance, if there is one.
  pub readonly fitted_gear: Part?,

  // A chosen distance that has to be printed in full, as its rounded figure would be rejected.
  pub readonly exact_distance: Distance? = none,
}
  // With these very teeth, set this far apart, the next takes over before the last one lets go.
  claim contact_ratio(@gear, @mate, @spread) >= 1.0

  // That ratio takes it for granted that each part's flanks go down as far as the other's tips
  // come.
  claim not (@gear.reach > @spread - @mate.tip) and not (@mate.reach > @spread - @gear.tip)

  // Each part is what was asked for.
  claim @gear.form.kind is :gear and @gear.form.teeth == @request.teeth
  claim @mate.form.kind == @request.mate and @mate.form.teeth == @request.mate_teeth
  claim @gear.form.module == @request.sizes.module and @mate.form.module == @request.sizes.module
  claim @mate.rim == @request.sizes.rim

  // Parts that differ never have the same name.
  claim @gear == @mate or words.part_name(@gear) != words.part_name(@mate)

  // The two sit at any distance that was chosen.
  claim if @request.sizes.distance is some(chosen) { is_spread_to(@request, @spread, chosen) }

  // Only the gear with more teeth, or the second of equals, is shifted to fit it.
  claim if @request.sizes.distance is none or @request.teeth <= @request.mate_teeth {
    is_usual_shift(@gear.form.teeth, @gear.form.module, @gear.form.shift)
  }
  claim if @request.sizes.distance is none or @request.teeth > @request.mate_teeth {
    @mate.form.kind is not :gear
      or is_usual_shift(@mate.form.teeth, @mate.form.module, @mate.form.shift)
  }

  // Neither part is undercut.
  claim form.clears_a_rack(@gear.form.teeth, @gear.form.module, @gear.form.shift)
  claim if @mate.form.kind is :gear {
    form.clears_a_rack(@mate.form.teeth, @mate.form.module, @mate.form.shift)
  }

  // The blade can follow both outlines, the axle holes miss the roots, and a ring's tips are clear.
  claim @request.sizes.blade < @gear.widest_blade() and @request.sizes.blade < @mate.widest_blade()
  claim @request.sizes.axle < 2.0 * @gear.radius_at(@gear.root())
  claim if @mate.form.kind is :gear { @request.sizes.axle < 2.0 * @mate.radius_at(@mate.root()) }
  claim if @mate.form.kind is :ring { not tips_collide(@gear, @mate) }

// Moving the axles closer shifts a gear in, which can only go so far.
fn check_undercut(request: Request, chosen: Setting, fitted: Part) {
  claim if succeeds {
    form.clears_a_rack(request.teeth, request.sizes.module, chosen.shift)
      and form.clears_a_rack(request.mate_teeth, request.sizes.module, chosen.mate_shift)
  }

  module = request.sizes.module
  is_clear = form.is_enough_shift(request.teeth, module, chosen.shift)
    and form.is_enough_shift(request.mate_teeth, module, chosen.mate_shift)
  if not is_clear { fail Rejection.undercut(fitted) }
}

// A tip is full height unless it would chip, or dig into the other gear below its involute.
fn tip_height(own: Form, other: Form, slack: F64) -> F64 {
  claim if fails { fails Rejection.too_much_play }

  var limit = own.full_height()
  if other.kind is :gear and other.radius() is some(radius) {
    limit = min(limit, own.height_after(radius * pressure_angle.sin() + slack))
  }

  own.sturdy_tip(limit) else fail Rejection.too_much_play
}

// How many teeth are pushing, on average, when two parts sit `spread` beyond their pitch lines.
fn contact_ratio(gear: Part, mate: Part, spread: F64) -> F64 {
  var in_touch = gear.form.travel_to(gear.tip) + mate.form.travel_to(mate.tip)
  if mate.form.kind is :gear and spread != 0.0 {
    // The string runs from one base circle to the other, and spreading them makes it longer.
    standard = gear.radius_at(0.0) + mate.radius_at(0.0)
    string = ((standard + spread).powi(2) - (standard * pressure_angle.cos()).powi(2)).sqrt()
    in_touch -= string - standard * pressure_angle.sin()
  }

  in_touch / (gear.form.pitch() * pressure_angle.cos())
}

// Whether a gear's tips would hit its ring's as they leave the mesh. The two tip circles cross at
// one place, which the ring's tooth has to pass before the gear's gets there.
fn tips_collide(gear: Part, ring: Part) -> Bool {
  distance = ring.radius_at(0.0) - gear.radius_at(0.0)
  inner = gear.radius_at(gear.tip)
  outer = ring.radius_at(ring.tip)
  if inner >= outer + distance { return true }

  between = outer * outer - inner * inner
  gear_turn = ((between - distance * distance) / (2.0 * distance * inner)).acos()
    + involute(gear.form.lean(gear.tip))
    - involute(pressure_angle)
  ring_turn = ((between + distance * distance) / (2.0 * distance * outer)).acos()
    + involute(ring.form.lean(ring.tip))
    - involute(pressure_angle)
  not (gear_turn * F64(gear.form.teeth) >= ring_turn * F64(ring.form.teeth))
}

spec fn misses_roots(axle: F64, part: Part) -> Bool {
  part.form.kind is not :gear or axle < 2.0 * part.radius_at(part.root())
}

// Each comparison is written so that a NaN would reject the pair.
fn check_fit(gear: Part, mate: Part, sizes: request.Sizes) {
  // An axle that misses the roots of both gears is never the reason for a rejection.
  claim if gear.form.kind is :gear
      and misses_roots(sizes.axle, gear)
      and misses_roots(sizes.axle, mate) {
    never fails Rejection.axle_too_wide(_)
  }

  // Pair's claims about the blade and the axle take a long search without these.
  claim if succeeds {
    sizes.blade < gear.widest_blade() and sizes.blade < mate.widest_blade()
  }

  claim if succeeds { sizes.axle < 2.0 * gear.radius_at(gear.root()) }
  claim if succeeds { misses_roots(sizes.axle, mate) }

  if mate.form.kind is :ring and tips_collide(gear, mate) { fail Rejection.ring_too_small }

  widest_blade = min(gear.widest_blade(), mate.widest_blade())
  if not (sizes.blade < widest_blade) { fail Rejection.blade_too_wide(widest_blade) }

  var widest_axle = 2.0 * gear.radius_at(gear.root())
  if mate.form.kind is :gear {
    widest_axle = min(widest_axle, 2.0 * mate.radius_at(mate.root()))
  }

  if not (sizes.axle < widest_axle) { fail Rejection.axle_too_wide(widest_axle) }
}

// The request is kept, but for a distance that's the same as the one that the pair gets anyway.
spec fn is_for(pair: Pair, request: Request) -> Bool {
  identical(pair.request, request)
    or (identical(pair.request, request.with_distance(none))
      and request.sizes.distance is some(chosen)
      and (chosen.to_fixed(2) == pair.distance().to_fixed(2)
        or (chosen - pair.distance()).abs() <= 1e-6))
}

// Shapes both parts for their setting, and checks that they run together.
fn assemble(request: Request) -> Pair {
  claim if succeeds { is_for(result, request) }

  // Only `check_fit` can blame the axle, and it's asked about the axle that was requested.
  claim if fails Rejection.axle_too_wide(_) { check_fit failed Rejection.axle_too_wide(_) }
  claim before check_fit(gear, _, sizes) {
    gear.form.kind is :gear and sizes.axle == request.sizes.axle
  }

  // Without a distance, neither of a distance's rejections is given.
  claim if request.sizes.distance is none {
    not fails Rejection.too_far(_, _) and not fails Rejection.undercut(_)
  }

  sizes = request.sizes
  module = sizes.module
  if request.mate is :ring and request.mate_teeth <= request.teeth { fail Rejection.ring_too_small }

  chosen = setting.choose(request)
  Setting { shift, mate_shift, apart, fitted } = chosen
  thinning = sizes.play / 2.0 / apart.stretch
  gear_form = Form { kind: :gear, teeth: request.teeth, module, shift, thinning }
  mate_form = Form { ..gear_form, kind: request.mate, teeth: request.mate_teeth, shift: mate_shift }
  gear_tip = tip_height(gear_form, mate_form, apart.slack)
  mate_tip = tip_height(mate_form, gear_form, apart.slack)

  var gear = Part { form: gear_form, tip: gear_tip, reach: apart.spread - mate_tip, rim: sizes.rim }
  var mate = Part { form: mate_form, tip: mate_tip, reach: apart.spread - gear_tip, rim: sizes.rim }
  if request.mate is :gear and request.teeth == request.mate_teeth and gear != mate {
    gear.ordinal = :first
    mate.ordinal = :second
  }

  contact = contact_ratio(gear, mate, apart.spread)
  if not (contact >= 1.0) { fail Rejection.lets_go(contact) }
  check_fit(gear, mate, sizes)
  fitted_gear = fitted.map(side => if side is :gear { gear } else { mate })
  if fitted_gear is some(part) { check_undercut(request, chosen, part) }

  meant = if fitted is none { request.with_distance(none) } else { request }
  Pair { request: meant, gear, mate, spread: apart.spread, fitted_gear }
}

// Whether two gears would be accepted at another distance. This doesn't call `design`, whose
// failures main takes to be rejections of the user's own pairs.
pub fn is_accepted_at(request: Request, distance: F64) -> Bool {
  chosen = Distance.of(distance) else return false
  _ = assemble(request.with_distance(chosen)) catch _ { return false }
  true
}

// The pair that was asked for, with a distance to drill at that's itself accepted.
pub fn design(request: Request) -> Pair {
  claim if succeeds { is_for(result, request) }

  // Any rejection is that of the same pair, with the same sizes.
  claim fails == (assemble(request) failed _)
  claim if fails Rejection.axle_too_wide(_) { assemble(request) failed Rejection.axle_too_wide(_) }

  var pair = assemble(request)
  if pair.request.sizes.distance is some(chosen) {
    printed = rounding.as_printed(pair.distance())
    if printed != chosen and not is_accepted_at(request, printed) { pair.exact_distance = chosen }
  }

  pair
}

pub fn Pair.contact(self) -> F64 { contact_ratio(@gear, @mate, @spread) }

// From the gear's axle to its mate's, or to the center of a ring, or to the back of a rack.
pub fn Pair.distance(self) -> F64 {
  claim if @request.sizes.distance is some(chosen) { (result - chosen).abs() <= 1e-6 }

  radius = @gear.radius_at(0.0)
  match @mate.form.kind {
    :gear => setting.axle_distance(@request, @spread)
    :ring => @mate.radius_at(0.0) - radius
    :rack => radius - @mate.back()
  }
}

// Twins are two gears that are just the same. Each has a template, but they share all else.
pub fn Pair.has_twins(self) -> Bool { @gear == @mate }

// Both parts, or just one if they're twins.
pub fn Pair.distinct_parts(self) -> List<Part> {
  if @has_twins() { [@gear] } else { [@gear, @mate] }
}
