// Chooses what a rejected pair is told: which reason, and what to change.
import ./pair
import ./rejection { Rejection }
import ./request { Request }
import ./rounding
import ./setting

pub type Advice =
  | more_teeth_or_less_play
  | less_play
  | blade_under(F64)
  | axle_under(F64)
  | larger_ring
  | different_module
  | distance_at_least(F64)
  | distance_at_most(F64)
  | no_distance

pub data Verdict { reason: Rejection, advice: Advice }

// The verdict where there's no other distance to suggest.
fn plain_verdict(reason: Rejection) -> Verdict {
  advice: Advice = match reason {
    :lets_go(_) | :undercut(_) => :more_teeth_or_less_play
    :too_much_play => :less_play
    :blade_too_wide(widest) => :blade_under(widest)
    :axle_too_wide(widest) => :axle_under(widest)
    :ring_too_small => :larger_ring
    :too_far(_, _) => :different_module
  }

  Verdict { reason, advice }
}

// The nearest distance to `chosen`, in whole hundredths of a millimeter, that's accepted. They're
// tried in turn, since a blade or an axle can rule out some in the middle of the rest.
fn nearest_accepted(request: Request, chosen: F64) -> F64? {
  (closest, widest) = setting.distance_limits(request)
  rounding.nearest_where(closest, widest, chosen, trial => pair.is_accepted_at(request, trial))
}

// If another distance might mend the pair, this looks for one, and may design up to 20,001 pairs.
pub fn verdict(request: Request, reason: Rejection) -> Verdict {
  chosen = request.sizes.distance else return plain_verdict(reason)
  if reason is not :lets_go(_) | :undercut(_) { return plain_verdict(reason) }

  if nearest_accepted(request, chosen) is some(nearest) {
    if nearest > chosen {
      return Verdict { reason, advice: :distance_at_least(nearest) }
    }

    return Verdict { reason, advice: :distance_at_most(nearest) }
  }

  // No distance would do, so the rejection is the one that the pair gets without a distance.
  _ = pair.design(request.with_distance(none)) catch usual { return plain_verdict(usual) }

  // The usual distance works, but it's over 1,000 mm, so it can't be chosen.
  Verdict { reason, advice: :no_distance }
}
