// Which dips a part may be given, whether or not they'd be enough for it. The search for dips
// depends on whole hertz only through this file.
part of proposal

// A dip is rounded before it's tried, so the one that's exported is the one that protects the part.
fn Proposal.dip_for(self, part: Part, width: Width, depth: Depth) -> Dip {
  exact = Dip.around(part.hertz, width, depth)
  if @is_whole_hertz { exact.in_whole_hertz() } else { exact }
}

// A dip's floor has to reach the profile. It has to be wide enough too, unless there's none wider.
fn Proposal.allows(self, part: Part, width: Width, depth: Depth) -> Bool {
  dip = @dip_for(part, width, depth)
  if dip.floor_to < @undipped.start() or dip.floor_from > @undipped.end() { return false }
  if width == :octave { return true }

  exact = Dip.around(part.hertz, width, depth)
  if @is_whole_hertz { is_wide_enough_to_round(exact, part) } else { is_wide_enough(exact, part) }
}

// A floor that's narrower than the resonance's peak would miss it as soon as the part drifted.
fn is_wide_enough(exact: Dip, part: Part) -> Bool {
  F64(exact.floor_to - exact.floor_from) >= F64(part.hertz) / part.quality
}

// Rounding can move a floor to one side of the peak, so here its edges count, and not just its
// width. And a dip whose shoulder had to be widened wouldn't have the width that's listed.
fn is_wide_enough_to_round(exact: Dip, part: Part) -> Bool {
  has_band_on_floor(part, exact.in_whole_hertz()) and exact.keeps_shoulders()
}

fn has_band_on_floor(part: Part, dip: Dip) -> Bool {
  (low, high) = part.half_power_band()
  F64(dip.floor_from) <= low and high <= F64(dip.floor_to)
}
