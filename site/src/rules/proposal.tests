import ./helpers {
  Extreme, Fragile, Sketch, along, extreme_parts, fragile, fragile_parts, is_close, navmat, part_at,
  profile_from, profile_of, with_just, without_ties,
}
import ./presets { Standard }
import ./segment { Point, decibels }

test "a part that's safe, or has no tolerance, gets no dip" {
  proposal = propose(navmat(), [part_at(200, 20.0, tolerates: 16.0), part_at(300, 50.0, id: 2)], 12)
  expect proposal.dips.is_empty() and proposal.dipped == navmat()
}

test "a dip is the narrowest that works, and then the shallowest" {
  part = part_at(200, 20.0, tolerates: 10.0)
  proposal = propose(navmat(), [part], 12)
  [proposed] = proposal.dips else panic("there's one dip")
  shallower = Dip { ..proposed.dip, depth: proposed.dip.depth - 0.1 }
  narrower = Dip.around(200, Width.all[Int(proposed.width) - 1], 12)
  expect part.response(proposal.dipped) <= 10.0
  expect part.response(shallower.cut(navmat(), navmat(), [])) > 10.0
  expect part.response(narrower.cut(navmat(), navmat(), [])) > 10.0
}

test "a dip that wouldn't be enough isn't proposed" {
  expect propose(navmat(), [part_at(200, 20.0, tolerates: 1.0)], 40).dips.is_empty()
  expect propose(navmat(), [part_at(200, 20.0, tolerates: 10.0)], 3).dips.is_empty()
  expect propose(navmat(), [part_at(9000, 20.0, tolerates: 5.0)], 40).dips.is_empty()
}

test "one dip serves two parts at the same frequency" {
  parts = [part_at(200, 20.0, tolerates: 14.0), part_at(200, 20.0, tolerates: 10.0, id: 2)]
  expect propose(navmat(), parts, 12).dips.map(it => it.part.id) == [2]
}

test "a dip's band stops where the profile does" {
  part = part_at(2000, 20.0, tolerates: 14.0)
  proposal = propose(navmat(), [part], 12)
  expect proposal.band(proposal.dips[0]).1 == 2000 and proposal.dipped.end() == 2000
}

test "a dip for a part beyond the profile reaches the depth that's listed" {
  proposal = propose(navmat(), [fragile(part_at(2300, 10.0), navmat(), 0.99)], 12)
  [proposed] = proposal.dips else panic("there's one dip")
  expect is_close(decibels(0.007 / proposal.dipped.level_at(2000.0)), F64(proposed.dip.depth))
}

test "a part near the lowest or the highest frequency gets a dip as any other does" {
  white = profile_of([(0.1, 0.04), (20_000, 0.04)])
  part = fragile(part_at(each(0.1, 19_500, 20_000), 10.0), white, 0.8)
  proposal = propose(white, [part], 3)
  [proposed] = proposal.dips else panic("there's one dip")
  cut = decibels(0.04 / proposal.dipped.level_at(F64(part.hertz)))
  expect is_close(cut, F64(proposed.dip.depth))
}

test "in whole hertz, a width that would lose a shoulder is passed over, unless it's an octave" {
  white = profile_of([(1, 0.04), (2000, 0.04)])
  found = [10.0, 5.0].map(frequency => {
    part = fragile(part_at(segment.nearest_hertz(frequency), 10.0), white, 0.8)
    expect propose(white, [part], 12).dips.map(it => it.width) == [:third]
    proposal = propose(white, [part], 12, is_whole_hertz: true)
    expect part.can_take(part.response(proposal.dipped))
    proposal.dips.map(it => "{it.width.label}: {it.dip.from} to {it.dip.to}")
  })

  expect found == [["1/2 octave: 8.00 to 12.00"], ["1 octave: 3.00 to 7.00"]]
}

test "dips protect their parts, raise nothing, and go no deeper or wider than is listed" (
  points: [Point; 4],
  drawn: [Extreme; 3],
  deepest: Depth,
) {
  is_whole_hertz = each(false, true)
  undipped = profile_from(points)
  parts = extreme_parts(undipped, drawn)
  proposal = propose(undipped, parts, deepest, is_whole_hertz: is_whole_hertz)
  for proposed in proposal.dips {
    expect proposed.part.can_take(proposed.part.response(proposal.dipped))
  }

  frequencies =
    proposal.dipped.points.map(it => it.hertz) + List.filled_by(256, i => along(undipped, u8(i)))
  for hertz in frequencies {
    listed = proposal.dips.filter(it => it.dip.spans(hertz)).map(it => it.dip.depth).max()
    actual = decibels(undipped.level_at(F64(hertz)) / proposal.dipped.level_at(F64(hertz)))
    expect -1e-6 <= actual <= F64(listed else 0) + 1e-6
  }

  kept = motion.integral(proposal.dipped, 0) / motion.integral(undipped, 0)
  expect is_close(kept + proposal.dips.sum(it => it.removed), 1.0)
}

test "dips never add to a total, or to what any part feels" (
  points: [Point; 4],
  drawn: [Extreme; 3],
) {
  undipped = profile_from(points)
  parts = extreme_parts(undipped, drawn)
  dipped = propose(undipped, parts, 40, is_whole_hertz: each(false, true)).dipped
  for power in [0, 2, 4] {
    expect motion.integral(dipped, power) <= motion.integral(undipped, power) * (1.0 + 1e-12)
  }

  for part in parts {
    expect part.response(dipped) <= part.response(undipped) * (1.0 + 1e-7)
  }
}

// How far a frequency is above the resonance, as a share of the way to the half-power band's edge.
fn detuning(part: Part, hertz: Hertz) -> F64 {
  part.quality * (F64(hertz) / F64(part.hertz) - F64(part.hertz) / F64(hertz))
}

fn covers_band(dip: Dip, part: Part) -> Bool {
  detuning(part, dip.floor_from) <= -1.0 and detuning(part, dip.floor_to) >= 1.0
}

test "in whole hertz, the floor of any dip under an octave covers its part's half-power band" (
  place: u8,
  sharpness: u8,
) {
  white = profile_of([(1, 0.04), (20_000, 0.04)])
  part = fragile(part_at(along(white, place), 2.0 + F64(sharpness) / 4.0), white, 0.8)
  [proposed] = propose(white, [part], 12, is_whole_hertz: true).dips else return
  expect proposed.width == :octave or covers_band(proposed.dip, part)
}

// This follows README.md, and shares nothing with the search.
fn is_allowed(dip: Dip, width: Width, part: Part, profile: Profile) -> Bool {
  half_power_band = F64(part.hertz) / part.quality
  if width != :octave and F64(dip.floor_to) - F64(dip.floor_from) < half_power_band { return false }
  max(dip.floor_from, profile.start()) <= min(dip.floor_to, profile.end())
}

test "no dip that's allowed would save a part that's left over its tolerance" (
  standard: Standard,
  drawn: [Fragile; 4],
  deepest: Depth,
  lesser: Depth,
) {
  undipped = standard.profile()
  parts = fragile_parts(undipped, drawn)
  proposal = propose(undipped, parts, deepest)
  for part in parts.filter(it => not it.can_take(it.response(proposal.dipped))) {
    for width in Width.all {
      for depth in [deepest, min(lesser, deepest)] {
        dip = Dip.around(part.hertz, width, depth)
        if not is_allowed(dip, width, part, undipped) { continue }
        expect not part.can_take(part.response(proposal.dipped_by(dip)))
      }
    }
  }
}

// A spread that keeps a standard's parts within an octave of each other, so that one's dip often
// does another's job.
const one_octave: u8 = 32

test "the profile has just the listed dips, and without any one of them a safe part would be over" (
  standard: Standard,
  drawn: [Fragile; 5],
) {
  undipped = standard.profile()
  parts = fragile_parts(undipped, drawn, spread: one_octave)
  proposal = propose(undipped, parts, 12)
  dips = proposal.dips.map(it => it.dip)
  expect proposal.dipped == with_just(undipped, dips)

  safe = parts.filter(it => it.can_take(it.response(proposal.dipped)))
  for index in 0..dips.size {
    without = with_just(undipped, dips[..index] + dips[index + 1..])
    expect safe.any(it => not it.can_take(it.response(without)))
  }
}

// In the order in which they were found.
fn dips_for(parts: [Part]) -> List<Text> {
  propose(navmat(), parts, 12).dips.map(it => "{it.part.id}: {it.width.label}, {it.dip.depth}")
}

// Part 2 is worse off than part 3, and is within reach as soon as part 1 has its dip.
test "a part that was passed over waits until all the rest have been tried" {
  parts = [
    part_at(240, 10.0, tolerates: 5.4),
    part_at(560, 10.0, tolerates: 6.4, id: 2),
    part_at(520, 10.0, tolerates: 6.9, id: 3),
  ]
  expect dips_for(parts) == ["1: 1 octave, 9.7", "3: 2/3 octave, 11.1", "2: 2/3 octave, 11.7"]
}

// Part 1 is worse off than part 3, but is within reach only once part 4 has its dip.
test "of the parts that come within reach, the worst off without dips always goes next" {
  parts = [
    part_at(240, 10.0, tolerates: 4.4), part_at(220, 5.0, tolerates: 4.6, id: 2),
    part_at(500, 5.0, tolerates: 5.1, id: 3), part_at(360, 5.0, tolerates: 4.1, id: 4),
  ]
  expect dips_for(parts)
    == ["2: 1 octave, 8.6", "4: 1 octave, 12.0", "1: 1/2 octave, 11.9", "3: 2/3 octave, 7.8"]
}

// Part 2's dip is found first, and part 3's next. Either would protect both.
test "of two dips that could each be dropped, the one that was found first goes" {
  parts = [
    part_at(310, 13.0, tolerates: 9.6),
    part_at(430, 7.0, tolerates: 5.9, id: 2),
    part_at(430, 3.0, tolerates: 5.2, id: 3),
  ]
  expect dips_for(parts) == ["3: 1 octave, 11.7", "1: 1/3 octave, 5.8"]
}

// Where two shoulders cross, the line runs straight between their corners. So it can be lower once
// part 3's corners have gone, and that's just enough for part 4.
test "a part that a drop brings within reach is helped" {
  parts = [
    part_at(400, 3.0, tolerates: 6.3),
    part_at(300, 19.0, tolerates: 9.0, id: 2),
    part_at(320, 17.0, tolerates: 10.2, id: 3),
    part_at(480, 10.0, tolerates: 5.67, id: 4),
  ]
  expect dips_for(parts) == ["2: 1/3 octave, 11.2", "1: 1 octave, 3.3", "4: 1 octave, 11.8"]
}

// This follows README.md step by step, and shares only the cutting and the responses with the
// search.
fn modeled_dips(undipped: Profile, parts: [Part], is_whole_hertz: Bool) -> List<Dip> {
  in_turn = parts.sorted_by(it => ((it.tolerates else 1e9) / it.response(undipped)).ordered_bits())
  var dips = List<Dip>()
  for part in in_turn {
    if modeled_dip(undipped, dips, part, is_whole_hertz) is some(dip) { dips.push(dip) }
  }

  loop {
    if in_turn.filter_map(part => modeled_dip(undipped, dips, part, is_whole_hertz)).first()
        is some(dip) {
      dips.push(dip)
      continue
    }

    safe = parts.filter(part => is_safe_with(undipped, dips, part))
    shorter = List.filled_by(dips.size, at => dips[..at] + dips[at + 1..])
    dips = shorter.first_where(fewer => safe.all(part => is_safe_with(undipped, fewer, part)))
      else return dips
  }
}

fn modeled_dip(undipped: Profile, dips: [Dip], part: Part, is_whole_hertz: Bool) -> Dip? {
  if is_safe_with(undipped, dips, part) { return none }
  for width in Width.all {
    var dip = Dip.around(part.hertz, width, 12)
    if is_whole_hertz { dip = modeled_rounding(dip) else continue }
    if is_whole_hertz and width != :octave and not covers_band(dip, part) { continue }
    if not is_allowed(dip, width, part, undipped) { continue }
    if not is_safe_with(undipped, dips + [dip], part) { continue }
    while dip.depth > 0.1
        and is_safe_with(undipped, dips + [Dip { ..dip, depth: dip.depth - 0.1 }], part) {
      dip.depth -= 0.1
    }

    return dip
  }

  none
}

// It's none if a shoulder would be lost. No standard starts low enough for an octave to lose one.
fn modeled_rounding(dip: Dip) -> Dip? {
  corners = [dip.from, dip.floor_from, dip.floor_to, dip.to]
  [from, floor_from, floor_to, to] =
    corners.map(it => segment.nearest_hertz((F64(it) + 0.5).floor())) else panic("there are four")
  if from == floor_from or floor_to == to { return none }
  Dip { from, floor_from, floor_to, to, depth: dip.depth }
}

fn is_safe_with(undipped: Profile, dips: [Dip], part: Part) -> Bool {
  part.can_take(part.response(with_just(undipped, dips)))
}

test "the dips, their order and the power that's lost are those of a plain model" (
  standard: Standard,
  drawn: [Fragile; 4],
) {
  undipped = standard.profile()
  parts = without_ties(fragile_parts(undipped, drawn, spread: one_octave))
  is_whole_hertz = each(false, true)
  dips = modeled_dips(undipped, parts, is_whole_hertz)
  found = propose(undipped, parts, 12, is_whole_hertz: is_whole_hertz).dips
  expect found.map(it => it.dip) == dips
  kept = motion.integral(with_just(undipped, dips), 0) / motion.integral(undipped, 0)
  expect is_close(kept + found.sum(it => it.removed), 1.0)
}

const ramp = profile_of([(0.1, 1e-9), (20_000, 1.0)])

// A part that its own dip in the ramp leaves exactly at its tolerance.
fn just_protected() -> Part {
  part = fragile(part_at(9000, each(3.0, 10.0, 30.0)), ramp, 0.7)
  Part { ..part, tolerates: part.response(propose(ramp, [part], 12).dipped) }
}

fn far_part(hertz: Hertz) -> Part { fragile(part_at(hertz, 1000.0, id: 2), ramp, 0.9) }

// The far dip changes what the first part feels by no more than float noise, which can be upward.
test "a part that's exactly at its tolerance is still protected after another's dip" {
  (exact, far) = (just_protected(), far_part(each(1, 2, 5)))
  dipped = propose(ramp, [exact, far], 12).dipped
  expect [exact, far].all(part => part.can_take(part.response(dipped)))
}

// It's proved that the search ends, but it runs at each move of a drag, so it has to end soon.
test "no part takes more than one turn of the search" (sketch: Sketch, drawn: [Fragile; 6]) {
  undipped = sketch.setup().profile
  helped = propose(undipped, fragile_parts(undipped, drawn), 12).dips.map(it => it.part.id)
  expect Set.of(helped).size == helped.size
}

test "a part that's tipped over by others' dips takes just one more turn" {
  parts = [far_part(1), far_part(2), far_part(5), just_protected()]
  expect propose(ramp, parts, 12).dips.count(it => it.part.id == 1) <= 2
}
