import ./campaign { Campaign }
import ./helpers {
  Sketch, along, fragile_parts, is_close, navmat, part_at, profile_of, without_ties,
}
import ./presets
import ./setup { Setup }

fn with_breakpoint(setup: Setup, near: Hertz) -> Plan {
  add(Assessment(Campaign.of(setup)), 0, near).0.plans[0]
}

// Just the corners that are marked keep their fractions.
fn with_overlapping_dips(sketch: Sketch, has_fraction: [Bool; 6]) -> Setup {
  var setup = sketch.setup()
  for index, point in copy setup.profile.points {
    if has_fraction[index] { continue }
    setup.profile.move(index, segment.Point { ..point, hertz: rounding.nearest(point.hertz) })
  }

  setup.parts = without_ties(fragile_parts(setup.profile, sketch.parts, spread: 48))
  setup
}

fn figures(plan: Plan) -> List<F64> {
  entered = motion.of(plan.setup.profile)
  plan.checks.map(it => it.needed)
    + plan.setup.parts.map(it => it.response(plan.tested))
    + plan.proposal.dips.map(it => 1.0 - it.removed)
    + [entered.acceleration, entered.velocity, entered.displacement]
}

test "a breakpoint changes no figure, dip or verdict, and is refused only if rounding is in its way" (
  sketch: Sketch,
  has_fraction: [Bool; 6],
  places: [u8; 3],
) {
  setup = Setup {
    ..with_overlapping_dips(sketch, has_fraction),
    uses_whole_hertz: each(false, true),
  }

  before = Plan(setup)
  for near in places.map(it => along(setup.profile, 64 + it % 128)) {
    hertz = if before.proposal.is_whole_hertz { rounding.nearest(near) } else { near }
    after = with_breakpoint(setup, near) catch _ {
      is_taken = before.proposal.undipped.points.any(it => it.hertz == hertz)
      is_on_moved_slope = setup.profile.segments().any(line => {
        has_moved = line.from.hertz.units % 100 != 0 or line.to.hertz.units % 100 != 0
        line.from.hertz < hertz < line.to.hertz and has_moved and line.from.level != line.to.level
      })

      expect is_taken or (before.proposal.is_whole_hertz and is_on_moved_slope)
      continue
    }

    expect after.setup.profile.points.filter(it => it.hertz != hertz) == setup.profile.points
    expect after.setup.profile.points.size == setup.profile.points.size + 1
    expect after.proposal.dips.map(it => it.dip) == before.proposal.dips.map(it => it.dip)
    expect after.verdict == before.verdict and after.at_risk == before.at_risk
    wanted = figures(before)
    for index, figure in figures(after) { expect is_close(figure, wanted[index], within: 1e-7) }
  }
}

test "in whole hertz, a segment with a fraction at an end takes a breakpoint only if it's flat" {
  profile = profile_of([(5.4, 0.04), (10.5, 0.04), (1999.99, 0.01), (2001, 0.01)])
  setup = Setup { ..presets.first_visit(), profile, uses_whole_hertz: true }
  expect with_breakpoint(setup, 7.3).setup.profile.points[1].hertz == 7
  expect with_breakpoint(setup, 1000) fails Refusal.moved_by_rounding(profile.segment(1))
  expect with_breakpoint(setup, 2000.4) fails Refusal.no_room(2000)
}

test "an axis that has no table in whole hertz takes a breakpoint anywhere, and still has none" {
  profile = profile_of([(5.4, 0.001), (99.6, 0.04), (100.4, 0.01)])
  setup = Setup { ..presets.first_visit(), profile, uses_whole_hertz: true }
  near: Hertz = each(7.3, 100)
  after = with_breakpoint(setup, near)
  expect after.setup.profile.points.any(it => it.hertz == near) and after.obstacle is not none
}

test "a breakpoint that would bend a dip that stops at the lowest level is refused" {
  profile = profile_of([(1000, 1e-10), (20_000, 1e-9)])
  part = part_at(3000, 25.0, tolerates: 0.0035)
  setup = Setup { ..presets.first_visit(), profile, parts: [part], uses_dips: true }
  expect Plan(setup).tested.points.count(it => it.level == 1e-10) == 2
  expect with_breakpoint(setup, 3000) fails Refusal.changes_results(3000)
  expect with_breakpoint(setup, 10_000) succeeds
}

test "a breakpoint that would tip a part over a tolerance that it's exactly at is refused" {
  var part = part_at(620, 25.0)
  part.tolerates = part.response(navmat())
  setup = Setup { ..presets.first_visit(), parts: [part] }
  expect with_breakpoint(setup, 837) fails Refusal.changes_results(837)
  expect Refusal.changes_results(837).sentence()
    == "No breakpoint was added. One at 837 Hz would change the totals, the dips or the verdict, "
      + "since a dip there stops at the lowest level, or a figure is right at its limit."
}
