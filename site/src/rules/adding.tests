import ./campaign { Campaign }
import ./helpers { Fragile, Sketch, along, fragile_parts, is_close }
import ./part { Part }
import ./setup { Setup }

fn with_breakpoint(setup: Setup, near: Hertz) -> Plan {
  add(Assessment(Campaign.of(setup)), 0, near).0.plans[0]
}

// The parts are close together, so that their dips overlap, and no two are equally far over. Just
// the corners that are marked keep their fractions.
fn crowded(sketch: Sketch, has_fraction: [Bool; 6]) -> Setup {
  var setup = sketch.setup()
  for index, point in copy setup.profile.points {
    if has_fraction[index] { continue }
    setup.profile.move(index, segment.Point { ..point, hertz: rounding.nearest(point.hertz) })
  }

  drawn = sketch.parts.map(it => Fragile { ..it, place: it.place % 48 })
  setup.parts = fragile_parts(setup.profile, drawn)
    .map(it => Part { ..it, tolerates: it.tolerates.map(most => most * (1.0 + F64(it.id) / 1e4)) })
  setup
}

fn figures(plan: Plan) -> List<F64> {
  entered = motion.of(plan.setup.profile)
  plan.checks.map(it => it.needed)
    + plan.setup.parts.map(it => it.response(plan.tested))
    + plan.proposal.departures.map(it => 1.0 - it.removed)
    + [entered.acceleration, entered.velocity, entered.displacement]
}

test "a breakpoint changes no figure, dip or verdict, and is refused only if rounding is in its way" (
  sketch: Sketch,
  has_fraction: [Bool; 6],
  places: [u8; 3],
) {
  setup = Setup { ..crowded(sketch, has_fraction), uses_whole_hertz: each(false, true) }
  before = Plan(setup)
  for near in places.map(it => along(setup.profile, 64 + it % 128)) {
    hertz = if before.proposal.is_whole_hertz { rounding.nearest(near) } else { near }
    after = with_breakpoint(setup, near) catch _ {
      is_taken = before.proposal.original.points.any(it => it.hertz == hertz)
      is_on_moved_slope = setup.profile.segments().any(line => {
        has_moved = line.from.hertz.units % 100 != 0 or line.to.hertz.units % 100 != 0
        line.from.hertz < hertz < line.to.hertz and has_moved and line.from.level != line.to.level
      })

      expect is_taken or (before.proposal.is_whole_hertz and is_on_moved_slope)
      continue
    }

    expect after.setup.profile.points.filter(it => it.hertz != hertz) == setup.profile.points
    expect after.setup.profile.points.size == setup.profile.points.size + 1
    expect after.proposal.departures.map(it => it.dip)
      == before.proposal.departures.map(it => it.dip)
    expect after.verdict == before.verdict and after.at_risk == before.at_risk
    wanted = figures(before)
    for index, figure in figures(after) { expect is_close(figure, wanted[index], within: 1e-7) }
  }
}
