import ./helpers { Sketch, along, is_close, part_at, played_from, profile_from }
import ./pasted
import ./presets
import ./segment { Point, power_ratio }
import ./shaker { Shaker }

test "the dips are judged and exported only while they're in use" {
  var setup = presets.first_visit()
  setup.shaker.force = 290.0
  plain = Plan(setup)
  expect plain.tested == setup.profile and plain.sheet().rows.size == 4
  expect plain.broken() == [:force] and plain.verdict == :failed
  dipped = Plan(Setup { ..setup, uses_dips: true })
  expect dipped.tested == dipped.proposal.dipped and dipped.sheet().rows.size == 8
  expect dipped.broken().is_empty() and dipped.verdict == :passed
}

test "a meter shows the share of its limit, and the lowest frequency's is the other way up" {
  shaker = Shaker { payload: 8.4, lowest: 25.0, highest: 1600.0 }
  plan = Plan(Setup { ..presets.first_visit(), shaker })
  expect plan.checks.filter_map(check => check.usage()) == [0.5, 1.25, 1.25]
  expect plan.broken() == [:lowest, :highest]
}

test "the file asks no more of the shaker or of a part than the profile that was judged" (
  sketch: Sketch,
  gain: u8,
) {
  // Scaling gives the levels more digits than the file has.
  var setup = sketch.setup()
  setup.profile = setup.profile.scaled(power_ratio(F64(gain) / 256.0)) else panic("it's in range")
  plan = Plan(setup)
  file = played_from(plan.sheet().text(','))

  var just_enough = copy setup.shaker
  for check in plan.checks { just_enough.set(check.limit, max(check.needed, 0.001)) }
  expect just_enough.judge(just_enough.demand(file, setup.load, setup.sigma)) == :passed
  for part in setup.parts {
    expect part.response(file) <= part.response(plan.tested) * (1.0 + 1e-11)
  }

  for i, point in plan.tested.points {
    expect is_close(file.points[i].level, point.level, within: 1e-5)
  }
}

test "whatever is exported, importing it gives the original's levels to six digits" (
  sketch: Sketch,
  extreme: [Point; 4]?,
  names: [Text; 3],
) {
  var setup = Setup { ..sketch.setup(), uses_dips: true }
  if extreme is some(points) {
    setup.profile = profile_from(points)
    setup.parts = sketch.parts.map(drawn => {
      part = part_at(along(setup.profile, drawn.place), 10.0)
      Part { ..part, tolerates: (part.response(setup.profile) * 0.7).clamp(0.001, 1e9) }
    })
  }

  for index, name in names { setup.parts[index].name = name }
  plan = Plan(setup)
  again = pasted.read(plan.sheet().text(each(',', '\t')))
  expect again.columns.leaves_out_dips == plan.is_dipped
  expect again.profile.points.map(it => it.hertz) == plan.tested.points.map(it => it.hertz)
  for point in again.profile.points {
    expect is_close(point.level, setup.profile.level_of(point.hertz), within: 1e-5)
  }
}
