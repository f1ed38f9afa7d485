import ./helpers { Sketch, is_close, played_from }
import ./presets
import ./segment { power_ratio }
import ./shaker { Shaker }

test "the dips are judged and exported only while they're in use" {
  var setup = presets.first_visit()
  setup.shaker.force = 290.0
  plain = Plan(setup)
  expect plain.tested == setup.profile and plain.sheet().rows.size == 4
  expect plain.broken() == [:force] and plain.verdict == :failed
  dipped = Plan(Setup { ..setup, uses_dips: true })
  expect dipped.tested == dipped.proposal.dipped and dipped.sheet().rows.size == 8
  expect dipped.broken().is_empty() and dipped.verdict == :passed
}

test "a meter shows the share of its limit, and the lowest frequency's is the other way up" {
  shaker = Shaker { payload: 8.4, lowest: 25.0, highest: 1600.0 }
  plan = Plan(Setup { ..presets.first_visit(), shaker })
  expect plan.checks.filter_map(check => check.usage()) == [0.5, 1.25, 1.25]
  expect plan.broken() == [:lowest, :highest]
}

test "the file asks no more of the shaker or of a part than the profile that was judged" (
  sketch: Sketch,
  gain: u8,
) {
  // Scaling gives the levels more digits than the file has.
  var setup = sketch.setup()
  setup.profile = setup.profile.scaled(power_ratio(F64(gain) / 256.0)) else panic("it's in range")
  plan = Plan(setup)
  file = played_from(plan.sheet().text(','))

  var just_enough = copy setup.shaker
  for check in plan.checks { just_enough.set(check.limit, max(check.needed, 0.001)) }
  expect just_enough.judge(just_enough.demand(file, setup.load, setup.sigma)) == :passed
  for part in setup.parts {
    expect part.response(file) <= part.response(plan.tested) * (1.0 + 1e-11)
  }

  for i, point in plan.tested.points {
    expect is_close(file.points[i].level, point.level, within: 1e-5)
  }
}
