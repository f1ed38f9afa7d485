import ./presets
import ./shaker { Shaker }

test "the dips are judged and exported only while they're in use" {
  var setup = presets.first_visit()
  setup.shaker.force = 290.0
  plain = Plan(setup)
  expect plain.tested == setup.profile and plain.sheet().rows.size == 4
  expect plain.broken() == [:force] and plain.verdict == :failed
  dipped = Plan(Setup { ..setup, uses_dips: true })
  expect dipped.tested == dipped.proposal.dipped and dipped.sheet().rows.size == 8
  expect dipped.broken().is_empty() and dipped.verdict == :passed
}

test "a meter shows the share of its limit, and the lowest frequency's is the other way up" {
  shaker = Shaker { payload: 8.4, lowest: 25.0, highest: 1600.0 }
  plan = Plan(Setup { ..presets.first_visit(), shaker })
  expect plan.checks.filter_map(check => check.usage()) == [0.5, 1.25, 1.25]
  expect plan.broken() == [:lowest, :highest]
}
