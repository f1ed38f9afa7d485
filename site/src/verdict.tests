import test_tabs { BrowserTab, open_tab }
import ./helpers { demands, enter, show, verdict }
import ./rules/helpers as rule_helpers { Fragile, fragile_parts, near_its_limits, profile_of }
import ./rules/presets { Standard }
import ./rules/segment { power_ratio }
import ./rules/setup { Setup }
import ./rules/shaker { Shaker }

with test_tabs

fn example_with_dip(force_limit: Str) -> BrowserTab {
  tab = open_tab("/")
  tab.click("Use the proposed dip")
  enter(tab, "Force limit", force_limit)
  tab
}

test "with a dip in use, a test that's lowered as the verdict says passes" {
  tab = example_with_dip("250")
  expect verdict(tab) == [
    "The shaker can't run it, even with dips",
    "Past the limit: force. It would fit 1.5 dB lower.",
  ]
  expect demands(tab)[0] == "288 N rms"
  enter(tab, "Total of the original", "5.097")
  expect verdict(tab)[0] == "The shaker can run it, with dips" and demands(tab)[0] == "246 N rms"
}

test "with a dip in use, a test that's raised by what's spare still passes" {
  tab = example_with_dip("600")
  expect verdict(tab)[1] == "All 7 limits are met. Force has 6.1 dB to spare."
  enter(tab, "Total of the original", "12.22")
  expect verdict(tab)[0].starts_with("The shaker can run it") and demands(tab)[0] == "592 N rms"
}

test "a test that fits only with its dips has no figure" {
  tab = example_with_dip("290")
  expect verdict(tab)
    == ["The shaker can run it, with dips", "All 7 limits are met. It fits only with the dips."]
  tab.click("Use the proposed dip")
  expect verdict(tab)
    == ["The shaker can't run it", "Past the limit: force. It would fit 0.3 dB lower."]
}

// The dip takes 0.27 dB off the force, and next to nothing off the travel.
test "the limit with room to spare is the undipped profile's, and those that are past are the test's" {
  tab = example_with_dip("450")
  enter(tab, "Travel limit", "1.79")
  expect verdict(tab)[1] == "All 7 limits are met. Force has 3.6 dB to spare."
  enter(tab, "Force limit", "290")
  enter(tab, "Travel limit", "1.16")
  expect verdict(tab)[1] == "Past the limit: travel. It would fit 0.3 dB lower."
}

// The profile has 10.8995412747 g rms, so 4 dB more is 17.274608767 and 1 dB less is 9.7142263863.
test "a limit that's one last digit short of a whole step doesn't get that step" {
  tab = open_tab("/")
  flat = Setup { ..presets.first_visit(), profile: profile_of([(20, 0.06), (2000, 0.06)]) }
  expect verdict_on(tab, Setup { ..flat, shaker: Shaker { acceleration: 17.27460876 } })[1]
    .ends_with("Acceleration has 3.9 dB to spare.")
  expect verdict_on(tab, Setup { ..flat, shaker: Shaker { acceleration: 9.714226385 } })[1]
    .ends_with("It would fit 1.1 dB lower.")
}

fn verdict_on(tab: BrowserTab, shown: Setup) -> List<Text> {
  show(tab, shown)
  verdict(tab)
}

// The figure in the verdict, in dB, which is negative if the profile has to come down.
fn advised_gain(explanation: Str) -> F64? {
  (before, after) = explanation.cut_text(" dB ")
  gain = try (try before.cut_last(' ').1).to_float()
  if try after == "lower." { -gain } else { gain }
}

test "whatever the parts and the limits, following the verdict passes with dips on or off" (
  standard: Standard,
  parts: [Fragile; 3],
  margins: [i8?; 4],
  uses_dips: Bool,
  share_used: u8,
) {
  tab = open_tab("/")
  var start = Setup { ..presets.first_visit(), profile: standard.profile(), uses_dips }
  start.parts = fragile_parts(start.profile, parts)
  start = near_its_limits(start, margins)
  advised = advised_gain(verdict_on(tab, start)[1]) else return
  gains: [F64] = if advised < 0.0 {
    [advised]
  } else {
    [advised, advised * F64(share_used) / 256.0]
  }

  for gain in gains {
    profile = start.profile.scaled(power_ratio(gain)) else panic("its levels are in range")
    for has_dips in [true, false] {
      followed = Setup { ..start, profile, uses_dips: has_dips }
      expect verdict_on(tab, followed)[0].starts_with("The shaker can run it")
    }
  }
}
