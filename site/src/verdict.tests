import test_tabs { BrowserTab, open_tab }
import ./helpers { demands, enter, verdict }

with test_tabs

fn example_with_dip(force_limit: Str) -> BrowserTab {
  tab = open_tab("/")
  tab.click("Use the proposed dip")
  enter(tab, "Force limit", force_limit)
  tab
}

test "with a dip in use, a test that's lowered as the verdict says passes" {
  tab = example_with_dip("250")
  expect verdict(tab) == [
    "The shaker can't run it, even with dips",
    "Past the limit: force. It would fit 1.5 dB lower.",
  ]
  expect demands(tab)[0] == "288 N rms"
  enter(tab, "Total of the original", "5.097")
  expect verdict(tab)[0] == "The shaker can run it, with dips" and demands(tab)[0] == "246 N rms"
}

test "with a dip in use, a test that's raised by what's spare still passes" {
  tab = example_with_dip("600")
  expect verdict(tab)[1] == "All 7 limits are met. Force has 6.1 dB to spare."
  enter(tab, "Total of the original", "12.22")
  expect verdict(tab)[0].starts_with("The shaker can run it") and demands(tab)[0] == "592 N rms"
}

test "a test that fits only with its dips has no figure" {
  tab = example_with_dip("290")
  expect verdict(tab)
    == ["The shaker can run it, with dips", "All 7 limits are met. It fits only with the dips."]
  tab.click("Use the proposed dip")
  expect verdict(tab)
    == ["The shaker can't run it", "Past the limit: force. It would fit 0.3 dB lower."]
}

// The dip takes 0.27 dB off the force, and next to nothing off the travel.
test "the limit with room to spare is the original's, and those that are past are the test's" {
  tab = example_with_dip("450")
  enter(tab, "Travel limit", "1.79")
  expect verdict(tab)[1] == "All 7 limits are met. Force has 3.6 dB to spare."
  enter(tab, "Force limit", "290")
  enter(tab, "Travel limit", "1.16")
  expect verdict(tab)[1] == "Past the limit: travel. It would fit 0.3 dB lower."
}
