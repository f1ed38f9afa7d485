// The figures that are expected here were worked out separately, by summing thin slices.
import test_tabs { css, open_tab }
import ./helpers { demands, enter, verdict }
import ./rules/shaker { Limit }

with test_tabs

test "the example's demands are shown against its limits" {
  tab = open_tab("/")
  expect demands(tab)
    == ["297 N rms", "6.06 g rms", "0.158 m/s peak", "1.17 mm p-p", "4.2 kg", "20 Hz", "2000 Hz"]
  expect tab.texts(css(".shaker .percent")) == ["66%", "20%", "16%", "6%", "35%", "25%", "40%"]
  expect verdict(tab)
    == ["The shaker can run it", "All 7 limits are met. Force has 3.6 dB to spare."]
}

test "each mass adds to the force, but the armature isn't payload" {
  tab = open_tab("/")
  enter(tab, "Device mass", "5")
  enter(tab, "Fixture mass", "3")
  enter(tab, "Armature mass", "2")
  expect (demands(tab)[0], demands(tab)[4]) == ("594 N rms", "8 kg")
  expect verdict(tab)
    == ["The shaker can't run it", "Past the limit: force. It would fit 2.5 dB lower."]
}

test "a slip table adds to the force, but isn't payload" {
  tab = open_tab("/")
  expect tab.value("Slip table mass") == "0"
  enter(tab, "Slip table mass", "9")
  expect (demands(tab)[0], demands(tab)[4]) == ("832 N rms", "4.2 kg")
  expect verdict(tab)[1] == "Past the limit: force. It would fit 5.4 dB lower."
  for mistake in ["-1", "1000001", ""] {
    enter(tab, "Slip table mass", mistake)
    expect tab.value("Slip table mass") == "9"
  }
}

test "the peak factor scales the velocity and the travel alone" {
  tab = open_tab("/")
  enter(tab, "Peak factor", "6")
  expect demands(tab)[..4] == ["297 N rms", "6.06 g rms", "0.315 m/s peak", "2.33 mm p-p"]
}

test "a lower level isn't offered as the cure for a limit that it can't help" {
  tab = open_tab("/")
  enter(tab, "Travel limit", "1")
  enter(tab, "Lowest frequency limit", "25")
  expect verdict(tab)[1] == "Past the limit: travel, lowest frequency."
}

test "a force that's shown as its limit can still be past it, and the meter says which" {
  tab = open_tab("/")
  enter(tab, "Force limit", "297")
  expect demands(tab)[0] == "297 N rms" and tab.texts(css(".shaker .percent"))[0] == ">100%"
  expect verdict(tab)[1] == "Past the limit: force. It would fit 0.1 dB lower."
  enter(tab, "Force limit", "297.1")
  expect tab.texts(css(".shaker .percent"))[0] == "100%"
  expect verdict(tab)[1] == "All 7 limits are met. Force has 0.0 dB to spare."
}

test "a blank limit isn't checked, and with none at all nothing passes" {
  tab = open_tab("/")
  enter(tab, "Force limit", "")
  expect verdict(tab)[1]
    == "Every limit that's entered is met (6 of 7). Acceleration has 13.8 dB to spare."
  for limit in Limit.all[1..] { enter(tab, "{limit.label} limit", "") }
  expect verdict(tab) == ["Not checked yet", "Enter at least one of the shaker's limits."]
}

test "a mistaken entry is refused, and the field shows what's still in use" {
  tab = open_tab("/")
  for mistake in ["-5", "0", "lots", "200 N", "2,200"] {
    enter(tab, "Force limit", mistake)
    expect tab.value("Force limit") == "450"
  }

  enter(tab, "Device mass", "")
  expect tab.value("Device mass") == "2.4"
  expect tab.is_visible("Device mass has to be a number from 0 to 1000000, so it wasn't changed.")
}

test "what was entered is still there after a reload" {
  tab = open_tab("/")
  enter(tab, "Force limit", "200")
  tab.reload()
  expect tab.value("Force limit") == "200" and verdict(tab)[0] == "The shaker can't run it"
}
