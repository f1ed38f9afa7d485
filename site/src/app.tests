import test_tabs { css, open_tab }
import ./helpers {
  axis_names, choose, corners, demands, dipped_example, enter, exported_file, responses,
  saved_before_axes, verdict,
}

test "the first visit draws the example's profile" with test_tabs {
  tab = open_tab("/")
  expect tab.texts(css(".y-label")) == ["0.001", "0.01", "0.1", "1", "10"]
  expect tab.texts(css(".x-label")) == ["10", "20", "50", "100", "200", "500", "1000", "2000"]
}

test "the example in README.md runs as it's shown" with test_tabs {
  tab = open_tab("/")
  tab.click("Import")
  tab.paste(
    css("textarea"),
    "Frequency (Hz),Level (g²/Hz)\n20,0.01\n100,0.05\n800,0.05\n2000,0.008",
  )
  expect tab.is_visible("4 breakpoints from 20 to 2000 Hz, making 7.84 g rms.")
  tab.click("Replace the profile")

  enter(tab, "Device mass", "3.5")
  expect demands(tab)[0] == "469 N rms" and tab.value("Force limit") == "450"
  expect verdict(tab)
    == ["The shaker can't run it", "Past the limit: force. It would fit 0.4 dB lower."]

  expect tab.is_visible("Shaken too hard: Crystal") and responses(tab)[1] == "34.8 g rms"
  expect tab.texts(css(".departures tbody tr"))
    == ["Crystal 492.09 to 781.15 Hz 2/3 octave 10.8 dB 18% 34.8 → 13.0 g rms"]
  tab.click("Use the proposed dip")
  expect responses(tab)[1] == "13.0 g rms" and demands(tab)[0] == "424 N rms"
  expect verdict(tab)[0] == "The shaker can run it, with dips"

  expect exported_file(tab).lines() == [
    "Frequency (Hz),Level (g^2/Hz),Slope (dB/oct),Original (g^2/Hz),Departure (dB),Reason",
    "20,0.01,,0.01,0.00,",
    "100,0.05,3.01,0.05,0.00,",
    "492.09,0.05,0.00,0.05,0.00,Protects Crystal",
    "552.36,0.00415881,-64.79,0.05,-10.80,Protects Crystal",
    "695.93,0.00415881,0.00,0.05,-10.80,Protects Crystal",
    "781.15,0.05,64.80,0.05,0.00,Protects Crystal",
    "800,0.05,0.00,0.05,0.00,",
    "2000,0.008,-6.02,0.008,0.00,",
  ]
  expect tab.downloads()[0].name == "profile-with-dips.csv"
}

test "the page fits a phone, a tablet and a laptop" with test_tabs {
  tab = open_tab("/")
  tab.click("Use the proposed dip")
  for width in [340, 390, 820, 1100, 1440] {
    tab.resize(width, 800)
    expect not tab.overflows_horizontally(css("html"))
    expect not tab.overflows_horizontally(css(".number-field input, .departures td"))
    expect tab.bounding_box(css(".departures table")).width
      < tab.bounding_box(css(".departures")).width
  }
}

test "six axes with the longest names fit too" with test_tabs {
  tab = open_tab("/")
  enter(tab, "Duration", "100000")
  enter(tab, "Device mass", "9")
  for index in 0..6 {
    if index > 0 { tab.click("Add an axis") }
    enter(tab, "Axis name", "{"W".repeat(19)}{index}")
  }

  for width in [340, 390, 820, 1100, 1440] {
    tab.resize(width, 800)
    expect not tab.overflows_horizontally(css("html"))
    expect not tab.overflows_horizontally(css(".number-field input, .overview td, [role=tablist]"))
    expect tab.bounding_box(css(".overview table")).width < tab.bounding_box(css(".overview")).width
  }
}

test "saved text that breaks a rule gives way to the example" with test_tabs {
  tab = open_tab("/")
  enter(tab, "Frequency 2", "77")
  saved = tab.stored(:local, "setup") else panic("it was saved")
  tab.store(:local, "setup", saved.replace("77", "777"))
  tab.reload()
  expect corners(tab)[1] == "80 Hz, 0.04 g²/Hz"
}

test "a setup that was saved before there were axes opens as it was" with test_tabs {
  tab = open_tab("/")
  tab.store(:local, "setup", saved_before_axes)
  tab.reload()
  expect axis_names(tab) == ["Z"]
    and tab.count(css(".overview")) == 0
    and tab.value("Duration") == ""
  expect demands(tab)[0] == "449 N rms" and tab.value("Slip table mass") == "0"
  expect verdict(tab)[1] == "All 7 limits are met. It fits only with the dips."
  expect exported_file(tab).lines() == dipped_example
  expect tab.downloads()[0].name == "profile-with-dips.csv"
}

// Z has its dip on. X and Y run from 10.4 to 499.6 Hz, and Y has a duration and a slip table.
const saved_before_whole_hertz =
  `{"stet_version":2,"title":"Untitled test","shaker":{"force":450,"acceleration":30,`
    + `"velocity":1,"travel":19,"payload":12,"lowest":5,"highest":5000,"armature":0.8},`
    + `"device":2.4,"sigma":3,"deepest_dip":12.0,"axes":[{"id":1,"name":"Z",`
    + `"profile":{"points":[{"hertz":20.00,"level":0.01},{"hertz":80.00,"level":0.04},`
    + `{"hertz":350.00,"level":0.04},{"hertz":2000.00,"level":0.007}]},"fixture":1.8,`
    + `"slip_table":0,"parts":[{"id":1,"name":"Circuit board","hertz":140.00,"quality":10,`
    + `"tolerates":12},{"id":2,"name":"Crystal","hertz":620.00,"quality":25,"tolerates":13}],`
    + `"uses_dips":true},{"id":2,"name":"X","profile":{"points":[{"hertz":10.40,"level":0.015},`
    + `{"hertz":40.50,"level":0.015},{"hertz":499.60,"level":0.00015}]},"fixture":1.8,`
    + `"slip_table":0,"parts":[{"id":1,"name":"Circuit board","hertz":140.00,"quality":10,`
    + `"tolerates":12},{"id":2,"name":"Crystal","hertz":620.00,"quality":25,"tolerates":13}],`
    + `"uses_dips":false},{"id":3,"name":"Y","minutes":60,"profile":{"points":[{"hertz":10.40,`
    + `"level":0.015},{"hertz":40.50,"level":0.015},{"hertz":499.60,"level":0.00015}]},`
    + `"fixture":1.8,"slip_table":9,"parts":[{"id":1,"name":"Circuit board","hertz":140.00,`
    + `"quality":10,"tolerates":12},{"id":2,"name":"Crystal","hertz":620.00,"quality":25,`
    + `"tolerates":13}],"uses_dips":false}]}`

test "three axes that were saved before whole hertz open as they were, with it off" with test_tabs {
  tab = open_tab("/")
  tab.store(:local, "setup", saved_before_whole_hertz)
  tab.reload()
  expect axis_names(tab) == ["Z", "X", "Y"]
  expect tab.texts(css(".overview tbody tr")) == [
    "Z Not given 5.87 g rms The shaker can run it, with dips None 1",
    "X Not given 1.04 g rms The shaker can run it None 0",
    "Y 60 minutes 1.04 g rms The shaker can run it None 0",
  ]
  expect exported_file(tab).lines() == dipped_example and not tab.is_checked("Whole hertz")
  tab.click("Close")
  choose(tab, "Y")
  expect tab.value("Slip table mass") == "9" and demands(tab)[5..] == ["10.4 Hz", "499.6 Hz"]
}

test "the page survives whatever is pressed" with test_tabs {
  set_time_limit(2m)
  open_tab("/").run_random_steps(80)
}
