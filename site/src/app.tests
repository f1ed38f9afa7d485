import test_tabs { css, open_tab }
import ./helpers {
  axis_names, corners, demands, dipped_example, enter, exported_file, saved_before_axes, verdict,
}

test "the first visit draws the example's profile" with test_tabs {
  tab = open_tab("/")
  expect tab.texts(css(".y-label")) == ["0.001", "0.01", "0.1", "1", "10"]
  expect tab.texts(css(".x-label")) == ["10", "20", "50", "100", "200", "500", "1000", "2000"]
}

test "the page fits a phone, a tablet and a laptop" with test_tabs {
  tab = open_tab("/")
  tab.click("Use the proposed dip")
  for width in [340, 390, 820, 1100, 1440] {
    tab.resize(width, 800)
    expect not tab.overflows_horizontally(css("html"))
    expect not tab.overflows_horizontally(css(".number-field input, .departures td"))
    expect tab.bounding_box(css(".departures table")).width
      < tab.bounding_box(css(".departures")).width
  }
}

test "six axes with the longest names fit too" with test_tabs {
  tab = open_tab("/")
  enter(tab, "Duration", "100000")
  enter(tab, "Device mass", "9")
  for index in 0..6 {
    if index > 0 { tab.click("Add an axis") }
    enter(tab, "Axis name", "{"W".repeat(19)}{index}")
  }

  for width in [340, 390, 820, 1100, 1440] {
    tab.resize(width, 800)
    expect not tab.overflows_horizontally(css("html"))
    expect not tab.overflows_horizontally(css(".number-field input, .overview td, [role=tablist]"))
    expect tab.bounding_box(css(".overview table")).width < tab.bounding_box(css(".overview")).width
  }
}

test "saved text that breaks a rule gives way to the example" with test_tabs {
  tab = open_tab("/")
  enter(tab, "Frequency 2", "77")
  saved = tab.stored(:local, "setup") else panic("it was saved")
  tab.store(:local, "setup", saved.replace("77", "777"))
  tab.reload()
  expect corners(tab)[1] == "80 Hz, 0.04 g²/Hz"
}

test "a setup that was saved before there were axes opens as it was" with test_tabs {
  tab = open_tab("/")
  tab.store(:local, "setup", saved_before_axes)
  tab.reload()
  expect axis_names(tab) == ["Z"]
    and tab.count(css(".overview")) == 0
    and tab.value("Duration") == ""
  expect demands(tab)[0] == "449 N rms" and tab.value("Slip table mass") == "0"
  expect verdict(tab)[1] == "All 7 limits are met. It fits only with the dips."
  expect exported_file(tab).lines() == dipped_example
  expect tab.downloads()[0].name == "profile-with-dips.csv"
}

test "the page survives whatever is pressed" with test_tabs {
  set_time_limit(2m)
  open_tab("/").run_random_steps(80)
}
