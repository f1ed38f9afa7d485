import test_tabs { BrowserTab, css, open_tab }
import ../helpers {
  corners, demands, drag, enter, import_rows, responses, switch_whole_hertz, verdict,
}

with test_tabs

fn column(tab: BrowserTab, name: Str, from: Int = 1) -> List<Text> {
  count = tab.count(css(".breakpoints input[aria-label^='{name}']"))
  List.filled_by(count, i => tab.value("{name} {i + from}"))
}

test "the table has the breakpoints, and follows the chart" {
  tab = open_tab("/")
  expect column(tab, "Slope", from: 2) == ["3.01", "0", "-3.01"]
  drag(tab, (80.0, 0.04), (40.0, 0.1))
  expect column(tab, "Frequency") == ["20", "40", "350", "2000"]
  expect column(tab, "Level") == ["0.01", "0.1", "0.04", "0.007"]
}

test "a frequency, a level and a slope can be typed" {
  tab = open_tab("/")
  enter(tab, "Frequency 4", "1400")
  enter(tab, "Level 1", "5e-3")
  enter(tab, "Slope 4", "-5")
  expect corners(tab)[0] == "20 Hz, 0.005 g²/Hz" and corners(tab)[3] == "1400 Hz, 0.004 g²/Hz"
}

test "a frequency that would meet or pass a neighbor is refused" {
  tab = open_tab("/")
  for mistake in ["350", "20", "900", "349.999"] { enter(tab, "Frequency 2", mistake) }
  expect column(tab, "Frequency") == ["20", "80", "350", "2000"]
  expect tab.is_visible(
    "Frequency 2 has to be a number from 20.01 to 349.99, so it wasn't changed."
  )
}

test "adding breakpoints changes no total, no response and no dip" {
  tab = open_tab("/")
  before = (demands(tab), responses(tab), tab.texts(css(".departures tbody tr")))
  for after in [3, 3, 1] { tab.click("Add a breakpoint after {after}") }
  expect column(tab, "Frequency") == ["20", "40", "80", "350", "541", "837", "2000"]
  expect (demands(tab), responses(tab), tab.texts(css(".departures tbody tr"))) == before
}

test "in whole hertz a breakpoint is added at a whole one, if there's room, so no total changes" {
  tab = open_tab("/")
  import_rows(tab, "5,0.001\n6,0.002\n12,0.1\n2000,0.001")
  switch_whole_hertz(tab)
  before = (demands(tab), responses(tab))
  tab.click("Add a breakpoint after 2")
  expect column(tab, "Frequency") == ["5", "6", "8", "12", "2000"]
  expect (demands(tab), responses(tab)) == before and not tab.is_visible("Add a breakpoint after 1")
}

test "nothing is added where it can't be on both the rounded line and the entered one" {
  tab = open_tab("/")
  import_rows(tab, "5.4,0.001\n10,0.04\n500,0.04")
  enter(tab, "Travel limit", "7.6")
  switch_whole_hertz(tab)
  if each(true, false) {
    tab.click("Add a breakpoint after 1")
  } else {
    drag(tab, (7.0, 0.006), (7.0, 0.006))
  }

  expect demands(tab)[3] == "7.76 mm p-p" and verdict(tab)[0] == "The shaker can't run it"
  expect column(tab, "Frequency") == ["5.4", "10", "500"]
  expect tab.is_visible(
    "No breakpoint was added. Whole hertz moves the segment from 5.4 to 10 Hz, so one on it would "
      + "change the totals. Give its ends whole frequencies, or switch off whole hertz."
  )

  tab.click("Add a breakpoint after 2")
  expect column(tab, "Frequency") == ["5.4", "10", "71", "500"] and demands(tab)[3] == "7.76 mm p-p"
  switch_whole_hertz(tab)
  expect demands(tab)[3] == "7.39 mm p-p"
}

test "there's no room for a breakpoint between two that touch" {
  tab = open_tab("/")
  expect tab.is_visible("Add a breakpoint after 1")
  enter(tab, "Frequency 2", "20.01")
  expect not tab.is_visible("Add a breakpoint after 1")
}

test "all but two breakpoints can be removed" {
  tab = open_tab("/")
  tab.click("Remove breakpoint 4")
  tab.click("Remove breakpoint 1")
  expect column(tab, "Frequency") == ["80", "350"] and demands(tab)[1] == "3.29 g rms"
  expect tab.is_disabled("Remove breakpoint 1")
}

test "the whole profile can be scaled to a total, unless a level would be out of range" {
  tab = open_tab("/")
  expect tab.value("Total of the original") == "6.058"
  enter(tab, "Total of the original", "12")
  expect demands(tab)[1] == "12.0 g rms" and column(tab, "Slope", from: 2) == ["3.01", "0", "-3.01"]
  enter(tab, "Total of the original", "1000")
  expect demands(tab)[1] == "12.0 g rms"
}
