import test_tabs { BrowserTab, css }
import ../helpers { aim_at, choose, demands, enter, plot, start_from, verdict, with_axes }
import ../rules/shaker { Limit }

with test_tabs

fn headline(tab: BrowserTab) -> Text { tab.texts(css(".overview h2")).join("") }
fn lines(tab: BrowserTab) -> List<Text> { tab.texts(css(".overview tbody tr")) }
fn marked(tab: BrowserTab) -> List<Text> { tab.texts(css("[role=tab]:has(.mark) .name")) }

test "one axis has no overview, but its tab is marked if it fails" {
  tab = with_axes(1)
  enter(tab, "Device mass", "5.2")
  expect tab.count(css(".overview")) == 0 and marked(tab) == ["Z"]
  tab.click("Add an axis")
  expect tab.count(css(".overview")) == 1
}

test "an axis that fails is named and marked, whichever is on show" {
  tab = with_axes(3)
  expect headline(tab) == "The shaker can run every axis" and marked(tab).is_empty()
  choose(tab, "X")
  enter(tab, "Slip table mass", "9")
  expect (demands(tab)[0], demands(tab)[4]) == ("832 N rms", "4.2 kg")
  expect verdict(tab)[1] == "Past the limit: force. It would fit 5.4 dB lower."
  for name in ["Z", "X", "Y"] {
    choose(tab, name)
    expect headline(tab) == "The shaker can't run X" and marked(tab) == ["X"]
  }
}

test "the overview follows each axis's profile and dips, and the entries that they share" {
  tab = with_axes(3)
  choose(tab, "X")
  enter(tab, "Slip table mass", "9")
  start_from(tab, "MIL-STD-810F highway truck, vertical")
  expect lines(tab) == [
    "Z Not given 6.06 g rms The shaker can run it Crystal 0",
    "X Not given 1.04 g rms The shaker can run it None 0",
    "Y Not given 6.06 g rms The shaker can run it Crystal 0",
  ]
  enter(tab, "Device mass", "5.2")
  expect headline(tab) == "The shaker can't run Z, Y" and marked(tab) == ["Z", "Y"]
  choose(tab, "Z")
  tab.click("Use the proposed dip")
  expect headline(tab) == "The shaker can't run Y"
  expect lines(tab)[0] == "Z Not given 5.87 g rms The shaker can run it, with dips None 1"
  expect lines(tab)[2] == "Y Not given 6.06 g rms The shaker can't run it Crystal 0"
  choose(tab, "Y")
  tab.click("Use the proposed dip")
  expect headline(tab) == "The shaker can run every axis, with dips"
  for limit in Limit.all { enter(tab, "{limit.label} limit", "") }
  expect headline(tab) == "Not checked yet" and marked(tab).is_empty()
}

test "the minutes are totaled only if every axis has them" {
  tab = with_axes(3)
  for (name, minutes) in [("Z", "60"), ("X", "90.5"), ("Y", "30")] {
    expect tab.count(css(".total")) == 0
    choose(tab, name)
    enter(tab, "Duration", minutes)
  }

  enter(tab, "Axis name", "<b>A&B</b>")
  tab.reload()
  expect tab.texts(css(".total")) == ["Total duration: 180.5 minutes"]
  expect lines(tab)[1].starts_with("X 90.5 minutes")
  expect lines(tab)[2].starts_with("<b>A&B</b> 30 minutes")
}

test "just one minute is written in the singular, in a row and in the total" {
  tab = with_axes(1)
  enter(tab, "Duration", "0.4")
  tab.click("Add an axis")
  enter(tab, "Duration", "0.6")
  expect tab.texts(css(".total")) == ["Total duration: 1 minute"]
  enter(tab, "Duration", "1")
  expect lines(tab)[1].starts_with("X 1 minute 6.06")
  expect tab.texts(css(".total")) == ["Total duration: 1.4 minutes"]
}

test "the overview follows a drag without moving the chart, and goes back if it's called off" {
  tab = with_axes(2)
  aim_at(tab, 2000.0, 0.007)
  tab.pointer_down()
  place = tab.bounding_box(plot)
  aim_at(tab, 2000.0, 0.06)
  expect headline(tab) == "The shaker can't run X" and marked(tab) == ["X"]
  expect lines(tab)[0].contains("6.06 g rms") and lines(tab)[1].contains("9.91 g rms")
  expect tab.bounding_box(plot) == place
  tab.press("escape")
  expect headline(tab) == "The shaker can run every axis"
}
