import test_tabs { open_tab }
import ./helpers { aim_at, corners, demands, enter, responses, start_from }

with test_tabs

test "a standard replaces the profile alone, and the example brings everything back" {
  tab = open_tab("/")
  enter(tab, "Device mass", "7.4")
  start_from(tab, "NASA GEVS qualification")
  expect demands(tab)[..2] == ["1,386 N rms", "14.1 g rms"]
  start_from(tab, "The example, with its shaker and parts")
  expect demands(tab)[..2] == ["297 N rms", "6.06 g rms"]
}

test "a whole drag is one step, and a click that moves nothing is none" {
  tab = open_tab("/")
  before = corners(tab)
  aim_at(tab, 80.0, 0.04)
  tab.pointer_down()
  tab.pointer_up()
  expect tab.is_disabled("Undo")
  tab.pointer_down()
  for hertz in [70.0, 60.0, 50.0] { aim_at(tab, hertz, 0.1) }
  tab.pointer_up()
  tab.press("ctrl+z")
  expect corners(tab) == before and tab.is_disabled("Undo")
  tab.click("Redo")
  expect corners(tab)[1] == "50 Hz, 0.1 g²/Hz" and tab.is_disabled("Redo")
}

test "Undo in the middle of a drag calls off just the drag" {
  tab = open_tab("/")
  before = corners(tab)
  tab.click("Remove Crystal")
  aim_at(tab, 80.0, 0.04)
  tab.pointer_down()
  aim_at(tab, 50.0, 0.1)
  tab.press("ctrl+z")
  aim_at(tab, 40.0, 0.1)
  tab.pointer_up()
  expect corners(tab) == before and responses(tab).size == 1
  tab.click("Undo")
  expect responses(tab).size == 2
}

test "another tab's change ends a drag here, and Undo can't erase it" {
  (tab, other) = (open_tab("/"), open_tab("/"))
  enter(tab, "Device mass", "3")
  aim_at(tab, 2000.0, 0.007)
  tab.pointer_down()
  aim_at(tab, 2000.0, 0.1)
  other.click("Remove breakpoint 4")
  aim_at(tab, 1000.0, 0.1)
  tab.pointer_up()
  expect corners(tab).size == 3 and corners(tab) == corners(other)
  expect tab.is_disabled("Undo") and other.value("Device mass") == "3"
}
