import test_tabs { css, open_tab, role }
import ../helpers {
  aim_at, axis_names, choose, corners, demands, enter, on_show, start_from, with_axes,
}

with test_tabs

test "an added axis is a copy of the one on show with its dips off, and comes last" {
  tab = open_tab("/")
  expect axis_names(tab) == ["Z"] and tab.is_disabled("Remove this axis")
  tab.click("Add an axis")
  enter(tab, "Fixture mass", "3")
  choose(tab, "Z")
  enter(tab, "Slip table mass", "1")
  tab.click("Use the proposed dip")
  tab.click("Add an axis")
  expect axis_names(tab) == ["Z", "X", "Y"] and on_show(tab) == "Y"
  expect (tab.value("Fixture mass"), tab.value("Slip table mass")) == ("1.8", "1")
  expect not tab.is_checked("Use the proposed dip")
  choose(tab, "Z")
  expect tab.is_checked("Use the proposed dip")
}

test "with several axes, the panels don't pass one axis's figures off as the whole test's" {
  (count, word) = each((1, "test"), (2, "axis"))
  tab = with_axes(count)
  expect tab.is_visible("The {word} needs")
  expect tab.has_text(css(".cost"), "The whole {word} goes from 6.06")
}

test "a slip table and a standard change one axis, and the device's mass changes them all" {
  tab = with_axes(3)
  choose(tab, "X")
  enter(tab, "Slip table mass", "9")
  forces = ["Z", "X", "Y"].map(name => {
    choose(tab, name)
    demands(tab)[0]
  })

  expect forces == ["297 N rms", "832 N rms", "297 N rms"]
  choose(tab, "X")
  start_from(tab, "MIL-STD-810F highway truck, vertical")
  expect demands(tab)[0] == "143 N rms"
  enter(tab, "Device mass", "5.2")
  tab.reload()
  heavier = ["Z", "X", "Y"].map(name => {
    choose(tab, name)
    demands(tab)[0]
  })

  expect heavier == ["463 N rms", "172 N rms", "463 N rms"]
}

test "a half-typed entry goes to its own axis, and Undo shows the axis that it changes" {
  tab = with_axes(2)
  tab.type("Fixture mass", "3")
  choose(tab, "Z")
  expect tab.value("Fixture mass") == "1.8"
  choose(tab, "X")
  expect tab.value("Fixture mass") == "3"
  choose(tab, "Z")
  tab.click("Undo")
  expect on_show(tab) == "X" and tab.value("Fixture mass") == "1.8"
  choose(tab, "Z")
  tab.click("Remove this axis")
  expect axis_names(tab) == ["X"] and tab.is_disabled("Remove this axis")
  tab.click("Undo")
  expect axis_names(tab) == ["Z", "X"] and on_show(tab) == "Z"
  tab.click("Redo")
  expect axis_names(tab) == ["X"] and on_show(tab) == "X"
}

test "an entry goes to its own axis even if a press leaves the focus in its field" {
  tab = with_axes(2)
  (field, text) = each(("Fixture mass", "3"), ("Level 2", "0.05"), ("Name of Crystal", "Quartz"))
  before = tab.value(field)
  tab.type(field, text)
  tab.fire_event(role(:tab, "Z"), "click")
  expect on_show(tab) == "Z" and tab.value(field) == before
  choose(tab, "X")
  expect tab.value(field.replace("Crystal", "Quartz")) == text
}

test "Redo shows the axis that it changes, and a shared entry leaves the tab as it is" {
  tab = with_axes(3)
  tab.click("Remove Crystal")
  enter(tab, "Device mass", "3")
  choose(tab, "X")
  tab.click("Undo")
  expect on_show(tab) == "X" and tab.value("Device mass") == "2.4"
  tab.click("Undo")
  expect on_show(tab) == "Y"
  choose(tab, "Z")
  tab.click("Redo")
  expect on_show(tab) == "Y" and tab.count(css(".part")) == 1
}

test "the arrow keys choose a tab, and that isn't a step" {
  tab = with_axes(2)
  tab.reload()
  tab.press_in(role(:tab, "Z"), "right")
  expect on_show(tab) == "X" and tab.is_focused(role(:tab, "X")) and tab.is_disabled("Undo")
}

test "starting from the example replaces every axis, and can be undone" {
  tab = with_axes(3)
  start_from(tab, "The example, with its shaker and parts")
  expect axis_names(tab) == ["Z"]
  tab.click("Undo")
  expect axis_names(tab) == ["Z", "X", "Y"]
}

test "a tab that's chosen in the middle of a drag leaves the drag on its own axis" {
  tab = with_axes(2)
  aim_at(tab, 80.0, 0.04)
  tab.pointer_down()
  aim_at(tab, 50.0, 0.1)
  tab.press_in(role(:tab, "X"), "left")
  aim_at(tab, 40.0, 0.1)
  tab.pointer_up()
  expect on_show(tab) == "Z" and corners(tab)[1] == "80 Hz, 0.04 g²/Hz"
  choose(tab, "X")
  expect corners(tab)[1] == "50 Hz, 0.1 g²/Hz"
}

test "when another browser tab removes an axis, what's half typed for it goes to no other" {
  tab = with_axes(3)
  other = open_tab("/")
  other.click("Remove this axis")
  expect axis_names(tab) == ["X", "Y"] and on_show(tab) == "Y"
  tab.type("Fixture mass", "3")
  choose(other, "Y")
  other.click("Remove this axis")
  tab.click("Add a part")
  expect axis_names(tab) == ["X"] and tab.value("Fixture mass") == "1.8"
}
