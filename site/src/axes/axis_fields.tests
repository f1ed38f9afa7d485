import test_tabs
import ../helpers { axis_names, choose, enter, on_show, with_axes }

with test_tabs

test "a name is trimmed, and one that's blank, too long or another's is refused" {
  tab = with_axes(2)
  for mistake in [" z ", "", "\u{a0} ", "a".repeat(21)] {
    enter(tab, "Axis name", mistake)
    expect tab.value("Axis name") == "X" and axis_names(tab) == ["Z", "X"]
  }

  for name in ["x", "é".repeat(20), "<b>A&B</b>"] {
    enter(tab, "Axis name", " {name} ")
    expect axis_names(tab) == ["Z", name] and tab.value("Axis name") == name
  }
}

test "a refused name says why, and isn't a step" {
  tab = with_axes(2)
  tab.reload()
  enter(tab, "Axis name", "x")
  enter(tab, "Axis name", "")
  expect tab.is_visible(
    "An axis's name has to differ from the others in more than capitals, so it wasn't changed."
  )
  expect tab.is_visible("An axis's name has to have 1 to 20 characters, so it wasn't changed.")
  expect tab.is_disabled("Undo")
}

test "a duration is blank, or from 0.1 to 100,000 minutes" {
  tab = with_axes(1)
  for minutes in ["0.1", "", "100000"] {
    enter(tab, "Duration", minutes)
    expect tab.value("Duration") == minutes
  }

  for mistake in ["0", "0.09", "100000.1", "an hour"] {
    enter(tab, "Duration", mistake)
    expect tab.value("Duration") == "100000"
  }
}

test "names and durations last through a reload, and a name that's given up is free again" {
  tab = with_axes(3)
  choose(tab, "X")
  enter(tab, "Duration", "90.5")
  enter(tab, "Axis name", "<b>A&B</b>")
  tab.reload()
  expect tab.value("Duration") == ""
  choose(tab, "<b>A&B</b>")
  expect tab.value("Duration") == "90.5"
  for _ in 0..3 { tab.click("Add an axis") }
  expect axis_names(tab) == ["Z", "<b>A&B</b>", "Y", "X", "Axis 4", "Axis 5"]
  expect tab.is_disabled("Add an axis") and tab.value("Duration") == "90.5"
}

test "a long name that's half typed doesn't move the tab that's pressed, and Undo goes back to it" {
  tab = with_axes(3)
  choose(tab, "Z")
  tab.resize(each(390, 1280), 800)
  tab.type("Axis name", "Vertical, on the jig")
  choose(tab, "X")
  expect on_show(tab) == "X" and axis_names(tab) == ["Vertical, on the jig", "X", "Y"]
  tab.click("Undo")
  expect on_show(tab) == "Z"
}
