// The figures that are expected here were worked out separately, by summing thin slices.
import test_tabs { BrowserTab, css, open_tab, wait }
import ../helpers { drawn_points, enter, responses }

with test_tabs

test "each part shows what it will feel" {
  tab = open_tab("/")
  expect responses(tab) == ["9.32 g rms", "23.7 g rms"]
  expect tab.texts(css(".part .percent")) == ["78%", "182%"]
  expect tab.texts(css(".part dd"))
    == ["28.0 g", "±0.35 mm", "9.38 g rms", "71.1 g", "±0.046 mm", "23.4 g rms"]
}

test "a part's peaks go by the peak factor" {
  tab = open_tab("/")
  enter(tab, "Peak factor", "4")
  expect tab.texts(css(".part dd"))[..2] == ["37.3 g", "±0.47 mm"]
}

test "a new part can be named and tuned, and the others are left alone" {
  tab = open_tab("/")
  tab.click("Add a part")
  expect tab.is_focused("Name of Part 3") and responses(tab)[2] == "11.2 g rms"
  enter(tab, "Name of Part 3", " Relay ")
  enter(tab, "Resonance of Relay", "300")
  enter(tab, "Q of Relay", "40")
  expect responses(tab) == ["9.32 g rms", "23.7 g rms", "27.4 g rms"]
}

test "a part above the profile feels about what the table does" {
  tab = open_tab("/")
  enter(tab, "Resonance of Circuit board", "5000")
  expect responses(tab)[0] == "6.26 g rms" and tab.texts(css(".part dd"))[2] == "out of band"
}

test "a soft mount flexes about as far as the table moves" {
  tab = open_tab("/")
  enter(tab, "Resonance of Circuit board", "5")
  enter(tab, "Q of Circuit board", "2")
  expect tab.texts(css(".part dd"))[1] == "±0.60 mm"
}

test "a blank name or a Q of zero is refused, but a tolerance may be cleared" {
  tab = open_tab("/")
  enter(tab, "Name of Crystal", "  ")
  enter(tab, "Q of Crystal", "0")
  expect tab.value("Name of Crystal") == "Crystal" and tab.value("Q of Crystal") == "25"
  enter(tab, "Tolerance of Crystal", "")
  expect tab.texts(css(".part .percent")) == ["78%"]
}

test "parts can all be removed" {
  tab = open_tab("/")
  tab.click("Remove Circuit board")
  expect responses(tab) == ["23.7 g rms"]
  tab.click("Remove Crystal")
  expect tab.has_text(css(".parts"), "Add a part with its resonant frequency")
}

// How far each sample of one of the crystal's traces is from the middle.
fn trace(tab: BrowserTab, name: Str) -> List<F64> {
  drawn_points(tab, css("[data-part='2'] .{name}-trace")).map(point => point.1)
}

fn strength(heights: [F64]) -> F64 { heights.sum(y => y * y).sqrt() }

test "a part's trace is stronger than the table's, and a dip calms it" {
  tab = open_tab("/")
  before = strength(trace(tab, "part"))
  expect before > 2.0 * strength(trace(tab, "table"))
  expect tab.texts(css("figcaption"))[1] == "A made-up 43 ms of the part and the table"
  tab.click("Use the proposed dip")
  expect strength(trace(tab, "part")) < 0.75 * before
}

test "the traces move only while they're playing" {
  tab = open_tab("/")
  still = trace(tab, "part")
  tab.click("Play in slow motion")
  wait(200ms)
  tab.click("Pause")
  paused = trace(tab, "part")
  wait(200ms)
  expect paused != still and trace(tab, "part") == paused
}
