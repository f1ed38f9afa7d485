import test_tabs { BrowserTab, css, open_tab }
import ../helpers {
  aim_at, corners, demands, drag, drawn_level, drawn_points, enter, import_rows, locate, number_in,
  plot, responses, show, switch_whole_hertz, verdict,
}
import ../rules/presets

with test_tabs

const example: List<Text> = [
  "20 Hz, 0.01 g²/Hz",
  "80 Hz, 0.04 g²/Hz",
  "350 Hz, 0.04 g²/Hz",
  "2000 Hz, 0.007 g²/Hz",
]

test "a corner is drawn where the axes say it is, and slopes are labeled" {
  tab = open_tab("/")
  (x, y) = locate(tab, 350.0, 0.04)
  expect corners(tab) == example
  expect number_in(tab, css("#corner-2"), "cx").is_near(x, 0.01)
  expect number_in(tab, css("#corner-2"), "cy").is_near(y, 0.01)
  expect tab.texts(css(".slope")) == ["+3.0 dB/oct", "-3.0 dB/oct"]
}

test "the totals and the verdict follow a corner while it's dragged" {
  tab = open_tab("/")
  aim_at(tab, 2000.0, 0.007)
  tab.pointer_down()
  aim_at(tab, 2000.0, 0.06)
  expect corners(tab)[3] == "2000 Hz, 0.06 g²/Hz" and demands(tab)[1] == "9.91 g rms"
  expect verdict(tab)[0] == "The shaker can't run it"
  tab.pointer_up()
  tab.reload()
  expect corners(tab)[3] == "2000 Hz, 0.06 g²/Hz"
}

test "a corner can't be dragged past its neighbor" {
  tab = open_tab("/")
  drag(tab, (80.0, 0.04), (1000.0, 0.02))
  expect corners(tab)[1..3] == ["349.99 Hz, 0.02 g²/Hz", "350 Hz, 0.04 g²/Hz"]
}

test "a press on the line adds a breakpoint, and the totals stay" {
  tab = open_tab("/")
  before = demands(tab)
  drag(tab, (40.0, 0.021), (40.0, 0.021))
  expect corners(tab)[1] == "40 Hz, 0.02 g²/Hz" and corners(tab).size == 5
  expect demands(tab) == before
}

test "in whole hertz, a press on the line adds a breakpoint at a whole one, and the totals stay" {
  tab = open_tab("/")
  switch_whole_hertz(tab)
  before = demands(tab)
  drag(tab, (34.3, 0.01715), (34.3, 0.01715))
  expect corners(tab)[1] == "34 Hz, 0.017 g²/Hz" and demands(tab) == before
}

test "in whole hertz the line is the one that's judged, and the corners are those entered" {
  tab = open_tab("/")
  import_rows(tab, "2.49,0.01\n10.5,0.1\n2000,0.01")
  expect tab.count(css(".rounding")) == 0
  switch_whole_hertz(tab)
  expect corners(tab)[0] == "2.49 Hz, 0.01 g²/Hz" and demands(tab)[5] == "2 Hz"
  expect drawn_points(tab, css("#plot .profile"))[0].0.is_near(locate(tab, 2.0, 0.01).0, 0.1)
  expect tab.texts(css(".rounding"))
    == ["Whole hertz is on in Export, so the rounded profile is drawn and judged."]
  drag(tab, (3.0, 0.0173), (3.0, 0.0173))
  expect corners(tab).size == 3 and tab.count(css(".new")) == 0
  expect tab.screen().contains("Whole hertz moves the segment from 2.49 to 10.5 Hz")

  enter(tab, "Frequency 2", "3")
  enter(tab, "Frequency 1", "2.5")
  expect demands(tab)[5] == "2.5 Hz"
  expect tab.texts(css(".rounding")) == [
    "There's no table in whole hertz, since 2.5 and 3 Hz would both become 3 Hz. "
      + "The profile is judged as you entered it.",
  ]
}

test "a press on a corner, or away from the line, changes nothing" {
  tab = open_tab("/")
  drag(tab, (83.0, 0.042), (83.5, 0.042))
  drag(tab, (200.0, 0.002), (300.0, 0.004))
  expect corners(tab) == example
}

test "Escape calls off a drag, along with the breakpoint that it added" {
  tab = open_tab("/")
  aim_at(tab, 40.0, 0.02)
  tab.pointer_down()
  aim_at(tab, 50.0, 0.005)
  expect corners(tab)[1] == "50 Hz, 0.005 g²/Hz"
  tab.press("escape")
  aim_at(tab, 60.0, 0.005)
  tab.pointer_up()
  expect corners(tab) == example
}

test "a second finger doesn't take over a drag, and an interrupted one is called off" {
  tab = open_tab("/")
  (first, moved, second) =
    (locate(tab, 80.0, 0.04), locate(tab, 60.0, 0.02), locate(tab, 350.0, 0.04))
  tab.finger_down(plot, first.0, first.1)
  tab.finger_move(plot, moved.0, moved.1)
  tab.finger_down(plot, second.0, second.1, finger: 2)
  tab.finger_move(plot, second.0 + 40.0, second.1 + 40.0, finger: 2)
  tab.finger_up(finger: 2)
  expect corners(tab)[1..3] == ["60 Hz, 0.02 g²/Hz", "350 Hz, 0.04 g²/Hz"]
  tab.cancel_touch()
  expect corners(tab) == example
}

test "the keys nudge the corner that was pressed, and remove all but two" {
  tab = open_tab("/")
  drag(tab, (2000.0, 0.007), (2000.0, 0.007))
  tab.press("up")
  tab.press("left")
  expect corners(tab)[3] == "1890 Hz, 0.00785 g²/Hz"
  for _ in 0..3 { tab.press("delete") }
  expect corners(tab) == example[..2]
}

test "a part's curve is the profile times its gain, and can be hidden" {
  tab = open_tab("/")
  board = css(".response.color-1")
  expect drawn_level(tab, board, 140.0).is_near(0.04 * 101.0, 0.1)
  expect drawn_level(tab, board, 198.0).is_near(0.04, 0.001)
  tab.click("Parts' curves")
  expect tab.count(board) == 0 and tab.texts(css(".y-label")) == ["0.001", "0.01", "0.1"]
}

test "a resonance can be dragged or nudged along the top of the chart" {
  tab = open_tab("/")
  tab.hover(css("#resonance-0"))
  tab.pointer_down()
  aim_at(tab, 200.0, 1.0)
  tab.pointer_up()
  expect tab.value("Resonance of Circuit board") == "200" and responses(tab)[0] == "11.2 g rms"
  tab.press("right")
  expect tab.value("Resonance of Circuit board") == "212" and corners(tab) == example
}

test "the strips show where each demand comes from, and which is past its limit" {
  tab = open_tab("/")
  enter(tab, "Level 1", "0.002")
  enter(tab, "Level 4", "0.004")
  for (source, peak) in [("force", 350.0), ("velocity", 80.0), ("travel", 20.0)] {
    ridge = drawn_points(tab, css("[data-source={source}] polygon"))
    top = ridge.map(point => point.1.ordered_bits()).min()
    x = locate(tab, peak, 0.01).0
    expect ridge.any(point => point.0.is_near(x, 0.1) and point.1.ordered_bits() == top)
  }

  expect tab.count(css(".source.broken")) == 0
  enter(tab, "Travel limit", "0.1")
  expect tab.texts(css(".source.broken")) == ["Travel"]
}

test "a part that's far below the profile doesn't stretch the levels downward" {
  tab = open_tab("/")
  enter(tab, "Resonance of Circuit board", "0.5")
  expect tab.texts(css(".y-label")) == ["0.001", "0.01", "0.1", "1", "10"]
}

test "a corner that's held off center doesn't jump, and sticks to its neighbor's level" {
  tab = open_tab("/")
  enter(tab, "Level 2", "0.025")
  drag(tab, (370.0, 0.04), (370.0, 0.0255))
  expect corners(tab)[2] == "350 Hz, 0.025 g²/Hz"
}

test "a right click on the line adds nothing" {
  tab = open_tab("/")
  aim_at(tab, 40.0, 0.02)
  expect tab.texts(css(".new .tag")) == ["Add at 40 Hz"]
  tab.right_click(plot)
  expect corners(tab) == example
}

test "a segment with no room on it doesn't offer a new corner, and a press says why" {
  tab = open_tab("/")
  enter(tab, "Frequency 2", "20.01")
  aim_at(tab, 20.0, 0.02)
  expect tab.count(css(".new")) == 0
  drag(tab, (20.0, 0.02), (20.0, 0.02))
  expect tab.is_visible("No breakpoint was added. There's no room for one at 20 Hz.")
}

fn touch(tab: BrowserTab, hertz: F64, level: F64) {
  (x, y) = locate(tab, hertz, level)
  tab.finger_down(plot, x, y)
}

test "a level that's typed just before a tap on the line goes to its own breakpoint" {
  tab = open_tab("/")
  tab.type("Level 3", "0.08")
  touch(tab, 40.0, 0.02)
  tab.finger_up()
  expect corners(tab)[1..4] == ["40 Hz, 0.02 g²/Hz", "80 Hz, 0.04 g²/Hz", "350 Hz, 0.08 g²/Hz"]
}

test "while a finger holds a new corner, the table removes the row that it shows" {
  tab = open_tab("/")
  touch(tab, 40.0, 0.02)
  expect tab.value("Frequency 3") == "80"
  tab.click("Remove breakpoint 3")
  tab.finger_up()
  expect corners(tab) == [example[0], "40 Hz, 0.02 g²/Hz", example[2], example[3]]
}

// The chart's axes are the same after each of these.
const entries: List<(Text, Text)> = [
  ("Frequency 3", "400"), ("Level 3", "0.08"), ("Level 4", "0.005"), ("Slope 3", "1"),
  ("Total of the original", "6.1"), ("Resonance of Crystal", "700"), ("Device mass", "3"),
]

// Each of these is a frequency and a level: two on the line, and then two corners.
const grips: List<(F64, F64)> = [(40.0, 0.02), (200.0, 0.04), (20.0, 0.01), (350.0, 0.04)]

// Takes the steps on the example, and returns what's saved.
fn saved_after(tab: BrowserTab, steps: fn()) -> Text? {
  show(tab, presets.first_visit())
  steps()
  tab.stored(:local, "setup")
}

fn touch_and_slide(tab: BrowserTab, hertz: F64, level: F64) {
  (x, y) = locate(tab, hertz, level)
  tab.finger_down(plot, x, y)
  tab.finger_move(plot, x + 10.0, y + 15.0)
}

test "a touch on the chart finishes any entry, just as Enter would have" {
  set_time_limit(2m)
  tab = open_tab("/")
  (field, text) = entries[each(0..entries.size)]
  for (hertz, level) in grips {
    [entered, left_open] = [true, false].map(presses_enter => saved_after(tab, () => {
      tab.type(field, text)
      if presses_enter { tab.press("enter") }
      touch_and_slide(tab, hertz, level)
      tab.finger_up()
    })) else panic("there are two")

    expect left_open == entered
  }
}

test "a control does the same while a finger holds a corner as after it has let go" {
  set_time_limit(2m)
  tab = open_tab("/")

  // If the page had to scroll to the button, that would move the corner that's held.
  tab.resize(1280, 2000)
  button = each("Remove breakpoint 4", "Add a breakpoint after 2", "Add a part")
  for (hertz, level) in grips {
    [after, during] = [true, false].map(lets_go => saved_after(tab, () => {
      touch_and_slide(tab, hertz, level)
      if lets_go { tab.finger_up() }
      tab.click(button)
      if not lets_go { tab.finger_up() }
    })) else panic("there are two")

    expect during == after
  }
}
