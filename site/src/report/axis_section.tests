import html
import test_tabs { open_tab }
import ../helpers {
  dipped_example, enter, exported_lines, import_rows, switch_whole_hertz, with_axes,
}
import ../rules/helpers as rule_helpers { twelve_dips, two_close_dips }
import ../rules/presets
import ../rules/segment { Hertz, Point }
import ../rules/setup { Setup }
import ../rules/shaker { Shaker }
import ./helpers as report_helpers { axis_in, between, lines_of, report_from, table_in }

test "each axis has its own masses, demands and verdict" with test_tabs {
  tab = with_axes(2)
  enter(tab, "Slip table mass", "9")
  enter(tab, "Travel limit", "")
  lines = lines_of(report_from(tab))
  expect axis_in(lines, "X")[..15] == [
    "The shaker can't run it",
    "Past the limit: force. It would fit 5.4 dB lower.",
    "Device | 2.4 kg",
    "Fixture | 1.8 kg",
    "Slip table | 9 kg",
    "Armature | 0.8 kg",
    "Demands on the shaker",
    "Demand | Needed | Limit | Result",
    "Force | 832 N rms | 450 N rms | Past the limit",
    "Acceleration | 6.06 g rms | 30 g rms | Met",
    "Velocity | 0.158 m/s peak | 1 m/s peak | Met",
    "Travel | 1.17 mm p-p | Not given | Not checked",
    "Payload | 4.2 kg | 12 kg | Met",
    "Lowest frequency | 20 Hz | 5 Hz | Met",
    "Highest frequency | 2000 Hz | 5000 Hz | Met",
  ]
  z = axis_in(lines, "Z")
  expect z[0] == "The shaker can run it" and z.has("Slip table | 0 kg")
  expect z.has("Force | 297 N rms | 450 N rms | Met")
}

test "each axis has what its parts feel as tested, and the table that it exports" with test_tabs {
  tab = open_tab("/")
  tab.click("Use the proposed dip")
  tab.click("Add an axis")
  enter(tab, "Resonance of Crystal", "900")
  enter(tab, "Tolerance of Circuit board", "")
  lines = lines_of(report_from(tab))
  (z, x) = (axis_in(lines, "Z"), axis_in(lines, "X"))
  expect between(x, "What the parts feel", ["Proposed dips"])[1..] == [
    "Circuit board | 140 Hz | 10 | 9.32 g rms | Not given | Not checked",
    "Crystal | 900 Hz | 25 | 23.8 g rms | 13 g rms | Shaken too hard",
  ]
  expect z.has("Crystal | 620 Hz | 25 | 13.0 g rms | 13 g rms | Within tolerance")
  expect table_in(z) == dipped_example.map(it => Text(it)) and table_in(x).size == 1 + 4
  expect table_in(x) == exported_lines(tab)
}

test "in whole hertz each table says so, and an axis that can't be rounded has none"
    with test_tabs {
  tab = with_axes(2)
  import_rows(tab, "0.4,0.01\n100,0.01")
  switch_whole_hertz(tab)
  lines = lines_of(report_from(tab))
  expect table_in(axis_in(lines, "Z"))[..3] == [
    "Frequencies are rounded to whole hertz.",
    "Frequency (Hz),Level (g^2/Hz),Slope (dB/oct)",
    "20,0.01,",
  ]
  expect table_in(axis_in(lines, "X")) == [
    "Frequencies are rounded to whole hertz.",
    "There's no table in whole hertz, since 0.4 Hz would become 0 Hz.",
  ]
}

fn section_for(entered: Setup) -> Text { "<body>{of("Z", Plan(entered)).text()}" }

test "an axis with no limits or parts says so, and asks nothing of the customer" {
  lines = lines_of(section_for(Setup { ..presets.first_visit(), shaker: Shaker {}, parts: [] }))
  expect lines[1..3] == ["Not checked yet", "None of the shaker's limits is given."]
  expect lines.has("No resonant parts are given.") and lines.has("None is proposed.")
}

// The attributes of each shape that has this class.
fn drawn(file: Str, class: Str, attribute: Str) -> List<Text> {
  html.tokens(file).filter_map(token => {
    :start(tag) = token else return none
    if tag.get("class") == class { Text(try tag.get(attribute)) } else { none }
  })
}

fn places(file: Str, class: Str, attribute: Str) -> List<F64> {
  drawn(file, class, attribute).map(it => rule_helpers.number(it))
}

test "the chart's solid line is what's tested, and its dashed one is the other version" {
  uses_dips = each(true, false)
  file = section_for(Setup { ..presets.first_visit(), uses_dips })
  (solid, dashed) = (drawn(file, "profile", "points")[0], drawn(file, "other", "points")[0])
  (undipped, dipped) = if uses_dips { (dashed, solid) } else { (solid, dashed) }
  expect undipped.words().list().size == 4 and dipped.words().list().size == 8
  expect lines_of(file).has(if uses_dips { "Original" } else { "Proposed, but not in use" })

  // The first corner is 20 Hz and 0.01 g²/Hz, which is the second label on each scale.
  expect between(lines_of(file), "Profile", ["g²/Hz"])
    == ["10", "20", "50", "100", "200", "500", "1000", "2000", "0.001", "0.01", "0.1"]
  (x, y) = (places(file, "x-label", "x")[1], places(file, "y-label", "y")[1] - 4.0)
  expect undipped.starts_with("{x.to_fixed(1)},{y.to_fixed(1)} ")
}

test "the chart's dashed line is called the original only if rounding moved nothing" {
  (start, name): (Hertz, Str) =
    each((20, "Original"), (20.4, "Rounded to whole hertz, without dips"))
  var entered = Setup { ..presets.first_visit(), uses_dips: true, uses_whole_hertz: true }
  entered.profile.move(0, Point { hertz: start, level: 0.01 })
  expect between(lines_of(section_for(entered)), "As tested", [])[0] == name
}

test "no depth label lies over another, with the dips on or off" {
  (entered, count) = each((two_close_dips(), 2), (twelve_dips(), 12))
  file = section_for(Setup { ..entered, uses_dips: each(true, false) })
  (xs, ys) = (places(file, "depth", "x"), places(file, "depth", "y"))
  expect xs.size == count and xs.all(x => 30.0 <= x <= 670.0)
  for a in 0..count {
    for b in 0..a {
      expect (xs[a] - xs[b]).abs() > 60.0 or (ys[a] - ys[b]).abs() > 16.0
    }
  }
}
