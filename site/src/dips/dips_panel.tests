// The dips and figures that are expected here were found separately, by summing thin slices.
import test_tabs { BrowserTab, css, open_tab }
import ../helpers {
  corners, demands, drawn_level, enter, exported_file, exported_lines, responses, show,
  switch_whole_hertz, verdict,
}
import ../report/helpers as report_helpers { lines_of, report_from }
import ../rules/helpers as rule_helpers { Sketch, is_close, number, played_from }
import ../rules/segment { decibels }
import ../rules/setup { Setup }

with test_tabs

const crystal_dip = "Crystal 552.36 to 695.93 Hz 1/3 octave 7.6 dB 6.0% 23.7 → 13.0 g rms"

fn dip_rows(tab: BrowserTab) -> List<Text> { tab.texts(css(".departures tbody tr")) }
fn protection(tab: BrowserTab) -> List<Text> { tab.texts(css(".protection h2, .protection p")) }

test "a proposed dip is listed and drawn, but changes nothing until it's used" {
  tab = open_tab("/")
  expect dip_rows(tab) == [crystal_dip] and tab.texts(css(".badge")) == ["Proposed"]
  expect tab.has_text(css(".cost"), "from 6.06 to 5.87 g rms (-0.27 dB)")
  expect protection(tab) == ["Shaken too hard: Crystal"] and demands(tab)[1] == "6.06 g rms"
  expect tab.texts(css(".depth")) == ["-7.6 dB"]
  expect drawn_level(tab, css(".profile"), 620.0).is_near(0.0226, 0.0002)
  expect drawn_level(tab, css(".other"), 620.0).is_near(0.00392, 0.00004)
}

test "a dip that's used changes the totals and the curves, and is still listed" {
  tab = open_tab("/")
  before = corners(tab)
  force_strip = tab.attribute(css("[data-source=force] polygon"), "points")
  tab.click("Use the proposed dip")
  expect tab.attribute(css("[data-source=force] polygon"), "points") != force_strip
  expect drawn_level(tab, css(".area"), 620.0).is_near(0.00392, 0.00004)
  expect dip_rows(tab) == [crystal_dip] and tab.texts(css(".badge")) == ["In use"]
  expect demands(tab)[..2] == ["288 N rms", "5.87 g rms"] and responses(tab)[1] == "13.0 g rms"
  expect protection(tab) == ["No part is over its tolerance"] and corners(tab) == before
  expect tab.texts(css(".part dd"))[5] == "not for a dip"
  expect drawn_level(tab, css(".profile"), 620.0).is_near(0.00392, 0.00004)
  expect drawn_level(tab, css(".other"), 620.0).is_near(0.0226, 0.0002)
  expect drawn_level(tab, css(".response.color-2"), 620.0).is_near(0.00392 * 626.0, 0.1)
}

test "a pass that has dips in it says so" {
  tab = open_tab("/")
  enter(tab, "Force limit", "290")
  expect verdict(tab)[0] == "The shaker can't run it"
  tab.click("Use the proposed dip")
  expect verdict(tab)[0] == "The shaker can run it, with dips"
  enter(tab, "Tolerance of Crystal", "30")
  expect verdict(tab)[0] == "The shaker can't run it" and dip_rows(tab).is_empty()
}

test "each fragile part gets a dip, in order of frequency" {
  tab = open_tab("/")
  enter(tab, "Tolerance of Circuit board", "7")
  board_dip = "Circuit board 124.73 to 157.14 Hz 1/3 octave 4.4 dB 1.8% 9.32 → 6.98 g rms"
  expect dip_rows(tab).size == 2 and dip_rows(tab)[0] == board_dip
  tab.click("Use the 2 proposed dips")
  expect protection(tab) == ["No part is over its tolerance"]
}

test "allowing less depth widens a dip, until no dip is enough" {
  tab = open_tab("/")
  enter(tab, "Deepest dip allowed", "7")
  expect dip_rows(tab) == ["Crystal 521.36 to 737.31 Hz 1/2 octave 6.7 dB 8.4% 23.7 → 13.0 g rms"]
  enter(tab, "Deepest dip allowed", "3")
  expect dip_rows(tab).is_empty()
  expect protection(tab)
    == ["Shaken too hard: Crystal", "No dip of up to an octave and 3.0 dB is enough for Crystal."]
}

test "a dip isn't made deeper than what's allowed by rounding" {
  tab = open_tab("/")
  enter(tab, "Deepest dip allowed", "7.56")
  expect dip_rows(tab) == ["Crystal 521.36 to 737.31 Hz 1/2 octave 6.7 dB 8.4% 23.7 → 13.0 g rms"]
}

fn set_part(tab: BrowserTab, name: Str, hertz: Str, quality: Str, tolerates: Str) {
  enter(tab, "Resonance of {name}", hertz)
  enter(tab, "Q of {name}", quality)
  enter(tab, "Tolerance of {name}", tolerates)
}

// Each row as far as its depth.
fn dips(tab: BrowserTab) -> List<Text> { dip_rows(tab).map(row => Text(row.cut_text(" dB").0)) }

// The crystal is the worse off, but no dip is enough for it without the board's.
fn example_with_neighbors(crystal_tolerates: Str) -> BrowserTab {
  tab = open_tab("/")
  tab.click("Use the proposed dip")
  set_part(tab, "Circuit board", "117", "10", "4.5")
  set_part(tab, "Crystal", "212", "10", crystal_tolerates)
  tab
}

test "a part that another's dip brings within reach gets its own, which is listed and exported" {
  tab = example_with_neighbors("4.4")
  expect dips(tab) == [
    "Circuit board 98.38 to 139.14 Hz 1/2 octave 9.7",
    "Crystal 149.91 to 299.81 Hz 1 octave 11.1",
  ]
  expect responses(tab) == ["4.33 g rms", "4.39 g rms"] and demands(tab)[1] == "5.55 g rms"
  expect protection(tab) == ["No part is over its tolerance"]
  expect tab.texts(css(".depth")) == ["-9.7 dB", "-11.1 dB"]
  lines = exported_lines(tab)
  expect lines.count(line => line.ends_with(",-11.10,Protects Crystal")) == 2
}

test "a part that's out of reach even beside the other dips gets none" {
  tab = example_with_neighbors("4")
  expect dips(tab) == ["Circuit board 98.38 to 139.14 Hz 1/2 octave 9.7"]
  expect responses(tab) == ["4.49 g rms", "11.4 g rms"]
  expect protection(tab)
    == ["Shaken too hard: Crystal", "No dip of up to an octave and 12.0 dB is enough for Crystal."]
}

test "each dip can bring the next part within reach" {
  tab = open_tab("/")
  tab.click("Use the proposed dip")
  tab.click("Add a part")
  set_part(tab, "Circuit board", "540", "5", "5.3")
  set_part(tab, "Crystal", "380", "5", "5.2")
  set_part(tab, "Part 3", "200", "5", "4.3")
  expect dips(tab) == [
    "Part 3 141.42 to 282.84 Hz 1 octave 9.0",
    "Crystal 268.7 to 537.4 Hz 1 octave 8.2",
    "Circuit board 428.6 to 680.36 Hz 2/3 octave 8.7",
  ]
  expect responses(tab) == ["5.30 g rms", "4.94 g rms", "4.09 g rms"]
  expect demands(tab)[1] == "4.79 g rms"
}

test "a dip that a later one makes needless isn't listed, drawn or exported" {
  tab = open_tab("/")
  set_part(tab, "Circuit board", "300", "5", "6")
  set_part(tab, "Crystal", "310", "25", "11")
  expect dips(tab) == ["Circuit board 238.11 to 377.98 Hz 2/3 octave 8.8"]
  expect tab.texts(css(".depth")) == ["-8.8 dB"]
  tab.click("Use the proposed dip")
  expect responses(tab) == ["5.99 g rms", "9.45 g rms"] and demands(tab)[1] == "5.72 g rms"
  file = exported_file(tab)
  expect file.lines()[1..].size == 8 and not file.contains("Crystal")
}

test "when a dip is dropped, those found before and after it keep their size" {
  tab = open_tab("/")
  tab.click("Add a part")
  set_part(tab, "Circuit board", "264", "8", "7.4")
  set_part(tab, "Crystal", "351", "10", "9.8")
  set_part(tab, "Part 3", "344", "4", "4.8")
  expect dips(tab)
    == ["Circuit board 222 to 313.95 Hz 1/2 octave 6.8", "Part 3 243.24 to 486.49 Hz 1 octave 10.1"]
  tab.click("Use the 2 proposed dips")
  expect responses(tab) == ["6.33 g rms", "5.97 g rms", "4.79 g rms"]
}

// Without the board's dip, the crystal would feel 5.302 g rms.
test "a dip that its own part no longer needs stays if another part does" {
  tab = open_tab("/")
  set_part(tab, "Circuit board", "373", "13", "7.9")
  set_part(tab, "Crystal", "408", "4", "5.3")
  expect dips(tab).size == 2 and tab.texts(css(".depth")) == ["-11.3 dB", "-11.3 dB"]
}

// The half-power band is 23.72 to 24.69 Hz, and a sixth of an octave would have 24 to 25.
test "in whole hertz a dip is widened until its floor covers the half-power band" {
  tab = open_tab("/")
  tab.click("Remove Circuit board")
  set_part(tab, "Crystal", "24.2", "25", "2.5")
  tab.click("Use the proposed dip")
  expect dips(tab) == ["Crystal 22.84 to 25.64 Hz 1/6 octave 3.7"]
  switch_whole_hertz(tab)
  expect dips(tab) == ["Crystal 22 to 27 Hz 1/3 octave 3.0"] and responses(tab) == ["2.49 g rms"]
  floor = exported_file(tab).lines().filter(line => line.contains(",-3.00,Protects Crystal"))
  expect floor.map(line => Text(line.cut(',').0)) == ["23", "26"]
}

fn results(tab: BrowserTab) -> List<Text> {
  demands(tab) + verdict(tab) + dip_rows(tab) + protection(tab) + responses(tab)
}

test "a breakpoint that's added where two dips' shoulders cross changes nothing" {
  (board, crystal, tolerates, limit, force, headline) = each(
    ("650", ("1140", "5"), "5.5", "250", "229 N rms", "The shaker can run it, with dips"),
    ("640", ("1040", "10"), "6.5", "240", "242 N rms", "The shaker can't run it, even with dips"),
  )
  tab = open_tab("/")
  set_part(tab, "Circuit board", board, "10", "7")
  set_part(tab, "Crystal", crystal.0, crystal.1, tolerates)
  enter(tab, "Force limit", limit)
  tab.click("Use the 2 proposed dips")
  expect demands(tab)[0] == force and verdict(tab)[0] == headline
  if each(false, true) { switch_whole_hertz(tab) }
  before = results(tab)
  tab.click("Add a breakpoint after 3")
  expect tab.value("Frequency 4") == "837" and results(tab) == before
}

test "the rows where two shoulders cross are on the line between the dips' corners" {
  tab = open_tab("/")
  set_part(tab, "Circuit board", "650", "10", "7")
  set_part(tab, "Crystal", "1140", "5", "5.5")
  tab.click("Use the 2 proposed dips")
  tab.click("Add a breakpoint after 3")
  file = exported_file(tab)
  rows = file.lines()[1..]
  expect rows.size == 13
  expect rows[6..9] == [
    "806.1,0.00250305,41.39,0.0173675,-8.41,Protects Circuit board. Protects Crystal",
    "837,0.0023161,-6.21,0.0167264,-8.59,Protects Circuit board. Protects Crystal",
    "919.24,0.0019088,-6.21,0.0152299,-9.02,Protects Circuit board. Protects Crystal",
  ]
}

test "the switch stays on while there's no dip, so the next one is in use at once" {
  tab = open_tab("/")
  tab.click("Use the proposed dip")
  enter(tab, "Tolerance of Crystal", "30")
  expect dip_rows(tab).is_empty() and tab.count(css(".protection [role=switch]")) == 0
  enter(tab, "Tolerance of Circuit board", "7")
  expect dips(tab) == ["Circuit board 124.73 to 157.14 Hz 1/3 octave 4.4"]
  expect tab.texts(css(".badge")) == ["In use"] and demands(tab)[1] == "6.00 g rms"
}

fn dashed_line(tab: BrowserTab) -> Text { tab.texts(css(".legend .version")).join("") }

fn export_contents(tab: BrowserTab) -> Text {
  tab.click("Export")
  said = tab.texts(css(".contents")).join("")
  tab.click("Close")
  said
}

const with_one_dip = "This departs from the original by 1 proposed dip, as its last columns show."

test "the legend, the report and the export's dialog each say whether the dip is in use" {
  tab = open_tab("/")
  change = "from 6.06 to 5.87 g rms (-0.27 dB)."
  expect dashed_line(tab) == "Proposed dip"
  expect lines_of(report_from(tab)).has("With its dips, the axis would go {change}")
  tab.click("Use the proposed dip")
  expect dashed_line(tab) == "Original" and export_contents(tab) == with_one_dip
  expect lines_of(report_from(tab)).has("With its dips, the axis goes {change}")
  tab.click("Remove Crystal")
  expect export_contents(tab) == "This is the original profile."
}

test "the page lists only the dip of a rounded profile, and the report counts the rounding too" {
  tab = open_tab("/")
  enter(tab, "Frequency 2", "80.5")
  switch_whole_hertz(tab)
  tab.click("Use the proposed dip")
  expect dips(tab) == ["Crystal 552 to 696 Hz 1/3 octave 7.6"]
  expect dashed_line(tab) == "Original" and export_contents(tab) == with_one_dip
  lines = lines_of(report_from(tab))
  expect lines.has("Without dips, rounding takes the axis from 6.06 to 6.06 g rms (0.00 dB).")
  expect lines[lines.size - 2] == "Departures for approval: 2"
}

data Listed { part: Text, from: F64, to: F64, depth: F64 }

// Reads a row such as "Part 2 552.36 to 695.93 Hz 1/3 octave 7.6 dB …".
fn listed_in(row: Str) -> Listed {
  words = row.words().list()
  Listed {
    part: "Part {words[1]}",
    from: number(words[2]),
    to: number(words[4]),
    depth: number(words[8]),
  }
}

test "a drawn profile's file departs from it just as listed, and harms just the parts that are named" (
  sketch: Sketch,
) {
  entered = Setup { ..sketch.setup(), uses_dips: true }
  tab = open_tab("/")
  show(tab, entered)
  listed = dip_rows(tab).map(row => listed_in(row))
  said = protection(tab)
  file = exported_file(tab)
  exported = played_from(file)
  expect listed.all(it => exported.points.any(point => F64(point.hertz) == it.from))
  expect listed.all(it => exported.points.any(point => F64(point.hertz) == it.to))

  cuts = exported.points.map(it => decibels(entered.profile.level_at(F64(it.hertz)) / it.level))
  var reached = List.filled(listed.size, false)
  for index, point in exported.points {
    cells = file.lines()[index + 1].split(',').list()
    var deepest = 0.0
    for at, dip in listed {
      if not (dip.from <= F64(point.hertz) <= dip.to) { continue }
      deepest = max(deepest, dip.depth)
      if cuts[index] > dip.depth - 1e-4 { reached[at] = true }
      expect cells[5].contains("Protects {dip.part}")
    }

    // Six digits are good to 0.00005 dB.
    expect -1e-4 < cuts[index] < deepest + 1e-4
    if listed.is_empty() { continue }
    expect is_close(number(cells[3]), entered.profile.level_at(F64(point.hertz)), within: 1e-5)
    expect number(cells[4]).is_near(-cuts[index], 0.0051)
      and cells[5].is_empty() == (deepest == 0.0)
  }

  expect reached.all(it => it)
  for part in entered.parts {
    share = part.response(exported) / (part.tolerates else panic("each has a tolerance"))
    if 1.0 - 5e-6 < share <= 1.0 { continue }
    expect said.count(line => line.contains(part.name)) == if share > 1.0 { 2 } else { 0 }
  }
}
