import html
import test_tabs { BrowserTab, css, open_tab }
import ../helpers { choose, enter, import_rows, saved_before_axes, switch_whole_hertz, with_axes }
import ../rules/digits
import ../rules/helpers as rule_helpers { Sketch, campaign_from }
import ../rules/motion
import ../rules/plan { Plan }
import ../rules/profile { Profile }
import ../rules/rounding
import ../rules/setup { Setup }
import ./helpers as report_helpers { axis_in, between, dips_in, lines_of, report_from }

const sign_here = "Approved by | Signature | Date"

test "one axis has an overview too, and its dip is there to sign for" with test_tabs {
  tab = open_tab("/")
  tab.store(:local, "setup", saved_before_axes)
  tab.reload()
  lines = lines_of(report_from(tab))
  expect tab.downloads().map(it => it.name) == ["test-report.html"] and lines[1] == "Untitled test"
  expect between(lines, "Overview", ["Shared"]) == [
    "The shaker can run every axis, with dips",
    "Axis | Duration | As tested | Verdict | Shaken too hard | Dips in use",
    "Z | Not given | 5.87 g rms | The shaker can run it, with dips | None | 1",
  ]
  expect between(lines, "Shared by every axis", ["Axis: "]) == [
    "Device | 5.2 kg",
    "Armature | 0.8 kg",
    "Peaks | 3 σ",
    "Deepest dip allowed | 12.0 dB",
    "The shaker's limits",
    "Force | 450 N rms",
    "Acceleration | 30 g rms",
    "Velocity | 1 m/s peak",
    "Travel | 19 mm p-p",
    "Payload | 12 kg",
    "Lowest frequency | 5 Hz",
    "Highest frequency | 5000 Hz",
  ]
  expect lines[lines.size - 2..] == ["Departures for approval: 1", sign_here]
}

// Z has its dip on, and X is on show, with its crystal at 900 Hz.
fn two_crystals() -> BrowserTab {
  tab = open_tab("/")
  tab.click("Use the proposed dip")
  tab.click("Add an axis")
  enter(tab, "Resonance of Crystal", "900")
  tab
}

test "every proposed dip is listed under its axis, and those in use are counted" with test_tabs {
  tab = two_crystals()
  lines = lines_of(report_from(tab))
  expect dips_in(axis_in(lines, "Z"))
    == ["Crystal | 552.36 to 695.93 Hz | 1/3 octave | 7.6 dB | 6.0% | 23.7 → 13.0 g rms | In use"]
  [unused] = dips_in(axis_in(lines, "X")) else panic("X has one dip")
  expect unused.starts_with("Crystal | 801.81 to 1010.22 Hz | 1/3 octave | 7.9 dB")
  expect [unused.replace(" |", "")]
    == tab.texts(css(".departures tbody tr")).map(it => "{it} Not in use")
  expect lines[lines.size - 2..] == ["Departures for approval: 1", sign_here]

  tab.click("Use the proposed dip")
  both = lines_of(report_from(tab))
  expect both.has("X | Not given | 5.87 g rms | The shaker can run it, with dips | None | 1")
  expect both[both.size - 2..] == ["Departures for approval: 2", sign_here]
  choose(tab, "Z")
  expect tab.value("Resonance of Crystal") == "620" and lines_of(report_from(tab)) == both
}

test "the deepest dip reaches an axis that's not on show, and no dips leave nothing to sign"
    with test_tabs {
  tab = two_crystals()
  tab.click("Use the proposed dip")
  enter(tab, "Deepest dip allowed", "7")
  [z, x] = dips_in(lines_of(report_from(tab))) else panic("each axis has one dip")
  expect z.contains("| 1/2 octave | 6.7 dB |") and x.contains("| 1/2 octave | 7.0 dB |")

  // This is left half typed.
  tab.type("Deepest dip allowed", "5")
  tab.fire_event("Report", "click")
  lines = lines_of(tab.downloads()[1].text())
  expect dips_in(lines).is_empty() and lines.last() == "No departures from the original."
  expect lines.has("The shaker can run every axis")
  for name in ["Z", "X"] {
    expect lines.has("{name} | Not given | 6.06 g rms | The shaker can run it | Crystal | 0")
  }
}

const narrow_peak = "5,0.001\n28.49,0.001\n28.5,0.5\n30.49,0.5\n30.5,0.001\n100,0.001"
const rounding_heading = "Rounding to whole hertz"

test "a rounding that moves breakpoints is listed, and is there to sign for" with test_tabs {
  tab = open_tab("/")
  import_rows(tab, narrow_peak)
  switch_whole_hertz(tab)
  lines = lines_of(report_from(tab))
  expect lines[lines.size - 2..] == ["Departures for approval: 1", sign_here]
  expect between(lines, rounding_heading, ["What the parts feel"]) == [
    "As entered | As rounded",
    "28.49 Hz | 28 Hz",
    "28.5 Hz | 29 Hz",
    "30.49 Hz | 30 Hz",
    "30.5 Hz | 31 Hz",
    "Without dips, rounding takes the axis from 1.04 to 0.868 g rms (-1.61 dB).",
    "In the tables below, the original is the rounded profile.",
  ]
  expect lines.has("Rounded to whole hertz, and as tested") and not lines.has("Original")

  switch_whole_hertz(tab)
  as_entered = lines_of(report_from(tab))
  expect as_entered.last() == "No departures from the original."
  expect not as_entered.has(rounding_heading)
}

test "rounding counts once for each axis in which it moves a breakpoint" with test_tabs {
  tab = open_tab("/")
  switch_whole_hertz(tab)
  expect lines_of(report_from(tab)).last() == "No departures from the original."
  tab.click("Use the proposed dip")
  expect lines_of(report_from(tab)).has("Departures for approval: 1")
  tab.click("Add an axis")
  import_rows(tab, narrow_peak)
  lines = lines_of(report_from(tab))
  expect lines[lines.size - 2..] == ["Departures for approval: 2", sign_here]
  expect axis_in(lines, "X").has(rounding_heading) and not axis_in(lines, "Z").has(rounding_heading)

  // An axis that has no table isn't rounded.
  enter(tab, "Frequency 3", "30.4")
  unrounded = lines_of(report_from(tab))
  expect unrounded.has("Departures for approval: 1") and not unrounded.has(rounding_heading)
}

test "the title and names appear as typed, and the file loads and runs nothing" with test_tabs {
  tab = with_axes(2)
  title = "</title><script src=x></script>  R&amp;D"
  enter(tab, "Test title", title)
  enter(tab, "Name of Crystal", "<img src=x>")
  for (name, minutes) in [("X", "90.5"), ("Z", "0.1")] {
    choose(tab, name)
    enter(tab, "Duration", minutes)
  }

  enter(tab, "Axis name", "<b>A&B</b>")
  file = report_from(tab)
  lines = lines_of(file)
  expect lines[1] == title and lines.has("Total duration: 90.6 minutes")
  expect lines.has("Axis: <b>A&B</b>")
    and lines.any(it => it.starts_with("<b>A&B</b> | 0.1 minutes"))
  expect dips_in(lines)[1].starts_with("<img src=x> |")
  expect not file.contains("url(") and not file.contains("@import")
  for token in html.tokens(file) {
    :start(tag) = token else continue
    expect tag.name is not "script" | "link" | "img" | "b"
    expect tag.get("src") is none and tag.get("href") is none
  }
}

// A row for each frequency that has a fraction.
fn moved_rows(entered: Profile) -> List<Text> {
  entered.points.filter(point => point.hertz.units % 100 != 0).map(point => {
    "{digits.plain(F64(point.hertz))} Hz | {(point.hertz.units + 50) / 100} Hz"
  })
}

test "a drawn test's report has each axis's departures, and says there are none only if that's so" (
  sketches: [Sketch; 3],
  count: u8,
  uses_whole_hertz: Bool,
) {
  var campaign = campaign_from(sketches[..1 + Int(count) % 3])
  campaign.set_setup(0, Setup { ..campaign.setup(0), uses_whole_hertz })
  lines = lines_of(document(Assessment(campaign)).text())
  var departures = 0
  for index, axis in campaign.axes {
    alone = Plan(campaign.setup(index))
    listed = dips_in(axis_in(lines, axis.name))
    expect listed.size == alone.proposal.dips.size
    for proposed in alone.proposal.dips {
      expect listed.any(
        line => line.starts_with("{proposed.part.name} |")
          and line.contains("| {proposed.width.label} | {proposed.dip.depth} dB |")
          and line.ends_with(if sketches[index].uses_dips { "| In use" } else { "| Not in use" })
      )
    }

    if sketches[index].uses_dips { departures += listed.size }
    moved = if uses_whole_hertz { moved_rows(axis.profile) } else { [] }
    section = axis_in(lines, axis.name)
    expect section.has(rounding_heading) == not moved.is_empty()
    expect section.any(line => line is "Original" | "Original, and as tested") == moved.is_empty()
    if moved.is_empty() { continue }
    expect between(section, "As entered | As rounded", ["Without dips"]) == moved
    (before, after) = (motion.of(axis.profile), motion.of(rounding.of(axis.profile)))
    change =
      "from {digits.figure(before.acceleration)} to {digits.figure(after.acceleration)} g rms"
    expect section.any(line => line.starts_with("Without dips") and line.contains(change))
    departures += 1
  }

  if departures == 0 {
    expect lines.last() == "No departures from the original."
  } else {
    expect lines[lines.size - 2..] == ["Departures for approval: {departures}", sign_here]
    expect not lines.any(line => line.contains("No departures"))
  }
}
