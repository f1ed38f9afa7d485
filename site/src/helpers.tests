import json
import test_tabs { BrowserTab, css, open_tab }
import ./rules/campaign { Campaign }
import ./rules/setup { Setup }

// The page takes it for another tab's change.
pub fn show_all(tab: BrowserTab, shown: Campaign) { tab.store(:local, "setup", json.encode(shown)) }

pub fn show(tab: BrowserTab, shown: Setup) { show_all(tab, Campaign.of(shown)) }

pub fn enter(tab: BrowserTab, field: Str, text: Str) {
  tab.type(field, text)
  tab.press("enter")
}

pub fn verdict(tab: BrowserTab) -> List<Text> { tab.texts(css(".verdict h2, .verdict p")) }

// What the test needs of each limit, from force down to the highest frequency.
pub fn demands(tab: BrowserTab) -> List<Text> { tab.texts(css(".needed strong")) }

pub const plot = css("#plot")

// Each corner on the chart, as in "20 Hz, 0.01 g²/Hz".
pub fn corners(tab: BrowserTab) -> List<Text> {
  List.filled_by(tab.count(css(".corner [id]")), index => {
    label = tab.name_of(css("#corner-{index}"))
    Text(label.cut_text(": ").1 else label)
  })
}

// Finds a frequency and a level on the chart as a person would, by the labels on its axes.
pub fn locate(tab: BrowserTab, hertz: F64, level: F64) -> (F64, F64) {
  x = (label_place(tab, "x", "100"), label_place(tab, "x", "1000"))
  y = (label_place(tab, "y", "0.01"), label_place(tab, "y", "0.1"))
  (x.0 + (x.1 - x.0) * (hertz / 100.0).log10(), y.0 + (y.1 - y.0) * (level / 0.01).log10())
}

fn label_place(tab: BrowserTab, axis: Str, label: Str) -> F64 {
  number_in(tab, css(".{axis}-label", text: label), axis)
}

pub fn number_in(tab: BrowserTab, target: Str, attribute: Str) -> F64 {
  tab.attribute(target, attribute)?.to_float() else panic("{target} has no number in {attribute}")
}

pub fn drawn_points(tab: BrowserTab, shape: Str) -> List<(F64, F64)> {
  (tab.attribute(shape, "points") else "").split(' ').list().map(pair => {
    numbers = pair.split(',').list().filter_map(text => text.to_float())
    (numbers[0], numbers[1])
  })
}

// Reads the level of a drawn line at a frequency, against the axes.
pub fn drawn_level(tab: BrowserTab, line: Str, hertz: F64) -> F64 {
  (x, hundredth) = locate(tab, hertz, 0.01)
  decade = locate(tab, hertz, 0.1).1 - hundredth
  points = drawn_points(tab, line)
  after = points.find_where(point => point.0 > x) else panic("the line ends before there")
  (a, b) = (points[after - 1], points[after])
  y = a.1 + (b.1 - a.1) * (x - a.0) / (b.0 - a.0)
  0.01 * (10.0).pow((y - hundredth) / decade)
}

pub fn aim_at(tab: BrowserTab, hertz: F64, level: F64) {
  (x, y) = locate(tab, hertz, level)
  tab.point_at(plot, x, y)
}

pub fn drag(tab: BrowserTab, from: (F64, F64), to: (F64, F64)) {
  aim_at(tab, from.0, from.1)
  tab.pointer_down()
  aim_at(tab, to.0, to.1)
  tab.pointer_up()
}

// What each part feels.
pub fn responses(tab: BrowserTab) -> List<Text> { tab.texts(css(".feels strong")) }

// This leaves the dialog open.
pub fn exported_file(tab: BrowserTab) -> Text {
  tab.click("Export")
  tab.click("Download CSV")
  tab.downloads().last()?.text() else panic("nothing was downloaded")
}

pub fn exported_lines(tab: BrowserTab) -> List<Text> {
  file = exported_file(tab)
  tab.click("Close")
  file.lines().map(line => Text(line))
}

// The lines of the file that the example exports with its dip on.
pub const dipped_example: List<Str> = [
  "Frequency (Hz),Level (g^2/Hz),Slope (dB/oct),Original (g^2/Hz),Departure (dB),Reason",
  "20,0.01,,0.01,0.00,",
  "80,0.04,3.01,0.04,0.00,",
  "350,0.04,0.00,0.04,0.00,",
  "552.36,0.0253457,-3.01,0.0253457,0.00,Protects Crystal",
  "585.2,0.00415741,-94.22,0.0239234,-7.60,Protects Crystal",
  "656.87,0.0037038,-3.01,0.0213131,-7.60,Protects Crystal",
  "695.93,0.0201169,88.19,0.0201169,0.00,Protects Crystal",
  "2000,0.007,-3.01,0.007,0.00,",
]

// What the page saved before there were axes, for the example with a 5.2 kg device and its dip on.
pub const saved_before_axes =
  `{"profile":{"points":[{"hertz":20.00,"level":0.01},{"hertz":80.00,"level":0.04},`
    + `{"hertz":350.00,"level":0.04},{"hertz":2000.00,"level":0.007}]},"shaker":{"force":450,`
    + `"acceleration":30,"velocity":1,"travel":19,"payload":12,"lowest":5,"highest":5000,`
    + `"armature":0.8},"load":{"device":5.2,"fixture":1.8},"parts":[{"id":1,"name":"Circuit board",`
    + `"hertz":140.00,"quality":10,"tolerates":12},{"id":2,"name":"Crystal","hertz":620.00,`
    + `"quality":25,"tolerates":13}],"sigma":3,"deepest_dip":12.0,"uses_dips":true}`

pub fn start_from(tab: BrowserTab, choice: Str) {
  tab.click("Start from")
  tab.click(choice)
}

// The example, with copies of its axis. The last is on show.
pub fn with_axes(count: Int) -> BrowserTab {
  tab = open_tab("/")
  for _ in 1..count { tab.click("Add an axis") }
  tab
}

pub fn axis_names(tab: BrowserTab) -> List<Text> { tab.texts(css("[role=tab] .name")) }
pub fn on_show(tab: BrowserTab) -> Text { tab.texts(css("[aria-selected=true] .name")).join(", ") }
pub fn choose(tab: BrowserTab, axis: Str) { tab.click(css("[role=tab] .name", text: axis)) }

pub fn import_rows(tab: BrowserTab, rows: Str) {
  tab.click("Import")
  tab.paste(css("textarea"), rows)
  tab.click("Replace the profile")
}

pub fn switch_whole_hertz(tab: BrowserTab) {
  tab.click("Export")
  tab.click("Whole hertz")
  tab.click("Close")
}
