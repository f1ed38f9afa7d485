import test_tabs { BrowserTab, css, open_tab }
import ../helpers {
  choose, dipped_example, enter, exported_file, exported_lines, import_rows, start_from,
  switch_whole_hertz, verdict, with_axes,
}
import ../report/helpers as report_helpers { axis_in, dips_in, lines_of, report_from, table_in }

with test_tabs

test "while the dip isn't in use, the original is exported, and the dialog says so" {
  tab = open_tab("/")
  tab.click("Export")
  expect tab.texts(css(".contents"))
    == ["This is the original profile, without the 1 proposed dip."]
  expect tab.texts(css(".export tbody tr"))
    == ["20 0.01", "80 0.04 3.01", "350 0.04 0.00", "2000 0.007 -3.01"]
  tab.click("Copy")
  expect (tab.copied() else "").lines()[1..3] == ["20\t0.01\t", "80\t0.04\t3.01"]
}

test "a table with a dip lists the departure beside each breakpoint" {
  tab = open_tab("/")
  tab.click("Use the proposed dip")
  expect exported_file(tab).lines() == dipped_example
  expect tab.downloads().map(it => it.name) == ["profile-with-dips.csv"]
}

test "a profile that's scaled to just what the shaker allows still passes once it's exported" {
  tab = open_tab("/")
  enter(tab, "Acceleration limit", "8")
  enter(tab, "Total of the original", "8")
  expect verdict(tab)[0] == "The shaker can run it"
  file = exported_file(tab)
  tab.click("Close")
  import_rows(tab, file)
  expect verdict(tab)[0] == "The shaker can run it"
}

test "with several axes, the one on show is exported, and the dialog and the file name it" {
  tab = with_axes(2)
  enter(tab, "Axis name", "Längs <1/2>")
  tab.click("Use the proposed dip")
  expect exported_file(tab).lines() == dipped_example
  expect tab.texts(css(".export .heading")) == ["Export the breakpoint table for Längs <1/2>"]
  tab.click("Close")
  choose(tab, "Z")
  _ = exported_file(tab)
  expect tab.downloads().map(it => (it.name, it.text().lines().size))
    == [("Längs _1_2_-profile-with-dips.csv", 9), ("Z-profile.csv", 5)]
}

test "an import replaces the profile of just the axis on show" {
  tab = with_axes(2)
  import_rows(tab, "10, 0.1\n100, 0.1")
  expect tab.value("Frequency 1") == "10"
  choose(tab, "Z")
  expect tab.value("Frequency 1") == "20"
}

const notice = "Frequencies are rounded to whole hertz."
const fractions = "20.49,0.01\n80.5,0.04\n350.51,0.04\n1999.5,0.007"

fn reported_table(tab: BrowserTab, axis: Str) -> List<Text> {
  table_in(axis_in(lines_of(report_from(tab)), axis))
}

fn is_switched_on(tab: BrowserTab) -> Bool {
  tab.click("Export")
  is_on = tab.is_checked("Whole hertz")
  expect tab.screen().contains(notice) == is_on
  tab.click("Close")
  is_on
}

test "whole hertz is off at first, and leaves a table that has no fractions as it was" {
  tab = open_tab("/")
  before = exported_lines(tab)
  expect not is_switched_on(tab) and not report_from(tab).contains(notice)
  switch_whole_hertz(tab)
  expect is_switched_on(tab) and report_from(tab).contains(notice)
  expect exported_lines(tab) == before and tab.downloads().last()?.name == "profile.csv"
}

test "the switch rounds the preview, the file, the copied table and the report's" {
  tab = open_tab("/")
  import_rows(tab, fractions)
  tab.click("Export")
  tab.click("Whole hertz")
  expect tab.is_visible(notice)
  tab.click("Download CSV")
  [file] = tab.downloads() else panic("there's one file")
  expect file.name == "profile.csv"
  expect file.text().lines() == [
    "Frequency (Hz),Level (g^2/Hz),Slope (dB/oct)",
    "20,0.01,",
    "81,0.04,2.98",
    "351,0.04,0.00",
    "2000,0.007,-3.02",
  ]
  expect tab.texts(css(".export tbody tr"))
    == ["20 0.01", "81 0.04 2.98", "351 0.04 0.00", "2000 0.007 -3.02"]
  tab.click("Copy")
  expect tab.copied() == file.text().replace(",", "\t")
  tab.click("Close")
  expect reported_table(tab, "Z").join("\n") == "{notice}\n{file.text().lines().join("\n")}"
}

test "a reload keeps the switch, and what was entered is still there when it's off again" {
  tab = open_tab("/")
  import_rows(tab, fractions)
  switch_whole_hertz(tab)
  tab.reload()
  expect [1, 2, 3, 4].map(row => tab.value("Frequency {row}"))
    == ["20.49", "80.5", "350.51", "1999.5"]
  expect is_switched_on(tab)
  switch_whole_hertz(tab)
  expect exported_lines(tab)[1..]
    == ["20.49,0.01,", "80.5,0.04,3.05", "350.51,0.04,0.00", "1999.5,0.007,-3.01"]
}

test "a dip in whole hertz has the band that's listed, and still protects its part" {
  tab = open_tab("/")
  tab.click("Use the proposed dip")
  switch_whole_hertz(tab)
  file = exported_lines(tab)
  expect tab.downloads()[0].name == "profile-with-dips.csv"
    and file[..4] == dipped_example[..4].map(it => Text(it))
  expect file[4..] == [
    "552,0.0253623,-3.01,0.0253623,0.00,Protects Crystal",
    "585,0.00415883,-93.74,0.0239316,-7.60,Protects Crystal",
    "657,0.00370307,-3.01,0.0213089,-7.60,Protects Crystal",
    "696,0.0201149,88.34,0.0201149,0.00,Protects Crystal",
    "2000,0.007,-3.01,0.007,0.00,",
  ]
  expect tab.is_visible("No part is over its tolerance")
  lines = lines_of(report_from(tab))
  expect table_in(axis_in(lines, "Z"))[1..] == file
  expect dips_in(lines)[0].starts_with("Crystal | 552 to 696 Hz | 1/3 octave | 7.6 dB |")
  expect lines[lines.size - 2] == "Departures for approval: 1"
}

test "the switch reaches every axis, and is one step for Undo and Redo" {
  tab = with_axes(2)
  import_rows(tab, "10.4,0.015\n40.5,0.015\n499.6,0.00015")
  choose(tab, "Z")
  switch_whole_hertz(tab)
  choose(tab, "X")
  rounded = exported_lines(tab)
  expect rounded[1..] == ["10,0.015,", "41,0.015,0.00", "500,0.00015,-5.54"]
  expect tab.downloads()[0].name == "X-profile.csv" and reported_table(tab, "X")[1..] == rounded
  tab.click("Undo")
  expect not is_switched_on(tab)
  expect exported_lines(tab)[1..] == ["10.4,0.015,", "40.5,0.015,0.00", "499.6,0.00015,-5.52"]
  tab.click("Redo")
  expect is_switched_on(tab) and exported_lines(tab) == rounded
}

test "a standard, an import or a typed fraction leaves the switch on, but the example doesn't" {
  tab = open_tab("/")
  switch_whole_hertz(tab)
  start_from(tab, "MIL-STD-810F highway truck, vertical")
  expect is_switched_on(tab)
  import_rows(tab, fractions)
  enter(tab, "Frequency 2", "77.77")
  expect tab.value("Frequency 1") == "20.49" and tab.value("Frequency 2") == "77.77"
  expect is_switched_on(tab)
  start_from(tab, "The example, with its shaker and parts")
  expect not is_switched_on(tab)
}

test "there's nothing to export while two breakpoints round to one frequency, and it says why" {
  tab = open_tab("/")
  import_rows(tab, "20,0.01\n99.6,0.01\n100.4,0.04\n2000,0.04")
  tab.click("Export")
  tab.click("Whole hertz")
  expect tab.texts(css(".export .obstacle")) == [
    "There's no table in whole hertz, since 99.6 and 100.4 Hz would both become 100 Hz. "
      + "Move or remove a breakpoint, or switch off whole hertz.",
  ]
  expect tab.is_disabled("Copy") and tab.is_disabled("Download CSV")
  expect tab.count(css(".export table")) == 0
  tab.click("Close")
  enter(tab, "Frequency 3", "100.5")
  expect exported_file(tab).lines()[2..4] == ["100,0.01,0.00", "101,0.04,419.40"]
}
