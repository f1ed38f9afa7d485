import test_tabs { css, open_tab }
import ../helpers { choose, dipped_example, enter, exported_file, import_rows, verdict, with_axes }

with test_tabs

test "while the dip isn't in use, the original is exported, and the dialog says so" {
  tab = open_tab("/")
  tab.click("Export")
  expect tab.texts(css(".contents"))
    == ["This is the original profile, without the 1 proposed dip."]
  expect tab.texts(css(".export tbody tr"))
    == ["20 0.01", "80 0.04 3.01", "350 0.04 0.00", "2000 0.007 -3.01"]
  tab.click("Copy")
  expect (tab.copied() else "").lines()[1..3] == ["20\t0.01\t", "80\t0.04\t3.01"]
}

test "a table with a dip lists the departure beside each breakpoint" {
  tab = open_tab("/")
  tab.click("Use the proposed dip")
  tab.click("Export")
  tab.click("Download CSV")
  [file] = tab.downloads() else panic("there's one file")
  expect file.name == "profile-with-dips.csv"
  expect file.text().lines() == dipped_example
}

test "a profile that's scaled to just what the shaker allows still passes once it's exported" {
  tab = open_tab("/")
  enter(tab, "Acceleration limit", "8")
  enter(tab, "Total of the original", "8")
  expect verdict(tab)[0] == "The shaker can run it"
  file = exported_file(tab)
  tab.click("Close")
  tab.click("Import")
  tab.paste(css("textarea"), file)
  tab.click("Replace the profile")
  expect verdict(tab)[0] == "The shaker can run it"
}

test "with several axes, the one on show is exported, and the dialog and the file name it" {
  tab = with_axes(2)
  enter(tab, "Axis name", "Längs <1/2>")
  tab.click("Use the proposed dip")
  expect exported_file(tab).lines() == dipped_example
  expect tab.texts(css(".export .heading")) == ["Export the breakpoint table for Längs <1/2>"]
  tab.click("Close")
  choose(tab, "Z")
  tab.click("Export")
  tab.click("Download CSV")
  expect tab.downloads().map(it => (it.name, it.text().lines().size))
    == [("Längs _1_2_-profile-with-dips.csv", 9), ("Z-profile.csv", 5)]
}

test "an import replaces the profile of just the axis on show" {
  tab = with_axes(2)
  tab.click("Import")
  tab.paste(css("textarea"), "10, 0.1\n100, 0.1")
  tab.click("Replace the profile")
  expect tab.value("Frequency 1") == "10"
  choose(tab, "Z")
  expect tab.value("Frequency 1") == "20"
}

test "the switch rounds the preview, the file and the copied table, and the dialog says so" {
  tab = open_tab("/")
  import_rows(tab, "20.49,0.01\n80.5,0.04\n350.51,0.04\n1999.5,0.007")
  tab.click("Export")
  expect not tab.is_checked("Whole hertz") and not tab.screen().contains("rounded")
  tab.click("Whole hertz")
  expect tab.is_visible("Frequencies are rounded to whole hertz.")
  tab.click("Download CSV")
  [file] = tab.downloads() else panic("there's one file")
  expect file.name == "profile.csv"
  expect file.text().lines() == [
    "Frequency (Hz),Level (g^2/Hz),Slope (dB/oct)",
    "20,0.01,",
    "81,0.04,2.98",
    "351,0.04,0.00",
    "2000,0.007,-3.02",
  ]
  expect tab.texts(css(".export tbody tr"))
    == ["20 0.01", "81 0.04 2.98", "351 0.04 0.00", "2000 0.007 -3.02"]
  tab.click("Copy")
  expect tab.copied() == file.text().replace(",", "\t")
}

test "there's nothing to export while two breakpoints round to one frequency, and it says why" {
  tab = open_tab("/")
  import_rows(tab, "20,0.01\n99.6,0.01\n100.4,0.04\n2000,0.04")
  tab.click("Export")
  tab.click("Whole hertz")
  expect tab.texts(css(".export .obstacle")) == [
    "There's no table in whole hertz, since 99.6 and 100.4 Hz would both become 100 Hz. "
      + "Move or remove a breakpoint, or switch off whole hertz.",
  ]
  expect tab.is_disabled("Copy") and tab.is_disabled("Download CSV")
  expect tab.count(css(".export table")) == 0
  tab.click("Close")
  enter(tab, "Frequency 3", "100.5")
  expect exported_file(tab).lines()[2..4] == ["100,0.01,0.00", "101,0.04,419.40"]
}
