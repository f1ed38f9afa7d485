import test_tabs { css, open_tab }
import ../helpers { choose, dipped_example, enter, exported_file, verdict, with_axes }

with test_tabs

test "while the dip isn't in use, the original is exported, and the dialog says so" {
  tab = open_tab("/")
  tab.click("Export")
  expect tab.texts(css(".contents"))
    == ["This is the original profile, without the 1 proposed dip."]
  expect tab.texts(css(".export tbody tr"))
    == ["20 0.01", "80 0.04 3.01", "350 0.04 0.00", "2000 0.007 -3.01"]
  tab.click("Copy")
  expect (tab.copied() else "").lines()[1..3] == ["20\t0.01\t", "80\t0.04\t3.01"]
}

test "a table with a dip lists the departure beside each breakpoint" {
  tab = open_tab("/")
  tab.click("Use the proposed dip")
  tab.click("Export")
  tab.click("Download CSV")
  [file] = tab.downloads() else panic("there's one file")
  expect file.name == "profile-with-dips.csv"
  expect file.text().lines() == dipped_example
}

test "a profile that's scaled to just what the shaker allows still passes once it's exported" {
  tab = open_tab("/")
  enter(tab, "Acceleration limit", "8")
  enter(tab, "Total of the original", "8")
  expect verdict(tab)[0] == "The shaker can run it"
  file = exported_file(tab)
  tab.click("Close")
  tab.click("Import")
  tab.paste(css("textarea"), file)
  tab.click("Replace the profile")
  expect verdict(tab)[0] == "The shaker can run it"
}

test "with several axes, the one on show is exported, and the dialog and the file name it" {
  tab = with_axes(2)
  enter(tab, "Axis name", "Längs <1/2>")
  tab.click("Use the proposed dip")
  expect exported_file(tab).lines() == dipped_example
  expect tab.texts(css(".export .heading")) == ["Export the breakpoint table for Längs <1/2>"]
  tab.click("Close")
  choose(tab, "Z")
  tab.click("Export")
  tab.click("Download CSV")
  expect tab.downloads().map(it => (it.name, it.text().lines().size))
    == [("Längs _1_2_-profile-with-dips.csv", 9), ("Z-profile.csv", 5)]
}

test "an import replaces the profile of just the axis on show" {
  tab = with_axes(2)
  tab.click("Import")
  tab.paste(css("textarea"), "10, 0.1\n100, 0.1")
  tab.click("Replace the profile")
  expect tab.value("Frequency 1") == "10"
  choose(tab, "Z")
  expect tab.value("Frequency 1") == "20"
}
