import test_tabs { BrowserTab, css, open_tab }
import ../helpers { corners, exported_file }

with test_tabs

const field = "Frequency in Hz, then level in g²/Hz"

test "a pasted table replaces the profile once it makes sense" {
  tab = open_tab("/")
  tab.click("Import")
  tab.paste(field, "10\t0.1\n5\t0.1")
  expect tab.has_text(css(".reading"), "on line 2") and tab.is_disabled("Replace the profile")
  tab.type(field, "")
  tab.paste(field, "10\t0.1\n100\t0.1")
  expect tab.texts(css(".reading")) == ["2 breakpoints from 10 to 100 Hz, making 3.00 g rms."]
  tab.click("Replace the profile")
  expect corners(tab) == ["10 Hz, 0.1 g²/Hz", "100 Hz, 0.1 g²/Hz"]
}

test "a file is shown first, and Cancel leaves the profile alone" {
  tab = open_tab("/")
  before = corners(tab)
  tab.add_file("spec.csv", "text/csv", "Hz,Level\n10,0.1\n100,0.1\n".bytes)
  tab.add_file("spec.xls", "text/csv", [0xd0, 0xcf, 0x11, 0xe0])
  tab.click("Import")
  tab.type(css("input[type=file]"), "spec.xls")
  expect tab.has_text(css(".reading"), "isn't UTF-8 text")
  tab.type(css("input[type=file]"), "spec.csv")
  expect tab.has_text(css(".reading"), "3.00 g rms")
  tab.click("Cancel")
  expect corners(tab) == before
}

// What the dialog says of a table, in which " / " stands for a new line.
fn reading(tab: BrowserTab, table: Str) -> Text {
  if not tab.is_visible("Replace the profile") { tab.click("Import") }
  tab.type(field, "")
  tab.paste(field, table.replace(" / ", "\n"))
  tab.texts(css(".reading"))[0]
}

test "levels in (m/s²)²/Hz are converted, and the summary says so" {
  tab = open_tab("/")
  expect reading(tab, "Hz;ASD (m²/s³) / 10;2000 / 100;2000")
    == "2 breakpoints from 10 to 100 Hz, making 43.3 g rms. Converted from (m/s²)²/Hz."
  expect reading(tab, "Hz;g²/Hz;(m/s²)²/Hz / 10;0.1;9.6 / 100;0.1;9.6")
    == "2 breakpoints from 10 to 100 Hz, making 3.00 g rms."

  railway =
    "Frequency (Hz),PSD ((m/s²)²/Hz) / 10,20 / 55,6.5 / 180,0.25 / 300,0.25 / 360,0.14 / 1000,0.14"
  for separator in [" ", ","] {
    expect reading(tab, railway.replace(",", separator))
      == "6 breakpoints from 10 to 1000 Hz, making 2.83 g rms. Converted from (m/s²)²/Hz."
  }

  tab.click("Replace the profile")
  expect exported_file(tab).lines()[..2]
    == ["Frequency (Hz),Level (g^2/Hz),Slope (dB/oct)", "10,0.207964,"]
}

test "the headings say which columns are read" {
  tab = open_tab("/")
  truck = "Truck, vertical / No.,Frequency (Hz),Level (g²/Hz) / 1,5,0.015 / 2,40,0.015 / 3,500"
  expect reading(tab, "{truck},0.00015") == "3 breakpoints from 5 to 500 Hz, making 1.08 g rms."
  expect reading(tab, truck) == "Line 5 needs two numbers: a frequency, and then a level."
  for table in ["LEVEL (G^2/HZ),FREQ / 0.1,10 / 0.1,100", "Test 4,Z axis / 10,0.1 / 100,0.1"] {
    expect reading(tab, table) == "2 breakpoints from 10 to 100 Hz, making 3.00 g rms."
  }
}

test "a table with dips comes back as its original, whose dips are proposed afresh" {
  tab = open_tab("/")
  tab.click("Use the proposed dip")
  file = exported_file(tab)
  tab.click("Copy")
  copied = tab.copied() else panic("nothing was copied")
  tab.click("Close")

  two_columns = file.lines().map(line => line.split(',').list()[..2].join(",")).join("\n")
  expect reading(tab, two_columns) == "8 breakpoints from 20 to 2000 Hz, making 5.87 g rms."
  for table in [file, copied] {
    expect reading(tab, table)
      == "8 breakpoints from 20 to 2000 Hz, making 6.06 g rms. "
        + "These are the original levels, without the table's dips."
  }

  tab.click("Replace the profile")
  expect corners(tab).size == 8
  expect tab.texts(css(".departures tbody tr"))
    == ["Crystal 552.36 to 695.93 Hz 1/3 octave 7.6 dB 6.0% 23.7 → 13.0 g rms"]
}

test "a quoted cell that isn't closed on its row's line is refused, with that line" {
  tab = open_tab("/")
  last_two = `20,0.01,spec / 80,0.04,spec / 350,0.04," / 2000,0.007,"`
  middle_two = `20,0.01,spec / 80,0.04," / 350,0.04," / 2000,0.007,spec`
  for (table, line) in [(last_two, 3), (middle_two, 2)] {
    for separator in [",", "\t"] {
      expect reading(tab, table.replace(",", separator))
        == "The quotation mark on line {line} opens a cell that isn't closed on that line."
      expect tab.is_disabled("Replace the profile")
    }
  }
}

test "inch marks, quoted cells and quoted headings of several lines are all read" {
  tab = open_tab("/")
  tables = [
    `20,0.01,12" head / 80,0.04,`,
    `Z axis, 24" slip table / Frequency (Hz),Level (g²/Hz) / 20,0.01 / 80,0.04`,
    `"20","0.01","12"" head, bolted" / "80","0.04",""`,
    `"Frequency / (Hz)","PSD / (g²/Hz)" / 20,0.01 / 80,0.04`,
  ]
  for table in tables {
    expect reading(tab, table) == "2 breakpoints from 20 to 80 Hz, making 1.22 g rms."
  }
}

test "a table that's out of range, out of order or too short is refused, and the dialog says why" {
  tab = open_tab("/")
  expect reading(tab, "20,0.01 / 25000,0.04")
    == "The frequency on line 2 has to be from 0.1 to 20000 Hz."
  expect reading(tab, "20,0.01 / 80,0") == "The level on line 2 has to be from 1e-10 to 1000 g²/Hz."
  expect reading(tab, "20,0.01 / 20.004,0.04")
    == "The frequency on line 2 has to be at least 0.01 Hz above the one before."
  expect reading(tab, "20,0.01") == "A profile needs at least two breakpoints."
}

test "bars separate columns, and so do semicolons between quoted decimal commas" {
  tab = open_tab("/")
  for table in ["20|0.01 / 80|0.04", `"20";"0,01" / "80";"0,04"`] {
    expect reading(tab, table) == "2 breakpoints from 20 to 80 Hz, making 1.22 g rms."
  }
}
