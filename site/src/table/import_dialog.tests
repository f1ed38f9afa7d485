import test_tabs { css, open_tab }
import ../helpers { corners }

with test_tabs

const field = "Frequency in Hz, then level in g²/Hz"

test "a pasted table replaces the profile once it makes sense" {
  tab = open_tab("/")
  tab.click("Import")
  tab.paste(field, "10\t0.1\n5\t0.1")
  expect tab.has_text(css(".reading"), "on line 2") and tab.is_disabled("Replace the profile")
  tab.type(field, "")
  tab.paste(field, "10\t0.1\n100\t0.1")
  expect tab.texts(css(".reading")) == ["2 breakpoints from 10 to 100 Hz, making 3.00 g rms."]
  tab.click("Replace the profile")
  expect corners(tab) == ["10 Hz, 0.1 g²/Hz", "100 Hz, 0.1 g²/Hz"]
}

test "a file is shown first, and Cancel leaves the profile alone" {
  tab = open_tab("/")
  original = corners(tab)
  tab.add_file("spec.csv", "text/csv", "Hz,Level\n10,0.1\n100,0.1\n".bytes)
  tab.add_file("spec.xls", "text/csv", [0xd0, 0xcf, 0x11, 0xe0])
  tab.click("Import")
  tab.type(css("input[type=file]"), "spec.xls")
  expect tab.has_text(css(".reading"), "isn't UTF-8 text")
  tab.type(css("input[type=file]"), "spec.csv")
  expect tab.has_text(css(".reading"), "3.00 g rms")
  tab.click("Cancel")
  expect corners(tab) == original
}
