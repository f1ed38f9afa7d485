import test_tabs { open_tab }
import ./helpers { enter, start_from }

with test_tabs

test "the title is kept, can be undone, and goes with the rest when the example is started from" {
  tab = open_tab("/")
  expect tab.value("Test title") == "Untitled test"
  enter(tab, "Test title", " Radio <Mk 2> ")
  start_from(tab, "The example, with its shaker and parts")
  expect tab.value("Test title") == "Untitled test"
  tab.click("Undo")
  tab.reload()
  expect tab.value("Test title") == "Radio <Mk 2>"
  enter(tab, "Test title", " ")
  expect tab.value("Test title") == "Untitled test"
  tab.click("Undo")
  expect tab.value("Test title") == "Radio <Mk 2>"
}
