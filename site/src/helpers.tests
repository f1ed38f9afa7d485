import test_tabs { BrowserTab, css }

pub fn enter(tab: BrowserTab, field: Str, text: Str) {
  tab.type(field, text)
  tab.press("enter")
}

pub fn verdict(tab: BrowserTab) -> List<Text> { tab.texts(css(".verdict h2, .verdict p")) }

// What the test needs of each limit, from force down to the highest frequency.
pub fn demands(tab: BrowserTab) -> List<Text> { tab.texts(css(".needed strong")) }
