import test_tabs { BrowserTab, css, open_tab }
import ../helpers { plot, show }
import ../rules/helpers as rule_helpers { twelve_dips, two_close_dips }
import ../rules/setup { Setup }

with test_tabs

fn expect_readable(tab: BrowserTab, count: Int) {
  (boxes, chart) = (tab.bounding_boxes(css(".depth")), tab.bounding_box(plot))
  expect boxes.size == count
  for later, box in boxes {
    expect not boxes[..later].any(earlier => earlier.overlaps(box))
    expect chart.x <= box.x and box.x + box.width <= chart.x + chart.width and chart.y <= box.y
  }
}

test "the depths of two close dips don't lie over each other, with the dips on or off" {
  tab = open_tab("/")
  for uses_dips in [false, true] {
    show(tab, Setup { ..two_close_dips(), uses_dips })
    expect tab.texts(css(".depth")) == ["-11.3 dB", "-11.3 dB"] and tab.count(css(".leader")) == 1
    expect_readable(tab, 2)
  }
}

test "a crowd of dips at the chart's edge all keep their labels, even on a phone" {
  tab = open_tab("/")
  tab.resize(each(340, 1440), 800)
  show(tab, twelve_dips())
  expect_readable(tab, 12)
}
