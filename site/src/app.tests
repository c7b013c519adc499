import test_tabs { css, open_tab }
import ./example

test "the example shows a ghost for each stroke, and an ink line for each bundle" with test_tabs {
  tab = open_tab("/")
  expect tab.count(css(".ghost-line")) == example.traces().size
  expect tab.count(css(".ink")) == 18
}
