import test_tabs { css, open_tab }
import ./lab { row }

with test_tabs

test "a first visit shows the example ship" {
  tab = open_tab("/")
  expect tab.is_visible(row("Main lab UPS")) and tab.count(css(".item-name")) == 19
}
