import test_tabs { css, open_tab }
import ./lab { row }

with test_tabs

test "a first visit shows the example ship" {
  tab = open_tab("/")
  expect tab.is_visible(row("Main lab UPS")) and tab.count(css(".item-name")) == 19
}

test "the example's hint mends its fault" {
  tab = open_tab("/")
  tab.resize(1360, 820)
  expect tab.texts(css(".verdict")) == ["ADCP recorder can't stop cleanly before the power ends."]
  tab.drag(row("ADCP recorder"), row("Bench strip"))
  expect tab.texts(css(".verdict")) == ["Follow the card, and every machine stops cleanly."]
}

test "the help opens by its key" {
  tab = open_tab("/")
  tab.press("?")
  expect tab.is_visible("How the card is worked out")
  tab.click("Close")
  expect not tab.is_visible("How the card is worked out")
}
