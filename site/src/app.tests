import test_tabs { css, open_tab }
import ./testing/page { enter, is_all_clear, row }

with test_tabs

test "a first visit shows the example ship" {
  tab = open_tab("/")
  expect tab.is_visible(row("Main lab UPS")) and tab.count(css(".item-name")) == 19
}

test "the example's hint mends its fault" {
  tab = open_tab("/")
  tab.resize(1360, 820)
  expect tab.texts(css(".verdict")) == ["ADCP recorder can't stop cleanly before the power ends."]
  tab.drag(row("ADCP recorder"), row("Bench strip"))
  expect is_all_clear(tab)
}

test "the help opens by its key" {
  tab = open_tab("/")
  tab.press("?")
  expect tab.is_visible("How the card is worked out")
  tab.click("Close")
  expect not tab.is_visible("How the card is worked out")
}

test "every tab fits a phone, where an item is edited in a sheet" {
  tab = open_tab("/")
  tab.resize(390, 800)
  tab.click(row("Video wall"))
  enter(tab, "Name", "A video wall whose name is far too long for its row")
  tab.click("Close details")
  expect not tab.is_visible("Name")
  expect not tab.bounding_boxes(css(".item"))[8].overlaps(tab.bounding_boxes(css(".stop-time"))[8])
  for section in ["Outline", "Shedding", "Card", "Drill"] {
    tab.click(css("[role=tab]", text: section))
    expect not tab.overflows_horizontally(css("html"))
    expect not tab.overflows_horizontally(css("[role=tabpanel]"))
  }
}

test "the page survives being used at random" {
  set_time_limit(120s)
  open_tab("/").run_random_steps(100)
}
