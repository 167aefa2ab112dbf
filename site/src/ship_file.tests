import test_tabs { BrowserTab, css, open_tab }
import ./lab { lab, open_with, row, stop_times }
import ./rules/fixtures { machine, ship_with }

with test_tabs

fn choose_file(tab: BrowserTab, name: Str, text: Str) {
  tab.add_file(name, "application/json", text.bytes)
  tab.type(css("input[type=file]"), name)
}

test "a downloaded outline opens in another browser" {
  tab = open_with(lab())
  tab.click("Download a copy")
  file = tab.downloads()[0]
  expect file.name == "RV Test power outline.json"
  other = open_tab("/", browser: "other")
  choose_file(other, file.name, file.text())
  expect stop_times(other) == ["7:30", "15:45", "16:45", "9:30"]
}

test "a file that's damaged, or whose needs go in a circle, is refused" {
  tab = open_with(lab())
  choose_file(
    tab,
    "negative.json",
    json.encode(ship_with(lab())).replace(`"watts":200`, `"watts":-1`),
  )
  expect tab.has_text(css(".toasts"), "That file wasn't opened. It isn't an outline")
  circle = [machine("a", "", 1, 1, needs: ["b"]), machine("b", "", 1, 1, needs: ["a"])]
  choose_file(tab, "circle.json", json.encode(ship_with(circle)))
  expect tab.has_text(css(".toasts"), "Machines can't need each other in a circle")
  expect stop_times(tab).size == 4 and tab.is_disabled("Undo")
}

test "someone's own outline is only replaced once they agree, and Undo brings it back" {
  tab = open_with(lab())
  for (answer, machines) in [("Cancel", 4), ("Replace", 0)] {
    tab.click("New outline")
    tab.click("An empty ship")
    tab.click(answer)
    expect stop_times(tab).size == machines
  }

  tab.click("Undo")
  expect stop_times(tab).size == 4
}

test "a saved outline that can't be planned gives way to the example, and the page says so" {
  tab = open_with([machine("a", "nowhere", 1, 1)])
  expect tab.is_visible(row("Main lab UPS"))
    and tab.has_text(css(".verdict[role=alert]"), "couldn't be read")
}

test "a copy that's downloaded by its key has the entry that's being typed" {
  tab = open_with(lab())
  tab.click(row("PC"))
  tab.type("Shutdown (s)", "300")
  tab.press("ctrl+s")
  expect json.decode<Ship>(tab.downloads()[0].text()).items[3].shutdown_seconds() == 300
  expect tab.is_focused("Shutdown (s)")
}
