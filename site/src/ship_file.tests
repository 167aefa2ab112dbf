import test_tabs { BrowserTab, css, open_tab }
import ./testing/fixtures { battery, machine, ship_with }
import ./testing/lab { lab }
import ./testing/page { open_with, row, stop_times }

with test_tabs

fn choose_file(tab: BrowserTab, name: Str, text: Str) {
  tab.add_file(name, "application/json", text.bytes)
  tab.type(css("input[type=file]"), name)
}

test "a downloaded outline opens in another browser" {
  tab = open_with(lab())
  tab.click("Download a copy")
  file = tab.downloads()[0]
  expect file.name == "RV Test power outline.json"
  other = open_tab("/", browser: "other")
  choose_file(other, file.name, file.text())
  expect stop_times(other) == ["7:30", "15:45", "16:45", "9:30"]
}

test "a file that's damaged, or whose needs go in a circle, is refused" {
  tab = open_with(lab())
  choose_file(
    tab,
    "negative.json",
    json.encode(ship_with(lab())).replace(`"watts":200`, `"watts":-1`),
  )
  expect tab.has_text(css(".toasts"), "That file wasn't opened. It isn't an outline")
  circle = [machine("a", "", 1, 1, needs: ["b"]), machine("b", "", 1, 1, needs: ["a"])]
  choose_file(tab, "circle.json", json.encode(ship_with(circle)))
  expect tab.has_text(css(".toasts"), "Machines can't need each other in a circle")
  expect stop_times(tab).size == 4 and tab.is_disabled("Undo")
}

test "someone's own outline is only replaced once they agree, and Undo brings it back" {
  tab = open_with(lab())
  for (answer, machines) in [("Cancel", 4), ("Replace", 0)] {
    tab.click("New outline")
    tab.click("An empty ship")
    tab.click(answer)
    expect stop_times(tab).size == machines
  }

  tab.click("Undo")
  expect stop_times(tab).size == 4
}

test "a saved outline that can't be planned gives way to the example, and the page says so" {
  tab = open_with([machine("a", "nowhere", 1, 1)])
  expect tab.is_visible(row("Main lab UPS"))
    and tab.has_text(css(".verdict[role=alert]"), "couldn't be read")
}

test "a copy that's downloaded by its key has the entry that's being typed" {
  tab = open_with(lab())
  tab.click(row("PC"))
  tab.type("Shutdown (s)", "300")
  tab.press("ctrl+s")
  expect json.decode<Ship>(tab.downloads()[0].text()).items[3].shutdown_seconds() == 300
  expect tab.is_focused("Shutdown (s)")
}

// This is what the page wrote for eight PCs on a UPS before it knew of the people on watch.
fn older_file() -> Text {
  start = `{"name":"RV Old","reaction_seconds":60,"margin_percent":15,"items":[`
  ups = `{"id":"ups","name":"UPS","kind":{"battery":{"watt_hours":700,"usable_percent":80,"own_watts":35,"max_watts":2700}}}`
  pc = `{"id":"#","name":"PC #","parent":"ups","kind":{"machine":{"role":"computer","watts":150,"shutdown_seconds":90,"is_shed":false,"needs":[],"instruction":""}}}`
  start + ups + List.filled_by(8, at => ",{pc.replace("#", "{at}")}").join("") + `]}`
}

test "an older file opens with the crew blank, and 30 seconds of hands-on time" {
  tab = open_tab("/")
  choose_file(tab, "older.json", older_file())
  expect stop_times(tab) == List.filled(8, Text("21:30")) and tab.value("People on watch") == ""
  tab.click(row("PC 0"))
  expect tab.value("Hands-on (s)") == "30"
}

test "whole minutes go with the outline and its file, and are off in an older file or a new outline" {
  tab = open_with([battery("UPS", "", 200), machine("Logger", "UPS", 100, 45)])
  expect stop_times(tab) == ["1:59:15"]
  tab.click("Whole minutes")
  tab.reload()
  expect stop_times(tab) == ["1:59:00"] and tab.is_checked("Whole minutes")
  tab.click("Download a copy")
  other = open_tab("/", browser: "other")
  choose_file(other, "copy.json", tab.downloads()[0].text())
  expect stop_times(other) == ["1:59:00"] and other.is_checked("Whole minutes")
  choose_file(other, "older.json", older_file())
  other.click("Replace")
  expect stop_times(other)[0] == "21:30" and not other.is_checked("Whole minutes")
  tab.click("New outline")
  tab.click("An empty ship")
  tab.click("Replace")
  expect not tab.is_checked("Whole minutes")
}

test "a file whose crew or hands-on time is out of range is refused" {
  for (before, figure) in [
    (`"items"`, `"crew":0,`),
    (`"items"`, `"crew":9,`),
    (`"items"`, `"crew":1.5,`),
    (`"is_shed"`, `"hands_on_seconds":7201,`),
  ] {
    tab = open_tab("/")
    choose_file(tab, "bad.json", older_file().replace(before, figure + before))
    expect tab.has_text(css(".toasts"), "That file wasn't opened.") and tab.is_disabled("Undo")
  }
}

test "a file with too large a battery is refused, and the reason gives the limit" {
  tab = open_with(lab())
  before = tab.stored(:local, "ship")
  choose_file(tab, "huge.json", older_file().replace(`"watt_hours":700`, `"watt_hours":1000001`))
  expect tab.has_text(css(".toasts"), "That file wasn't opened.")
  expect tab.has_text(css(".toasts"), "Enter whole watt-hours, up to 1,000,000.")
  expect tab.stored(:local, "ship") == before and tab.is_disabled("Undo")
  expect stop_times(tab) == ["7:30", "15:45", "16:45", "9:30"]
}
