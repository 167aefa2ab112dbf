import test_tabs { BrowserTab, css, open_tab }
import ./testing/fixtures { battery, machine, strip }
import ./testing/lab { lab }
import ./testing/page { enter, open_with, row, stop_times, tags }

with test_tabs

fn names(tab: BrowserTab) -> List<Text> { tab.texts(css(".item-name")) }

// A new battery has 160 usable watt-hours, which carry 115 W for 1:23:28.
test "an outline is built from nothing" {
  tab = open_with([])
  expect tab.texts(css(".verdict")) == ["There are no machines to shut down yet."]
  tab.click("Add a battery")
  tab.click("Add a strip")
  tab.click("Add a machine")
  expect tab.is_focused("Name")
  enter(tab, "Name", " Logger ")
  expect names(tab) == ["Battery", "Strip", "Logger"]
  expect tab.texts(css(".watts")) == ["115 W", "100 W", "100 W"]
  expect stop_times(tab) == ["1:22:15"]
}

test "a machine that's dragged to another battery leaves the first" {
  tab = open_with(lab())
  tab.drag(row("Wall"), row("Small UPS"))
  expect names(tab)[4..] == ["Small UPS", "Switch", "Wall"]
  watts = tab.texts(css(".watts"))
  expect (watts[0], watts[4]) == ("200 W", "260 W")
}

test "a removal frees what needed the machine, and can be undone and redone" {
  tab = open_with(lab())
  expect tab.is_disabled("Undo")
  tab.click(row("Switch"))
  tab.press("delete")
  tab.press("delete")
  expect stop_times(tab) == ["13:00", "14:00", "15:00"]
  tab.press("ctrl+z")
  expect stop_times(tab) == ["7:30", "15:45", "16:45", "9:30"]
  tab.click("Redo")
  expect stop_times(tab) == ["13:00", "14:00", "15:00"]
}

test "Delete in a field doesn't remove the item" {
  tab = open_with(lab())
  tab.click(row("Recorder"))
  tab.press_in("Name", "delete")
  tab.press_in(css(".chip-remove"), "delete")
  expect names(tab).has("Recorder")
}

test "a duplicate goes in the same outlet, under a name of its own" {
  tab = open_with(lab())
  tab.click(row("PC"))
  tab.click("Duplicate")
  expect names(tab)[3..5] == ["PC", "PC 2"] and tab.texts(css(".watts"))[1] == "300 W"
}

test "two tabs keep each other's changes, and neither can undo the other's" {
  first = open_with(lab())
  second = open_tab("/")
  first.click(row("PC"))
  second.click(row("PC"))
  enter(first, "Load (W)", "150")
  enter(second, "Name", "Laptop")
  expect first.value("Name") == "Laptop" and second.value("Load (W)") == "150"
  expect first.is_disabled("Undo")
  second.click("Remove")
  expect first.is_visible("Findings") and not names(first).has("Laptop")
}

test "a full outline takes no more" {
  tab = open_with(List.filled_by(200, at => strip("{at}", "")))
  tab.click("Add a strip")
  expect tab.has_text(css(".toast"), "An outline can have up to 200 items.")
    and tab.is_disabled("Undo")
}

test "a drag that's canceled moves nothing, and the keys move a row out of its strip" {
  tab = open_with(lab())
  tab.point_at(row("Wall"), 5.0, 5.0)
  tab.pointer_down()
  tab.point_at(row("Small UPS"), 5.0, 10.0)
  tab.press("escape")
  tab.pointer_up()
  expect tab.is_disabled("Undo")
  tab.click(row("PC"))
  tab.press("alt+shift+left")
  expect tab.value("Plugged into") == "Big UPS" and tab.texts(css(".watts"))[1] == "100 W"
}

test "an entry that's left for another tab reaches the card" {
  tab = open_with(lab())
  tab.click(row("Recorder"))
  tab.type("Shutdown (s)", "180")
  tab.click("Card")
  tab.press("delete")
  expect tab.texts(css(".step-start"))[..2] == ["6:30", "9:30"]
}

test "the page goes on working if the browser can't save" {
  tab = open_with(lab())
  tab.set_storage_full(true)
  tab.click(row("PC"))
  enter(tab, "Load (W)", "150")
  enter(tab, "Name", "Laptop")
  expect names(tab)[3] == "Laptop" and tab.texts(css(".watts"))[3] == "150 W"
}

// A tablet that's turned crosses the width at which the details move into a sheet.
test "an entry that's being typed is saved, whatever takes the person away from it" {
  set_time_limit(120s)
  (width, height) = each((1180, 820), (820, 1180))
  tab = open_with(lab())
  tab.resize(width, height)
  tab.click(row("PC"))
  tab.type("Note for the card", "Park the heads.")
  match each("tab", "close", "download", "turn") {
    "tab" => tab.press("shift+tab")
    "close" => tab.click("Close details")
    "download" => {
      tab.press("ctrl+s")

      // No shortcut is heard in the sheet, so there the entry just stays in its field.
      if tab.is_visible(css(".details-sheet")) {
        expect tab.downloads().is_empty() and tab.value("Note for the card") == "Park the heads."
        return
      }
    }
    else => tab.resize(height, width)
  }

  expect (tab.stored(:local, "ship") else "").contains("Park the heads.")
}

test "an entry isn't cut short when a keyboard on the screen shrinks the window" {
  tab = open_with(lab())
  tab.resize(1180, 820)
  tab.click(row("PC"))
  tab.type("Load (W)", "1")
  tab.resize(1180, 420)
  expect tab.is_focused("Load (W)") and tab.is_disabled("Undo")
}

// The fields are found on the page, so one that's added later is tried too. In an item's details,
// Escape closes them as well.
test "Escape drops the entry in every field, whether or not it's valid" {
  set_time_limit(120s)
  tab = open_with([battery("UPS", "", 100), machine("PC", "UPS", 100, 60, policy: :until(10))])
  tab.resize(each(1180, 390), 820)
  item: Text? = each(none, "UPS", "PC")
  panel = if item is none { "[aria-label=Overview]" } else { "[aria-label='Selected item']" }
  if item is some(name) { tab.click(row(name)) }
  input = "input:not([type=radio], [type=checkbox], [role=combobox])"
  var fields = tab.texts(css("{panel} label:has({input})"))
  if item == "PC" { fields.push("Minutes to keep it") }
  expect fields.size == tab.count(css("{panel} {input}")) >= 4
  saved = tab.stored(:local, "ship")
  for field in fields {
    old_entry = tab.value(field)
    for typed in ["7", "x"] {
      tab.type(field, typed)
      tab.press("escape")
      if item is some(name) { tab.click(row(name)) }
      expect tab.value(field) == old_entry
      tab.press_in(field, "tab")
    }
  }

  expect tab.stored(:local, "ship") == saved and tab.is_disabled("Undo")
  expect not tab.screen().contains("isn't valid")
}

test "Escape drops what's typed to find a need, and a second closes the details" {
  tab = open_with(lab())
  tab.click(row("Recorder"))
  tab.type("Needs these machines", "Wall")
  tab.press("escape")
  expect tab.value("Needs these machines") == "" and tab.is_focused("Needs these machines")
  expect not tab.is_visible(css("[role=option]")) and tab.is_disabled("Undo")
  tab.press("escape")
  expect not tab.is_visible("Needs these machines")
}

test "removing a battery moves its load to the outlet that it was in" {
  tab = open_with([
    battery("Outer", "", 10), battery("Pack", "Outer", 10), machine("GPS", "Pack", 60, 0),
  ])
  expect stop_times(tab) == ["20:00"]
  tab.click(row("Pack"))
  tab.click("Remove")
  expect stop_times(tab) == ["10:00"] and tags(tab) == ["GPS −10 min"]
  tab.click(row("GPS"))
  expect tab.value("Plugged into") == "Outer"
}
