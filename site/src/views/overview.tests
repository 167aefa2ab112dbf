import test_tabs { css, open_tab }
import ../testing/lab { lab }
import ../testing/page { enter, open_with, row }

with test_tabs

test "the crew and a hands-on time are saved, and undone" {
  tab = open_tab("/")
  expect tab.value("People on watch") == ""
  enter(tab, "People on watch", "8")
  tab.click(row("Core switch"))
  expect tab.value("Hands-on (s)") == "30"
  enter(tab, "Hands-on (s)", "7200")
  tab.reload()
  expect tab.value("People on watch") == "8"
  enter(tab, "People on watch", "")
  tab.click(row("Core switch"))
  expect tab.value("Hands-on (s)") == "7200"
  enter(tab, "Hands-on (s)", "0")
  tab.click("Undo")
  expect tab.value("Hands-on (s)") == "7200"
  tab.click("Close details")
  expect tab.value("People on watch") == ""
  tab.click("Undo")
  expect tab.value("People on watch") == "8"
}

test "a crew or a hands-on time that's out of range is refused" {
  tab = open_with(lab())
  enter(tab, "People on watch", "2")
  for entry in ["0", "9", "1.5", "two"] {
    enter(tab, "People on watch", entry)
    tab.click("Ship's name")
    expect tab.value("People on watch") == "2"
    expect tab.screen().contains("People on watch: This isn't valid.")
  }

  tab.click(row("PC"))
  for entry in ["-1", "7201", "1.5", ""] {
    enter(tab, "Hands-on (s)", entry)
    tab.click("Name")
    expect tab.value("Hands-on (s)") == "30"
  }

  tab.click("Undo")
  expect tab.is_disabled("Undo")
}

test "Escape drops an entry in the ship's settings, and leaves nothing to undo" {
  (field, old_entry, typed) = each(
    ("Safety margin (%)", "15", "0"),
    ("Time to react (s)", "60", "0"),
    ("People on watch", "", "1"),
    ("Ship's name", "RV Storm Petrel", "RV Fulmar"),
  )
  tab = open_tab("/")
  tab.type(field, typed)
  tab.press("escape")
  expect tab.value(field) == old_entry and tab.is_focused(field)
  tab.click("Card")
  expect tab.texts(css("tr:has([aria-label='Data server is off']) .step-start")) == ["21:30"]
  expect tab.is_disabled("Undo")
}

test "Escape goes back to the last entry that took effect, and typing can go straight on" {
  tab = open_tab("/")
  enter(tab, "Safety margin (%)", "2")
  tab.type("Safety margin (%)", "25")
  tab.press("escape")
  expect tab.value("Safety margin (%)") == "2"
  for key in ["end", "5", "enter"] { tab.press(key) }
  expect tab.value("Safety margin (%)") == "25"
  tab.click("Undo")
  expect tab.value("Safety margin (%)") == "2"
}
