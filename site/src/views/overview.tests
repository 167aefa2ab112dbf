import test_tabs { open_tab }
import ../lab { enter, lab, open_with, row }

with test_tabs

test "the crew and a hands-on time are saved, and undone" {
  tab = open_tab("/")
  expect tab.value("People on watch") == ""
  enter(tab, "People on watch", "8")
  tab.click(row("Core switch"))
  expect tab.value("Hands-on (s)") == "30"
  enter(tab, "Hands-on (s)", "7200")
  tab.reload()
  expect tab.value("People on watch") == "8"
  enter(tab, "People on watch", "")
  tab.click(row("Core switch"))
  expect tab.value("Hands-on (s)") == "7200"
  enter(tab, "Hands-on (s)", "0")
  tab.click("Undo")
  expect tab.value("Hands-on (s)") == "7200"
  tab.click("Close details")
  expect tab.value("People on watch") == ""
  tab.click("Undo")
  expect tab.value("People on watch") == "8"
}

test "a crew or a hands-on time that's out of range is refused" {
  tab = open_with(lab())
  enter(tab, "People on watch", "2")
  for entry in ["0", "9", "1.5", "two"] {
    enter(tab, "People on watch", entry)
    tab.click("Ship's name")
    expect tab.value("People on watch") == "2"
    expect tab.screen().contains("People on watch: This isn't valid.")
  }

  tab.click(row("PC"))
  for entry in ["-1", "7201", "1.5", ""] {
    enter(tab, "Hands-on (s)", entry)
    tab.click("Name")
    expect tab.value("Hands-on (s)") == "30"
  }

  tab.click("Undo")
  expect tab.is_disabled("Undo")
}
