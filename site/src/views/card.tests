import test_tabs { BrowserTab, css, open_tab }
import ../rules/ship { Crew }
import ../testing/fixtures { battery, machine }
import ../testing/lab { lab, lab_for_two, near_misses }
import ../testing/page { enter, is_all_clear, open_with, row }
import ../words { clock }

with test_tabs

// Each step's start and its machine.
fn timed_steps(tab: BrowserTab) -> List<Text> {
  tab.texts(css(".step-start, .step-name")).chunks(2).map(it => it.join(" "))
}

test "the card lists each machine in the order of its time, with its note" {
  tab = open_with(lab())
  tab.click(row("PC"))
  enter(tab, "Note for the card", "Save first.")
  tab.click("Card")
  expect tab.texts(css(".step-name")) == ["Recorder", "Switch", "PC", "Wall"]
  expect tab.texts(css(".step-start")) == ["7:30", "9:30", "15:45", "16:45"]
  expect tab.texts(css(".step-off")) == ["9:30", "10:00", "16:45", "16:45"]
  expect tab.texts(css(".step-after")) == ["–", "Recorder", "–", "–"]
  expect tab.texts(css(".step-outlet")) == ["Strip", "Small UPS", "Strip", "Big UPS"]
  expect tab.is_visible("Save first.")
  tab.click("PC is off")
  tab.click("Outline")
  tab.click("Card")
  expect tab.is_checked("PC is off") and not tab.is_checked("Wall is off")
  tab.click("Undo")
  expect not tab.is_checked("PC is off")
}

test "machines that share a time are listed ahead of what they need, and a lost one is marked" {
  tab = open_with([
    battery("UPS", "", 100),
    machine("Switch", "UPS", 10, 0, policy: :shed),
    machine("Camera", "UPS", 10, 0, needs: ["Switch"], policy: :until(5)),
    machine("PC", "", 10, 30),
  ])
  tab.click("Card")
  expect tab.texts(css(".step-name")) == ["PC", "Camera", "Switch"]
  expect tab.texts(css(".step-off")) == ["Cut at 0:00", "5:00", "5:00"]
  expect not tab.is_visible(css(".cut-advice"))
  tab.set_printing(true)
  expect tab.is_visible("PC can't stop cleanly") and not tab.is_visible(css(".masthead"))
}

test "the card of the largest ship leaves nothing out" {
  set_time_limit(120s)
  tab = open_with(
    [battery("UPS", "", 5000)] + List.filled_by(199, at => machine("{at}", "UPS", 50, at))
  )
  tab.click("Card")
  expect tab.count(css(".step-name")) == 199
}

test "a server doesn't wait for a machine that died with the mains" {
  tab = open_with([
    battery("UPS", "", 20),
    machine("Server", "UPS", 300, 120),
    machine("Desk PC", "", 150, 180, needs: ["Server"]),
  ])
  expect tab.texts(css(".verdict")) == ["Desk PC can't stop cleanly before the power ends."]
  tab.click("Card")
  expect tab.texts(css(".step-name")) == ["Desk PC", "Server"]
  expect tab.texts(css(".step-start")) == ["1:00", "2:00"]
  expect tab.texts(css(".step-off")) == ["Cut at 0:00", "4:00"]
  expect tab.texts(css(".step-after")) == ["–", "Desk PC"]
  expect tab.has_text(css(".cut-advice"), "counts a machine as off from its “Cut at” time")
  expect tab.texts(css(".cut-advice li")) == [
    "See that it's dark before you stop what it needs.",
    "If you start early, the cut may come later.",
    "So may the steps that wait for it.",
  ]
}

test "the largest chain of needs doesn't wait for a dead machine at its head" {
  set_time_limit(120s)
  chain = List.filled_by(
    198,
    at => machine(
      "{at}",
      "UPS",
      50,
      10,
      needs: if at == 0 { [] } else { ["{at - 1}"] },
      policy: :shed,
    ),
  )
  tab = open_with([battery("UPS", "", 5000), machine("PC", "", 50, 7200, needs: ["197"])] + chain)
  tab.click("Card")
  expect tab.texts(css(".step-start")) == ["1:00"] + List.filled_by(198, at => clock(60 + at * 10))
}

test "a machine that's a second short is marked as cut, and one that just makes it isn't" {
  tab = open_with(near_misses())
  tab.click("Card")
  expect tab.texts(css(".step-name")) == ["Disk", "Tape", "Lamp"]
  expect tab.texts(css(".step-off")) == ["6:00", "Cut at 6:00", "Cut at 0:00"]
  expect tab.texts(css(".step-off.is-danger")) == ["Cut at 6:00", "Cut at 0:00"]
  expect tab.texts(css(".findings strong")) == ["Tape can't stop cleanly"]
}

test "the card gives every danger, and all that a machine waits for" {
  tab = open_with([
    battery("UPS", "", 100),
    machine("Logger", "UPS", 50, 30, needs: ["Hub"]),
    machine("Sonar", "UPS", 50, 90, needs: ["Hub"]),
    battery("Toy", "", 10, max_watts: 5),
    machine("Hub", "Toy", 10, 0),
  ])
  tab.click("Card")
  expect tab.texts(css(".findings .is-danger strong"))
    == ["Hub dies while it's still needed", "Toy is overloaded"]
  expect tab.texts(css(".step-name")) == ["Logger", "Sonar", "Hub"]
  expect tab.texts(css(".step-after")) == ["–", "–", "Logger and Sonar"]
}

test "a server's row names a recorder that relies on it through a dead switch" {
  tab = open_with([
    battery("UPS", "", 100),
    machine("Recorder", "UPS", 100, 120, needs: ["Switch"]),
    machine("Server", "UPS", 100, 60, policy: :shed),
    machine("Switch", "", 20, 0, needs: ["Server"]),
  ])
  tab.click("Card")
  expect tab.texts(css(".step-name")) == ["Recorder", "Switch", "Server"]
  expect tab.texts(css(".step-off")) == ["3:00", "Cut at 0:00", "4:00"]
  expect tab.texts(css(".step-after")) == ["–", "Recorder", "Recorder and Switch"]
  tab.click("Outline")
  tab.click(row("Server"))
  expect tab.has_text(css(".story"), "Its turn comes at 3:00, after Recorder and Switch.")
}

test "with the crew blank, the card doesn't speak of people" {
  tab = open_with(lab_for_two())
  tab.click("Card")
  expect not tab.is_visible("Card to show") and not tab.screen().lower_ascii().contains("who")
  expect tab.texts(css(".step-after")) == ["–", "–", "–", "Recorder"]
}

test "the card gives the crew and who takes each step, or why nobody does" {
  tab = open_with(lab_for_two() + [machine("Desk PC", "", 10, 30, needs: ["PC"])], crew: 2)
  tab.click("Card")
  expect tab.has_text(css(".shutdown-card hgroup"), "2 people on watch")
  expect tab.texts(css(".step-name")) == ["Recorder", "Modem", "Desk PC", "PC", "Server"]
  expect tab.texts(css(".step-who")) == ["Person 1", "Nobody", "Nobody", "Person 2", "Person 2"]
  expect tab.texts(css(".step-why")) == ["No hands-on time", "Power already cut"]
  expect tab.texts(css(".step-after"))[3..] == ["Desk PC (Nobody)", "Recorder (Person 1)"]
  tab.type("Card to show", "Person 1")
  expect tab.texts(css(".findings strong")) == ["Desk PC can't stop cleanly"]
}

test "each person's card has just their steps, and shares its ticks" {
  tab = open_with(lab_for_two(), crew: 2)
  tab.click("Card")
  expect tab.texts(css(".step-name")) == ["Recorder", "PC", "Modem", "Server"]
  expect tab.texts(css(".step-start")) == ["1:00", "1:00", "1:00", "2:00"]
  tab.click("Recorder is off")
  tab.type("Card to show", "Person 1")
  expect tab.texts(css(".step-name")) == ["Recorder"] and tab.is_checked("Recorder is off")
  tab.type("Card to show", "Person 2")
  tab.click("PC is off")
  tab.set_printing(true)
  expect tab.is_visible("Blackout shutdown card for Person 2")
    and not tab.is_visible("Card to show")
  expect tab.texts(css(".step-name")) == ["PC", "Server"]
  expect tab.texts(css(".step-after")) == ["–", "Recorder (Person 1)"]
  expect tab.has_text(css(".advice"), "wait for the machines under “Once these are off”")
  tab.set_printing(false)
  tab.type("Card to show", "Whole card")
  expect tab.is_checked("PC is off") and not tab.is_checked("Server is off")
}

test "a person may have no steps, and the whole card shows once they've left the crew" {
  tab = open_with(lab_for_two(), crew: 2)
  enter(tab, "People on watch", "3")
  tab.click("Card")
  tab.type("Card to show", "Person 3")
  expect tab.is_visible("Person 3 has no steps.")
  tab.click("Undo")
  expect tab.count(css(".step-name")) == 4 and tab.is_visible("Blackout shutdown card")
}

test "one person's card for the largest ship leaves nothing out" {
  set_time_limit(120s)
  machines = List.filled_by(199, at => machine("{at}", "UPS", 50, at))
  tab = open_with([battery("UPS", "", 50_000)] + machines, crew: 1)
  tab.click("Card")
  tab.type("Card to show", "Person 1")
  expect Set.of(tab.texts(css(".step-start"))).size == 199 and tab.count(css(".findings li")) == 0
}

test "the example's card says to wait for the machines that a step comes after" {
  tab = open_tab("/")
  tab.click("Card")
  tab.set_printing(each(false, true))
  expect tab.texts(css(".advice")) == [
    "Start a stopwatch when the mains fail, and work down the list. Early is safe if you keep the order, and wait for the machines under “Once these are off”. Late isn't, since each time counts on the steps before it.",
  ]
}

test "every kind of card says to wait for those machines, on the screen and in print" {
  set_time_limit(120s)
  crew: Crew? = each(none, 1, 8)
  tab = open_with(lab_for_two(), crew: crew)
  if each(false, true) { tab.click("Whole minutes") }
  tab.click("Card")
  if crew is not none { tab.type("Card to show", each("Whole card", "Person 1")) }
  for is_printing in [false, true] {
    tab.set_printing(is_printing)
    expect tab.has_text(css(".advice"), "wait for the machines under “Once these are off”")
    expect tab.has_text(css(".advice"), ", whoever has them.") == (crew is not none)
  }
}

test "the example's card has the all-clear once ADCP recorder is on Bench strip" {
  tab = open_tab("/")
  tab.resize(1360, 820)
  tab.drag(row("ADCP recorder"), row("Bench strip"))
  tab.click("Card")
  expect is_all_clear(tab)
  expect timed_steps(tab) == [
    "1:00 Processing PC",
    "4:00 Satellite terminal",
    "5:00 ADCP recorder",
    "12:00 CTD computer",
    "13:00 CTD deck unit",
    "15:00 Gravimeter",
    "17:45 Multibeam recorder",
    "19:45 Data server",
    "19:45 Video wall",
    "23:45 Core switch",
    "35:30 Navigation logger",
    "36:30 GPS and motion unit",
  ]
}

test "one person takes every step of the example's card" {
  tab = open_tab("/")
  enter(tab, "People on watch", "1")
  tab.click("Card")
  expect tab.texts(css(".step-who")) == List.filled(12, Text("Person 1"))
  expect timed_steps(tab) == [
    "1:00 Processing PC",
    "1:30 ADCP recorder",
    "4:00 Satellite terminal",
    "12:00 CTD computer",
    "13:00 CTD deck unit",
    "15:00 Gravimeter",
    "19:15 Multibeam recorder",
    "21:15 Video wall",
    "21:45 Data server",
    "25:45 Core switch",
    "35:45 Navigation logger",
    "36:45 GPS and motion unit",
  ]
  expect tab.texts(css(".step-off"))[1] == "Cut at 4:00"
}
