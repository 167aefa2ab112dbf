// The times and findings for the people on watch, as the page gives them.
import test_tabs { BrowserTab, css }
import ./rules/ship { Item }
import ./testing/fixtures { battery, machine }
import ./testing/page { enter, is_all_clear, open_with, row, stop_times }

with test_tabs

fn details(tab: BrowserTab) -> List<Text> { tab.texts(css(".findings p")) }

// Each battery ends at 2:00.
fn recorders(names: [Str]) -> List<Item> {
  names.flat_map(name => [battery("{name}'s UPS", "", 4), machine(name, "{name}'s UPS", 120, 60)])
}

// They share 1,713,600 watt-seconds. These starts use 1,707,975, and 15 seconds more wouldn't do.
test "one person starts eight PCs in turn, and eight start them together" {
  pcs = List.filled_by(8, at => machine("PC {at}", "UPS", 150, 90))
  ups = battery("UPS", "", 700, own_watts: 35, usable_percent: 80)
  tab = open_with([ups] + pcs, crew: 1, margin: 15)
  expect stop_times(tab).sorted()
    == ["19:45", "20:15", "20:45", "21:15", "21:45", "22:15", "22:45", "23:15"]
  expect details(tab).is_empty()
  for crew in ["8", ""] {
    enter(tab, "People on watch", crew)
    expect stop_times(tab) == List.filled(8, Text("21:30"))
  }
}

test "each alarm for lack of hands gives the smallest crew that saves its machine" {
  tab = open_with(recorders(["A", "B", "C"]), crew: 1)
  expect stop_times(tab) == ["1:00", "1:30", "2:00"]
  expect tab.texts(css(".verdict")) == ["B and C can't stop cleanly before the power ends."]
  expect details(tab) == [
    "Its power ends at 2:00, but it can't be off before 2:30. That's 30 s short, for lack of hands. 2 people would save it.",
    "Its power ends at 2:00, but it can't be off before 3:00. That's 1 min short, for lack of hands. 3 people would save it.",
  ]
  enter(tab, "People on watch", "3")
  expect stop_times(tab) == ["1:00", "1:00", "1:00"] and is_all_clear(tab)
}

test "an alarm says so if eight people wouldn't save its machine" {
  tab = open_with(recorders(["A", "B", "C", "D", "E", "F", "G", "H", "I"]), crew: 7)
  expect details(tab).map(it => it.cut_text("short, ").1 else "") == [
    "for lack of hands. 8 people would save it.",
    "for lack of hands. Even 8 people wouldn't save it.",
  ]
  enter(tab, "People on watch", "8")
  expect details(tab).size == 1 and details(tab)[0].ends_with("Even 8 people wouldn't save it.")
}

test "a recorder goes first for the sake of the switch that it needs" {
  items = [
    battery("Big", "", 1000),
    machine("Desk PC", "Big", 400, 60, policy: :shed),
    machine("Recorder", "Big", 100, 60, needs: ["Switch"]),
    battery("Closet", "", 1),
    machine("Switch", "Closet", 30, 0),
  ]
  tab = open_with(items, crew: 1)
  expect stop_times(tab) == ["1:30", "1:00", "2:00"] and is_all_clear(tab)
}

test "the heavier load goes first, and a second more at it loses the other" {
  items = [
    battery("UPS", "", 15),
    machine("PC", "UPS", 100, 60, policy: :shed),
    machine("Video wall", "UPS", 600, 0, policy: :shed),
  ]
  tab = open_with(items, crew: 1)
  expect stop_times(tab) == ["1:30", "1:00"] and is_all_clear(tab)
  tab.click(row("Video wall"))
  enter(tab, "Hands-on (s)", "61")
  expect stop_times(tab) == ["2:01", "1:00"]
  tab.click("Card")
  expect details(tab) == [
    "Its power ends at 3:00, but it can't be off before 3:01. That's 1 s short, for lack of hands. 2 people would save it.",
  ]
}

test "machines that nobody could save don't hold up the rest, and the crew isn't blamed" {
  items = [
    machine("Desk PC", "", 150, 60),
    battery("Small", "", 10),
    machine("Array", "Small", 300, 600),
    battery("UPS", "", 6),
    machine("Server", "UPS", 160, 60, policy: :shed),
  ]
  tab = open_with(items, crew: 1)
  expect stop_times(tab) == ["1:00", "1:30", "1:00"]
  expect tab.texts(css(".verdict"))
    == ["Desk PC and Array can't stop cleanly before the power ends."]
  expect details(tab) == [
    "Its power ends at 0:00, but it can't be off before 2:00. That's 2 min short, even if everything stops at once.",
    "Its power ends at 2:00, but it can't be off before 11:30. That's 9 min 30 s short, even if everything stops at once.",
  ]
}

test "a shed machine doesn't wait for a kept one, and set times that clash take turns" {
  items = [
    battery("Small", "", 50),
    machine("Logger", "Small", 100, 60),
    battery("Big", "", 1000),
    machine("Desk PC", "Big", 200, 60, policy: :shed),
    machine("CTD", "Big", 100, 60, policy: :until(10)),
    machine("ADCP", "Big", 100, 60, policy: :until(10)),
  ]
  tab = open_with(items, crew: 1)
  expect stop_times(tab) == ["29:00", "1:00", "10:00", "10:30"] and details(tab).is_empty()
}

// The two starts can add up to 20:12.
test "one of two set times is missed if there's no power to run past it" {
  items = [
    battery("UPS", "", 37),
    machine("CTD", "UPS", 100, 60, policy: :until(10)),
    machine("ADCP", "UPS", 100, 60, policy: :until(10)),
  ]
  tab = open_with(items, crew: 1)
  expect stop_times(tab) == ["9:45", "10:15"]
  expect tab.texts(css(".verdict")) == ["CTD will miss the set time."]
  enter(tab, "People on watch", "2")
  expect stop_times(tab) == ["10:00", "10:00"] and details(tab).is_empty()
}

// With enough people, Modem starts at 9:00, and the other two at 3:58:30.
fn lab_and_closet() -> List<Item> {
  [
    battery("Lab", "", 1000),
    machine("Recorder", "Lab", 200, 90),
    machine("Logger", "Lab", 50, 90),
    battery("Closet", "", 50),
    machine("Modem", "Closet", 300, 60),
  ]
}

// Each machine's start, in seconds.
fn starts(tab: BrowserTab) -> List<Int> {
  stop_times(tab).map(time => {
    var seconds = 0
    for part in time.split(':') {
      seconds = seconds * 60 + (part.to_int() else panic("not a time"))
    }

    seconds
  })
}

// The allowance is 135 s.
test "one person's kept machines share a battery much as they do with enough people" {
  tab = open_with(lab_and_closet())
  expect stop_times(tab) == ["3:58:30", "3:58:30", "9:00"]
  enter(tab, "People on watch", "1")
  [recorder, logger, modem] = starts(tab) else panic("there are three machines")
  expect is_all_clear(tab) and modem >= 6 * 60 + 45
  expect min(recorder, logger) >= (3 * 60 + 56) * 60 + 15
}

test "kept machines share a battery fairly beside one that's shed" {
  tab = open_with(lab_and_closet() + [machine("Display", "Lab", 100, 30, policy: :shed)], crew: 1)
  [recorder, logger, display, _] = starts(tab) else panic("there are four machines")
  expect is_all_clear(tab) and display == 60
  expect min(recorder, logger) >= (3 * 60 + 54) * 60
}
