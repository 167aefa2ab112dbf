import test_tabs { css }
import ../testing/fixtures { battery, machine }
import ../testing/lab { lab }
import ../testing/page { enter, open_with, row, stop_times }

with test_tabs

// Wall then uses 12,000 watt-seconds, which leaves PC 291,000, or 48:30.
test "shedding a load stretches the time for its neighbor, and that's saved" {
  tab = open_with(lab())
  tab.click(row("Wall"))
  tab.click("Shed it once nothing needs it")
  expect stop_times(tab) == ["7:30", "47:30", "1:00", "9:30"]
  tab.reload()
  expect stop_times(tab) == ["7:30", "47:30", "1:00", "9:30"]
}

test "a set time is kept to, or else the page says that it can't be" {
  tab = open_with(lab())
  tab.click(row("Recorder"))
  tab.click("Keep it for a set time")
  expect tab.texts(css(".findings strong"))
    == ["Recorder would outlive Switch", "Recorder has to stop early"]
  expect tab.texts(css(".findings p"))[1]
    == "It's wanted until 10:00, but the card stops it at 7:30."
  enter(tab, "Minutes to keep it", "5")
  expect stop_times(tab)[0] == "5:00"
  expect tab.texts(css(".findings strong")) == ["Recorder would outlive Switch"]
}

test "a new need brings a machine's stop forward, and a circle isn't offered" {
  tab = open_with(lab())
  tab.click(row("PC"))
  tab.type("Needs these machines", "rec")
  tab.click(css("[role=option]", text: "Recorder"))
  expect stop_times(tab)[..2] == ["7:30", "6:30"]
  tab.click(row("Switch"))
  expect tab.texts(css(".story"))
    == ["Its turn comes at 9:30, after Recorder. It draws from Small UPS."]
  tab.press_in("Needs these machines", "down")
  expect tab.texts(css("[role=option]")) == ["Wall"]
}

test "each of a battery's figures counts" {
  tab = open_with(lab())
  tab.click(row("Small UPS"))
  enter(tab, "Capacity (Wh)", "40")
  enter(tab, "Usable (%)", "50")
  enter(tab, "Own draw (W)", "40")
  expect tab.texts(css(".story"))
    == ["It carries 100 W. If nobody acts, it lasts until 12:00. With the card, it ends at 12:00."]
  enter(tab, "Rated output (W)", "60")
  expect tab.texts(css(".findings strong")).is_empty()
  enter(tab, "Rated output (W)", "59")
  expect tab.texts(css(".findings strong")) == ["Small UPS is overloaded"]
  expect tab.texts(css(".findings p"))
    == ["Its outlets would have to carry 60 W, which is over its rating, so it trips at 0:00."]
}

test "a machine's load and shutdown time count" {
  tab = open_with(lab())
  tab.click(row("Switch"))
  enter(tab, "Load (W)", "120")
  enter(tab, "Shutdown (s)", "60")
  expect (stop_times(tab)[0], stop_times(tab)[3]) == ("2:00", "4:00")
}

test "a battery can be plugged into another, and back into the mains" {
  tab = open_with(lab())
  tab.click(row("Small UPS"))
  tab.type("Plugged into", "Strip")
  tab.click(row("Switch"))
  expect tab.has_text(css(".story"), "It draws from Big UPS, then Small UPS.")
  tab.type("Plugged into", "Ship's mains")
  expect tab.texts(css(".verdict")) == ["Switch can't stop cleanly before the power ends."]
}

test "a bad number or a blank name changes nothing" {
  tab = open_with(lab())
  before = tab.stored(:local, "ship")
  tab.click(row("PC"))
  for text in ["-5", "lots", "", "100001", "1.5"] { enter(tab, "Load (W)", text) }
  enter(tab, "Name", "  ")
  expect tab.stored(:local, "ship") == before
  expect tab.value("Name") == "PC" and tab.value("Load (W)") == "100"
}

test "an entry that's left for another row goes to the item that it was typed for" {
  tab = open_with(lab())
  tab.click(row("PC"))
  tab.type("Load (W)", "150")
  tab.click(row("Wall"))
  expect tab.texts(css(".watts"))[3..5] == ["150 W", "200 W"] and tab.value("Load (W)") == "200"
}

test "the ship's margin and time to react count" {
  tab = open_with(lab())
  enter(tab, "Safety margin (%)", "50")
  expect stop_times(tab)[3] == "4:30"
  enter(tab, "Time to react (s)", "300")
  expect tab.texts(css(".verdict")) == ["Switch will stop cleanly only by using the safety margin."]
  expect tab.texts(css(".findings p"))[0]
    == "It's off at 7:30, but only by using the safety margin. Weaker batteries would end its power at 5:00."
}

// The GPS is off at 4:00, by when it has used two fifths of Outer and none of Inner.
test "an item's details tell the plan apart from what happens if nobody acts" {
  tab = open_with([
    battery("Outer", "", 10, own_watts: 20),
    battery("Inner", "Outer", 10),
    machine("GPS", "Inner", 40, 60, policy: :until(3)),
  ])
  tab.click(row("Outer"))
  expect tab.texts(css(".story")) == [
    "It carries 60 W. If nobody acts, it lasts until 10:00. With the card, it has 60% left when the last machine is off.",
  ]
  tab.click(row("GPS"))
  expect tab.texts(css(".story")) == ["Its turn comes at 3:00. It draws from Outer."]
}

test "a machine that's shed in its details gets its set time back there" {
  tab = open_with(lab())
  tab.click(row("Wall"))
  tab.click("Keep it for a set time")
  enter(tab, "Minutes to keep it", "14")
  tab.click("Shed it once nothing needs it")
  tab.click("Keep it for a set time")
  expect tab.value("Minutes to keep it") == "14" and stop_times(tab)[2] == "14:00"
}

test "a ninth battery can't be plugged into a chain" {
  chain = List.filled_by(8, at => battery("B{at + 1}", if at == 0 { "" } else { "B{at}" }, 10))
  tab = open_with(chain + [battery("Spare", "", 10)])
  tab.click(row("Spare"))
  tab.type("Plugged into", "B8")
  expect tab.has_text(
    css(".toast"),
    "A chain can have up to 8 batteries, each plugged into the last.",
  )

  // The field's value for "Ship's mains" is blank.
  expect tab.value("Plugged into") == "" and tab.is_disabled("Undo")
}
