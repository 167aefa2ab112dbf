import test_tabs { css, role, wait }
import ../testing/fixtures { battery, machine }
import ../testing/lab { lab, lab_for_two, lab_with_cut, near_misses }
import ../testing/page { open_with, row }

with test_tabs

// By 8:00, Big UPS has given 192,000 of its 360,000 watt-seconds, and Small UPS four fifths.
test "the drill shows each battery and machine at a chosen time" {
  tab = open_with(lab() + [machine("Laptop", "", 10, 10)])
  tab.click("Drill")
  tab.type("Time", "480")
  expect tab.texts(css(".cell")) == ["47%", "20%"]
  expect tab.texts(css(".gauge p")) == ["Supplying 400 W", "Supplying 60 W"]
  expect tab.texts(css(".phase-cut_off span")) == ["Laptop", "at 0:00"]
  expect tab.texts(css(".phase-stopping span")) == ["Recorder", "1:30 to go"]
  expect tab.texts(css(".phase-running span"))
    == ["Switch", "in 1:30", "PC", "in 7:45", "Wall", "in 8:45"]
  tab.type("Time", "570")
  expect tab.texts(css(".phase-off span")) == ["Recorder", "at 9:30"]
  expect tab.texts(css(".gauge li")) == ["PC", "Wall", "Switch"]
}

test "a load passes from one battery to the next, and is never on both" {
  tab = open_with([
    battery("Outer", "", 10), battery("Inner", "Outer", 10), machine("GPS", "Inner", 60, 0),
  ])
  tab.click("Drill")
  tab.type("Time", "599")
  expect tab.texts(css(".gauge:has(li) h3")) == ["Outer"]
  expect tab.texts(css(".gauge p")) == ["Supplying 60 W", "Standing by, since its outlet has power"]
  tab.type("Time", "600")
  expect tab.texts(css(".gauge:has(li) h3")) == ["Inner"]
  expect tab.texts(css(".gauge p")) == ["Out since 10:00", "Supplying 60 W"]
}

test "the clock runs behind other tabs, pauses, stops at the end and starts over" {
  tab = open_with(lab())
  tab.click("Drill")
  tab.click("1×")
  tab.click("Cut the mains")
  tab.click("Card")
  wait(5.5s)
  tab.click("Drill")
  tab.click("Pause")
  wait(10s)
  expect tab.texts(role(:timer)) == ["0:05"]
  tab.click("60×")
  tab.click("Resume")
  wait(18s)
  expect tab.texts(role(:timer)) == ["16:45"]
  tab.click("Cut the mains")
  wait(1s)
  expect tab.texts(role(:timer)) == ["1:00"]
  tab.click("Reset")
  wait(1s)
  expect tab.texts(role(:timer)) == ["0:00"]
}

test "a server starts to stop as the recorder that needs it loses power" {
  tab = open_with(lab_with_cut())
  tab.click("Drill")
  tab.type("Time", "179")
  expect tab.texts(css(".phase-running span")) == ["Server", "in 0:01", "Logger", "in 41:01"]
  tab.type("Time", "180")
  expect tab.texts(css(".phase-cut_off span")) == ["Recorder", "at 3:00"]
  expect tab.texts(css(".phase-stopping span")) == ["Server", "2:00 to go"]
}

test "a machine that's a second short loses power, and one that just makes it is safely off" {
  tab = open_with(near_misses())
  tab.click("Drill")
  tab.type("Time", "359")
  expect tab.texts(css(".phase-stopping span")) == ["Disk", "0:01 to go", "Tape", "0:02 to go"]
  for time in ["360", "361"] {
    tab.type("Time", time)
    expect tab.texts(css(".phase-off span")) == ["Disk", "at 6:00"]
    expect tab.texts(css(".phase-cut_off span")) == ["Tape", "at 6:00", "Lamp", "at 0:00"]
  }
}

test "the drill and the card follow a change that puts a battery where a machine was" {
  tab = open_with(lab())
  tab.click(row("Strip"))
  tab.click("Remove")
  tab.click("Drill")
  tab.click("Undo")
  expect tab.texts(css(".phase-running span"))
    == ["Recorder", "in 7:30", "Switch", "in 9:30", "PC", "in 15:45", "Wall", "in 16:45"]
  tab.click("Card")
  tab.click("Redo")
  expect tab.texts(css(".step-off")) == ["9:30", "10:00", "16:45", "16:45"]
}

test "the drill shows where each person is, if there's a crew" {
  tab = open_with(lab_for_two(), crew: 2)
  tab.click("Drill")
  for (time, first, second) in [
    ("59", "free", "free"),
    ("60", "at Recorder", "at PC"),
    ("90", "at Recorder", "free"),
    ("105", "at Recorder", "free"),
    ("135", "at Recorder", "at Server"),
    ("180", "free", "free"),
  ] {
    tab.type("Time", time)
    expect tab.texts(css(".people span")) == ["Person 1", first, "Person 2", second]
  }

  blank = open_with(lab_for_two())
  blank.click("Drill")
  expect not blank.is_visible("People on watch")
}

test "the drill goes on until the last person is free" {
  tab = open_with([battery("UPS", "", 100), machine("Wall", "UPS", 10, 0, policy: :shed)], crew: 1)
  tab.click("Drill")
  tab.click("Cut the mains")
  wait(5s)
  expect tab.texts(role(:timer)) == ["1:30"] and tab.texts(css(".whereabouts")) == ["free"]
}

test "a battery that trips is out from the start, and the next one carries its load" {
  tab = open_with([
    battery("Toy", "", 10, max_watts: 5),
    battery("UPS", "Toy", 100),
    machine("PC", "UPS", 50, 30),
  ])
  tab.click("Drill")
  tab.type("Time", "3600")
  expect tab.texts(css(".cell")) == ["0%", "50%"]
  expect tab.texts(css(".gauge p")) == ["Out since 0:00", "Supplying 50 W"]
  expect tab.texts(css(".gauge:has(li) h3")) == ["UPS"] and tab.texts(css(".gauge li")) == ["PC"]
}
