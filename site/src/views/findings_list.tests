import test_tabs { BrowserTab, css }
import ../rules/ship { Item, Policy, Seconds }
import ../testing/fixtures { battery, machine, strip }
import ../testing/lab { lab }
import ../testing/page { all_clear, enter, is_all_clear, open_with, row, stop_times }

with test_tabs

test "a recorder that would outlive its switch is exposed" {
  tab = open_with(lab())
  expect is_all_clear(tab)
  expect tab.texts(css(".findings strong")) == ["Recorder would outlive Switch"]
  expect tab.texts(css(".findings p")) == [
    "If nobody acts, Switch dies at 10:00, but is relied on until 15:00. Following the card prevents that.",
  ]
  expect tab.texts(css(".item:has(.flag)")) == ["Recorder", "Switch"]
  tab.click(css(".findings button"))
  expect tab.value("Name") == "Switch"
}

test "everything that can't stop cleanly is named, with its shortfall" {
  tab = open_with([
    battery("UPS", "", 10),
    machine("Disk", "UPS", 100, 420, needs: ["Hub"]),
    machine("Hub", "", 10, 0),
    battery("Toy", "", 10, max_watts: 50),
    machine("PC", "Toy", 1200, 30),
  ])
  expect tab.texts(css(".verdict.is-danger"))
    == ["Disk and PC can't stop cleanly before the power ends."]
  expect tab.texts(css(".findings strong")) == [
    "Disk can't stop cleanly",
    "PC can't stop cleanly",
    "Hub dies while it's still needed",
    "Toy is overloaded",
    "Hub simply goes dark",
  ]
  expect tab.texts(css(".findings p")) == [
    "Its power ends at 6:00, but it can't be off before 8:00. That's 2 min short, even if everything stops at once.",
    "Its power ends at 0:00, but it can't be off before 1:30. That's 1 min 30 s short, even if everything stops at once.",
    "Its power ends at 0:00, with Disk still running.",
    "Its outlets would have to carry 1,200 W, which is over its rating, so it trips at 0:00.",
    "Its power ends at 0:00, before its turn. It needs no shutdown.",
  ]
}

test "a switch that's left on the mains spoils the verdict, though it needs no shutdown" {
  tab = open_with([
    battery("UPS", "", 100),
    machine("Logger", "UPS", 50, 30, needs: ["Hub"]),
    machine("Hub", "", 10, 0),
  ])
  expect tab.texts(css(".verdict.is-danger")) == ["Hub will lose power while still needed."]
}

test "a server's shortfall counts from when the recorder that needs it is cut off" {
  tab = open_with([
    battery("Small", "", 10),
    machine("Recorder", "Small", 200, 300, needs: ["Server"]),
    battery("Big", "", 25),
    machine("Server", "Big", 300, 121),
  ])
  expect tab.texts(css(".verdict"))
    == ["Recorder and Server can't stop cleanly before the power ends."]
  expect tab.texts(css(".findings p")) == [
    "Its power ends at 3:00, but it can't be off before 6:00. That's 3 min short, even if everything stops at once.",
    "Its power ends at 5:00, but it can't be off before 5:01. That's 1 s short, even if everything stops at once.",
  ]
}

// Without the margin, the battery ends at 6:00.
test "a machine that needs the safety margin spoils the verdict, and is on the card" {
  tab = open_with([battery("UPS", "", 10), machine("Disk", "UPS", 100, 280)])
  enter(tab, "Safety margin (%)", "10")
  expect tab.texts(css(".verdict.is-warning"))
    == ["Disk will stop cleanly only by using the safety margin."]
  tab.click("Card")
  expect tab.texts(css(".step-off")) == ["5:40"]
  expect tab.texts(css(".findings p")) == [
    "It's off at 5:40, but only by using the safety margin. Weaker batteries would end its power at 5:24.",
  ]
}

test "a recorder is exposed through its disk, and the one that lasts longest gives the time" {
  tab = open_with([
    battery("Small", "", 10),
    machine("Switch", "Small", 60, 0),
    battery("Medium", "", 20),
    machine("Disk", "Medium", 60, 60, needs: ["Switch"]),
    battery("Large", "", 60),
    machine("Recorder", "Large", 60, 60, needs: ["Disk"]),
    machine("Clock", "Large", 60, 0),
  ])
  expect tab.texts(css(".findings strong"))
    == ["Disk and Recorder would outlive Switch", "Recorder would outlive Disk"]
  expect tab.texts(css(".findings p"))[0]
    == "If nobody acts, Switch dies at 10:00, but is relied on until 30:00. Following the card prevents that."
  expect tab.texts(css(".item:has(.flag)")) == ["Switch", "Disk", "Recorder"]
}

test "a battery that trips spoils the verdict, though the next one saves its load" {
  tab = open_with([
    battery("Toy", "", 10, max_watts: 5),
    battery("UPS", "Toy", 100),
    machine("PC", "UPS", 50, 30),
  ])
  expect tab.texts(css(".verdict.is-danger")) == ["Toy will trip from overload."]
}

fn pc_on_a_small_pack(policy: Policy) -> List<Item> {
  [
    battery("UPS", "", 500),
    battery("Pack", "UPS", 50, max_watts: 150),
    machine("PC", "Pack", 400, 60, policy: policy),
  ]
}

// PC is off in the second that UPS ends, so Pack never trips.
test "a pack that's over its rating spoils the verdict and is on the card, though it stands by" {
  tab = open_with(pc_on_a_small_pack(:keep))
  warning = "With everything running, its outlets carry 400 W, but it's rated for 150 W."
  expect tab.texts(css(".findings .is-warning strong")) == ["Pack is over its rating"]
  expect tab.texts(css(".findings p")) == [warning]
  expect tab.texts(css(".verdict.is-warning")) == ["The load on Pack is over the rated output."]
  tab.click("Card")
  expect tab.texts(css(".step-start")) == ["1:14:00"]
  expect tab.texts(css(".findings p")) == [warning]
}

test "a pack's own draw doesn't count against its rating, but that of one plugged into it does" {
  items = [
    battery("UPS", "", 500),
    battery("Pack", "UPS", 50, own_watts: 10, max_watts: 150),
    machine("PC", "Pack", 150, 60, policy: :until(10)),
  ]
  tab = open_with(items)
  expect tab.texts(css(".findings p")).is_empty()
  expect tab.texts(css(".verdict.is-note")) == [all_clear]
  expect open_with(items + [battery("Mini", "Pack", 10, own_watts: 1)]).texts(css(".findings p"))
    == ["With everything running, its outlets carry 151 W, but it's rated for 150 W."]
}

test "a battery that trips on the card gets no second finding" {
  tab = open_with([battery("UPS", "", 100, max_watts: 300), machine("PC", "UPS", 400, 60)])
  expect tab.texts(css(".findings strong")) == ["PC can't stop cleanly", "UPS is overloaded"]
  expect tab.texts(css(".verdict.is-danger")) == ["PC can't stop cleanly before the power ends."]
}

// Each pack is asked for Mini's own draw, and UPS lasts the day.
test "a battery's rating counts in the verdict before there are any machines" {
  (ups, mini) = (battery("UPS", "", 500), battery("Mini", "Pack", 10, own_watts: 6))
  expect open_with([ups, battery("Pack", "UPS", 50, max_watts: 5), mini]).texts(css(".verdict"))
    == ["The load on Pack is over the rated output."]
  expect open_with([battery("Pack", "", 50, max_watts: 5), mini]).texts(css(".verdict"))
    == ["Pack will trip from overload."]
}

fn recorder_on_the_mains(policy: Policy) -> List<Item> {
  [
    battery("UPS", "", 100),
    machine("Server", "UPS", 100, 60),
    machine("Recorder", "", 50, 0, policy: policy),
  ]
}

test "a recorder that goes dark before its set time gets a warning, and spoils the verdict" {
  tab = open_with(recorder_on_the_mains(:until(30)))
  expect tab.texts(css(".verdict.is-warning")) == ["Recorder will miss the set time."]
  expect tab.texts(css(".findings .is-warning strong")) == ["Recorder goes dark too soon"]
  expect tab.texts(css(".findings p")) == ["It's wanted until 30:00, but its power ends at 0:00."]
  tab.click("Card")
  expect tab.texts(css(".step-off"))[0] == "Cut at 0:00" and tab.count(css(".findings li")) == 0
}

// UPS carries Recorder for just 5:00.
test "a recorder that has to stop early spoils the verdict, and one that's just served doesn't" {
  tab = open_with([battery("UPS", "", 5), machine("Recorder", "UPS", 60, 0, policy: :until(30))])
  expect stop_times(tab) == ["5:00"]
  expect tab.texts(css(".findings strong")) == ["Recorder has to stop early"]
  expect tab.texts(css(".verdict.is-warning")) == ["Recorder will miss the set time."]
  tab.click(row("Recorder"))
  enter(tab, "Minutes to keep it", "5")
  expect tab.texts(css(".findings strong")).is_empty()
  expect tab.texts(css(".verdict.is-note")) == [all_clear]
}

test "a recorder with no set time to miss simply goes dark, and allows the all-clear" {
  tab = open_with(recorder_on_the_mains(:until(30)))
  tab.click(row("Recorder"))
  tab.click("Shed it once nothing needs it")
  expect_only_a_note(tab)
  tab.click("Keep it for a set time")
  enter(tab, "Minutes to keep it", "0")
  expect_only_a_note(tab)
  tab.click("Keep it as long as possible")
  expect_only_a_note(tab)
}

fn expect_only_a_note(tab: BrowserTab) {
  expect tab.texts(css(".findings strong")) == ["Recorder simply goes dark"]
  expect tab.texts(css(".findings .is-note p"))
    == ["Its power ends at 0:00, before its turn. It needs no shutdown."]
  expect tab.texts(css(".verdict.is-note")) == [all_clear]
}

test "the verdict names a battery that's over its rating ahead of a missed set time" {
  tab = open_with(pc_on_a_small_pack(:until(90)))
  expect tab.texts(css(".findings strong")) == ["Pack is over its rating", "PC has to stop early"]
  expect tab.texts(css(".verdict")) == ["The load on Pack is over the rated output."]
}

test "the verdict names all that miss their set times, whichever way they do" {
  tab = open_with([
    machine("Camera", "", 10, 0, policy: :until(1)),
    battery("UPS", "", 5),
    machine("Recorder", "UPS", 60, 0, policy: :until(30)),
    machine("Lamp", "", 10, 0),
  ])
  expect tab.texts(css(".verdict")) == ["Camera and Recorder will miss the set time."]
}

// Closet carries Switch for 10:00, so Recorder has to start by 9:00.
fn recorder_with_a_weak_switch() -> List<Item> {
  [
    battery("Lab", "", 100),
    machine("Recorder", "Lab", 100, 60, needs: ["Switch"], policy: :until(30)),
    battery("Closet", "", 5),
    machine("Switch", "Closet", 30, 0, policy: :shed),
  ]
}

test "the verdict passes over a switch that would be outlived, which alone allows the all-clear" {
  tab = open_with(recorder_with_a_weak_switch())
  expect tab.texts(css(".findings strong"))
    == ["Recorder would outlive Switch", "Recorder has to stop early"]
  expect tab.texts(css(".findings p"))[1]
    == "It's wanted until 30:00, but the card stops it at 9:00."
  expect tab.texts(css(".verdict.is-warning")) == ["Recorder will miss the set time."]
  tab.click(row("Recorder"))
  enter(tab, "Minutes to keep it", "9")
  expect tab.texts(css(".findings strong")) == ["Recorder would outlive Switch"]
  expect tab.texts(css(".verdict.is-note")) == [all_clear]
}

test "a recorder that stops early for a dead switch is told of the switch, and not its battery" {
  tab = open_with([
    battery("UPS", "", 2000),
    machine("Recorder", "UPS", 100, 60, needs: ["Switch"], policy: :until(30)),
    machine("Switch", "", 20, 0),
  ])
  expect tab.texts(css(".findings .is-warning p")) == [
    "It's wanted until 30:00, but the card stops it at 1:00. It relies on Switch, whose power is cut.",
  ]
  expect tab.texts(css(".verdict.is-danger")) == ["Switch will lose power while still needed."]
}

test "an early stop names a lost machine on the same battery, and not one elsewhere" {
  tab = open_with([
    battery("UPS", "", 100),
    machine("Array", "UPS", 300, 1800),
    machine("Gravimeter", "UPS", 100, 60, policy: :until(10)),
    machine("Desk PC", "", 150, 60),
  ])
  expect tab.texts(css(".findings .is-warning p")) == [
    "It's wanted until 10:00, but the card stops it at 1:00. It shares a battery with Array, which can't stop cleanly.",
  ]
  expect tab.texts(css(".verdict"))
    == ["Array and Desk PC can't stop cleanly before the power ends."]
}

// Lamp loses power too, but needs no shutdown. Desk PC shares only a strip with Logger.
test "an early stop looks through other machines and batteries, and names each machine once" {
  tab = open_with([
    strip("Strip", ""),
    machine("Desk PC", "Strip", 150, 60),
    battery("UPS", "Strip", 1),
    machine("Lamp", "UPS", 10, 0),
    machine("Disk", "UPS", 100, 600, needs: ["Hub"]),
    machine("Hub", "", 10, 0),
    battery("Spare", "UPS", 1),
    machine("Tape", "Spare", 100, 600),
    battery("Pack", "UPS", 100),
    machine("Logger", "Pack", 10, 60, needs: ["Disk"], policy: :until(10)),
  ])
  tab.click(row("Logger"))
  expect tab.texts(css(".findings .is-warning p")) == [
    "It's wanted until 10:00, but the card stops it at 1:00. It relies on Disk and Hub, whose power is cut. It shares a battery with Tape, which can't stop cleanly.",
  ]
}

// Rack ends at 6:00. One person is at Disk by then, so Switch is dark before its turn.
fn recorder_behind_a_disk(shutdown: Seconds) -> List<Item> {
  [
    battery("Rack", "", 3),
    machine("Switch", "Rack", 30, 0),
    battery("Big", "", 1000),
    machine("Disk", "Big", 100, 0, needs: ["Switch"]),
    machine("Recorder", "Big", 100, shutdown, needs: ["Disk"]),
  ]
}

const switch_needs_margin = "Switch will last long enough only by using the safety margin."

test "a switch whose safety margin a recorder needs spoils the verdict, though it goes dark" {
  tab = open_with(recorder_behind_a_disk(280), crew: 1, margin: 15)
  expect tab.texts(css(".verdict.is-warning")) == [switch_needs_margin]
  expect tab.texts(css(".findings strong")) == [
    "Switch only just lasts while it's needed",
    "Disk and Recorder would outlive Switch",
    "Switch simply goes dark",
  ]
  tab.click("Card")
  tab.set_printing(true)
  expect tab.texts(css(".step-start")) == ["1:00", "5:40", "6:01"]
  expect tab.texts(css(".step-off")) == ["5:40", "5:40", "Cut at 6:00"]
  expect tab.texts(css(".findings p")) == [
    "It lasts until 6:00, but only by using the safety margin. Weaker batteries would end its power at 5:06, with Disk and Recorder still running.",
  ]
}

// The weaker Rack ends at 5:42.
test "a recorder that's off in the very second of its switch's weaker battery is in time" {
  verdicts = [Seconds(282), 283].flat_map(
    shutdown => open_with(recorder_behind_a_disk(shutdown), crew: 1, margin: 5)
      .texts(css(".verdict"))
  )
  expect verdicts == [all_clear, switch_needs_margin]
}

test "the verdict names a switch that only just lasts along with a machine that only just makes it" {
  tape = [battery("Small", "", 10), machine("Tape", "Small", 100, 280, hands_on: 0)]
  tab = open_with(tape + recorder_behind_a_disk(280), crew: 1, margin: 15)
  expect tab.texts(css(".verdict.is-warning"))
    == ["Tape and Switch will last long enough only by using the safety margin."]
}

// However weak Toy is, Camera is never on without Hub.
test "machines that need no shutdown and go dark together allow the all-clear" {
  items = [
    battery("Toy", "", 1),
    machine("Hub", "Toy", 60, 0),
    machine("Camera", "Toy", 60, 0, needs: ["Hub"]),
  ]
  tab = open_with(items, margin: 15)
  expect tab.texts(css(".findings strong")) == ["Hub simply goes dark", "Camera simply goes dark"]
  expect is_all_clear(tab)
}

test "a set time that the end of the day cuts short is still missed" {
  logger = machine("Logger", "UPS", 10, 60, policy: :until(1440))
  tab = open_with([battery("UPS", "", 1000), logger])
  expect tab.texts(css(".verdict")) == ["Logger will miss the set time."]
  expect tab.texts(css(".findings p"))
    == ["It's wanted until 24:00:00, but the card stops it at 23:59:00."]
  tab.click("Card")
  expect tab.texts(css(".step-start, .step-off")) == ["23:59:00", "24:00:00"]
}
