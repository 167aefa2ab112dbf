import test_tabs { BrowserTab, css, open_tab, wait }
import ../rules/ship { Ship }
import ../testing/fixtures { battery, machine, on_own_battery, ship_with, with_shed }
import ../testing/lab { closet, closet_and_lab, closet_and_rack, lab, lab_with_cut }
import ../testing/lots { Lot, figure, lots }
import ../testing/page {
  effects, enter, is_all_clear, marks_losses, open_with, row, show_trades, stop_times, tags,
}
import ../words { signed_span }

with test_tabs

// Without PC, Wall has 291,000 watt-seconds, or 24:15. Without Recorder, those two share 342,000,
// which is 19:00.
test "each machine's trade is listed, largest load first, and can be taken" {
  tab = open_with(lab())
  show_trades(tab)
  expect tab.texts(css(".trades strong")) == ["Wall", "Recorder", "PC", "Switch"]
  expect stop_times(tab) == ["16:45", "7:30", "15:45", "9:30"]
  expect tab.texts(css(".cost")) == ["15 min 45 s", "6 min 30 s", "14 min 45 s", "0 s"]
  expect tab.texts(css(".effects > span"))
    == ["+31 min 45 s", "PC", "+2 min 15 s", "PC and Wall", "+7 min 30 s", "Wall", "Nothing"]
  tab.click("Shed Wall")
  wait(1s)
  expect tab.texts(css(".gain"))[..2] == ["+31 min 45 s", "+6 min 30 s"]
  tab.click("Outline")
  expect stop_times(tab) == ["7:30", "47:30", "1:00", "9:30"]
}

test "a machine that's shed and then restored gets its set time back" {
  tab = open_with(lab())
  tab.click(row("Wall"))
  tab.click("Keep it for a set time")
  enter(tab, "Minutes to keep it", "4")
  tab.click("Shedding")
  tab.click("Shed Wall")
  tab.reload()
  show_trades(tab)
  expect tab.texts(css(".cost"))[0] == "3 min"
  tab.click("Shed Wall")
  tab.click("Outline")
  expect stop_times(tab)[2] == "4:00"
}

// If Server were kept, it and Logger would both be off at 15:00.
test "shedding a server gains from when the machine that needs it is cut off" {
  tab = open_with(lab_with_cut())
  show_trades(tab)
  expect tab.texts(css(".trades strong")) == ["Server", "Recorder", "Logger"]
  expect tab.texts(css(".cost")) == ["10 min", "0 s", "43 min"]
  expect tab.texts(css(".effects > span")) == ["+30 min", "Logger", "Nothing", "Nothing"]
}

// Lab UPS carries 510 W until 11:45, whatever becomes of Wall, which is off at 10:45.
test "shedding a machine does nothing for those on a battery that it has no tie to" {
  tab = open_with([
    battery("Lab UPS", "", 100),
    machine("Sonar", "Lab UPS", 500, 0),
    machine("Clock", "Lab UPS", 10, 0),
    battery("Mess UPS", "", 20),
    machine("Wall", "Mess UPS", 110, 0),
  ])
  show_trades(tab)
  expect tab.texts(css(".trades strong")) == ["Sonar", "Wall", "Clock"]
  expect tab.texts(css(".effects"))[1] == "Nothing"
  expect stop_times(tab) == ["11:45", "10:45", "11:45"]
}

type Place = details | shedding_tab

fn set_shed(tab: BrowserTab, place: Place, is_shed: Bool) {
  match place {
    :details =>
      tab.click(if is_shed { "Shed it once nothing needs it" } else { "Keep it for a set time" })
    :shedding_tab => {
      tab.click("Shedding")
      tab.click("Shed Wall")
      tab.click("Outline")
    }
  }
}

test "shedding and restoring a machine leaves the outline as it was, wherever each is done" {
  shed_in = each(Place.details, Place.shedding_tab)
  restored_in = each(Place.details, Place.shedding_tab)
  tab = open_with(lab())
  tab.click(row("Wall"))
  tab.click("Keep it for a set time")
  enter(tab, "Minutes to keep it", "14")
  before = tab.stored(:local, "ship")
  set_shed(tab, shed_in, true)
  expect stop_times(tab)[2] == "1:00"
  set_shed(tab, restored_in, false)
  expect tab.stored(:local, "ship") == before
}

// With one person, the two start at 28:45 and 29:15. Once one is shed, the other starts at 57:00.
test "the trades follow the crew's card" {
  items = [battery("UPS", "", 100), machine("A", "UPS", 100, 60), machine("B", "UPS", 100, 60)]
  tab = open_with(items, crew: 1)
  show_trades(tab)
  expect stop_times(tab) == ["28:45", "29:15"]
  expect tab.texts(css(".cost")) == ["27 min 45 s", "28 min 15 s"]
  expect tab.texts(css(".effects > span")) == ["+27 min 45 s", "B", "+28 min 15 s", "A"]
}

test "a cost is negative if shedding a machine has it wait for the others" {
  items = [
    battery("UPS", "", 20),
    machine("Sonar", "UPS", 300, 60, policy: :until(10), hands_on: 90),
    machine("Winch", "UPS", 20, 30, policy: :until(2), hands_on: 200),
    machine("Wall", "UPS", 150, 0, policy: :until(5)),
  ]
  tab = open_with(items, crew: 2)
  show_trades(tab)
  expect stop_times(tab)[2] == "2:00" and tab.texts(css(".cost"))[2] == "−1 min"
  tab.click("Shed Winch")
  expect stop_times(tab)[2] == "3:00"
}

// Lab ends at 6:00, so Recorder has to have the one person at 1:00.
test "a row warns that shedding would lose a machine, and the outline says so afterwards" {
  tab = open_with(closet_and_lab(10), crew: 1)
  expect stop_times(tab)[1] == "1:00"
  expect is_all_clear(tab)
  show_trades(tab)
  expect effects(tab, "Modem") == ["Worse Then Recorder can't stop cleanly"] and marks_losses(tab)
  tab.click("Shed Modem")
  wait(1s)
  expect effects(tab, "Modem") == ["Worse Then Recorder can't stop cleanly"]
  tab.click("Outline")
  expect stop_times(tab) == ["1:00", "1:30"]
  expect tags(tab) == ["Modem −3 min 30 s", "Recorder Worse: can't stop cleanly"]
    and marks_losses(tab)
  tab.click("Undo")
  expect tags(tab) == ["Modem +3 min 30 s", "Recorder Better: stops cleanly"] and marks_losses(tab)
  enter(tab, "People on watch", "2")
  show_trades(tab)
  expect effects(tab, "Modem") == ["Nothing"]
}

test "in the example with one person, a lost machine that has to wait longer has a loss" {
  tab = open_tab("/")
  enter(tab, "People on watch", "1")
  show_trades(tab)
  expect effects(tab, "Satellite terminal") == ["−30 s ADCP recorder"] and marks_losses(tab)
  expect effects(tab, "Video wall") == [
    "+5 min 30 s Multibeam recorder",
    "+5 min Data server and Core switch",
    "−30 s ADCP recorder",
  ]
  tab.click("Shed Satellite terminal")
  tab.click("Outline")
  expect tags(tab).has("ADCP recorder −30 s") and marks_losses(tab)
}

// The weaker battery ends at 6:16. Recorder is off at 6:15, or at 6:30 with Modem shed.
test "a row warns that shedding would have a machine need the safety margin" {
  tab = open_with(closet_and_lab(11), crew: 1, margin: 5)
  show_trades(tab)
  expect effects(tab, "Modem") == ["Worse Then Recorder only just makes it"]
}

// The weaker battery ends at 5:56. Recorder is off at 6:00, or at 6:30 with Modem shed.
test "going further into the safety margin is a loss" {
  tab = open_with(closet_and_lab(11), crew: 1, margin: 10)
  show_trades(tab)
  expect effects(tab, "Modem") == ["−30 s Recorder"]
}

// Switch's turn comes 30 s later, but its power ends at 6:00 either way.
test "a row warns that shedding would have a machine outlive one that it relies on" {
  tab = open_with(closet_and_rack(300), crew: 1)
  show_trades(tab)
  expect effects(tab, "Modem") == [
    "Worse Then Recorder is still on when one that it relies on loses power",
    "Worse Then Switch loses power before its turn",
  ]
}

test "outliving one that it relies on for longer is a loss" {
  tab = open_with(closet_and_rack(360), crew: 1)
  show_trades(tab)
  expect effects(tab, "Modem") == ["−30 s Recorder"]
}

// Recorder and Camera are both off at 6:00, or at 6:30 with Modem shed. Lamp then has 12,600
// watt-seconds, which is 21:00, where it had to stop at 4:15.
test "machines that would end the same way share a line, ahead of any figures" {
  extras = [machine("Camera", "Big", 50, 270, needs: ["Switch"]), machine("Lamp", "Closet", 10, 0)]
  tab = open_with(closet_and_rack(300) + extras, crew: 1)
  show_trades(tab)
  expect effects(tab, "Modem") == [
    "Worse Then Recorder and Camera are still on when one that they rely on loses power",
    "Worse Then Switch loses power before its turn",
    "+16 min 45 s Lamp",
  ]
}

// Rack still ends at 6:00.
test "machines that would lose power before their turn share a line too" {
  items = closet() + [
    battery("Rack", "", 3),
    machine("Switch", "Rack", 30, 0),
    machine("Hub", "Rack", 0, 0, hands_on: 0),
    battery("Big", "", 1000),
    machine("Recorder", "Big", 100, 300, needs: ["Switch", "Hub"]),
  ]
  tab = open_with(items, crew: 1)
  show_trades(tab)
  expect effects(tab, "Modem")[1..] == ["Worse Then Switch and Hub lose power before their turn"]
}

// What a machine's line or tag should begin with, if it's to have one.
fn mark(before: Lot, after: Lot) -> Text? {
  if Int(after.plight) < Int(before.plight) { return "Worse" }
  if Int(after.plight) > Int(before.plight) { return "Better" }
  if figure(before, after) == 0 { none } else { signed_span(figure(before, after)) }
}

fn expect_true_row(tab: BrowserTab, ship: Ship, at: Size) {
  (kept, shed) = (lots(with_shed(ship, at, false)), lots(with_shed(ship, at, true)))
  lines = effects(tab, ship.items[at].name)
  for other, before in kept {
    naming = lines.filter(line => line.contains(ship.items[other].name))
    if mark(before, shed[other]) is some(expected)
        and (other != at or before.plight != shed[other].plight) {
      expect naming.size == 1 and naming[0].starts_with("{expected} ")
    } else {
      expect naming.is_empty()
    }
  }
}

fn expect_true_tags(tab: BrowserTab, ship: Ship, changed: Ship) {
  (before, after) = (lots(ship), lots(changed))
  expect tags(tab).map(tag => Text(tag.cut(':').0)) == before.keys()
    .filter_map(at => mark(before[at], after[at]).map(it => "{ship.items[at].name} {it}"))
  expect marks_losses(tab)
}

// Sheds or restores each machine in turn, and then changes the ship's settings. All that the rows
// and the tags say has to agree with blackouts that are played out.
fn expect_true_rows_and_tags(ship: Ship) {
  tab = open_with(ship.items, crew: ship.crew, margin: ship.margin_percent)
  for at, item in ship.items {
    if not item.is_machine() { continue }
    show_trades(tab)
    expect_true_row(tab, ship, at)
    expect marks_losses(tab)
    tab.click("Shed {item.name}")
    tab.click("Outline")
    expect_true_tags(tab, ship, with_shed(ship, at, not item.is_shed()))
    tab.click("Undo")
  }

  ample = Ship { ..ship, crew: none }
  enter(tab, "People on watch", "")
  expect_true_tags(tab, ship, ample)
  enter(tab, "Time to react (s)", "150")
  expect_true_tags(tab, ample, Ship { ..ample, reaction_seconds: 150 })
}

test "rows and tags are true where a machine is lost and another outlives it, whatever is shed" {
  set_time_limit(120s)
  items = on_own_battery("Sonar", 10, 0)
    + on_own_battery("Winch", 11, 240, policy: :shed, hands_on: 60)
    + on_own_battery("Logger", 22, 300, policy: :until(3))
    + on_own_battery("Radar", 17, 300, needs: ["Winch"], policy: :shed, hands_on: 60)
    + on_own_battery("Modem", 5, 0, policy: :until(3))
  expect_true_rows_and_tags(ship_with(items, margin: 10, crew: 1))
}

test "rows and tags are true where a machine waits for one that needs it, and is lost either way" {
  set_time_limit(120s)
  items = on_own_battery("Sonar", 5, 0, hands_on: 60)
    + on_own_battery("Winch", 12, 30, policy: :shed)
    + on_own_battery("Logger", 16, 240, policy: :shed, hands_on: 60)
    + on_own_battery("Radar", 14, 300, policy: :shed, hands_on: 60)
    + on_own_battery("Modem", 19, 240, needs: ["Radar"], policy: :shed)
  expect_true_rows_and_tags(ship_with(items, crew: 1))
}

test "rows and tags are true where shedding has a machine need the safety margin" {
  set_time_limit(120s)
  items = on_own_battery("Sonar", 8, 0)
    + on_own_battery("Winch", 7, 30, policy: :shed)
    + on_own_battery("Logger", 16, 300, policy: :until(3))
    + on_own_battery("Radar", 12, 0, policy: :shed, hands_on: 60)
    + on_own_battery("Modem", 12, 30, needs: ["Sonar"], policy: :until(3))
  expect_true_rows_and_tags(ship_with(items, margin: 10, crew: 1))
}

test "rows and tags are true where shedding loses a machine that was in trouble already" {
  set_time_limit(120s)
  items = on_own_battery("Sonar", 7, 30, hands_on: 60)
    + on_own_battery("Winch", 6, 30, hands_on: 60)
    + on_own_battery("Logger", 8, 30, policy: :until(3), hands_on: 60)
    + on_own_battery("Radar", 10, 240, needs: ["Sonar"], policy: :until(3), hands_on: 60)
    + on_own_battery("Modem", 18, 300, policy: :shed, hands_on: 60)
  expect_true_rows_and_tags(ship_with(items, crew: 1))
}

test "rows and tags are true where shedding one machine brings on several troubles" {
  set_time_limit(120s)
  items = on_own_battery("Sonar", 12, 0, hands_on: 60)
    + on_own_battery("Winch", 6, 0, hands_on: 60)
    + on_own_battery("Logger", 13, 30, needs: ["Sonar"], policy: :until(3))
    + on_own_battery("Radar", 20, 240, needs: ["Sonar", "Logger"], hands_on: 60)
    + on_own_battery("Modem", 11, 30, needs: ["Logger"])
  expect_true_rows_and_tags(ship_with(items, margin: 20, crew: 1))
}

test "rows and tags are true where a machine is lost for being shed itself" {
  set_time_limit(120s)
  items = on_own_battery("Sonar", 13, 240)
    + on_own_battery("Winch", 10, 30, hands_on: 60)
    + on_own_battery("Logger", 13, 30, policy: :until(3))
    + on_own_battery("Radar", 14, 300, policy: :shed)
    + on_own_battery("Modem", 8, 30, needs: ["Winch"], policy: :shed, hands_on: 60)
  expect_true_rows_and_tags(ship_with(items, crew: 1))
}
