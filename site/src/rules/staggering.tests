import ./findings
import ./plan { Plan }
import ./readings
import ./ship { Item }
import ../testing/fixtures { battery, machine, ship_with }
import ../words { clock }

// Each machine's start for one person, in the outline's order.
fn starts(items: List<Item>) -> List<Text> {
  plan = Plan.of(ship_with(items, crew: 1))
  readings.machines(plan).map(at => clock(plan.start(at)))
}

// Disk has the later end, and so is less urgent, but takes so long that it has to start by 10:00.
test "of two set times that clash, the one that can safely run past does" {
  expect starts([
    battery("Left", "", 25),
    machine("CTD", "Left", 100, 60, policy: :until(10)),
    battery("Right", "", 50),
    machine("Disk", "Right", 150, 600, policy: :until(10)),
  ]) == ["10:30", "10:00"]
}

// Logger has to start by 4:00, and the ten PCs keep their person busy until 6:00.
test "a kept machine takes its place in the middle of a queue of shed ones" {
  pcs = List.filled_by(10, at => machine("{at}", "Big", 100, 60, policy: :shed))
  expect starts(
    [battery("Small", "", 10), machine("Logger", "Small", 120, 60), battery("Big", "", 999)] + pcs
  ) == ["4:00", "1:00", "1:30", "2:00", "2:30", "3:00", "3:30", "4:30", "5:00", "5:30", "6:00"]
}

test "a long job doesn't start if it would keep its person from a machine that can't wait" {
  expect starts([
    battery("Small", "", 10),
    machine("Logger", "Small", 120, 60),
    battery("Big", "", 999),
    machine("Winch", "Big", 100, 60, policy: :shed, hands_on: 181),
  ]) == ["4:00", "4:30"]
}

// In the rush, Array goes last, after Lamp and Logger.
test "a machine that can't be saved moves up into a gap, and nothing on its battery is kept" {
  expect starts([
    battery("Small", "", 10),
    machine("Array", "Small", 100, 600),
    machine("Lamp", "Small", 10, 0),
    battery("Big", "", 100),
    machine("Logger", "Big", 100, 60),
  ]) == ["1:30", "1:00", "59:00"]
}

// The rush has Logger first, so Wall burns 30 seconds more, and PC is cut at 1:48.
test "the card can save a machine that the rush loses, and doesn't then give it up" {
  items = [
    battery("Left", "", 20),
    machine("Logger", "Left", 100, 60),
    machine("Heater", "Left", 700, 0, policy: :shed, hands_on: 0),
    battery("Right", "", 18),
    machine("Wall", "Right", 600, 0, policy: :shed),
    machine("PC", "Right", 100, 60),
  ]
  plan = Plan.of(ship_with(items, crew: 1))
  expect findings.find_all(plan).is_empty()
  expect [1, 4, 5].map(at => clock(plan.start(at))) == ["4:00", "1:00", "3:30"]
}

test "a switch's extra second doesn't keep the other machines at their times in the rush" {
  expect starts([
    battery("UPS", "", 10),
    machine("PC", "UPS", 100, 300, needs: ["Switch"]),
    machine("Switch", "UPS", 99, 0),
    battery("Big", "", 100),
    machine("Logger", "Big", 100, 60),
    machine("Sonar", "Big", 100, 60),
  ]) == ["1:00", "3:01", "28:45", "29:15"]
}

test "machines that could last the day take turns to be off by its end" {
  expect starts([
    battery("UPS", "", 1_000_000), machine("A", "UPS", 1, 60), machine("B", "UPS", 1, 60),
  ]) == ["23:58:30", "23:59:00"]
}

// Tape is dark at 1:20. Once Wall has moved to 1:30, there's still no gap that's long enough for
// it.
test "a machine that's dark before its turn doesn't keep the others from moving" {
  expect starts([
    battery("Left", "", 5),
    machine("Wall", "Left", 200, 0),
    battery("Small", "", 4),
    machine("Tape", "Small", 180, 70, hands_on: 60),
    battery("Big", "", 100),
    machine("Logger", "Big", 100, 60),
    machine("Sonar", "Big", 100, 60),
  ]) == ["1:30", "1:20", "28:45", "29:15"]
}

// In the rush, the person is at Logger until after the cut. Once Logger has moved, they're free
// in the very second of it.
test "a switch waits a second for a cut on the card, though it had no need to in the rush" {
  expect starts([
    battery("UPS", "", 10),
    machine("PC", "UPS", 100, 300, needs: ["Switch"], hands_on: 0),
    machine("Switch", "UPS", 99, 0),
    battery("Big", "", 100),
    machine("Logger", "Big", 100, 60, hands_on: 200),
    battery("Other", "", 100),
    machine("Sonar", "Other", 100, 60),
  ]) == ["1:00", "3:01", "59:00", "58:30"]
}

// The rush has Disk last, at 5:50, and Outer wouldn't then carry CTD for its ten minutes.
test "a kept machine goes early if that lets a set time be met" {
  plan = Plan.of(
    ship_with(
      [
        battery("Outer", "", 30),
        machine("CTD", "Outer", 50, 60, policy: :until(10), hands_on: 0),
        battery("Inner", "Outer", 10),
        machine("Disk", "Inner", 150, 240),
        battery("Other", "", 20),
        machine("PC", "Other", 100, 30, hands_on: 90),
        machine("Winch", "Other", 100, 60, hands_on: 200),
      ],
      crew: 1,
    )
  )
  expect plan.start(1) == 600 and findings.find_all(plan).is_empty()
}

// The winches burn 300,000 watt-seconds while they wait, which costs the other two 20 minutes.
test "kept machines share what a short-handed crew leaves, though it's less than their shares" {
  items = [
    battery("Lab", "", 1000),
    machine("Recorder", "Lab", 200, 90),
    machine("Logger", "Lab", 50, 90),
    battery("Closet", "", 50),
    machine("Modem", "Closet", 300, 60),
  ]
  winches = List.filled_by(5, at => machine("Winch {at}", "Lab", 1000, 0, policy: :shed))
  expect starts(items + winches)[..3] == ["3:18:30", "3:18:00", "9:00"]
}
