import ./plan { Plan }
import ./ship { Ship }
import ../testing/fixtures { battery, machine, ship_with }
import ../words { clock }

// Each machine's turn in the rush, in the outline's order, with its person if it takes one.
fn turns(items: List<Item>, crew: Crew = 1, reaction: Seconds = 60) -> List<Text> {
  ample = Plan.of(Ship { ..ship_with(items), reaction_seconds: reaction })
  rush = ample.rush(reaction, crew)
  positions(items.size).filter(at => items[at].is_machine()).map(at => {
    who = if rush.people[at] is some(person) { " by {person}" } else { "" }
    "{items[at].name} {clock(rush.timetable.starts[at])}{who}"
  })
}

test "the machine whose power would end first goes first, and so does one that relies on it" {
  expect turns([
    battery("Big", "", 1000),
    machine("PC", "Big", 400, 60),
    machine("Recorder", "Big", 100, 60, needs: ["Hub"]),
    machine("Hub", "Big", 1, 0, needs: ["Switch"], hands_on: 0),
    battery("Closet", "", 1),
    machine("Switch", "Closet", 30, 0),
  ]) == ["PC 1:30 by 1", "Recorder 1:00 by 1", "Hub 2:00", "Switch 2:00 by 1"]
}

test "on one battery, the most watts per second of hands-on time go first, and then the outline" {
  expect turns([
    battery("UPS", "", 1000),
    machine("A", "UPS", 100, 60),
    machine("B", "UPS", 600, 0, hands_on: 181),
    machine("C", "UPS", 200, 60, hands_on: 60),
    machine("D", "UPS", 10, 60, hands_on: 1),
  ]) == ["A 1:01 by 1", "B 2:31 by 1", "C 1:31 by 1", "D 1:00 by 1"]
}

test "a machine that enough people couldn't save goes last, and a dark one takes nobody" {
  expect turns([
    machine("PC", "", 150, 60),
    battery("Small", "", 10),
    machine("Array", "Small", 300, 600),
    battery("UPS", "", 6),
    machine("Server", "UPS", 160, 60),
  ]) == ["PC 1:00", "Array 1:30 by 1", "Server 1:00 by 1"]
}

test "a machine that's waiting for a person has its turn once it's dark" {
  items = [
    battery("Left", "", 4),
    machine("Slow", "Left", 120, 60, hands_on: 600),
    battery("Right", "", 9),
    machine("Disk", "Right", 120, 60),
    machine("Lamp", "Right", 120, 0),
  ]
  expect turns(items) == ["Slow 1:00 by 1", "Disk 2:15", "Lamp 2:16"]
  expect turns(items, crew: 2) == ["Slow 1:00 by 1", "Disk 1:00 by 2", "Lamp 1:30 by 2"]
}

// At 3:00, the battery would have 180 watt-seconds left, which is a second more for PC alone.
test "a switch waits a second for a cut that stopping it would put off" {
  expect turns([
    battery("UPS", "", 10),
    machine("PC", "UPS", 100, 300, needs: ["Switch"]),
    machine("Switch", "UPS", 99, 0),
  ]) == ["PC 1:00 by 1", "Switch 3:01"]
}

test "a person who's free prevents a trip, rather than count on it" {
  items = [
    battery("UPS", "", 100, max_watts: 300),
    machine("Logger", "UPS", 200, 60),
    machine("Wall", "UPS", 200, 0),
  ]
  expect turns(items, reaction: 0) == ["Logger 0:30 by 1", "Wall 0:00 by 1"]
}
