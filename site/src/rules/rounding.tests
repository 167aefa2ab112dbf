import ./fixtures { battery, machine, ship_with }
import ./plan { Plan }
import ./readings
import ./ship { Item, Seconds, Ship }
import ../words { clock }

// Each machine's start without the tick, and then with it.
fn moves(items: List<Item>, crew: Crew? = none, reaction: Seconds = 60) -> List<Text> {
  ship = Ship { ..ship_with(items, crew: crew), reaction_seconds: reaction }
  (exact, rounded) = (Plan.of(ship), Plan.of(Ship { ..ship, has_whole_minutes: true }))
  readings.machines(exact).map(at => "{clock(exact.start(at))} to {clock(rounded.start(at))}")
}

test "starts are rounded down, but not to before the time to react" {
  expect moves([]).is_empty()
  items = [
    battery("UPS", "", 100),
    machine("Logger", "UPS", 100, 90),
    machine("Display", "UPS", 100, 30, policy: :shed),
  ]
  expect moves(items, reaction: 90) == ["56:30 to 56:00", "1:30 to 1:30"]
  expect moves([battery("UPS", "", 4), machine("Logger", "UPS", 100, 30)], reaction: 90)
    == ["1:45 to 1:30"]
}

// Small ends at 10:00. Recorder is then off at 8:30, and Server at 9:15.
test "a machine still waits for all that rely on it, and for no longer" {
  expect moves([
    battery("Small", "", 10),
    machine("Switch", "Small", 60, 30),
    battery("Big", "", 100),
    machine("Server", "Big", 100, 45, needs: ["Switch"]),
    machine("Recorder", "Big", 100, 90, needs: ["Server"]),
  ]) == ["9:30 to 9:15", "8:45 to 8:30", "7:15 to 7:00"]
}

test "a person's second step in a minute waits for the first, unless another person is free" {
  pair = [battery("UPS", "", 104), machine("A", "UPS", 100, 60), machine("B", "UPS", 100, 30)]
  expect moves(pair, crew: 1) == ["30:00 to 30:00", "30:30 to 30:30"]
  expect moves(pair, crew: 2) == ["30:00 to 30:00", "30:30 to 30:00"]
  pcs = List.filled_by(3, at => machine("PC {at}", "UPS", 100, 60))
  expect moves([battery("UPS", "", 104)] + pcs, crew: 1).sorted()
    == ["19:15 to 19:00", "19:45 to 19:30", "20:15 to 20:00"]
}

test "the extra second's wait for a cut stays" {
  items: List<Item> = [
    battery("UPS", "", 10),
    machine("PC", "UPS", 100, 300, needs: ["Switch"]),
    machine("Switch", "UPS", 99, 0),
  ]
  logger = [battery("Pack", "UPS", 10), machine("Logger", "Pack", 1, 0, policy: :until(5))]
  crew: Crew? = each(none, 8)
  expect moves(items, crew: crew) == ["1:00 to 1:00", "3:01 to 3:01"]
  expect moves(items + logger, crew: crew) == ["1:00 to 1:00", "3:01 to 3:01", "5:00 to 5:00"]
}
