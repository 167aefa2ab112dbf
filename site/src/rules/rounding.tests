import ./outcome { Outcome }
import ./plan { Plan }
import ./readings
import ./rescue
import ./ship { Item, Seconds, Ship }
import ./timetable { Timetable }
import ../testing/checks { expect_true_findings, expect_true_rescues, expect_true_trades }
import ../testing/fixtures { battery, machine, on_own_battery, ship_with, strip }
import ../testing/generators { Sample, ticked }
import ../testing/night { Night }
import ../testing/playback { puts_off_a_cut }
import ../words { clock }

// Each machine's start without the tick, and then with it.
fn moves(items: List<Item>, crew: Crew? = none, reaction: Seconds = 60) -> List<Text> {
  ship = Ship { ..ship_with(items, crew: crew), reaction_seconds: reaction }
  (exact, rounded) = (Plan.of(ship), Plan.of(Ship { ..ship, has_whole_minutes: true }))
  readings.machines(exact).map(at => "{clock(exact.start(at))} to {clock(rounded.start(at))}")
}

test "starts are rounded down, but not to before the time to react" {
  expect moves([]).is_empty()
  items = [
    battery("UPS", "", 100),
    machine("Logger", "UPS", 100, 90),
    machine("Display", "UPS", 100, 30, policy: :shed),
  ]
  expect moves(items, reaction: 90) == ["56:30 to 56:00", "1:30 to 1:30"]
  expect moves([battery("UPS", "", 4), machine("Logger", "UPS", 100, 30)], reaction: 90)
    == ["1:45 to 1:30"]
}

// Small ends at 10:00. Recorder is then off at 8:30, and Server at 9:15.
test "a machine still waits for all that rely on it, and for no longer" {
  expect moves([
    battery("Small", "", 10),
    machine("Switch", "Small", 60, 30),
    battery("Big", "", 100),
    machine("Server", "Big", 100, 45, needs: ["Switch"]),
    machine("Recorder", "Big", 100, 90, needs: ["Server"]),
  ]) == ["9:30 to 9:15", "8:45 to 8:30", "7:15 to 7:00"]
}

test "a person's second step in a minute waits for the first, unless another person is free" {
  pair = [battery("UPS", "", 104), machine("A", "UPS", 100, 60), machine("B", "UPS", 100, 30)]
  expect moves(pair, crew: 1) == ["30:00 to 30:00", "30:30 to 30:30"]
  expect moves(pair, crew: 2) == ["30:00 to 30:00", "30:30 to 30:00"]
  pcs = List.filled_by(3, at => machine("PC {at}", "UPS", 100, 60))
  expect moves([battery("UPS", "", 104)] + pcs, crew: 1).sorted()
    == ["19:15 to 19:00", "19:45 to 19:30", "20:15 to 20:00"]
}

test "the extra second's wait for a cut stays" {
  items: List<Item> = [
    battery("UPS", "", 10),
    machine("PC", "UPS", 100, 300, needs: ["Switch"]),
    machine("Switch", "UPS", 99, 0),
  ]
  logger = [battery("Pack", "UPS", 10), machine("Logger", "Pack", 1, 0, policy: :until(5))]
  crew: Crew? = each(none, 8)
  expect moves(items, crew: crew) == ["1:00 to 1:00", "3:01 to 3:01"]
  expect moves(items + logger, crew: crew) == ["1:00 to 1:00", "3:01 to 3:01", "5:00 to 5:00"]
}

fn night_at(ship: Ship, starts: List<Int>) -> Night {
  offs = List.filled_by(starts.size, at => starts[at] + ship.items[at].shutdown_seconds())
  Night.of(ship, Timetable { starts, offs })
}

fn expect_true_rounding(ship: Ship) {
  plan = Plan.of(ship)
  card = Night.of(ship, plan.outcome.timetable)
  exact = Night.planned(Ship { ..ship, has_whole_minutes: false })
  expect card.can_be_worked() and card.is_as_safe_as(exact)

  quickest = Outcome.quickest(plan.network, 0, ship.reaction_seconds).timetable
  var goals = exact.starts.map(start => max(start / 60 * 60, ship.reaction_seconds))
  for at in readings.machines(plan) {
    expect goals[at] <= card.starts[at] <= exact.starts[at]
    if exact.offs[at] <= exact.ends[at] { expect card.offs[at] <= card.ends[at] }
    if card.starts[at] == goals[at] { continue }

    // A start that misses its minute has a reason to, which may be the extra second.
    var starts = copy card.starts
    starts[at] = max(goals[at], card.ready(at))
    sooner = night_at(ship, starts)
    expect starts[at] == card.starts[at]
      or not (sooner.can_be_worked() and sooner.is_as_safe_as(exact))
      or (card.offs[at] == starts[at] + 1
        and puts_off_a_cut(ship.items, quickest.offs, at, starts[at]))
  }

  plain = night_at(ship, goals)
  if plain.can_be_worked() and plain.is_as_safe_as(exact) and not readings.counts_on_a_cut(plan) {
    expect card.starts == plain.starts
  }
}

test "a card is rounded as far as the rules allow, and no machine is the worse for it" (
  sample: Sample,
) {
  set_time_limit(120s)
  expect_true_rounding(ticked(sample))
}

test "a rounded card's findings agree with a blackout that's played out" (sample: Sample) {
  set_time_limit(120s)
  expect_true_findings(ticked(sample))
  if ticked(sample).crew is not none { expect_true_rescues(ticked(sample)) }
}

test "a rounded card's trades agree with blackouts that are played out" (sample: Sample) {
  set_time_limit(120s)
  expect_true_trades(ticked(sample))
}

// Sonar is lost, and is cut off at 7:29. Winch shares its battery, and starts at 1:15.
fn with_a_lost_sonar() -> Ship {
  items = [
    battery("Main", "", 30, own_watts: 30),
    battery("Pack", "Main", 4, own_watts: 40, max_watts: 600, usable_percent: 61),
    machine("Sonar", "Main", 23, 102, policy: :until(1), hands_on: 240),
    machine("Winch", "Main", 23, 34, hands_on: 60),
    machine("Logger", "Pack", 161, 0, policy: :until(4)),
    strip("Strip", "Pack"),
    battery("Spare", "Main", 32, own_watts: 40, max_watts: 700),
    machine("Radar", "Spare", 69, 136, needs: ["Sonar"], hands_on: 234),
    battery("Mini", "Spare", 28, own_watts: 40, max_watts: 500),
    machine("Modem", "Strip", 138, 34, needs: ["Sonar"], policy: :until(1), hands_on: 27),
  ]
  Ship { ..ship_with(items, margin: 31, crew: 1), reaction_seconds: 0 }
}

test "a cut follows from the new starts, unless another machine's turn counts on it" {
  var ship = Ship { ..with_a_lost_sonar(), has_whole_minutes: true }
  (sonar, winch, server) = (2, 3, 11)
  free = Plan.of(ship)
  expect [free.start(winch), free.end(sonar)].map(clock) == ["1:00", "7:37"]

  ship.items.push(battery("Rack", "", 20, own_watts: 40))
  ship.items.push(machine("Server", "Rack", 30, 30, policy: :shed, hands_on: 0))
  if edit ship.items[sonar].kind is :machine(it) { it.needs.push("Server") }
  held = Plan.of(ship)
  expect [held.start(winch), held.end(sonar), held.start(server)].map(clock)
    == ["1:15", "7:29", "7:29"]
  expect_true_rounding(ship)
}

// Winch's power ends at 9:30. It would be off at 9:45, and on whole minutes it's off just in time.
test "a machine that rounding saves is no longer lost" {
  items = on_own_battery("Sonar", 19, 240, policy: :shed)
    + on_own_battery("Winch", 19, 240, policy: :shed)
    + on_own_battery("Logger", 12, 30, needs: ["Sonar"], hands_on: 60)
    + on_own_battery("Radar", 14, 240, needs: ["Sonar", "Winch"], policy: :until(3))
    + on_own_battery("Modem", 17, 300, policy: :until(3), hands_on: 60)
  ship = Ship { ..ship_with(items, margin: 20, crew: 1), has_whole_minutes: true }
  (exact, rounded) = (Plan.of(Ship { ..ship, has_whole_minutes: false }), Plan.of(ship))
  expect readings.machines(exact).any(at => exact.is_cut(at) and not rounded.is_cut(at))
  expect_true_findings(ship)
}

// Winch has to start by 2:00. Two people get to it at 2:15, which is rounded to 2:00.
fn with_winch_due_by_two_minutes() -> Ship {
  items = on_own_battery("Sonar", 4, 30, hands_on: 60)
    + on_own_battery("Winch", 12, 240)
    + on_own_battery("Logger", 6, 30, policy: :until(3), hands_on: 60)
    + on_own_battery("Radar", 8, 0, hands_on: 60)
    + on_own_battery("Modem", 5, 30, needs: ["Radar"])
  ship_with(items, margin: 10, crew: 1)
}

// The same goes for this Winch, which also has to wait for Logger and Radar.
fn with_winch_waiting_for_two_others() -> Ship {
  items = on_own_battery("Sonar", 4, 0, policy: :until(3), hands_on: 60)
    + on_own_battery("Winch", 14, 300, policy: :until(3))
    + on_own_battery("Logger", 13, 30, needs: ["Winch"])
    + on_own_battery("Radar", 7, 0, needs: ["Winch"], policy: :until(3))
    + on_own_battery("Modem", 6, 0, needs: ["Sonar"])
  ship_with(items, margin: 10, crew: 1)
}

test "the crew that would save a machine goes by that crew's rounded card" {
  winch = 3
  for exact in [with_winch_due_by_two_minutes(), with_winch_waiting_for_two_others()] {
    rounded = Ship { ..exact, has_whole_minutes: true }
    expect rescue.find_all(exact, Plan.of(exact))[winch] == :by_crew(3)
    expect rescue.find_all(rounded, Plan.of(rounded))[winch] == :by_crew(2)
    expect_true_rescues(rounded)
  }
}
