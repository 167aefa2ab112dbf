// Generated ships on which a switch's power ends at about the time that its users are off.
import random
import ./blackout { expect_true_findings, play, reliants_of }
import ./findings
import ./plan { Plan }
import ./ship { Ship }
import ../explain
import ../testing/fixtures { battery, machine, ship_with }

// Each watt-hour carries Switch for a minute, and Camera for the same. One person can be at another
// machine for long enough that either is dark before its turn.
pub fn near_thing(seed: u32) -> Ship {
  var rng = random.new(seed)
  items = [
    battery("Rack", "", 4 + rng.below(3), own_watts: 1),
    machine("Switch", "Rack", 60, [0, 0, 0, 30][rng.below(4)]),
    battery("Pack", "", 3 + rng.below(5), own_watts: 1),
    machine("Camera", ["Rack", "Pack", "Pack"][rng.below(3)], 60, 0, needs: ["Switch"]),
    battery("Big", "", 30, own_watts: 30),
    machine("Disk", "Big", 100, 0, needs: ["Switch"], hands_on: rng.below(200)),
    machine("Recorder", "Big", 100, rng.below(300), needs: ["Disk"], hands_on: rng.below(400)),
  ]
  ship = ship_with(items, margin: rng.below(51), crew: 1)
  Ship { ..ship, has_whole_minutes: rng.chance(0.3) }
}

test "with the all-clear, weaker batteries leave no machine on without one that it relies on" (
  seed: u32,
) {
  ship = near_thing(seed)
  (items, plan) = (ship.items, Plan.of(ship))
  expect_true_findings(ship)
  if explain.verdict(plan, findings.find_all(plan)).severity != :note { return }
  weak = play(items, plan.timetable.offs, margin: ship.margin_percent).ends
  for support, item in items {
    for at in reliants_of(items, item) { expect min(plan.off(at), weak[at]) <= weak[support] }
  }
}
