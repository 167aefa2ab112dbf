import ./ship { Margin, Policy }
import ../testing/fixtures { battery, machine, ship_with }

// The battery holds 360,000 watt-seconds, and each machine takes a minute to stop.
fn starts_of_pair(first: Policy, second: Policy, margin: Margin = 0) -> (Int, Int) {
  items = [
    battery("ups", "", 100),
    machine("a", "ups", 100, 60, policy: first),
    machine("b", "ups", 100, 60, policy: second),
  ]
  plan = Plan.of(ship_with(items, margin: margin))
  (plan.start(1), plan.start(2))
}

test "machines that are kept share the time equally, less the margin" {
  expect starts_of_pair(:keep, :keep) == (1740, 1740)
  expect starts_of_pair(:keep, :keep, margin: 50) == (840, 840)
}

test "shedding one machine gives its share to the other" {
  expect starts_of_pair(:shed, :keep) == (60, 3420)
}

test "a set time is served first, but never at the cost of a clean stop" {
  expect starts_of_pair(:until(10), :keep) == (600, 2880)
  expect starts_of_pair(:until(50), :keep) == (3000, 480)
  expect starts_of_pair(:until(90), :keep) == (3420, 60)
  expect starts_of_pair(:until(0), :shed) == (60, 60)
}

test "a recorder with hours of battery stops in time for its switch" {
  plan = Plan.of(ship_with([
    battery("small", "", 10),
    machine("switch", "small", 60, 30),
    battery("large", "", 1000),
    machine("recorder", "large", 100, 120, needs: ["switch"]),
    machine("gravimeter", "large", 100, 30),
  ]))
  expect (plan.start(3), plan.start(1), plan.off(1)) == (450, 570, 600)
  expect plan.start(4) == 35_400
}

test "a machine that can't be saved goes at once, with all else on its battery, and no more" {
  plan = Plan.of(ship_with([
    battery("small", "", 10),
    machine("slow", "small", 100, 600),
    machine("neighbor", "small", 10, 0),
    battery("other", "", 100),
    machine("bystander", "other", 100, 0),
  ]))
  expect (plan.start(1), plan.start(2), plan.start(4)) == (60, 60, 3600)
}

test "an empty ship has an empty plan, and a tiny load is planned for one day" {
  expect Plan.of(ship_with([])).outcome.ends.is_empty()
  plan = Plan.of(ship_with([battery("ups", "", 1_000_000), machine("clock", "ups", 1, 60)]))
  expect plan.off(1) == 86_400
}

// The outer battery carries 200 W for 1,800 seconds, and then the inner one 100 W for 3,600.
test "a machine with a second battery isn't stopped to cover a neighbor's long shutdown" {
  plan = Plan.of(ship_with([
    battery("outer", "", 100),
    machine("gravimeter", "outer", 100, 300),
    battery("inner", "outer", 100),
    machine("gps", "inner", 100, 15),
  ]))
  expect (plan.off(1), plan.off(3)) == (1800, 5400)
}

// The switch dies at 300 seconds, while the disk is still waiting for the slow machine.
test "a recorder stops in time for a switch that's two needs away, even if the disk between can't" {
  plan = Plan.of(ship_with([
    battery("small", "", 10),
    machine("switch", "small", 120, 0),
    battery("large", "", 1000),
    machine("disk", "large", 100, 60, needs: ["switch"]),
    machine("slow", "large", 100, 600, needs: ["disk"]),
    machine("recorder", "large", 100, 60, needs: ["disk"]),
  ]))
  expect plan.off(5) == 300
}
