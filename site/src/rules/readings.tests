import ../testing/fixtures { battery, machine, ship_with }

test "the inner battery stays full until the outer one is empty" {
  plan = Plan.of(ship_with([
    battery("outer", "", 10),
    battery("inner", "outer", 10),
    machine("gps", "inner", 60, 60, policy: :until(14)),
  ]))
  expect finish(plan) == 900 and full_load(plan, 0) == 60
  times: List<Time> = [0, 300, 600, 750, 2000]
  expect times.map(time => percent_left(plan, 0, time)) == [100.0, 50.0, 0.0, 0.0, 0.0]
  expect times.map(time => percent_left(plan, 1, time)) == [100.0, 100.0, 100.0, 75.0, 50.0]
}

test "a worn battery's gauge counts only its usable charge" {
  plan =
    Plan.of(ship_with([battery("ups", "", 20, usable_percent: 50), machine("gps", "ups", 60, 0)]))
  expect percent_left(plan, 0, 450) == 25.0
}

test "a load that's off as the next battery takes over never draws from it" {
  plan = Plan.of(ship_with([
    battery("outer", "", 10), battery("inner", "outer", 10), machine("gps", "inner", 60, 0),
  ]))
  expect sources(plan, 2, 600) == [0] and sources(plan, 2, 601) == [0, 1]
}
