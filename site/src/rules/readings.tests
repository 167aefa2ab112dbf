import ./fixtures { battery, machine, ship_with }

test "the inner battery stays full until the outer one is empty" {
  plan = Plan.of(ship_with([
    battery("outer", "", 10),
    battery("inner", "outer", 10),
    machine("gps", "inner", 60, 60, policy: :until(14)),
  ]))
  expect finish(plan) == 900 and full_load(plan, 0) == 60
  times: List<Time> = [0, 300, 600, 750, 2000]
  expect times.map(time => percent_left(plan, 0, time)) == [100.0, 50.0, 0.0, 0.0, 0.0]
  expect times.map(time => percent_left(plan, 1, time)) == [100.0, 100.0, 100.0, 75.0, 50.0]
}
