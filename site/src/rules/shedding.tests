import ../testing/checks { expect_true_trades }
import ../testing/fixtures { battery, machine, ship_with, with_shed }
import ../testing/generators { Trial, Watch, build, close_call, crewed }

// Kept, the recorder and the sonar are both off at 30:00, and the switch follows the recorder. With
// the recorder off at 2:00, the sonar has 348,000 watt-seconds, or 58:00.
test "a trade has the losses as well as the gains, largest gain first" {
  ship = ship_with([
    battery("closet", "", 1000),
    machine("switch", "closet", 10, 0, policy: :shed),
    battery("ups", "", 100),
    machine("recorder", "ups", 100, 60, needs: ["switch"]),
    machine("sonar", "ups", 100, 0),
  ])
  expect trade(ship, Plan.of(ship), 3) == Trade {
    given_up: 1680,
    gains: [Gain { name: "sonar", seconds: 1680 }, Gain { name: "switch", seconds: -1680 }],
  }
}

test "a crew's trades agree with blackouts that are played out" (watch: Watch) {
  set_time_limit(120s)
  expect_true_trades(crewed(watch))
}

test "the trades in a close call agree with blackouts that are played out" (seed: u32) {
  set_time_limit(120s)
  expect_true_trades(close_call(seed))
}

// With enough people, shedding neither causes trouble nor eases it.
test "with the crew blank, a trade is just the change in each machine's time to stop" (
  trial: Trial,
) {
  set_time_limit(120s)
  ship = build(trial)
  plan = Plan.of(ship)
  machines = readings.machines(plan)
  for at in machines {
    (kept, shed) = (Plan.of(with_shed(ship, at, false)), Plan.of(with_shed(ship, at, true)))
    gains = machines
      .filter(it => it != at and shed.start(it) != kept.start(it))
      .map(it => Gain { name: ship.items[it].name, seconds: shed.start(it) - kept.start(it) })
    expect trade(ship, plan, at) == Trade {
      given_up: kept.start(at) - shed.start(at),
      gains: gains.sorted_by(it => -it.seconds),
    }
  }
}
