import ./fixtures { battery, machine, ship_with }

// Kept, the recorder and the sonar are both off at 30:00, and the switch follows the recorder. With
// the recorder off at 2:00, the sonar has 348,000 watt-seconds, or 58:00.
test "a trade has the losses as well as the gains, largest gain first" {
  ship = ship_with([
    battery("closet", "", 1000),
    machine("switch", "closet", 10, 0, policy: :shed),
    battery("ups", "", 100),
    machine("recorder", "ups", 100, 60, needs: ["switch"]),
    machine("sonar", "ups", 100, 0),
  ])
  expect trade(ship, Plan.of(ship), 3) == Trade {
    given_up: 1680,
    gains: [Gain { name: "sonar", seconds: 1680 }, Gain { name: "switch", seconds: -1680 }],
  }
}
