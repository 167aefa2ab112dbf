import ../testing/fixtures { battery, machine, strip }

fn unattended(network: Network, margin: Margin = 0) -> List<Time> {
  find_ends(network, List.filled(network.size(), horizon), margin)
}

test "100 Wh carries 200 W for half an hour, and the mains carry nothing" {
  network = Network.of([
    battery("ups", "", 100, own_watts: 20),
    strip("strip", "ups"),
    machine("logger", "strip", 180, 0),
    machine("kettle", "", 2000, 0),
  ])
  expect unattended(network) == [1800, 1800, 1800, 0]
  expect unattended(network, margin: 10) == [1620, 1620, 1620, 0]
}

test "shedding one load stretches the time for the other" {
  network =
    Network.of([battery("ups", "", 100), machine("a", "ups", 100, 0), machine("b", "ups", 100, 0)])
  expect find_ends(network, [horizon, 600, horizon], 0) == [3000, 3000, 3000]
}

test "a battery that's plugged into another takes over when that's empty" {
  network = Network.of([
    battery("outer", "", 100), battery("inner", "outer", 50), machine("gps", "inner", 100, 0),
  ])
  ends = unattended(network)
  expect ends == [3600, 5400, 5400]
  expect feeds(network, ends, 0, 2, 3599) and not feeds(network, ends, 1, 2, 3599)
  expect feeds(network, ends, 1, 2, 3600) and not feeds(network, ends, 0, 2, 3600)
}

test "a battery trips only if its load is over its rating when its shift starts" {
  network = Network.of([
    battery("outer", "", 100, max_watts: 400),
    battery("inner", "outer", 100, max_watts: 399),
    machine("a", "inner", 300, 0),
    machine("b", "inner", 100, 0),
  ])
  expect unattended(network) == [900, 900, 900, 900]
  expect find_ends(network, [horizon, horizon, 900, horizon], 0) == [900, 4500, 4500, 4500]
}

test "an idle battery lasts the day, and a flat one no time" {
  network = Network.of([battery("idle", "", 1), battery("flat", "", 0, own_watts: 1)])
  expect unattended(network) == [horizon, 0]
}

expect capacity(Battery { watt_hours: 100, usable_percent: 80, own_watts: 0, max_watts: 0 }, 25)
  == 60 * 3600
