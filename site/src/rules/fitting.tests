import ./wiring { positions }
import ../testing/fixtures { machine }

fn starts(
  crew: Crew,
  wishes: List<Int>,
  end: Time = 999,
  gives_up_first: Bool = false,
) -> List<Int> {
  network = Network.of([
    machine("first", "", 1, 100, hands_on: 40),
    machine("second", "", 1, 10),
    machine("remote", "", 1, 10, hands_on: 0),
    machine("last", "", 1, 10),
  ])
  fit(network, crew, positions(4), wishes, List.filled(4, end), [
    gives_up_first,
    false,
    false,
    false,
  ]).starts
}

test "a machine takes the first gap that's long enough, and moves none that came before it" {
  expect starts(1, [100, 100, 100, 70]) == [100, 140, 100, 70]
  expect starts(1, [100, 100, 100, 71]) == [100, 140, 100, 170]
  expect starts(2, [100, 110, 100, 80]) == [100, 110, 100, 80]
  expect starts(2, [100, 110, 100, 81]) == [100, 110, 100, 140]
}

test "a machine stops waiting for a person once it's dark" {
  expect starts(1, [100, 100, 100, 130], end: 120) == [100, 120, 100, 130]
}

test "a machine waits for those that need it, until they're off or cut" {
  network = Network.of([machine("disk", "", 1, 10), machine("pc", "", 1, 100, needs: ["disk"])])
  expect fit(network, 1, [1, 0], [60, 60], [999, 999], [false, false]).starts == [160, 60]
  expect fit(network, 1, [1, 0], [60, 60], [999, 120], [false, false]).starts == [120, 60]
}

test "a machine that's given up takes only a gap that the others leave" {
  expect starts(1, [100, 139, 100, 0], end: 150, gives_up_first: true) == [150, 139, 100, 0]
  expect starts(1, [100, 140, 100, 0], end: 150, gives_up_first: true) == [100, 140, 100, 0]
}
