import ../testing/fixtures { battery, machine, strip }

test "an outlet carries all that's nested under it" {
  network = Network.of([
    battery("ups", "", 100),
    strip("strip", "ups"),
    machine("logger", "strip", 50, 10),
    machine("kettle", "", 2000, 0),
  ])
  expect network.parents == [none, 0, 1, none]
  expect network.carried == [[0, 1, 2], [1, 2], [2], [3]]
}

test "an outline that couldn't be wired is refused" {
  expect Network.of([strip("a", ""), strip("a", "")]) fails Flaw.repeated_id
  expect Network.of([strip("a", "nowhere")]) fails Flaw.bad_outlet
  expect Network.of([strip("a", "a")]) fails Flaw.bad_outlet
  expect Network.of([strip("a", "b"), strip("b", "a")]) fails Flaw.bad_outlet
  expect Network.of([machine("a", "", 1, 1), strip("b", "a")]) fails Flaw.bad_outlet
}

test "an outline has up to 200 items" {
  expect Network.of(List.filled_by(200, at => strip("{at}", ""))).size() == 200
  expect Network.of(List.filled_by(201, at => strip("{at}", ""))) fails Flaw.too_many_items
}

test "a machine relies on what it needs, and on all that those need" {
  network = Network.of([
    machine("switch", "", 1, 1),
    machine("disk", "", 1, 1, needs: ["switch"]),
    machine("logger", "", 1, 1, needs: ["disk"]),
    machine("kettle", "", 1, 1),
  ])
  expect network.dependents == [[1], [2], [], []]
  expect network.reliants == [[1, 2], [2], [], []]
  expect network.stop_order == [2, 1, 0, 3]
}

test "needs that could never be met are refused" {
  a = machine("a", "", 1, 1, needs: ["b"])
  expect Network.of([a]) fails Flaw.bad_need
  expect Network.of([a, strip("b", "")]) fails Flaw.bad_need
  expect Network.of([a, machine("b", "", 1, 1, needs: ["a"])]) fails Flaw.circular_needs
  expect Network.of([machine("b", "", 1, 1, needs: ["b"])]) fails Flaw.circular_needs
}

test "a chain has up to eight batteries" {
  chain = List.filled_by(9, at => battery("{at}", if at == 0 { "" } else { "{at - 1}" }, 10))
  expect Network.of(chain[..8]).size() == 8
  expect Network.of(chain) fails Flaw.long_chain
}
