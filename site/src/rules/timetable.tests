import ../testing/fixtures { machine }

test "a machine waits for the slowest of those that need it, and for its own time" {
  network = Network.of([
    machine("switch", "", 1, 5),
    machine("disk", "", 1, 100, needs: ["switch"]),
    machine("slow", "", 1, 90, needs: ["disk"]),
    machine("quick", "", 1, 10, needs: ["disk"]),
  ])
  ends: List<Time> = [999, 999, 999, 999]
  expect Timetable.of(network, [60, 60, 60, 60], ends)
    == Timetable { starts: [250, 150, 60, 60], offs: [255, 250, 150, 70] }
  expect Timetable.of(network, [900, 60, 60, 300], ends).starts == [900, 310, 60, 300]
}
