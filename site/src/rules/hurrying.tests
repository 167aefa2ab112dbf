import ./findings
import ./plan { Plan }
import ./ship { Item, Margin, Ship }
import ./steps
import ../testing/fixtures { battery, machine, ship_with }
import ../words { clock }

// Each machine's row on the card. It says "lost" if the findings name the machine as cut off.
fn card(items: List<Item>, margin: Margin = 0, reaction: Seconds = 60) -> List<Text> {
  plan = Plan.of(Ship { ..ship_with(items, margin: margin), reaction_seconds: reaction })
  steps.in_card_order(plan).map(at => {
    fate = if findings.has_trouble(plan, :cut_off, at) {
      "lost"
    } else if findings.has_trouble(plan, :dropped_early, at)
        or findings.has_trouble(plan, :dropped, at) {
      "dropped"
    } else {
      "off"
    }

    "{plan.item(at).name} {clock(plan.start(at))}, {fate} {clock(plan.on_until(at))}"
  })
}

test "a shed server doesn't wait for a dead machine, which leaves more for the others" {
  expect card([
    battery("UPS", "", 100),
    machine("Server", "UPS", 500, 60, policy: :shed),
    machine("Logger", "UPS", 50, 30),
    machine("PC", "", 150, 300, needs: ["Server"]),
  ]) == ["PC 1:00, lost 0:00", "Server 1:00, off 2:00", "Logger 1:39:30, off 1:40:00"]
}

// Its power ends at 3:00.
fn doomed_recorder() -> List<Item> {
  [battery("Small", "", 10), machine("Recorder", "Small", 200, 300, needs: ["Server"])]
}

test "a server waits until a recorder is cut off, even if that leaves it a second short" {
  items = doomed_recorder() + [battery("Big", "", 25)]
  expect card(items + [machine("Server", "Big", 300, 120)])
    == ["Recorder 1:00, lost 3:00", "Server 3:00, off 5:00"]
  expect card(items + [machine("Server", "Big", 300, 121)])
    == ["Recorder 1:00, lost 3:00", "Server 3:00, lost 5:00"]
}

test "the safety margin doesn't bring forward the cut that a server waits for" {
  big = [battery("Big", "", 100), machine("Server", "Big", 300, 120, policy: :shed)]
  expect card(doomed_recorder() + big, margin: 50)
    == ["Recorder 1:00, lost 3:00", "Server 3:00, off 5:00"]
}

test "a need through a dead machine still counts" {
  expect card([
    battery("UPS", "", 100),
    machine("Recorder", "UPS", 100, 120, needs: ["Switch"]),
    machine("Server", "UPS", 100, 60, policy: :shed),
    machine("Switch", "", 20, 30, needs: ["Server"]),
  ]) == ["Recorder 1:00, off 3:00", "Switch 3:00, lost 0:00", "Server 3:00, off 4:00"]
}

test "a machine that's saved by an earlier stop is waited for in full" {
  expect card([
    battery("UPS", "", 30),
    machine("Server", "UPS", 300, 60, policy: :shed),
    machine("Recorder", "UPS", 100, 300, needs: ["Switch"], policy: :shed),
    battery("Closet", "", 100),
    machine("Switch", "Closet", 20, 30, policy: :shed),
    machine("PC", "", 150, 300, needs: ["Server"]),
  ])
    == [
      "Recorder 1:00, off 6:00",
      "PC 1:00, lost 0:00",
      "Server 1:00, off 2:00",
      "Switch 6:00, off 6:30",
    ]
}

test "a battery isn't drained to be rid of a recorder, though that would save the server" {
  expect card([
    battery("Small", "", 10),
    machine("Recorder", "Small", 100, 600, needs: ["Server"]),
    machine("Wall", "Small", 200, 0),
    battery("Big", "", 25),
    machine("Server", "Big", 300, 120),
  ]) == ["Recorder 1:00, lost 4:00", "Wall 1:00, off 1:00", "Server 4:00, lost 5:00"]
}

test "a switch waits out a trip that stopping it would prevent" {
  items = [
    battery("UPS", "", 100, max_watts: 300),
    machine("PC", "UPS", 200, 60, needs: ["Switch"]),
    machine("Switch", "UPS", 200, 0),
  ]
  expect card(items, reaction: 0) == ["PC 0:00, lost 0:00", "Switch 0:01, dropped 0:00"]
  plan = Plan.of(Ship { ..ship_with(items), reaction_seconds: 0 })
  expect findings.has_trouble(plan, :overloaded, 0)
}

// At 3:00, the battery has nothing left after 200 W, and 180 watt-seconds after 199 W.
test "a switch stops in the second of a cut, unless that would leave enough for another second" {
  items = [battery("UPS", "", 10), machine("PC", "UPS", 100, 300, needs: ["Switch"])]
  expect card(items + [machine("Switch", "UPS", 100, 0)])
    == ["PC 1:00, lost 3:00", "Switch 3:00, off 3:00"]
  expect card(items + [machine("Switch", "UPS", 99, 0)])
    == ["PC 1:00, lost 3:00", "Switch 3:01, dropped 3:00"]
}

// With Logger off at 1:00, UPS has 120 watt-seconds left at 3:00. Keeping it uses those up.
test "a switch isn't given its second back by running the battery down" {
  expect card([
    battery("UPS", "", 10),
    machine("PC", "UPS", 100, 300, needs: ["Switch"]),
    machine("Switch", "UPS", 99, 0),
    battery("Pack", "UPS", 10),
    machine("Logger", "Pack", 1, 0, policy: :until(5)),
  ]) == ["PC 1:00, lost 3:00", "Switch 3:01, dropped 3:00", "Logger 5:00, off 5:00"]
}

test "a switch that's free to stop prevents a trip, though another machine was waiting for it" {
  items = [
    battery("Closet", "", 100),
    machine("Disk", "Closet", 100, 0, policy: :shed),
    battery("UPS", "", 100, max_watts: 300),
    machine("Logger", "UPS", 200, 60, needs: ["Disk"], policy: :shed),
    machine("Switch", "UPS", 200, 0),
    machine("Hub", "", 10, 30, needs: ["Switch"]),
    machine("PC", "", 150, 300, needs: ["Hub"]),
  ]
  expect card(items, reaction: 0) == [
    "Logger 0:00, off 1:00",
    "PC 0:00, lost 0:00",
    "Hub 0:00, lost 0:00",
    "Switch 0:00, off 0:00",
    "Disk 1:00, off 1:00",
  ]
}

test "a server's battery isn't saved up for the shutdown of a machine that's dead" {
  expect card([
    battery("UPS", "", 20, own_watts: 20),
    machine("Server", "UPS", 280, 120),
    machine("PC", "", 150, 3600, needs: ["Server"]),
  ]) == ["PC 1:00, lost 0:00", "Server 2:00, off 4:00"]
}

test "a server waits for a recorder whose battery is just within its rated output" {
  expect card([
    battery("UPS", "", 200, own_watts: 15, max_watts: 600),
    machine("Recorder", "UPS", 590, 120, needs: ["Server"], policy: :shed),
    battery("Rack", "", 200),
    machine("Server", "Rack", 100, 60, policy: :shed),
  ]) == ["Recorder 1:00, off 3:00", "Server 3:00, off 4:00"]
}
