import ./ship { Item, Margin }
import ../testing/fixtures { battery, machine, ship_with }

fn troubles(items: List<Item>, margin: Margin = 0) -> List<Text> {
  plan = Plan.of(ship_with(items, margin: margin))
  find_all(plan).map(finding => "{plan.item(finding.subject).name} {finding.trouble.name}")
}

// The battery carries the disk for 360 seconds, of which the crew takes 60.
test "a machine is named if it's a second too slow, and not if it just makes it" {
  ups = battery("ups", "", 10)
  expect troubles([ups, machine("disk", "ups", 100, 300)]).is_empty()
  expect troubles([ups, machine("disk", "ups", 100, 301)]) == ["disk cut_off"]
  expect troubles([ups, machine("disk", "ups", 100, 300)], margin: 10) == ["disk tight"]
}

test "on the mains, only a machine that needs a shutdown comes to harm" {
  expect troubles([machine("lamp", "", 10, 0), machine("pc", "", 10, 1)])
    == ["pc cut_off", "lamp dropped"]
}

test "an overloaded battery is named with its victims" {
  expect troubles([battery("ups", "", 999, max_watts: 99), machine("pc", "ups", 100, 5)])
    == ["pc cut_off", "ups overloaded"]
  expect troubles([battery("ups", "", 999, max_watts: 100), machine("pc", "ups", 100, 5)])
    .is_empty()
}

fn recorder_with_switch_in(outlet: Str) -> List<Item> {
  [
    battery("small", "", 10),
    machine("switch", outlet, 60, 0),
    battery("large", "", 1000),
    machine("disk", "large", 100, 60, needs: ["switch"]),
    machine("recorder", "large", 100, 60, needs: ["disk"]),
  ]
}

test "a recorder that would outlive its switch is exposed, even through another machine" {
  items = recorder_with_switch_in("small")
  expect troubles(items) == ["switch outlived"]
  expect outliving(Plan.of(ship_with(items)), 1) == [3, 4]
  expect troubles([
    battery("ups", "", 99),
    machine("switch", "ups", 9, 0),
    machine("pc", "ups", 9, 9, needs: ["switch"]),
  ]).is_empty()
}

test "a switch on the mains strands all that rely on it" {
  items = recorder_with_switch_in("")
  expect troubles(items) == ["switch strands", "switch dropped"]
  expect stranded(Plan.of(ship_with(items)), 1) == [3, 4]
}

// Both would outlive the switch, and the display shares the recorder's disk.
test "a machine that doesn't rely on a switch is neither exposed nor stopped for it" {
  items = [
    battery("small", "", 10),
    machine("switch", "small", 60, 0),
    battery("large", "", 100),
    machine("disk", "large", 0, 0),
    machine("recorder", "large", 0, 60, needs: ["switch", "disk"]),
    machine("display", "large", 100, 0, needs: ["disk"]),
  ]
  plan = Plan.of(ship_with(items))
  expect troubles(items) == ["switch outlived"] and outliving(plan, 1) == [4]
  expect (plan.off(4), plan.off(5)) == (600, 3600)
}

test "a machine that can't stop cleanly gets no second finding for its set time" {
  expect troubles([machine("pc", "", 10, 1, policy: :until(30))]) == ["pc cut_off"]
}

// The hub's power ends at 1:00, and its turn comes after the disk's shutdown, at 3:00.
test "a machine that loses power in the very second of its set time hasn't missed it" {
  others = [
    battery("large", "", 100),
    machine("disk", "large", 100, 120, needs: ["hub"]),
    battery("small", "", 1),
  ]
  expect troubles(others + [machine("hub", "small", 60, 0, policy: :until(1))])
    == ["hub strands", "hub dropped"]
  expect troubles(others + [machine("hub", "small", 61, 0, policy: :until(1))])
    == ["hub strands", "hub dropped_early"]
}
