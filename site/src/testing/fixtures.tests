// Short ways to write an outline in a test. An item's id is also its name, and "" is the mains.
import ../rules/ship {
  Battery, Crew, Item, Kind, Machine, Margin, Percent, Policy, Seconds, Ship, WattHours, Watts,
}

fn item(id: Str, parent: Str, kind: Kind) -> Item {
  Item { id, name: id, parent: if parent.is_empty() { none } else { parent }, kind }
}

pub fn battery(
  id: Str,
  parent: Str,
  watt_hours: WattHours,
  own_watts: Watts = 0,
  max_watts: Watts = 100_000,
  usable_percent: Percent = 100,
) -> Item {
  item(id, parent, :battery(Battery { watt_hours, usable_percent, own_watts, max_watts }))
}

pub fn strip(id: Str, parent: Str) -> Item { item(id, parent, :strip) }

pub fn machine(
  id: Str,
  parent: Str,
  watts: Watts,
  shutdown_seconds: Seconds,
  needs: List<Text> = [],
  policy: Policy = :keep,
  hands_on: Seconds = 30,
) -> Item {
  details = Machine { role: :computer, watts, shutdown_seconds, hands_on_seconds: hands_on, needs }
  item(id, parent, :machine(details.with_policy(policy)))
}

// A machine, after a battery that carries it alone for 30 s with each watt-hour.
pub fn on_own_battery(
  id: Str,
  watt_hours: WattHours,
  shutdown_seconds: Seconds,
  needs: List<Text> = [],
  policy: Policy = :keep,
  hands_on: Seconds = 30,
) -> List<Item> {
  [
    battery("{id}'s UPS", "", watt_hours, own_watts: 20),
    machine(
      id,
      "{id}'s UPS",
      100,
      shutdown_seconds,
      needs: needs,
      policy: policy,
      hands_on: hands_on,
    ),
  ]
}

// The crew takes a minute to react.
pub fn ship_with(items: List<Item>, margin: Margin = 0, crew: Crew? = none) -> Ship {
  Ship { name: "RV Test", reaction_seconds: 60, margin_percent: margin, crew, items }
}

pub fn with_kept_machines_shed(take ship: Ship) -> Ship {
  for edit item in ship.items {
    if edit item.kind is :machine(it) and it.policy() is :keep { it.is_shed = true }
  }

  ship
}

pub fn with_shed(take ship: Ship, at: Size, is_shed: Bool) -> Ship {
  if edit ship.items[at].kind is :machine(it) { it.is_shed = is_shed }
  ship
}
