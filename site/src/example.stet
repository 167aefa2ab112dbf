// The ship that a first visit shows. It has a few faults on purpose, for the page to find.
import ./rules/ship {
  Battery, Item, Machine, Percent, Policy, Role, Seconds, Ship, WattHours, Watts,
}

pub fn ship() -> Ship {
  Ship { name: "RV Storm Petrel", items: main_lab() + network_closet() + gravity_lab() + wet_lab() }
}

fn main_lab() -> List<Item> {
  [
    battery("main-ups", "Main lab UPS", 720, 80, 35, 2700),
    Item { id: "rack", name: "Rack strip", parent: "main-ups", kind: :strip },
    machine("server", "Data server", "rack", Machine {
      role: :storage,
      watts: 320,
      shutdown_seconds: 240,
      needs: ["switch"],
      instruction: "Run poweroff, and wait for the disk lights to go out.",
    }),
    machine("multibeam", "Multibeam recorder", "rack", Machine {
      role: :recorder,
      watts: 260,
      shutdown_seconds: 120,
      needs: ["server", "gps"],
      instruction: "Stop pinging, close the survey line, then shut down.",
    }),
    machine("workstation", "Processing PC", "rack", load(:computer, 450, 90, :shed, needs: [
      "server",
    ])),
    Item { id: "bench", name: "Bench strip", parent: "main-ups", kind: :strip },
    machine("ctd-pc", "CTD computer", "bench", load(:computer, 110, 60, :until(12), needs: [
      "ctd",
    ])),
    machine("ctd", "CTD deck unit", "bench", load(:instrument, 130, 30, :shed)),
    machine("wall", "Video wall", "bench", load(:display, 480, 0, :keep)),
  ]
}

fn network_closet() -> List<Item> {
  [
    battery("closet-ups", "Network closet UPS", 150, 70, 15, 600),
    machine("switch", "Core switch", "closet-ups", load(:network, 120, 15, :shed)),
    machine(
      "satellite",
      "Satellite terminal",
      "closet-ups",
      load(:network, 240, 45, :until(4), needs: ["switch"]),
    ),
  ]
}

fn gravity_lab() -> List<Item> {
  [
    battery("gravity-ups", "Gravity lab UPS", 170, 80, 20, 900),
    machine("gravimeter", "Gravimeter", "gravity-ups", Machine {
      role: :instrument,
      watts: 220,
      shutdown_seconds: 300,
      instruction: "Clamp the beam before the platform stops.",
    }),
    Item { ..battery("nav-pack", "Navigation pack", 38, 90, 5, 150), parent: "gravity-ups" },
    machine("gps", "GPS and motion unit", "nav-pack", load(:instrument, 45, 15, :keep)),
    machine("nav-logger", "Navigation logger", "nav-pack", load(:recorder, 55, 60, :keep, needs: [
      "gps",
    ])),
  ]
}

fn wet_lab() -> List<Item> {
  [
    battery("wet-ups", "Wet lab UPS", 40, 35, 10, 400),
    machine("adcp", "ADCP recorder", "wet-ups", load(:recorder, 200, 270, :until(5))),
  ]
}

fn battery(
  id: Str,
  name: Str,
  watt_hours: WattHours,
  usable_percent: Percent,
  own_watts: Watts,
  max_watts: Watts,
) -> Item {
  cells = Battery { watt_hours, usable_percent, own_watts, max_watts }
  Item { id, name, parent: none, kind: :battery(cells) }
}

fn machine(id: Str, name: Str, parent: Str, details: Machine) -> Item {
  Item { id, name, parent, kind: :machine(details) }
}

fn load(
  role: Role,
  watts: Watts,
  shutdown_seconds: Seconds,
  policy: Policy,
  needs: List<Text> = [],
) -> Machine {
  Machine { role, watts, shutdown_seconds, needs }.with_policy(policy)
}
