// The generated ships. A test takes a Trial, a Watch or a seed, and has one of these make its ship.
import random
import ./fixtures { battery, machine, ship_with, strip }
import ../rules/ship { Item, Margin, Percent, Policy, Seconds, Ship }
import ../rules/wiring { positions }

pub type Small = Int where 0 <= it <= 9

// `wear` is the part of a battery that isn't usable.
pub type Shape =
  | ups(size: Small, rating: Small, wear: Percent)
  | bar
  | load(watts: Small, time: Small, wanted: Small)

pub data Sketch { shape: Shape, outlet: Small, need: Small, other_need: Small }
pub type Sketches = List<Sketch> where it.size <= 9

pub data Voyage {
  sketches: Sketches,
  wear: Percent,
  reaction: Seconds,
  margin: Margin,
  is_sorted: Bool,
}

// A generated Voyage can have any figures, but is often small or hopeless. A busy one never is.
pub type Trial = any_figures(Voyage) | busy(seed: u32)

// Round figures come up often, since they make the ties in which a second matters.
fn busy_voyage(seed: u32) -> Voyage {
  var rng = random.new(seed)
  var sketches = List<Sketch>()
  for _ in 0..9 {
    (first, second, third) = (small(edit rng), small(edit rng), small(edit rng))
    shape: Shape = match small(edit rng) {
      0..=2 => :ups(first, second, wear(edit rng))
      3 => :bar
      else => :load(first, second, third)
    }

    (outlet, need, other_need) = (small(edit rng), small(edit rng), small(edit rng))
    sketches.push(Sketch { shape, outlet, need, other_need })
  }

  reaction = [0, 60, rng.below(300)][rng.below(3)]
  Voyage {
    sketches,
    wear: wear(edit rng),
    reaction,
    margin: rng.below(51),
    is_sorted: rng.chance(0.5),
  }
}

fn small(edit rng: random.Rng) -> Small { rng.below(10) }

fn wear(edit rng: random.Rng) -> Percent { rng.below(2) * rng.below(60) }

// Every ship has at least one battery, and most items are plugged into something. Each id begins
// with `room`.
pub fn build(trial: Trial, room: Str = "") -> Ship {
  voyage = match trial {
    :any_figures(it) => it
    :busy(seed) => busy_voyage(seed)
  }

  var items: List<Item> = [
    battery("{room}main", "", 30, own_watts: 30, usable_percent: 100 - voyage.wear),
  ]
  for at, sketch in voyage.sketches {
    id = "{room}{at}"
    outlets = items.filter(item => not item.is_machine())
    parent = if sketch.outlet == 9 { "" } else { outlets[sketch.outlet % outlets.size].id }
    machines = items.filter(item => item.is_machine())
    needs = [sketch.need, sketch.other_need].filter_map(pick => copy machines.get(pick)?.id)
    items.push(match sketch.shape {
      :ups(size, rating, worn) => battery(
        id,
        parent,
        size * 4,
        own_watts: 40,
        max_watts: 1000 - rating * 100,
        usable_percent: 100 - worn,
      )
      :bar => strip(id, parent)
      :load(watts, time, wanted) =>
        machine(id, parent, watts * 23, time * 17, needs: needs, policy: policy(wanted))
    })
  }

  // Without this, no machine would need one that's listed after it.
  if voyage.is_sorted {
    items.sort_by(item => if item.is_machine() { item.watts() } else { -1 })
  }

  Ship { name: "RV Test", reaction_seconds: voyage.reaction, margin_percent: voyage.margin, items }
}

table policy(wanted: Small) -> Policy {
  0..=4  => :keep
  5 or 6 => :shed
  7      => :until(1)
  8      => :until(4)
  else   => :until(11)
}

// `seed` picks the crew and the hands-on times. Most trials have a machine that's beyond help, and
// so little choice of times, unless they're made roomy.
pub data Watch { trial: Trial, seed: u32, is_roomy: Bool }

pub fn crewed(watch: Watch) -> Ship {
  var ship = build(watch.trial), rng = random.new(watch.seed)
  ship.crew = [1, 1, 2, 3][rng.below(4)]
  for edit item in ship.items {
    if edit item.kind is :machine(it) {
      it.hands_on_seconds = [0, 17, 30, 30, 60, rng.below(100), rng.below(600)][rng.below(7)]
    }

    if not watch.is_roomy { continue }
    if item.is_machine() and item.parent is none { item.parent = "main" }
    if edit item.kind is :battery(it) {
      (it.watt_hours, it.max_watts) = (it.watt_hours * 2 + 20, 100_000)
    }
  }

  ship
}

// A switch whose power ends at about the time that its users are off. Each watt-hour carries Switch
// for a minute, and Camera for the same. One person can be at another machine for long enough that
// either is dark before its turn.
pub fn near_thing(seed: u32) -> Ship {
  var rng = random.new(seed)
  items = [
    battery("Rack", "", 4 + rng.below(3), own_watts: 1),
    machine("Switch", "Rack", 60, [0, 0, 0, 30][rng.below(4)]),
    battery("Pack", "", 3 + rng.below(5), own_watts: 1),
    machine("Camera", ["Rack", "Pack", "Pack"][rng.below(3)], 60, 0, needs: ["Switch"]),
    battery("Big", "", 30, own_watts: 30),
    machine("Disk", "Big", 100, 0, needs: ["Switch"], hands_on: rng.below(200)),
    machine("Recorder", "Big", 100, rng.below(300), needs: ["Disk"], hands_on: rng.below(400)),
  ]
  ship = ship_with(items, margin: rng.below(51), crew: 1)
  Ship { ..ship, has_whole_minutes: rng.chance(0.3) }
}

// One person has five machines, each on a battery with up to five minutes to spare. So a place in
// the queue often decides how a machine ends, which it seldom does on the other generated ships.
pub fn close_call(seed: u32) -> Ship {
  var rng = random.new(seed), items = List<Item>()
  for at in 0..5 {
    needs = positions(at).filter(_ => rng.chance(0.15)).map(it => "#{it}")
    (shutdown, hands_on) = ([0, 30, 240, 300][rng.below(4)], 30 + rng.below(2) * 30)
    policy = [Policy.keep, :keep, :shed, :until(3)][rng.below(4)]

    // Each watt-hour lasts 30 s.
    items.push(battery("UPS {at}", "", shutdown / 30 + 2 + rng.below(11), own_watts: 20))
    items.push(
      machine("#{at}", "UPS {at}", 100, shutdown, needs: needs, policy: policy, hands_on: hands_on)
    )
  }

  ship_with(items, margin: rng.below(3) * 10, crew: 1)
}

// Heavy loads that wait for each other, on a battery that also carries packs with light ones.
pub fn with_packs(seed: u32) -> Ship {
  var rng = random.new(seed)
  var items: List<Item> = [
    battery("Lab", "", 30 + rng.below(100), own_watts: 20),
    battery("Pack", "Lab", 10 + rng.below(30), own_watts: 15),
    battery(
      "Spare",
      ["Lab", "Pack", ""][rng.below(3)],
      10 + rng.below(30),
      own_watts: 15,
      max_watts: [10, 30, 1000][rng.below(3)],
    ),
    battery("Mini", "Spare", 10 + rng.below(20), own_watts: 15),
  ]
  for at in 0..3 + rng.below(5) {
    outlet = if at < 2 { "Lab" } else { items[rng.below(4)].id }
    needs =
      List.filled_by(at, it => "#{it}").filter(_ => rng.chance(if at == 1 { 0.7 } else { 0.1 }))
    items.push(
      machine(
        "#{at}",
        outlet,
        if outlet == "Lab" { 100 + rng.below(200) } else { 1 + rng.below(20) },
        [0, 30, 120, rng.below(200)][rng.below(4)],
        needs: needs,
        policy: [Policy.keep, :keep, :keep, :shed, :until(20), :until(60)][rng.below(6)],
      )
    )
  }

  ship_with(items, margin: rng.below(2) * 15)
}

// Batteries that last for hours, so that there's much to share out. Each machine has one of
// `policies`.
pub fn long_haul(seed: u32, policies: [Policy]) -> Ship {
  var rng = random.new(seed), items = List<Item>()
  batteries = 1 + rng.below(4)
  for at in 0..batteries {
    outlet = if at > 0 and rng.chance(0.3) { "UPS {rng.below(at)}" } else { "" }
    watt_hours = [50, 200, 1000, 50 + rng.below(1000)][rng.below(4)]
    items.push(battery("UPS {at}", outlet, watt_hours, own_watts: rng.below(2) * 20))
  }

  for at in 0..3 + rng.below(8) {
    needs = List.filled_by(at, it => "#{it}").filter(_ => rng.chance(0.1))
    items.push(
      machine(
        "#{at}",
        "UPS {rng.below(batteries)}",
        [5, 50, 200, 20 + rng.below(300)][rng.below(4)],
        [0, 30, 90, rng.below(300)][rng.below(4)],
        needs: needs,
        policy: policies[rng.below(policies.size)],
        hands_on: [0, 30, 30, 30, rng.below(200)][rng.below(5)],
      )
    )
  }

  ship_with(items, margin: rng.below(2) * 15, crew: [1, 1, 2, 3][rng.below(4)])
}

// Either kind of ship that has enough people.
pub type Outline = any_ship(Trial) | packs(seed: u32)

pub fn Outline.ship(self) -> Ship {
  match self {
    :any_ship(trial) => build(trial)
    :packs(seed) => with_packs(seed)
  }
}

// Ships of several kinds, to be put on whole minutes.
pub type Sample = ample(Watch) | with_crew(Watch) | close(seed: u32)

pub fn ticked(sample: Sample) -> Ship {
  ship = match sample {
    :ample(watch) => Ship { ..crewed(watch), crew: none }
    :with_crew(watch) => crewed(watch)
    :close(seed) => close_call(seed)
  }

  Ship { ..ship, has_whole_minutes: true }
}
