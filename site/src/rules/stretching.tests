import ./findings
import ./plan { Plan }
import ./ship { Item, Ship }
import ../testing/checks { expect_as_safe_as_quickest, expect_rooms_apart }
import ../testing/fixtures { battery, machine, ship_with, with_kept_machines_shed }
import ../testing/generators { Outline, Trial, build, with_packs }
import ../testing/night { Night, machines }
import ../testing/playback { batteries_over, play, reliants_of }

// The wishes as they'd be if none were rounded, and no machine ran on.
fn unrounded_wishes(network: Network, margin: Margin, quickest: Outcome) -> List<Int> {
  var search = AmpleSearch(network, margin, quickest)
  search.rise(levels.set_times(network))
  search.rise(levels.all_day(network))
  search.wishes
}

// A ship's starts on the card, and what they'd be with its unrounded wishes.
data Starts { items: List<Item>, on_card: List<Int>, unrounded: List<Int> }

fn Starts.of(ship: Ship) -> Starts {
  plan = Plan.of(ship)
  (network, margin) = (plan.network, ship.margin_percent)
  quickest = Outcome.quickest(network, margin, ship.reaction_seconds)
  unrounded = quickest.delayed(network, margin, unrounded_wishes(network, margin, quickest))
  Starts {
    items: ship.items,
    on_card: plan.outcome.timetable.starts,
    unrounded: unrounded.timetable.starts,
  }
}

// Whether a machine has run on, by 15 minutes from a rounded time, or else to its set time.
fn Starts.has_run_on(self, at: Size) -> Bool {
  @on_card[at] > @unrounded[at] + 15 * 60 - 30
    or @on_card[at] >= @items[at].wanted_until() > @unrounded[at]
}

// A machine's start follows from its own wish, and from those of all that rely on it.
fn Starts.deciders(self, at: Size) -> List<Size> { [at] + reliants_of(@items, @items[at]) }

// A set time runs on before the kept machines share what's left. So it can move those in its room
// either way, and with them all that they rely on.
fn Starts.may_have_another_share(self, at: Size) -> Bool {
  @deciders(at).any(it => @items[it].is_kept())
    and room_of(@items, at)
      .any(it => @has_run_on(it) and @items[it].wanted_until() > @unrounded[it])
}

// A machine, and all that are tied to it by a chain of shared batteries and needs.
fn room_of(items: [Item], machine: Size) -> List<Size> {
  var room: List<Size> = [machine]
  loop {
    next = positions(items.size)
      .first_where(at => not room.has(at) and room.any(it => are_tied(items, items[at], items[it])))
    room.push(next else return room)
  }
}

fn are_tied(items: [Item], a: Item, b: Item) -> Bool {
  a.needs(b) or b.needs(a) or batteries_over(items, a).any(it => batteries_over(items, b).has(it))
}

test "no start is later than its unrounded time, unless running on has moved it" (
  trial: Trial,
  seed: u32,
) {
  set_time_limit(120s)
  for ship in [build(trial), with_packs(seed)] {
    starts = Starts.of(ship)
    for at in machines(ship) {
      expect starts.on_card[at] <= starts.unrounded[at]
        or starts.deciders(at).any(it => starts.has_run_on(it))
        or starts.may_have_another_share(at)
    }
  }
}

test "no start is 15 seconds before its unrounded time, unless a set time ran on into its share" (
  trial: Trial,
  seed: u32,
) {
  set_time_limit(120s)
  for ship in [build(trial), with_packs(seed)] {
    starts = Starts.of(ship)
    for at in machines(ship) {
      expect starts.on_card[at] > starts.unrounded[at] - 15 or starts.may_have_another_share(at)
    }
  }
}

// Rounding leaves a little energy over, so it's the unrounded times that have no room to spare.
test "no kept machine could have two more minutes" (trial: Trial) {
  ship = build(trial)
  (network, margin) = (Network.of(ship.items), ship.margin_percent)
  quickest = Outcome.quickest(network, margin, ship.reaction_seconds)
  unrounded = Starts.of(ship).unrounded
  for at in machines(ship).filter(it => ship.items[it].is_kept()) {
    var later = copy unrounded
    later[at] += 120
    expect not quickest.delayed(network, margin, later).is_as_safe_as(quickest, network)
  }
}

test "a set time is served first, and is only missed for want of power" (trial: Trial) {
  set_time_limit(120s)
  expect_set_times_first(build(trial))
}

fn expect_set_times_first(ship: Ship) {
  (plan, alone) = (Plan.of(ship), Plan.of(with_kept_machines_shed(ship)))
  (network, margin) = (alone.network, ship.margin_percent)
  quickest = Outcome.quickest(network, margin, ship.reaction_seconds)
  exact = unrounded_wishes(network, margin, quickest)
  for at, item in ship.items {
    if item.wanted_until() == 0 { continue }
    expect plan.start(at) >= alone.start(at)
    if plan.start(at) < item.wanted_until() {
      var later = copy exact
      later[at] = min(plan.start(at) + 120, item.wanted_until())
      expect not quickest.delayed(network, margin, later).is_as_safe_as(quickest, network)
    }
  }
}

// Starts a machine 15 minutes later. The kept machines that it relies on wait, and no others do.
fn run_longer(card: Night, at: Size) -> Night {
  var night = copy card, moving = at, start = card.starts[at] + 15 * 60
  loop {
    night.starts[moving] = start
    night.offs[moving] = start + card.ship.items[moving].shutdown_seconds()
    moving = positions(night.starts.size)
        .first_where(it => card.ship.items[it].is_kept() and night.starts[it] < night.ready(it))
      else return Night { ..night, ends: play(card.ship.items, night.offs).ends }
    start = night.ready(moving)
  }
}

fn trips_more(night: Night, other: Night) -> Bool {
  (trips, others) =
    (play(night.ship.items, night.offs).trips, play(other.ship.items, other.offs).trips)
  positions(trips.size).any(at => trips[at] and not others[at])
}

test "no machine that's kept, or short of its set time, could run 15 minutes longer for free" (
  outline: Outline,
) {
  set_time_limit(120s)
  ship = outline.ship()
  card = Night.planned(ship)
  for at, item in ship.items {
    if not (item.is_kept() or card.starts[at] + 15 * 60 <= item.wanted_until()) { continue }
    later = run_longer(card, at)
    expect not (later.can_be_worked() and later.is_as_safe_as(card)) or trips_more(later, card)
  }
}

test "running on costs no machine its clean stop, its margin or its set time" (seed: u32) {
  set_time_limit(120s)
  expect_as_safe_as_quickest(with_packs(seed))
  expect_set_times_first(with_packs(seed))
}

test "a machine that runs on doesn't change the times in another room" (seed: u32, other: Trial) {
  set_time_limit(120s)
  expect_rooms_apart(with_packs(seed), build(other, room: "aft ").items)
}

// Lab ends at 30:00 and Pack at 1:30:00. Toy would then trip, and Spare would carry Logger on.
test "a machine runs on until a battery would trip for it" {
  plan = Plan.of(ship_with([
    battery("Lab", "", 200),
    machine("Recorder", "Lab", 200, 60, needs: ["Server"]),
    machine("Server", "Lab", 200, 120),
    battery("Pack", "Lab", 20),
    battery("Toy", "Pack", 20, max_watts: 10),
    battery("Spare", "Toy", 200),
    machine("Logger", "Spare", 20, 30),
  ]))
  expect plan.off(6) == 90 * 60 and not findings.has_trouble(plan, :overloaded, 4)
}
