import ./findings
import ./plan { Plan }
import ./ship { Ship }
import ../testing/checks { expect_as_safe_as_quickest, expect_rooms_apart }
import ../testing/fixtures { battery, machine, ship_with, with_kept_machines_shed }
import ../testing/generators { Outline, Trial, build, with_packs }
import ../testing/night { Night }
import ../testing/playback { play }

// The wishes as they'd be if none were rounded, and no machine ran on.
fn unrounded_wishes(network: Network, margin: Margin, quickest: Outcome) -> List<Int> {
  var search = AmpleSearch(network, margin, quickest)
  search.rise(levels.set_times(network))
  search.rise(levels.all_day(network))
  search.wishes
}

test "no kept machine could have two more minutes" (trial: Trial) {
  ship = build(trial)
  plan = Plan.of(ship)
  (network, margin) = (plan.network, ship.margin_percent)
  quickest = Outcome.quickest(network, margin, ship.reaction_seconds)

  // Rounding leaves a little energy over, so it's the unrounded times that have no room to spare.
  wishes = unrounded_wishes(network, margin, quickest)
  exact = quickest.delayed(network, margin, wishes).timetable.starts

  // These have run on, by 15 minutes from a rounded time, or else to their set times.
  runners = positions(exact.size).filter(at => {
    plan.start(at) > exact[at] + 15 * 60 - 30
      or plan.start(at) >= ship.items[at].wanted_until() > exact[at]
  })

  for at, item in network.items {
    :machine(it) = item.kind else continue
    expect plan.start(at) <= exact[at] or not runners.is_empty()
    expect plan.start(at) > exact[at] - 15
      or runners.any(runner => ship.items[runner].wanted_until() > exact[runner])
    if it.policy() is :keep {
      var later = copy exact
      later[at] += 120
      expect not quickest.delayed(network, margin, later).is_as_safe_as(quickest, network)
    }
  }
}

test "a set time is served first, and is only missed for want of power" (trial: Trial) {
  set_time_limit(120s)
  expect_set_times_first(build(trial))
}

fn expect_set_times_first(ship: Ship) {
  (plan, alone) = (Plan.of(ship), Plan.of(with_kept_machines_shed(ship)))
  (network, margin) = (alone.network, ship.margin_percent)
  quickest = Outcome.quickest(network, margin, ship.reaction_seconds)
  exact = unrounded_wishes(network, margin, quickest)
  for at, item in ship.items {
    if item.wanted_until() == 0 { continue }
    expect plan.start(at) >= alone.start(at)
    if plan.start(at) < item.wanted_until() {
      var later = copy exact
      later[at] = min(plan.start(at) + 120, item.wanted_until())
      expect not quickest.delayed(network, margin, later).is_as_safe_as(quickest, network)
    }
  }
}

// Starts a machine 15 minutes later. The kept machines that it relies on wait, and no others do.
fn run_longer(card: Night, at: Size) -> Night {
  var night = copy card, moving = at, start = card.starts[at] + 15 * 60
  loop {
    night.starts[moving] = start
    night.offs[moving] = start + card.ship.items[moving].shutdown_seconds()
    moving = positions(night.starts.size)
        .first_where(it => card.ship.items[it].is_kept() and night.starts[it] < night.ready(it))
      else return Night { ..night, ends: play(card.ship.items, night.offs).ends }
    start = night.ready(moving)
  }
}

fn trips_more(night: Night, other: Night) -> Bool {
  (trips, others) =
    (play(night.ship.items, night.offs).trips, play(other.ship.items, other.offs).trips)
  positions(trips.size).any(at => trips[at] and not others[at])
}

test "no machine that's kept, or short of its set time, could run 15 minutes longer for free" (
  outline: Outline,
) {
  set_time_limit(120s)
  ship = outline.ship()
  card = Night.planned(ship)
  for at, item in ship.items {
    if not (item.is_kept() or card.starts[at] + 15 * 60 <= item.wanted_until()) { continue }
    later = run_longer(card, at)
    expect not (later.can_be_worked() and later.is_as_safe_as(card)) or trips_more(later, card)
  }
}

test "running on costs no machine its clean stop, its margin or its set time" (seed: u32) {
  set_time_limit(120s)
  expect_as_safe_as_quickest(with_packs(seed))
  expect_set_times_first(with_packs(seed))
}

test "a machine that runs on doesn't change the times in another room" (seed: u32, other: Trial) {
  set_time_limit(120s)
  expect_rooms_apart(with_packs(seed), build(other, room: "aft ").items)
}

// Lab ends at 30:00 and Pack at 1:30:00. Toy would then trip, and Spare would carry Logger on.
test "a machine runs on until a battery would trip for it" {
  plan = Plan.of(ship_with([
    battery("Lab", "", 200),
    machine("Recorder", "Lab", 200, 60, needs: ["Server"]),
    machine("Server", "Lab", 200, 120),
    battery("Pack", "Lab", 20),
    battery("Toy", "Pack", 20, max_watts: 10),
    battery("Spare", "Toy", 200),
    machine("Logger", "Spare", 20, 30),
  ]))
  expect plan.off(6) == 90 * 60 and not findings.has_trouble(plan, :overloaded, 4)
}
