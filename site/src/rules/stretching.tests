// Whether a machine could run on for free, judged by blackouts that are played out.
import ./blackout { expect_as_safe_as_quickest, expect_set_times_first, play, starts_of }
import ./findings
import ./plan { Plan }
import ./watch { Night }
import ../testing/fixtures { battery, machine, ship_with }
import ../testing/generators { Outline, Trial, build, with_packs }

// Starts a machine 15 minutes later. The kept machines that it relies on wait, and no others do.
fn run_longer(card: Night, at: Size) -> Night {
  var night = copy card, moving = at, start = card.starts[at] + 15 * 60
  loop {
    night.starts[moving] = start
    night.offs[moving] = start + card.ship.items[moving].shutdown_seconds()
    moving = positions(night.starts.size)
        .first_where(it => card.ship.items[it].is_kept() and night.starts[it] < night.ready(it))
      else return Night { ..night, ends: play(card.ship.items, night.offs).ends }
    start = night.ready(moving)
  }
}

fn trips_more(night: Night, other: Night) -> Bool {
  (trips, others) =
    (play(night.ship.items, night.offs).trips, play(other.ship.items, other.offs).trips)
  positions(trips.size).any(at => trips[at] and not others[at])
}

test "no machine that's kept, or short of its set time, could run 15 minutes longer for free" (
  outline: Outline,
) {
  set_time_limit(120s)
  ship = outline.ship()
  card = Night.of(ship, Plan.of(ship).timetable)
  for at, item in ship.items {
    if not (item.is_kept() or card.starts[at] + 15 * 60 <= item.wanted_until()) { continue }
    later = run_longer(card, at)
    expect not (later.can_be_worked() and later.is_as_safe_as(card)) or trips_more(later, card)
  }
}

test "running on costs no machine its clean stop, its margin or its set time" (seed: u32) {
  set_time_limit(120s)
  expect_as_safe_as_quickest(with_packs(seed))
  expect_set_times_first(with_packs(seed))
}

test "a machine that runs on doesn't change the times in another room" (seed: u32, other: Trial) {
  set_time_limit(120s)
  ship = with_packs(seed)
  (fore, aft) = (ship.items, build(other, room: "aft ").items)
  expect starts_of(ship, fore + aft) == starts_of(ship, fore) + starts_of(ship, aft)
}

// Lab ends at 30:00 and Pack at 1:30:00. Toy would then trip, and Spare would carry Logger on.
test "a machine runs on until a battery would trip for it" {
  plan = Plan.of(ship_with([
    battery("Lab", "", 200),
    machine("Recorder", "Lab", 200, 60, needs: ["Server"]),
    machine("Server", "Lab", 200, 120),
    battery("Pack", "Lab", 20),
    battery("Toy", "Pack", 20, max_watts: 10),
    battery("Spare", "Toy", 200),
    machine("Logger", "Spare", 20, 30),
  ]))
  expect plan.off(6) == 90 * 60 and not findings.has_trouble(plan, :overloaded, 4)
}
