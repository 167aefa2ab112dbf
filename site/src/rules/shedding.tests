import ./blackout { play, relies_on }
import ./standing { Fate }
import ./wiring { positions }
import ../testing/fixtures { battery, machine, ship_with, with_shed }
import ../testing/generators { Trial, Watch, build, close_call, crewed }

// Kept, the recorder and the sonar are both off at 30:00, and the switch follows the recorder. With
// the recorder off at 2:00, the sonar has 348,000 watt-seconds, or 58:00.
test "a trade has the losses as well as the gains, largest gain first" {
  ship = ship_with([
    battery("closet", "", 1000),
    machine("switch", "closet", 10, 0, policy: :shed),
    battery("ups", "", 100),
    machine("recorder", "ups", 100, 60, needs: ["switch"]),
    machine("sonar", "ups", 100, 0),
  ])
  expect trade(ship, Plan.of(ship), 3) == Trade {
    given_up: 1680,
    gains: [Gain { name: "sonar", seconds: 1680 }, Gain { name: "switch", seconds: -1680 }],
  }
}

// The worst comes first.
pub type Plight = unclean | unsupported | unpowered | marginal | untroubled

// How a machine fares in a blackout that's played out. `seconds` is the time that it lacks, or how
// long it runs if it has no trouble or loses power before its turn.
pub data Lot { plight: Plight, seconds: Int }

pub fn lots(ship: Ship) -> Map<Size, Lot> {
  (items, timetable) = (ship.items, Plan.of(ship).timetable)
  ends = play(items, timetable.offs).ends
  weak_ends = play(items, timetable.offs, margin: ship.margin_percent).ends
  var found = Map<Size, Lot>()
  for at, item in items {
    if not item.is_machine() { continue }
    (finish, end) = (timetable.offs[at], ends[at])
    supports = positions(items.size).filter(it => relies_on(items, item, items[it]))
    losses = supports.map(it => ends[it]).filter(loss => loss < finish and loss < end)
    found[at] = if item.shutdown_seconds() > 0 and finish > end {
      Lot { plight: :unclean, seconds: finish - end }
    } else if losses.min() is some(first) {
      Lot { plight: :unsupported, seconds: min(finish, end) - first }
    } else if timetable.starts[at] > end {
      Lot { plight: :unpowered, seconds: end }
    } else if weak_ends[at] < finish {
      Lot { plight: :marginal, seconds: finish - weak_ends[at] }
    } else {
      Lot { plight: :untroubled, seconds: timetable.starts[at] }
    }
  }

  found
}

// A machine's figure, or 0 if it's to have none.
pub fn figure(before: Lot, after: Lot) -> Int {
  if before.plight != after.plight { return 0 }
  longer = after.seconds - before.seconds
  if after.plight is :unpowered | :untroubled { longer } else { -longer }
}

table fate_of(plight: Plight) -> Fate {
  :unclean     => :cut_off
  :unsupported => :stranded
  :unpowered   => :dark
  :marginal    => :tight
  :untroubled  => :clean
}

pub fn expect_true_trades(ship: Ship) {
  plan = Plan.of(ship)
  for at in readings.machines(plan) {
    (kept, shed) = (lots(with_shed(ship, at, false)), lots(with_shed(ship, at, true)))
    var worse = List<Notice>(), better = List<Notice>(), gains = List<Gain>()
    for other, before in kept {
      (name, after) = (ship.items[other].name, shed[other])
      (fate, seconds) = (fate_of(after.plight), figure(before, after))
      if other != at and seconds != 0 { gains.push(Gain { name, seconds }) }
      if Int(after.plight) < Int(before.plight) {
        worse.push(Notice { name, change: Change { fate, is_better: false } })
      } else if after.plight != before.plight {
        better.push(Notice { name, change: Change { fate, is_better: true } })
      }
    }

    found = trade(ship, plan, at)
    expect found.gains == gains.sorted_by(it => -it.seconds)
    expect found.notices
      == [worse, better].flat_map(news => news.sorted_by(it => Int(it.change.fate)))
  }
}

test "a crew's trades agree with blackouts that are played out" (watch: Watch) {
  set_time_limit(120s)
  expect_true_trades(crewed(watch))
}

test "the trades in a close call agree with blackouts that are played out" (seed: u32) {
  set_time_limit(120s)
  expect_true_trades(close_call(seed))
}

// With enough people, shedding neither causes trouble nor eases it.
test "with the crew blank, a trade is just the change in each machine's time to stop" (
  trial: Trial,
) {
  set_time_limit(120s)
  ship = build(trial)
  plan = Plan.of(ship)
  machines = readings.machines(plan)
  for at in machines {
    (kept, shed) = (Plan.of(with_shed(ship, at, false)), Plan.of(with_shed(ship, at, true)))
    gains = machines
      .filter(it => it != at and shed.start(it) != kept.start(it))
      .map(it => Gain { name: ship.items[it].name, seconds: shed.start(it) - kept.start(it) })
    expect trade(ship, plan, at) == Trade {
      given_up: kept.start(at) - shed.start(at),
      gains: gains.sorted_by(it => -it.seconds),
    }
  }
}
