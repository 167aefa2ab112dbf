// How each machine fares in a blackout that's played out, which is the model for standing.stet.
import ./playback { play, relies_on }
import ../rules/plan { Plan }
import ../rules/ship { Ship }
import ../rules/wiring { positions }

// The worst comes first.
pub type Plight = unclean | unsupported | unpowered | marginal | untroubled

// `seconds` is the time that a machine lacks, or how long it runs if it has no trouble or loses
// power before its turn.
pub data Lot { plight: Plight, seconds: Int }

pub fn lots(ship: Ship) -> Map<Size, Lot> {
  (items, timetable) = (ship.items, Plan.of(ship).outcome.timetable)
  ends = play(items, timetable.offs).ends
  weak_ends = play(items, timetable.offs, margin: ship.margin_percent).ends
  var found = Map<Size, Lot>()
  for at, item in items {
    if not item.is_machine() { continue }
    (finish, end) = (timetable.offs[at], ends[at])
    supports = positions(items.size).filter(it => relies_on(items, item, items[it]))
    losses = supports.map(it => ends[it]).filter(loss => loss < finish and loss < end)
    found[at] = if item.shutdown_seconds() > 0 and finish > end {
      Lot { plight: :unclean, seconds: finish - end }
    } else if losses.min() is some(first) {
      Lot { plight: :unsupported, seconds: min(finish, end) - first }
    } else if timetable.starts[at] > end {
      Lot { plight: :unpowered, seconds: end }
    } else if weak_ends[at] < finish {
      Lot { plight: :marginal, seconds: finish - weak_ends[at] }
    } else {
      Lot { plight: :untroubled, seconds: timetable.starts[at] }
    }
  }

  found
}

// A machine's figure, or 0 if it's to have none.
pub fn figure(before: Lot, after: Lot) -> Int {
  if before.plight != after.plight { return 0 }
  longer = after.seconds - before.seconds
  if after.plight is :unpowered | :untroubled { longer } else { -longer }
}
