// When each machine starts shutting down, and when it's off.
import ./network { Network }
import ./power { Time }
import ./wiring { positions }

// `offs` is when each shutdown ends, or would if the power lasted.
pub data Timetable { starts: List<Int>, offs: List<Int> }

// Each shutdown takes its full time. It starts only once all that need the machine have had their
// turn, and have either finished or lost their power, which ends at `ends`.
pub spec fn is_orderly(network: Network, timetable: Timetable, ends: [Time]) -> Bool {
  (items, starts, offs) = (network.items, timetable.starts, timetable.offs)
  starts.size == offs.size == ends.size == items.size and every needed in 0..items.size {
    offs[needed] == starts[needed] + items[needed].shutdown_seconds()
      and every at in 0..items.size {
        if items[at].needs(items[needed]) {
          starts[at] <= starts[needed]
            and (offs[at] <= starts[needed] or ends[at] <= starts[needed])
        }
      }
  }
}

// Checks a timetable that was made some other way than by Timetable.of.
pub fn Timetable.keeps_order(self, network: Network, ends: [Time]) -> Bool {
  require @starts.size == @offs.size == ends.size == network.size()
  claim result == is_orderly(network, self, ends)

  positions(network.size()).all(needed => {
    @offs[needed] == @starts[needed] + network.items[needed].shutdown_seconds()
      and network.dependents[needed].all(
        at => release(@starts[at], @offs[at], ends[at]) <= @starts[needed]
      )
  })
}

// When a machine stops holding up those that it needs. One that's dead before its turn holds them
// until that turn, so the needs that pass through it still count.
pub fn release(start: Int, off: Int, end: Time) -> Int { max(start, min(off, end)) }

// Each machine is due at its wished time, or as soon after that as all that need it release it.
pub spec fn are_dues(
  network: Network,
  timetable: Timetable,
  ends: [Time],
  wishes: [Int],
  dues: [Int],
) -> Bool {
  (starts, offs) = (timetable.starts, timetable.offs)
  dues.size == network.size() and every needed, dependents in network.dependents {
    wishes[needed] <= dues[needed]
      and (every at in dependents { release(starts[at], offs[at], ends[at]) <= dues[needed] })
      and (dues[needed] == wishes[needed]
        or is_held_until(network, timetable, ends, needed, dues[needed]))
  }
}

// Whether some machine that needs this one doesn't release it before `time`.
pub spec fn is_held_until(
  network: Network,
  timetable: Timetable,
  ends: [Time],
  needed: Size,
  time: Int,
) -> Bool {
  any at in network.dependents[needed] {
    time <= release(timetable.starts[at], timetable.offs[at], ends[at])
  }
}

spec fn is_prompt(dependents: [Size], releases: [Int], wish: Int, start: Int) -> Bool {
  wish <= start
    and (every at in dependents { releases[at] <= start })
    and (start == wish or any at in dependents { releases[at] == start })
}

fn prompt_start(dependents: [Size], releases: [Int], wish: Int) -> Int {
  claim is_prompt(dependents, releases, wish, result)

  var start = wish
  for at in dependents { start = max(start, releases[at]) }
  start
}

pub fn Timetable.of(network: Network, wishes: [Int], ends: [Time]) -> Timetable {
  require wishes.size == ends.size == network.size()
  claim is_orderly(network, result, ends)
  claim are_dues(network, result, ends, wishes, result.starts)

  var starts = List.filled(network.size(), 0), offs = List.filled(network.size(), 0)
  var releases = List.filled(network.size(), 0)
  for turn, at in network.stop_order {
    invariant every done in network.stop_order[..turn] {
      is_prompt(network.dependents[done], releases, wishes[done], starts[done])
        and offs[done] == starts[done] + network.items[done].shutdown_seconds()
        and releases[done] == release(starts[done], offs[done], ends[done])
    }

    starts[at] = prompt_start(network.dependents[at], releases, wishes[at])
    offs[at] = starts[at] + network.items[at].shutdown_seconds()
    releases[at] = release(starts[at], offs[at], ends[at])
  }

  Timetable { starts, offs }
}

// The soonest that each machine could start, if the others kept to this timetable.
pub fn Timetable.dues(self, network: Network, wishes: [Int], ends: [Time]) -> List<Int> {
  require @starts.size == @offs.size == wishes.size == ends.size == network.size()
  claim are_dues(network, self, ends, wishes, result)

  releases = List.filled_by(network.size(), at => release(@starts[at], @offs[at], ends[at]))
  List.filled_by(network.size(), at => prompt_start(network.dependents[at], releases, wishes[at]))
}

pub fn Timetable.with_start(take self, network: Network, at: Size, start: Int) -> Timetable {
  @starts[at] = start
  @offs[at] = start + network.items[at].shutdown_seconds()
  self
}
