// When each machine starts shutting down, and when it's off.
import ./network { Network }

pub data Timetable { starts: List<Int>, offs: List<Int> }

// Each shutdown takes its full time, and starts only once all that need the machine are off.
pub spec fn is_orderly(network: Network, timetable: Timetable) -> Bool {
  (items, starts, offs) = (network.items, timetable.starts, timetable.offs)
  starts.size == items.size and offs.size == items.size and every needed in 0..items.size {
    offs[needed] == starts[needed] + items[needed].shutdown_seconds()
      and every at in 0..items.size {
        if items[at].needs(items[needed]) { offs[at] <= starts[needed] }
      }
  }
}

// A machine starts at its wished time, or as soon after that as all that need it are off.
pub spec fn is_prompt(dependents: [Size], offs: [Int], wish: Int, start: Int) -> Bool {
  wish <= start
    and (every at in dependents { offs[at] <= start })
    and (start == wish or any at in dependents { offs[at] == start })
}

fn prompt_start(dependents: [Size], offs: [Int], wish: Int) -> Int {
  claim is_prompt(dependents, offs, wish, result)

  var start = wish
  for at in dependents { start = max(start, offs[at]) }
  start
}

pub fn Timetable.of(network: Network, wishes: [Int]) -> Timetable {
  require wishes.size == network.size()
  claim is_orderly(network, result)
  claim every at in 0..network.size() {
    is_prompt(network.dependents[at], result.offs, wishes[at], result.starts[at])
  }

  var starts = List.filled(network.size(), 0), offs = List.filled(network.size(), 0)
  for turn, at in network.stop_order {
    invariant every done in network.stop_order[..turn] {
      is_prompt(network.dependents[done], offs, wishes[done], starts[done])
        and offs[done] == starts[done] + network.items[done].shutdown_seconds()
    }

    starts[at] = prompt_start(network.dependents[at], offs, wishes[at])
    offs[at] = starts[at] + network.items[at].shutdown_seconds()
  }

  Timetable { starts, offs }
}
