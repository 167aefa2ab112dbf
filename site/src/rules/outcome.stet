// What would happen if each machine began shutting down at a wished time.
import ./network { Network }
import ./power { Time }
import ./quickest { soonest_start }
import ./ship { Margin, Seconds }
import ./timetable { Timetable }

// `weak_ends` is when the power would end if the batteries held less, by the safety margin.
pub data Outcome { timetable: Timetable, ends: List<Time>, weak_ends: List<Time> }

pub fn Outcome.of(network: Network, margin: Margin, wishes: [Int]) -> Outcome {
  timetable = Timetable.of(network, wishes)
  Outcome {
    ends: power.find_ends(network, timetable.offs, 0),
    weak_ends: power.find_ends(network, timetable.offs, margin),
    timetable,
  }
}

pub fn quickest_wishes(network: Network, reaction: Seconds) -> List<Int> {
  network.items.map(item => soonest_start(item, reaction))
}

// Whether taking this long costs nothing, compared with stopping everything at once. A machine has
// to be off before its own power ends, and before that of all it relies on. Where even the quickest
// shutdown is too slow for that, the shortfall mustn't grow.
pub fn Outcome.is_as_safe_as(self, quickest: Outcome, network: Network) -> Bool {
  claim if result {
    every at in 0..network.size() {
      if network.items[at].is_machine() { @keeps_pace(quickest, at, at) }
    }
  }

  for at, item in network.items {
    if not item.is_machine() { continue }
    if not @keeps_pace(quickest, at, at) { return false }
    if not network.reliants[at].all(reliant => @keeps_pace(quickest, reliant, at)) { return false }
  }

  true
}

// Compares when `machine` is off with when the power of `support` ends.
fn Outcome.keeps_pace(self, quickest: Outcome, machine: Size, support: Size) -> Bool {
  off = @timetable.offs[machine]
  is_soonest = off <= quickest.timetable.offs[machine]
  (off <= @ends[support] or (is_soonest and @ends[support] >= quickest.ends[support]))
    and (off <= @weak_ends[support]
      or (is_soonest and @weak_ends[support] >= quickest.weak_ends[support]))
}
