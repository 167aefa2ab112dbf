// The shutdown plan that the page shows. Other files can read a Plan, and can't make or change one.
import ./network { Network }
import ./outcome { Outcome }
import ./power { Time, are_ends, horizon }
import ./quickest { loses_no_time, quickest_saves_all_it_can, saves_all_it_can }
import ./ship { Item, Ship }
import ./stretching
import ./timetable { Timetable, is_orderly }

pub type Plan {
  pub readonly network: Network,
  pub readonly timetable: Timetable,
  // When each item's power ends, if the plan is followed.
  pub readonly ends: List<Time>,
  // The same, if the batteries hold less by the safety margin.
  pub readonly weak_ends: List<Time>,
  // When it ends if nobody shuts anything down.
  pub readonly unattended_ends: List<Time>,
}
  claim is_orderly(@network, @timetable, @ends)
  claim are_ends(@network, @timetable.offs, 0, @ends) and @weak_ends.size == @ends.size
  claim are_ends(@network, List.filled(@network.size(), horizon), 0, @unattended_ends)

pub fn Plan.of(ship: Ship) -> Plan {
  claim if succeeds { result.network.items == ship.items }

  // The plan never gives up a machine that waiting out every shutdown would have saved.
  claim if succeeds {
    saves_all_it_can(result.network, ship.reaction_seconds, result.timetable.offs, result.ends)
  }

  // A machine that runs out of power was never kept waiting for one that's already off.
  claim if succeeds {
    every at, item in result.network.items {
      if item.is_machine() and result.timetable.offs[at] > result.ends[at] {
        loses_no_time(result.network, ship.reaction_seconds, result.timetable, result.ends, at)
      }
    }
  }

  network = Network.of(ship.items)
  (margin, reaction) = (ship.margin_percent, ship.reaction_seconds)
  quickest = Outcome.quickest(network, margin, reaction)
  proof quickest_saves_all_it_can(network, reaction, quickest.timetable.offs, quickest.ends)
  wishes = stretching.latest_wishes(network, margin, quickest)
  latest = quickest.delayed(network, margin, wishes)
  chosen = if latest.is_as_safe_as(quickest, network) { latest } else { quickest }
  unattended_ends = power.find_ends(network, List.filled(network.size(), horizon), 0)
  Plan {
    network,
    timetable: chosen.timetable,
    ends: chosen.ends,
    weak_ends: chosen.weak_ends,
    unattended_ends,
  }
}

pub fn Plan.item(self, at: Size) -> read Item { @network.items[at] }

pub fn Plan.start(self, at: Size) -> Int {
  require at < @network.size()
  claim never panics

  @timetable.starts[at]
}

pub fn Plan.off(self, at: Size) -> Int { @timetable.offs[at] }
