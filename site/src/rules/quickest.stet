// The proof that no timetable beats the quickest one. A machine that it can't stop in time can't be
// stopped in time at all, since loads that go off sooner never shorten a battery's life.
import ./network { Network }
import ./power { Time, are_ends, energy, horizon, is_end, supply_end, watts_at }
import ./ship { Item, Seconds }
import ./timetable { Timetable, is_orderly, is_prompt }

// A machine can stop once the crew has reacted. Nobody switches off a strip or a battery.
pub fn soonest_start(item: Item, reaction: Seconds) -> Int {
  if item.is_machine() { reaction } else { horizon }
}

// A machine waits only for the crew to react, or for one that needs it and is still on or has yet
// to have its turn. If it needs no shutdown it may take a second more, so as not to put off a cut.
pub spec fn loses_no_time(
  network: Network,
  reaction: Seconds,
  timetable: Timetable,
  ends: [Time],
  at: Size,
) -> Bool {
  (item, starts, offs) = (network.items[at], timetable.starts, timetable.offs)
  waited = if item.shutdown_seconds() == 0 { starts[at] - 1 } else { starts[at] }
  waited <= soonest_start(item, reaction) or any other in network.dependents[at] {
    waited <= starts[other] or (waited <= offs[other] and waited <= ends[other])
  }
}

// Any timetable that the crew could follow, with the times at which the power would then end.
pub spec fn is_possible(
  network: Network,
  reaction: Seconds,
  timetable: Timetable,
  ends: [Time],
) -> Bool {
  is_orderly(network, timetable)
    and are_ends(network, timetable.offs, 0, ends)
    and every at in 0..network.size() {
      timetable.starts[at] >= soonest_start(network.items[at], reaction)
    }
}

pub spec fn is_quickest(network: Network, reaction: Seconds, timetable: Timetable) -> Bool {
  is_orderly(network, timetable) and every at in 0..network.size() {
    is_prompt(
      network.dependents[at],
      timetable.offs,
      soonest_start(network.items[at], reaction),
      timetable.starts[at],
    )
  }
}

// Every machine that some possible timetable stops in time is stopped in time by this one.
pub spec fn saves_all_it_can(
  network: Network,
  reaction: Seconds,
  offs: [Int],
  ends: [Time],
) -> Bool {
  every other: Timetable {
    every other_ends: List<Time> {
      if is_possible(network, reaction, other, other_ends) {
        every at in 0..network.size() {
          if network.items[at].is_machine() and other.offs[at] <= other_ends[at] {
            offs[at] <= ends[at]
          }
        }
      }
    }
  }
}

pub proof fn quickest_saves_all_it_can(
  network: Network,
  reaction: Seconds,
  quickest: Timetable,
  ends: [Time],
) {
  require is_quickest(network, reaction, quickest) and are_ends(network, quickest.offs, 0, ends)
  claim saves_all_it_can(network, reaction, quickest.offs, ends)

  prove every other: Timetable {
    every other_ends: List<Time> {
      if is_possible(network, reaction, other, other_ends) {
        are_sooner(quickest.offs, other.offs)
          and every at in 0..network.size() { ends[at] >= other_ends[at] }
      }
    }
  } by {
    quickest_is_off_first(network, reaction, quickest, other, other_ends)
    power_lasts_longer(network, quickest.offs, ends, other.offs, other_ends, network.size())
  }
}

spec fn are_sooner(offs: [Int], later: [Int]) -> Bool {
  offs.size == later.size and every at in 0..offs.size { offs[at] <= later[at] }
}

proof fn quickest_is_off_first(
  network: Network,
  reaction: Seconds,
  quickest: Timetable,
  other: Timetable,
  other_ends: [Time],
) {
  require is_quickest(network, reaction, quickest)
    and is_possible(network, reaction, other, other_ends)
  claim are_sooner(quickest.offs, other.offs)

  // This is an induction along the order in which the machines stop.
  order = network.stop_order
  prove every turn in 0..order.size { quickest.offs[order[turn]] <= other.offs[order[turn]] }
}

// Shedding a load sooner never brings the end of anything's power forward.
proof fn power_lasts_longer(
  network: Network,
  offs: [Int],
  ends: [Time],
  later: [Int],
  later_ends: [Time],
  count: Size,
) {
  require offs.size == network.size() and are_sooner(offs, later) and count <= network.size()
  require are_ends(network, offs, 0, ends) and are_ends(network, later, 0, later_ends)
  claim every at in 0..count { ends[at] >= later_ends[at] }
  decreases count

  if count == 0 { return }
  at = count - 1
  power_lasts_longer(network, offs, ends, later, later_ends, at)
  (start, later_start) = (supply_end(network, ends, at), supply_end(network, later_ends, at))
  draws_less(network, at, offs, start, later, later_start)
  if ends[at] < later_ends[at] {
    uses_less(network, at, offs, start, ends[at] + 1, later, later_start, later_ends[at])
  }
}

proof fn draws_less(
  network: Network,
  at: Size,
  offs: [Int],
  time: Time,
  later: [Int],
  earlier_time: Time,
) {
  require at < network.size() and offs.size == network.size() and are_sooner(offs, later)
  require earlier_time <= time
  claim watts_at(network, offs, at, time) <= watts_at(network, later, at, earlier_time)
}

proof fn uses_less(
  network: Network,
  at: Size,
  offs: [Int],
  from: Time,
  to: Time,
  later: [Int],
  wider_from: Time,
  wider_to: Time,
) {
  require at < network.size() and offs.size == network.size() and are_sooner(offs, later)
  require wider_from <= from and to <= wider_to
  claim energy(network, offs, at, from, to) <= energy(network, later, at, wider_from, wider_to)
}
