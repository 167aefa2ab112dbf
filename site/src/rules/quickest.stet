// What the quickest timetable achieves, and the facts about power that its proof rests on. Loads
// that go off sooner never shorten a battery's life, and can't undo a cut that came before.
import ./network { Network }
import ./power { Time, are_ends, energy, horizon, is_end, output_at, supply_end }
import ./ship { Item, Margin, Seconds }
import ./timetable { Timetable, are_dues, is_orderly }

// A machine can stop once the crew has reacted. Nobody switches off a strip or a battery.
pub fn soonest_start(item: Item, reaction: Seconds) -> Int {
  if item.is_machine() { reaction } else { horizon }
}

// A machine waits only for the crew to react, or for one that needs it and is still on or has yet
// to have its turn. If it needs no shutdown it may take a second more, so as not to put off a cut.
pub spec fn loses_no_time(
  network: Network,
  reaction: Seconds,
  timetable: Timetable,
  ends: [Time],
  at: Size,
) -> Bool {
  (item, starts, offs) = (network.items[at], timetable.starts, timetable.offs)
  waited = if item.shutdown_seconds() == 0 { starts[at] - 1 } else { starts[at] }
  waited <= soonest_start(item, reaction) or any other in network.dependents[at] {
    waited <= starts[other] or (waited <= offs[other] and waited <= ends[other])
  }
}

// Any timetable that the crew could follow if they waited out every shutdown in full, even that of
// a machine with no power.
pub spec fn is_patient(network: Network, reaction: Seconds, timetable: Timetable) -> Bool {
  (items, starts, offs) = (network.items, timetable.starts, timetable.offs)
  starts.size == offs.size == items.size and every at in 0..items.size {
    starts[at] >= soonest_start(items[at], reaction)
      and offs[at] == starts[at] + items[at].shutdown_seconds()
      and every other in network.dependents[at] { offs[other] <= starts[at] }
  }
}

// A machine is only cut off if every patient timetable cuts it off too, and none of them would
// start it sooner or keep its power on for longer.
pub spec fn saves_all_it_can(
  network: Network,
  reaction: Seconds,
  offs: [Int],
  ends: [Time],
) -> Bool {
  every other: Timetable {
    every other_ends: List<Time> {
      if is_patient(network, reaction, other) and are_ends(network, other.offs, 0, other_ends) {
        every at in 0..network.size() {
          if network.items[at].is_machine() and ends[at] < offs[at] {
            other_ends[at] <= ends[at] and offs[at] <= other.offs[at]
          }
        }
      }
    }
  }
}

// No patient timetable has anything off sooner.
pub spec fn beats_patience(network: Network, reaction: Seconds, offs: [Int]) -> Bool {
  every other: Timetable {
    if is_patient(network, reaction, other) { are_sooner(offs, other.offs) }
  }
}

pub proof fn quickest_saves_all_it_can(
  network: Network,
  reaction: Seconds,
  offs: [Int],
  ends: [Time],
) {
  require beats_patience(network, reaction, offs) and are_ends(network, offs, 0, ends)
  claim every other: Timetable {
    every other_ends: List<Time> {
      if is_patient(network, reaction, other) and are_ends(network, other.offs, 0, other_ends) {
        every at in 0..network.size() { offs[at] <= other.offs[at] and ends[at] >= other_ends[at] }
      }
    }
  } by {
    power_lasts_longer(network, offs, ends, other.offs, other_ends)
  }
}

pub spec fn are_sooner(offs: [Int], later: [Int]) -> Bool {
  offs.size == later.size and every at in 0..offs.size { offs[at] <= later[at] }
}

pub proof fn prompt_beats_patience(
  network: Network,
  reaction: Seconds,
  prompt: Timetable,
  ends: [Time],
  wishes: [Int],
) {
  require wishes.size == network.size()
    and every at, item in network.items { wishes[at] == soonest_start(item, reaction) }
  require is_orderly(network, prompt, ends)
    and are_dues(network, prompt, ends, wishes, prompt.starts)
  claim beats_patience(network, reaction, prompt.offs)

  prove every other: Timetable {
    if is_patient(network, reaction, other) { are_sooner(prompt.offs, other.offs) }
  } by {
    // This is an induction along the order in which the machines stop.
    prove every turn in 0..network.stop_order.size {
      prompt.offs[network.stop_order[turn]] <= other.offs[network.stop_order[turn]]
    }
  }
}

// Shedding a load sooner never brings the end of anything's power forward.
pub proof fn power_lasts_longer(
  network: Network,
  offs: [Int],
  ends: [Time],
  later: [Int],
  later_ends: [Time],
) {
  require are_sooner(offs, later)
  require are_ends(network, offs, 0, ends) and are_ends(network, later, 0, later_ends)
  claim every at in 0..network.size() { ends[at] >= later_ends[at] }

  outlasts(network, offs, 0, ends, later, 0, later_ends, network.size())
}

// Nor does a weaker battery ever put the end off.
pub proof fn weak_power_ends_sooner(
  network: Network,
  offs: [Int],
  ends: [Time],
  margin: Margin,
  weak_ends: [Time],
) {
  require are_ends(network, offs, 0, ends) and are_ends(network, offs, margin, weak_ends)
  claim every at in 0..network.size() { weak_ends[at] <= ends[at] }

  outlasts(network, offs, 0, ends, offs, margin, weak_ends, network.size())
}

proof fn outlasts(
  network: Network,
  offs: [Int],
  margin: Margin,
  ends: [Time],
  later: [Int],
  later_margin: Margin,
  later_ends: [Time],
  count: Size,
) {
  require offs.size == network.size() and are_sooner(offs, later) and count <= network.size()
  require margin <= later_margin
  require are_ends(network, offs, margin, ends)
    and are_ends(network, later, later_margin, later_ends)
  claim every at in 0..count { ends[at] >= later_ends[at] }
  decreases count

  if count == 0 { return }
  at = count - 1
  outlasts(network, offs, margin, ends, later, later_margin, later_ends, at)
  (start, later_start) = (supply_end(network, ends, at), supply_end(network, later_ends, at))
  draws_less(network, at, offs, start, later, later_start)
  if ends[at] < later_ends[at] {
    uses_less(network, at, offs, start, ends[at] + 1, later, later_start, later_ends[at])
  }
}

// Shedding a load at `time` or after doesn't put off a cut that came before then.
pub proof fn past_cuts_stand(
  network: Network,
  offs: [Int],
  ends: [Time],
  later: [Int],
  later_ends: [Time],
  time: Int,
  count: Size,
) {
  require offs.size == network.size() and are_sooner(offs, later) and count <= network.size()
  require are_ends(network, offs, 0, ends) and are_ends(network, later, 0, later_ends)
  require every at in 0..offs.size { offs[at] == later[at] or offs[at] >= time }
  claim every at in 0..count {
    if later_ends[at] < time { ends[at] <= later_ends[at] }
  }

  decreases count

  if count == 0 { return }
  at = count - 1
  past_cuts_stand(network, offs, ends, later, later_ends, time, at)
  (start, later_start) = (supply_end(network, ends, at), supply_end(network, later_ends, at))
  if later_ends[at] < time and later_ends[at] < ends[at] {
    prove output_at(network, later, at, later_start) <= output_at(network, offs, at, start)
    prove energy(network, later, at, later_start, later_ends[at] + 1)
      <= energy(network, offs, at, start, ends[at])
  }
}

proof fn draws_less(
  network: Network,
  at: Size,
  offs: [Int],
  time: Time,
  later: [Int],
  earlier_time: Time,
) {
  require at < network.size() and offs.size == network.size() and are_sooner(offs, later)
  require earlier_time <= time
  claim output_at(network, offs, at, time) <= output_at(network, later, at, earlier_time)
}

proof fn uses_less(
  network: Network,
  at: Size,
  offs: [Int],
  from: Time,
  to: Time,
  later: [Int],
  wider_from: Time,
  wider_to: Time,
) {
  require at < network.size() and offs.size == network.size() and are_sooner(offs, later)
  require wider_from <= from and to <= wider_to
  claim energy(network, offs, at, from, to) <= energy(network, later, at, wider_from, wider_to)
}
