// What would happen if each machine began shutting down at a wished time.
import ./hurrying
import ./network { Network }
import ./power { Time, are_ends }
import ./quickest { are_sooner, beats_patience, loses_no_time, power_lasts_longer, soonest_start }
import ./ship { Margin, Seconds }
import ./timetable { Timetable, is_orderly }
import ./wiring { positions }

// `ends` is when each item's power ends, and `weak_ends` is when it would if the batteries held
// less by the safety margin.
pub data Outcome { timetable: Timetable, ends: List<Time>, weak_ends: List<Time> }

pub spec fn is_true_to(outcome: Outcome, network: Network, margin: Margin) -> Bool {
  are_ends(network, outcome.timetable.offs, 0, outcome.ends)
    and are_ends(network, outcome.timetable.offs, margin, outcome.weak_ends)
}

// Wherever `other` has a machine off in time for its own power, or for that of one it relies on, so
// does `outcome`. The same goes for the power that weaker batteries would give.
pub spec fn gives_up_nothing(network: Network, outcome: Outcome, other: Outcome) -> Bool {
  (offs, other_offs) = (outcome.timetable.offs, other.timetable.offs)
  covers(outcome, network) and covers(other, network) and every at, item in network.items {
    if item.is_machine() {
      is_as_timely(outcome, offs[at], other, other_offs[at], at)
        and every reliant in network.reliants[at] {
          on_until = min(offs[reliant], outcome.ends[reliant])
          is_as_timely(outcome, on_until, other, min(other_offs[reliant], other.ends[reliant]), at)
        }
    }
  }
}

spec fn is_as_timely(outcome: Outcome, off: Int, other: Outcome, other_off: Int, at: Size) -> Bool {
  (if other_off <= other.ends[at] { off <= outcome.ends[at] })
    and (if other_off <= other.weak_ends[at] { off <= outcome.weak_ends[at] })
}

pub fn Outcome.of(network: Network, margin: Margin, take timetable: Timetable) -> Outcome {
  claim is_true_to(result, network, margin) and result.timetable == timetable

  Outcome {
    ends: power.find_ends(network, timetable.offs, 0),
    weak_ends: power.find_ends(network, timetable.offs, margin),
    timetable,
  }
}

// Stops everything at once, so that a machine waits only for the crew and for those that need it.
pub fn Outcome.quickest(network: Network, margin: Margin, reaction: Seconds) -> Outcome {
  claim is_true_to(result, network, margin) and is_orderly(network, result.timetable, result.ends)
  claim beats_patience(network, reaction, result.timetable.offs)
  claim every at, item in network.items {
    result.timetable.starts[at] >= soonest_start(item, reaction)
      and loses_no_time(network, reaction, result.timetable, result.ends, at)
  }

  (timetable, ends) = hurrying.quickest_timetable(network, reaction)
  Outcome { ends, weak_ends: power.find_ends(network, timetable.offs, margin), timetable }
}

// Holds machines back until their wished times. That makes no power last longer, so each cut that
// this outcome counts on still comes in time.
pub fn Outcome.delayed(self, network: Network, margin: Margin, wishes: [Int]) -> Outcome {
  claim is_true_to(result, network, margin)
  claim if is_orderly(network, @timetable, @ends) and are_ends(network, @timetable.offs, 0, @ends) {
    is_orderly(network, result.timetable, result.ends)
      and are_sooner(@timetable.offs, result.timetable.offs)
  } by {
    power_lasts_longer(network, @timetable.offs, @ends, result.timetable.offs, result.ends)
  }

  later = List.filled_by(network.size(), at => max(wishes[at], @timetable.starts[at]))
  Outcome.of(network, margin, Timetable.of(network, later, @ends))
}

// Whether no machine is worse off than in `baseline`. That's the quickest shutdown, the rush, the
// card that a search had before, or the card before it was rounded.
//
// A machine has to be off before its own power ends, and before that of all it relies on. Where the
// baseline is too slow for that too, the power has to last as long, and the shortfall mustn't grow.
pub fn Outcome.is_as_safe_as(self, baseline: Outcome, network: Network) -> Bool {
  // No other machine's power comes into it, so none is stopped early for one it doesn't rely on.
  claim if covers(self, network) and covers(baseline, network) {
    result == every at in 0..network.size() {
      if network.items[at].is_machine() {
        @keeps_pace(baseline, at, at)
          and every reliant in network.reliants[at] { @keeps_pace(baseline, reliant, at) }
      }
    }
  }

  @at_risk(baseline, network).is_empty()
}

// The machines that are worse off than in `baseline`, once for each supply that they'd overstay.
pub fn Outcome.at_risk(self, baseline: Outcome, network: Network) -> List<Size> {
  var found = List<Size>()
  for at, item in network.items {
    if not item.is_machine() { continue }
    if not @keeps_pace(baseline, at, at) { found.push(at) }
    found.extend(network.reliants[at].filter(reliant => not @keeps_pace(baseline, reliant, at)))
  }

  found
}

// The machines that overstay their own power, or that of one they rely on, with weaker batteries.
pub fn Outcome.short_of_time(self, network: Network) -> List<Size> {
  positions(network.size()).filter(at => network.items[at].is_machine()).flat_map(support => {
    ([support] + network.reliants[support]).filter(
      at => @last_use(at, support) > @weak_ends[support]
    )
  })
}

// The watts that trip a battery as it takes over, or none if it doesn't trip.
pub fn Outcome.overload(self, network: Network, at: Size) -> Int? {
  require at < network.size() and @timetable.offs.size == @ends.size == network.size()
  claim never panics

  power.overload(network, @timetable.offs, at, power.supply_end(network, @ends, at))
}

pub fn Outcome.trips(self, network: Network, at: Size) -> Bool {
  @overload(network, at) is not none
}

spec fn covers(outcome: Outcome, network: Network) -> Bool {
  outcome.timetable.offs.size == outcome.ends.size == outcome.weak_ends.size == network.size()
}

// Compares when `machine` is off with when the power of `support` ends. It wants its own power for
// its whole shutdown, but has no use for another's once it's cut off.
fn Outcome.keeps_pace(self, baseline: Outcome, machine: Size, support: Size) -> Bool {
  (off, baseline_off) = (@last_use(machine, support), baseline.last_use(machine, support))

  // A card can put off the cut of a machine that the baseline loses. That does it no harm, though
  // it's then on for longer after the weaker batteries' times, or the end of one it relies on.
  is_put_off = baseline.ends[machine] < min(baseline.timetable.offs[machine], @ends[machine])
  may_linger = is_put_off and machine != support
  is_no_worse(off, @ends[support], baseline_off, baseline.ends[support], may_linger)
    and is_no_worse(off, @weak_ends[support], baseline_off, baseline.weak_ends[support], is_put_off)
}

fn Outcome.last_use(self, machine: Size, support: Size) -> Int {
  finish = @timetable.offs[machine]
  if machine == support { finish } else { min(finish, @ends[machine]) }
}

fn is_no_worse(
  off: Int,
  end: Time,
  baseline_off: Int,
  baseline_end: Time,
  may_linger: Bool,
) -> Bool {
  off <= end
    or (baseline_off > baseline_end
      and end >= baseline_end
      and (may_linger or off - end <= baseline_off - baseline_end))
}
