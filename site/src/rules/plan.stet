// The shutdown plan that the page shows. Other files can read a Plan, and can't make or change one.
import ./network { Network }
import ./outcome { Outcome }
import ./power { Time, are_ends, horizon }
import ./quickest {
  loses_no_time, power_lasts_longer, quickest_saves_all_it_can, saves_all_it_can, soonest_start,
  weak_power_ends_sooner,
}
import ./reliance { none_relies_on_itself }
import ./roster { Person, is_short_handed, is_staffed }
import ./rounding { Draft, Rounding }
import ./rushing { Rush }
import ./ship { Crew, Item, Seconds, Ship }
import ./staggering
import ./stretching
import ./timetable { Timetable, is_orderly }

pub type Plan {
  pub readonly network: Network,
  pub readonly timetable: Timetable,
  // When each item's power ends, if the plan is followed.
  pub readonly ends: List<Time>,
  // The same, if the batteries hold less by the safety margin.
  pub readonly weak_ends: List<Time>,
  // When it ends if nobody shuts anything down.
  pub readonly unattended_ends: List<Time>,
  // The people on watch, or none for enough people.
  pub readonly crew: Crew?,
  // Who takes each step, if there's a crew and the step takes a person.
  pub readonly people: List<Person?>,
}
  claim is_orderly(@network, @timetable, @ends)
  claim are_ends(@network, @timetable.offs, 0, @ends) and @weak_ends.size == @ends.size
  claim are_ends(@network, List.filled(@network.size(), horizon), 0, @unattended_ends)
  // A cut that the card counts on comes no later with weaker batteries.
  claim every at in 0..@ends.size { @weak_ends[at] <= @ends[at] }
  claim @people.size == @network.size()
  claim if @crew is some(crew) {
    is_staffed(@network, @timetable.starts, @ends, crew, @people)
  }

// Wherever `other` has a machine off in time for its own power, or for that of one it relies on, so
// does the plan. The same goes for the power that weaker batteries would give.
spec fn gives_up_nothing(plan: Plan, other: Outcome) -> Bool {
  (offs, other_offs) = (plan.timetable.offs, other.timetable.offs)
  every at, item in plan.network.items {
    if item.is_machine() {
      is_as_timely(plan, offs[at], other, other_offs[at], at)
        and every reliant in plan.network.reliants[at] {
          dark = min(offs[reliant], plan.ends[reliant])
          is_as_timely(plan, dark, other, min(other_offs[reliant], other.ends[reliant]), at)
        }
    }
  }
}

spec fn is_as_timely(plan: Plan, off: Int, other: Outcome, other_off: Int, at: Size) -> Bool {
  (if other_off <= other.ends[at] { off <= plan.ends[at] })
    and (if other_off <= other.weak_ends[at] { off <= plan.weak_ends[at] })
}

// Nothing starts before the crew can react, and the weaker batteries' times are those of this very
// timetable, with the ship's own margin.
spec fn is_for(plan: Plan, ship: Ship) -> Bool {
  plan.network.items == ship.items
    and are_ends(plan.network, plan.timetable.offs, ship.margin_percent, plan.weak_ends)
    and every at, item in ship.items {
      if item.is_machine() { plan.start(at) >= ship.reaction_seconds }
    }
}

// If the crew can work the plan for enough people, its times stay. Otherwise taking longer costs
// nothing that the rush would have kept.
spec fn suits_crew(plan: Plan, ample: Plan, ship: Ship, crew: Crew) -> Bool {
  identical(plan, Plan { ..ample, crew, people: plan.people })
    or (is_short_handed(ample.network, ample.timetable.starts, ample.ends, crew)
      and gives_up_nothing(
        plan,
        ample.rush(ship.reaction_seconds, crew).outcome(ample.network, ship.margin_percent),
      ))
}

pub fn Plan.of(ship: Ship) -> Plan {
  claim if succeeds { is_for(result, ship) and result.crew == ship.crew }
  claim if succeeds {
    Plan.with_enough_people(ship) returns ample and match ship.crew {
      some(crew) => suits_crew(result, ample, ship, crew)
      none => identical(result, ample)
    }
  }

  Plan.with_enough_people(ship).card_for(ship, ship.crew)
}

// The plan that the page would show for some crew, where `self` is the plan for enough people.
pub fn Plan.card_for(self, ship: Ship, crew: Crew?) -> Plan {
  proved require is_for(self, ship)

  exact = if crew is some(it) { @for_crew(ship, it) } else { self }
  if not ship.has_whole_minutes { return exact }

  // With the times for enough people, a machine that waits a second for a cut keeps that second.
  soonest = if exact.timetable == @timetable {
    Outcome.quickest(@network, ship.margin_percent, ship.reaction_seconds).timetable.starts
  } else {
    ship.items.map(item => soonest_start(item, ship.reaction_seconds))
  }

  draft = Draft { outcome: exact.outcome(), people: exact.people }
  rounding = Rounding { network: @network, margin: ship.margin_percent, crew, exact: draft }
  Draft { outcome, people } = rounding.on_whole_minutes(soonest)
  Plan {
    ..exact,
    timetable: outcome.timetable,
    ends: outcome.ends,
    weak_ends: outcome.weak_ends,
    people,
  }
}

fn Plan.outcome(self) -> Outcome {
  Outcome { timetable: @timetable, ends: @ends, weak_ends: @weak_ends }
}

// The plan for a crew, to the second, where `self` is the ship's plan for enough people.
fn Plan.for_crew(self, ship: Ship, crew: Crew) -> Plan {
  proved require is_for(self, ship)
  claim is_for(result, ship) and result.crew == crew and suits_crew(result, self, ship, crew)

  network = @network
  if roster.assign(network, @timetable.starts, @ends, crew) is some(people) {
    return Plan { ..self, crew, people }
  }

  (margin, reaction) = (ship.margin_percent, ship.reaction_seconds)
  rush = @rush(reaction, crew)
  rushed = rush.outcome(network, margin)
  latest = Outcome.of(network, margin, staggering.latest_timetable(network, margin, crew, rush))
  is_sound = latest.timetable.keeps_order(network, latest.ends)
    and latest.timetable.starts.all(start => start >= reaction)
    and latest.is_as_safe_as(rushed, network)
  spec baseline = rushed
  (chosen, people) = match roster.assign(network, latest.timetable.starts, latest.ends, crew) {
    some(found) if is_sound => (latest, found)
    else => (rushed, rush.people)
  }

  spec offs = chosen.timetable.offs
  proof weak_power_ends_sooner(network, offs, chosen.ends, margin, chosen.weak_ends)
  staggered = Plan {
    ..self,
    timetable: chosen.timetable,
    ends: chosen.ends,
    weak_ends: chosen.weak_ends,
    crew,
    people,
  }

  proof none_relies_on_itself(network)
  prove gives_up_nothing(staggered, baseline)
  staggered
}

// How a short-handed crew would stop everything, where `self` is the plan for enough people.
pub fn Plan.rush(self, reaction: Seconds, crew: Crew) -> Rush {
  is_doomed = List.filled_by(@network.size(), at => @timetable.offs[at] > @ends[at])
  Rush.of(@network, reaction, crew, rushing.by_urgency(@network, is_doomed, @unattended_ends))
}

// The plan that the ship would have with its crew left blank, and without whole minutes.
pub fn Plan.with_enough_people(ship: Ship) -> Plan {
  claim if succeeds { is_for(result, ship) and result.crew is none }

  // The plan never gives up a machine that waiting out every shutdown would have saved.
  claim if succeeds {
    saves_all_it_can(result.network, ship.reaction_seconds, result.timetable.offs, result.ends)
  }

  // A machine that runs out of power was never kept waiting for one that's already off.
  claim if succeeds {
    every at, item in result.network.items {
      if item.is_machine() and result.timetable.offs[at] > result.ends[at] {
        loses_no_time(result.network, ship.reaction_seconds, result.timetable, result.ends, at)
      }
    }
  }

  // Taking longer costs nothing that stopping everything at once would have kept.
  claim if succeeds {
    gives_up_nothing(
      result,
      Outcome.quickest(result.network, ship.margin_percent, ship.reaction_seconds),
    )
  }

  network = Network.of(ship.items)
  (margin, reaction) = (ship.margin_percent, ship.reaction_seconds)
  quickest = Outcome.quickest(network, margin, reaction)
  proof quickest_saves_all_it_can(network, reaction, quickest.timetable.offs, quickest.ends)
  wishes = stretching.latest_wishes(network, margin, quickest)
  latest = quickest.delayed(network, margin, wishes)
  chosen = if latest.is_as_safe_as(quickest, network) { latest } else { quickest }
  spec offs = chosen.timetable.offs
  proof weak_power_ends_sooner(network, offs, chosen.ends, margin, chosen.weak_ends)
  proof power_lasts_longer(network, quickest.timetable.offs, quickest.ends, offs, chosen.ends)
  unattended_ends = power.find_ends(network, List.filled(network.size(), horizon), 0)
  Plan {
    crew: none,
    people: List.filled(network.size(), none),
    network,
    timetable: chosen.timetable,
    ends: chosen.ends,
    weak_ends: chosen.weak_ends,
    unattended_ends,
  }
}

pub fn Plan.item(self, at: Size) -> read Item { @network.items[at] }

pub fn Plan.start(self, at: Size) -> Int {
  require at < @network.size()
  claim never panics

  @timetable.starts[at]
}

pub fn Plan.off(self, at: Size) -> Int {
  require at < @network.size()
  claim never panics

  @timetable.offs[at]
}
