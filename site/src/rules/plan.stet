// The shutdown plan that the page shows. Other files can read a Plan, and can't make or change one.
import ./network { Network }
import ./outcome { Outcome, gives_up_nothing }
import ./power { Time, are_ends, horizon }
import ./quickest {
  loses_no_time, power_lasts_longer, quickest_saves_all_it_can, saves_all_it_can, soonest_start,
  weak_power_ends_sooner,
}
import ./reliance { none_relies_on_itself }
import ./roster { Person, is_short_handed, is_staffed }
import ./rounding { Draft, Rounding }
import ./rushing { Rush }
import ./ship { Crew, Item, Seconds, Ship }
import ./staggering
import ./stretching
import ./timetable { Timetable, is_orderly }

pub type Plan {
  pub readonly network: Network,
  // The timetable, and when each item's power ends if that's followed.
  pub readonly outcome: Outcome,
  // When it ends if nobody shuts anything down.
  pub readonly unattended_ends: List<Time>,
  // The people on watch, or none for enough people.
  pub readonly crew: Crew?,
  // Who takes each step, if there's a crew and the step takes a person.
  pub readonly people: List<Person?>,
}
  claim is_orderly(@network, @outcome.timetable, @outcome.ends)
  claim are_ends(@network, @outcome.timetable.offs, 0, @outcome.ends)
    and @outcome.weak_ends.size == @outcome.ends.size
  claim are_ends(@network, List.filled(@network.size(), horizon), 0, @unattended_ends)
  // A cut that the card counts on comes no later with weaker batteries.
  claim every at in 0..@outcome.ends.size { @outcome.weak_ends[at] <= @outcome.ends[at] }
  claim @people.size == @network.size()
  claim if @crew is some(crew) {
    is_staffed(@network, @outcome.timetable.starts, @outcome.ends, crew, @people)
  }

// Nothing starts before the crew can react, and the weaker batteries' times are those of this very
// timetable, with the ship's own margin.
spec fn is_for(plan: Plan, ship: Ship) -> Bool {
  plan.network.items == ship.items
    and are_ends(
      plan.network, plan.outcome.timetable.offs, ship.margin_percent, plan.outcome.weak_ends,
    )
    and every at, item in ship.items {
      if item.is_machine() { plan.start(at) >= ship.reaction_seconds }
    }
}

// If the crew can work the plan for enough people, its times stay.
spec fn suits_crew(plan: Plan, ample: Plan, ship: Ship, crew: Crew) -> Bool {
  identical(plan, Plan { ..ample, crew, people: plan.people })
    or keeps_up_with_rush(plan, ample, ship, crew)
}

// The crew is short-handed, and taking longer costs nothing that the rush would have kept.
spec fn keeps_up_with_rush(plan: Plan, ample: Plan, ship: Ship, crew: Crew) -> Bool {
  is_short_handed(ample.network, ample.outcome.timetable.starts, ample.outcome.ends, crew)
    and gives_up_nothing(
      plan.network,
      plan.outcome,
      ample.rush(ship.reaction_seconds, crew).outcome(ample.network, ship.margin_percent),
    )
}

// What a plan promises if it has enough people, whether or not it's on whole minutes.
spec fn is_ample(plan: Plan, ship: Ship) -> Bool {
  (network, reaction) = (plan.network, ship.reaction_seconds)
  quickest = Outcome.quickest(network, ship.margin_percent, reaction)

  // The plan never gives up a machine that waiting out every shutdown would have saved.
  saves_all_it_can(network, reaction, plan.outcome.timetable.offs, plan.outcome.ends)
    // A machine that runs out of power was never kept waiting for one that's already off.
    and (every at, item in network.items {
      if item.is_machine() and plan.off(at) > plan.end(at) {
        loses_no_time(network, reaction, plan.outcome.timetable, plan.outcome.ends, at)
      }
    })
    // Taking longer costs nothing that stopping everything at once would have kept.
    and gives_up_nothing(plan.network, plan.outcome, quickest)
    and has_cuts_of(plan, quickest)
}

// No machine starts sooner than in `quickest`, and one that's cut off has the same times as there.
spec fn has_cuts_of(plan: Plan, quickest: Outcome) -> Bool {
  every at, item in plan.network.items {
    if item.is_machine() {
      quickest.timetable.starts[at] <= plan.start(at)
        and if plan.off(at) > plan.end(at) {
          plan.start(at) == quickest.timetable.starts[at] and plan.end(at) >= quickest.ends[at]
        }
    }
  }
}

// Each start stays in its minute, and is no later than in `exact`. No power ends sooner, so no
// machine loses its clean stop. Whatever was off in time there still is.
spec fn is_rounding_of(plan: Plan, exact: Plan) -> Bool {
  identical(plan.network, exact.network)
    and gives_up_nothing(plan.network, plan.outcome, exact.outcome)
    and every at in 0..plan.network.size() {
      exact.start(at).floor_div(60) * 60 <= plan.start(at) <= exact.start(at)
        and plan.end(at) >= exact.end(at)
        and if exact.off(at) <= exact.end(at) { plan.off(at) <= plan.end(at) }
    }
}

spec fn follows_tick(plan: Plan, exact: Plan, ship: Ship) -> Bool {
  if ship.has_whole_minutes { is_rounding_of(plan, exact) } else { identical(plan, exact) }
}

pub fn Plan.of(ship: Ship) -> Plan {
  claim if succeeds { is_for(result, ship) and result.crew == ship.crew }
  claim if succeeds {
    Plan.with_enough_people(ship) returns ample and match ship.crew {
      some(crew) => if ample.for_crew(ship, crew) returns exact {
        suits_crew(exact, ample, ship, crew)
          and follows_tick(result, exact, ship)
          and (is_ample(result, ship) or keeps_up_with_rush(result, ample, ship, crew))
      }
      none => follows_tick(result, ample, ship) and is_ample(result, ship)
    }
  }

  ample = Plan.with_enough_people(ship)
  crew = ship.crew else return ample.as_called(ship, ample)
  for_crew = ample.for_crew(ship, crew)
  called = for_crew.as_called(ship, ample)

  // Rounding gives up nothing, and so nothing that the rush would have kept.
  prove if keeps_up_with_rush(for_crew, ample, ship, crew) {
    keeps_up_with_rush(called, ample, ship, crew)
  }

  called
}

// The plan as its steps are called, which is on whole minutes if the ship has that tick. `ample` is
// the ship's plan for enough people.
pub fn Plan.as_called(self, ship: Ship, ample: Plan) -> Plan {
  proved require is_for(self, ship) and identical(@network, ample.network) and is_ample(ample, ship)
  claim is_for(result, ship) and result.crew == @crew and follows_tick(result, self, ship)
  claim if ship.has_whole_minutes and @outcome == ample.outcome { is_ample(result, ship) }

  if not ship.has_whole_minutes { return self }
  (margin, reaction) = (ship.margin_percent, ship.reaction_seconds)

  // Any crew that can work the times for enough people is given them, so only one that's
  // short-handed has other times.
  has_short_handed_crew = @outcome.timetable != ample.outcome.timetable
  if has_short_handed_crew {
    return @on_whole_minutes(ship, List.filled(@network.size(), Int(reaction)))
  }

  // With the times for enough people, a machine that waits a second for a cut keeps that second.
  quickest = Outcome.quickest(@network, margin, reaction)
  @on_whole_minutes(ship, quickest.timetable.starts)
}

// No machine moves to before its time in `soonest`.
fn Plan.on_whole_minutes(self, ship: Ship, soonest: [Int]) -> Plan {
  proved require is_for(self, ship) and soonest.size == @network.size()
  proved require every at, item in @network.items {
    if item.is_machine() { ship.reaction_seconds <= soonest[at] <= @start(at) }
  }

  claim is_for(result, ship) and result.crew == @crew and is_rounding_of(result, self)
  claim every at, item in @network.items {
    if item.is_machine() { result.start(at) >= soonest[at] }
  }

  (network, margin) = (@network, ship.margin_percent)
  exact = Draft { outcome: @outcome, people: @people }
  rounding = Rounding { network, margin, crew: @crew, exact }
  Draft { outcome, people } = rounding.toward(rounding.plain(soonest))
  spec offs = outcome.timetable.offs
  proof weak_power_ends_sooner(network, offs, outcome.ends, margin, outcome.weak_ends)
  proof power_lasts_longer(network, offs, outcome.ends, @outcome.timetable.offs, @outcome.ends)
  Plan { ..self, outcome, people }
}

// The plan for a crew, to the second, where `self` is the ship's plan for enough people.
pub fn Plan.for_crew(self, ship: Ship, crew: Crew) -> Plan {
  proved require is_for(self, ship)
  claim is_for(result, ship) and result.crew == crew and suits_crew(result, self, ship, crew)

  network = @network
  if roster.assign(network, @outcome.timetable.starts, @outcome.ends, crew) is some(people) {
    return Plan { ..self, crew, people }
  }

  (margin, reaction) = (ship.margin_percent, ship.reaction_seconds)
  rush = @rush(reaction, crew)
  rushed = rush.outcome(network, margin)
  proposed = staggering.latest_timetable(network, margin, crew, rush, @outcome.timetable.starts)
  latest = Outcome.of(network, margin, proposed)
  is_sound = latest.timetable.keeps_order(network, latest.ends)
    and latest.timetable.starts.all(start => start >= reaction)
    and latest.is_as_safe_as(rushed, network)
  spec baseline = rushed
  (chosen, people) = match roster.assign(network, latest.timetable.starts, latest.ends, crew) {
    some(found) if is_sound => (latest, found)
    else => (rushed, rush.people)
  }

  spec offs = chosen.timetable.offs
  proof weak_power_ends_sooner(network, offs, chosen.ends, margin, chosen.weak_ends)
  staggered = Plan { ..self, outcome: chosen, crew, people }
  proof none_relies_on_itself(network)
  prove gives_up_nothing(staggered.network, staggered.outcome, baseline)
  staggered
}

// How a short-handed crew would stop everything, where `self` is the plan for enough people.
pub fn Plan.rush(self, reaction: Seconds, crew: Crew) -> Rush {
  is_doomed = List.filled_by(@network.size(), at => @off(at) > @end(at))
  Rush.of(@network, reaction, crew, rushing.by_urgency(@network, is_doomed, @unattended_ends))
}

// The plan that the ship would have with its crew left blank, and without whole minutes.
pub fn Plan.with_enough_people(ship: Ship) -> Plan {
  claim if succeeds { is_for(result, ship) and result.crew is none }
  claim if succeeds { is_ample(result, ship) }

  network = Network.of(ship.items)
  (margin, reaction) = (ship.margin_percent, ship.reaction_seconds)
  quickest = Outcome.quickest(network, margin, reaction)
  proof quickest_saves_all_it_can(network, reaction, quickest.timetable.offs, quickest.ends)
  wishes = stretching.latest_wishes(network, margin, quickest)
  latest = quickest.delayed(network, margin, wishes)
  chosen = if latest.is_as_safe_as(quickest, network) { latest } else { quickest }
  spec offs = chosen.timetable.offs
  proof weak_power_ends_sooner(network, offs, chosen.ends, margin, chosen.weak_ends)
  proof power_lasts_longer(network, quickest.timetable.offs, quickest.ends, offs, chosen.ends)
  unattended_ends = power.find_ends(network, List.filled(network.size(), horizon), 0)
  Plan {
    crew: none,
    people: List.filled(network.size(), none),
    network,
    outcome: chosen,
    unattended_ends,
  }
}

pub fn Plan.item(self, at: Size) -> read Item { @network.items[at] }

// When a machine's turn comes.
pub fn Plan.start(self, at: Size) -> Int {
  require at < @network.size()
  claim never panics

  @outcome.timetable.starts[at]
}

// When a machine's shutdown ends, or would if the power lasted.
pub fn Plan.off(self, at: Size) -> Int {
  require at < @network.size()
  claim never panics

  @outcome.timetable.offs[at]
}

// When an item's power ends.
pub fn Plan.end(self, at: Size) -> Time {
  require at < @network.size()
  claim never panics

  @outcome.ends[at]
}

// The same with weaker batteries.
pub fn Plan.weak_end(self, at: Size) -> Time {
  require at < @network.size()
  claim never panics

  @outcome.weak_ends[at]
}

// When a machine is off, whether by its own shutdown or for want of power.
pub fn Plan.on_until(self, at: Size) -> Int {
  require at < @network.size()
  claim never panics
  claim result == min(@start(at) + @item(at).shutdown_seconds(), @end(at))

  min(@off(at), @end(at))
}

// Whether a machine's power ends before it's off. The findings, the card and the drill all ask
// this.
pub fn Plan.is_cut(self, at: Size) -> Bool {
  require at < @network.size()
  claim never panics

  @item(at).is_machine() and @off(at) > @end(at)
}

// Whether a machine that needs no shutdown is cut, which does it no harm. The page says that it
// "goes dark".
pub fn Plan.is_dropped(self, at: Size) -> Bool {
  require at < @network.size()
  claim never panics

  @is_cut(at) and @item(at).shutdown_seconds() == 0
}

// The watts that a battery's outlets carry with everything running.
pub fn Plan.peak_load(self, battery: Size) -> Int {
  require battery < @network.size()
  claim never panics
  claim every offs: List<Int> {
    every time: Time {
      if offs.size == @network.size() { power.output_at(@network, offs, battery, time) <= result }
    }
  }

  power.output_at(@network, List.filled(@network.size(), horizon), battery, 0)
}
