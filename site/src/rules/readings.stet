// What the gauges would show at some moment, if the plan were followed.
import ./findings { has_trouble }
import ./plan { Plan }
import ./power { Time }
import ./roster { Person }
import ./wiring { positions }

pub fn machines(plan: Plan) -> List<Size> {
  positions(plan.network.size()).filter(at => plan.item(at).is_machine())
}

// When the last shutdown ends, or would if it had the power.
pub fn finish(plan: Plan) -> Time {
  // So the drill doesn't stop short of any machine's end.
  claim every at, item in plan.network.items {
    if item.is_machine() { plan.on_until(at) <= result }
  }

  machines(plan).map(at => min(plan.off(at), power.horizon)).max() else 0
}

// When the last person is free, which can be after the last shutdown ends.
pub fn stand_down(plan: Plan) -> Time {
  manned = machines(plan).filter(at => plan.people[at] is not none)
  manned.map(at => min(plan.start(at) + plan.item(at).hands_on_seconds(), power.horizon)).max()
    else 0
}

// Whether any machine's turn counts on one that needs it losing power.
pub fn counts_on_a_cut(plan: Plan) -> Bool {
  claim result == any needed in 0..plan.network.size() {
    plan.item(needed).is_machine() and any at in plan.network.dependents[needed] {
      is_named_as_lost(plan, at) and plan.start(needed) < plan.off(at)
    }
  }

  machines(plan)
    .any(needed => plan.network.dependents[needed].any(at => plan.start(needed) < plan.off(at)))
}

// The watts that go through an item before anything is shut down.
pub fn full_load(plan: Plan, at: Size) -> Int {
  plan.network.carried[at].sum(load => plan.item(load).watts())
}

// How much of a battery's usable charge is left, from 0 to 100.
pub fn percent_left(plan: Plan, at: Size, time: Time) -> F64 {
  :battery(battery) = plan.item(at).kind else return 0.0
  full = power.capacity(battery, 0)
  if full == 0 or (time >= plan.end(at) and plan.end(at) < power.horizon) { return 0.0 }
  start = power.supply_end(plan.network, plan.outcome.ends, at)
  used = power.energy(plan.network, plan.outcome.timetable.offs, at, start, time)
  100.0 * F64(full - used) / F64(full)
}

// The times up to `span` at which a battery's charge changes its slope, in order.
pub fn bends(plan: Plan, at: Size, span: Time) -> List<Time> {
  start = power.supply_end(plan.network, plan.outcome.ends, at)
  var times: List<Int> = [0, start, plan.end(at) - 1, plan.end(at), span]
  times.extend(plan.network.carried[at].map(load => plan.off(load)))
  times.sort()
  times.dedup()
  times.filter_map(time => if time <= span { Time.of(time) } else { none })
}

// The batteries that a load draws from before `until`, in the order of their shifts.
pub fn sources(plan: Plan, load: Size, until: Int) -> List<Size> {
  positions(plan.network.size()).filter(battery => {
    start = power.supply_end(plan.network, plan.outcome.ends, battery)
    start < until and power.feeds(plan.network, plan.outcome.ends, battery, load, start)
  })
}

// Whether the findings name a machine as losing power, with an alarm, a warning or a note.
spec fn is_named_as_lost(plan: Plan, machine: Size) -> Bool {
  has_trouble(plan, :cut_off, machine)
    or has_trouble(plan, :dropped_early, machine)
    or has_trouble(plan, :dropped, machine)
}

// The machines to see off before this one is stopped, which is the card's "Once these are off".
pub fn awaited(plan: Plan, machine: Size) -> List<Size> {
  require machine < plan.network.size()

  // Nothing is missed by a crew that starts early. A machine that stops cleanly has waited in turn
  // for all that rely on it, but one that loses power may be dark while they're still running.
  claim every at in plan.network.reliants[machine] {
    result.has(at) or any between in result {
      not is_named_as_lost(plan, between) and plan.network.reliants[between].has(at)
    }
  }

  claim every at in plan.network.dependents[machine] { result.has(at) }
  claim every at in result { plan.network.reliants[machine].has(at) }

  (dependents, reliants) = (plan.network.dependents[machine], plan.network.reliants)
  named = reliants[machine].filter(
    at => dependents.any(it => it == at or (plan.is_cut(it) and reliants[it].has(at)))
  )
  prove every between in dependents {
    named.has(between)
      and every at in reliants[between] { named.has(at) or not is_named_as_lost(plan, between) }
  }

  named
}

// How and when a machine goes off, which is the card's "Off by" or "Cut at".
pub type Ending = clean(time: Int) | cut(time: Time)

pub fn ending(plan: Plan, machine: Size) -> Ending {
  require machine < plan.network.size() and plan.item(machine).is_machine()
  claim never panics
  claim match result {
    :clean(time) => not is_named_as_lost(plan, machine)
      and time == plan.start(machine) + plan.item(machine).shutdown_seconds()
      and time <= plan.end(machine)
    :cut(time) => is_named_as_lost(plan, machine) and time == plan.end(machine)
  }

  if plan.is_cut(machine) { :cut(plan.end(machine)) } else { :clean(plan.off(machine)) }
}

pub type Phase = running | stopping | off | cut_off

pub fn phase(plan: Plan, machine: Size, time: Time) -> Phase {
  require machine < plan.network.size() and plan.item(machine).is_machine()
  claim never panics
  spec is_off = plan.on_until(machine) <= time
  claim (result == :cut_off) == (is_off and is_named_as_lost(plan, machine))
  claim (result == :off) == (is_off and not is_named_as_lost(plan, machine))
  claim (result == :stopping) == (not is_off and plan.start(machine) <= time)

  match ending(plan, machine) {
    :cut(end) if end <= time => :cut_off
    :clean(off) if off <= time => :off
    else => if time < plan.start(machine) { :running } else { :stopping }
  }
}

// The machine that a person is at, or none if they're free.
pub fn in_hand(plan: Plan, person: Person, time: Time) -> Size? {
  // There's never a second one for the drill to leave out.
  claim if plan.crew is not none {
    every at, item in plan.network.items {
      (result == at)
        == (plan.people[at] == person and 0 <= time - plan.start(at) < item.hands_on_seconds())
    }
  }

  positions(plan.network.size()).first_where(at => {
    plan.people[at] == person
      and plan.start(at) <= time < plan.start(at) + plan.item(at).hands_on_seconds()
  })
}

// The machines that are drawing from a battery.
pub fn loads_on(plan: Plan, battery: Size, time: Time) -> List<Size> {
  require battery < plan.network.size()
  claim never panics except ["deep recursion"]

  machines(plan).filter(
    load => time < plan.off(load)
      and power.feeds(plan.network, plan.outcome.ends, battery, load, time)
  )
}

// The drill shows a machine on just one battery while it's on, and on none after that.
pub proof fn is_on_one_gauge(plan: Plan, machine: Size, time: Time) {
  require machine < plan.network.size() and plan.item(machine).is_machine()
  claim (phase(plan, machine, time) is :running | :stopping)
    == any at in 0..plan.network.size() { loads_on(plan, at, time).has(machine) }
  claim every a in 0..plan.network.size() {
    every b in 0..plan.network.size() {
      if loads_on(plan, a, time).has(machine) and loads_on(plan, b, time).has(machine) { a == b }
    }
  }

  power.one_battery_at_a_time(
    plan.network,
    plan.outcome.timetable.offs,
    0,
    plan.outcome.ends,
    machine,
    time,
  )
}
