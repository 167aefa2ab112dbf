// What the gauges would show at some moment, if the plan were followed.
import ./plan { Plan }
import ./power { Time }
import ./wiring { positions }

pub fn machines(plan: Plan) -> List<Size> {
  positions(plan.network.size()).filter(at => plan.item(at).is_machine())
}

// When the last shutdown ends, or would if it had the power.
pub fn finish(plan: Plan) -> Time {
  machines(plan).map(at => min(plan.off(at), power.horizon)).max() else 0
}

// Whether any machine's turn counts on one that needs it losing power.
pub fn counts_on_a_cut(plan: Plan) -> Bool {
  machines(plan)
    .any(needed => plan.network.dependents[needed].any(at => plan.start(needed) < plan.off(at)))
}

// The watts that go through an item before anything is shut down.
pub fn full_load(plan: Plan, at: Size) -> Int {
  plan.network.carried[at].sum(load => plan.item(load).watts())
}

// How much of a battery's usable charge is left, from 0 to 100.
pub fn percent_left(plan: Plan, at: Size, time: Time) -> F64 {
  :battery(battery) = plan.item(at).kind else return 0.0
  full = power.capacity(battery, 0)
  if full == 0 or (time >= plan.ends[at] and plan.ends[at] < power.horizon) { return 0.0 }
  start = power.supply_end(plan.network, plan.ends, at)
  used = power.energy(plan.network, plan.timetable.offs, at, start, time)
  100.0 * F64(full - used) / F64(full)
}

// The times up to `span` at which a battery's charge changes its slope, in order.
pub fn bends(plan: Plan, at: Size, span: Time) -> List<Time> {
  start = power.supply_end(plan.network, plan.ends, at)
  var times: List<Int> = [0, start, plan.ends[at] - 1, plan.ends[at], span]
  times.extend(plan.network.carried[at].map(load => plan.off(load)))
  times.sort()
  times.dedup()
  times.filter_map(time => if time <= span { Time.of(time) } else { none })
}

// The batteries that a load draws from before `until`, in the order of their shifts.
pub fn sources(plan: Plan, load: Size, until: Int) -> List<Size> {
  positions(plan.network.size()).filter(battery => {
    start = power.supply_end(plan.network, plan.ends, battery)
    start < until and power.feeds(plan.network, plan.ends, battery, load, start)
  })
}

pub type Phase = running | stopping | off | cut_off

pub fn phase(plan: Plan, machine: Size, time: Time) -> Phase {
  if plan.ends[machine] < plan.off(machine) and plan.ends[machine] <= time { return :cut_off }
  if time < plan.start(machine) {
    :running
  } else if time < plan.off(machine) {
    :stopping
  } else {
    :off
  }
}

// The machines that are drawing from a battery.
pub fn loads_on(plan: Plan, battery: Size, time: Time) -> List<Size> {
  machines(plan).filter(
    load => time < plan.off(load) and power.feeds(plan.network, plan.ends, battery, load, time)
  )
}
