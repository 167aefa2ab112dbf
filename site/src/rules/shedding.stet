// What shedding one machine is worth to the others.
import ./plan { Plan }
import ./readings
import ./ship { Ship }

pub data Gain { name: Text, seconds: Int }

// `given_up` is the machine's own lost time. The largest gain comes first.
pub data Trade { given_up: Int, gains: List<Gain> }

// Plans the ship again with the machine shed, or if it's shed already, with it kept.
pub fn trade(ship: Ship, plan: Plan, at: Size) -> Trade {
  var changed = copy ship
  if edit changed.items[at].kind is :machine(machine) { machine.is_shed = not machine.is_shed }
  other = Plan.of(changed) catch _ { panic("shedding can't spoil an outline") }
  if plan.item(at).is_shed() { compare(other, plan, at) } else { compare(plan, other, at) }
}

fn compare(kept: Plan, shed: Plan, at: Size) -> Trade {
  var gains = List<Gain>()
  for other in readings.machines(kept) {
    seconds = shed.start(other) - kept.start(other)
    if other != at and seconds != 0 { gains.push(Gain { name: kept.item(other).name, seconds }) }
  }

  gains.sort_by(gain => -gain.seconds)
  Trade { given_up: kept.start(at) - shed.start(at), gains }
}
