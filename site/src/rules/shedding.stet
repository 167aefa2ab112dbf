// What shedding one machine is worth to the others.
import ./plan { Plan }
import ./readings
import ./ship { Ship }
import ./standing { Change, Effect, Standing }

pub data Gain { name: Text, seconds: Int }

pub data Notice { name: Text, change: Change }

// `given_up` is the machine's own lost time. Each machine whose trouble changes has a notice, with
// the worst news first. The largest gain comes first.
pub data Trade { given_up: Int, notices: List<Notice> = [], gains: List<Gain> }

// Plans the ship again with the machine shed, or if it's shed already, with it kept.
pub fn trade(ship: Ship, plan: Plan, at: Size) -> Trade {
  var changed = copy ship
  if edit changed.items[at].kind is :machine(machine) { machine.is_shed = not machine.is_shed }
  other = Plan.of(changed) catch _ { panic("shedding can't spoil an outline") }
  if plan.item(at).is_shed() { compare(other, plan, at) } else { compare(plan, other, at) }
}

fn effect_on(kept: Plan, shed: Plan, at: Size) -> Effect {
  standing.effect(Standing.of(kept, at), Standing.of(shed, at))
}

// If a machine's trouble changes, a notice has its name, how it then ends, and which way that is.
spec fn is_noticed(kept: Plan, shed: Plan, at: Size, notices: [Notice]) -> Bool {
  (before, after) = (Standing.of(kept, at).fate, Standing.of(shed, at).fate)
  before.gravity == after.gravity or any notice in notices {
    notice.name == kept.item(at).name
      and notice.change.fate == after
      and notice.change.is_better == (after.gravity < before.gravity)
  }
}

fn compare(kept: Plan, shed: Plan, at: Size) -> Trade {
  require at < kept.network.size() == shed.network.size()

  // No machine whose trouble would change is left out, even the one that's shed.
  claim every other, item in kept.network.items {
    if item.is_machine() { is_noticed(kept, shed, other, result.notices) }
  }

  // All that the row says of a machine is the effect on it, so `harm_is_shown` covers the row.
  claim every notice in result.notices {
    any other, item in kept.network.items {
      item.is_machine()
        and item.name == notice.name
        and effect_on(kept, shed, other) == :change(notice.change)
    }
  }

  claim every gain in result.gains {
    any other, item in kept.network.items {
      item.is_machine()
        and item.name == gain.name
        and other != at
        and effect_on(kept, shed, other) == :gain(gain.seconds)
    }
  }

  var notices = List<Notice>(), gains = List<Gain>()
  machines = readings.machines(kept)
  for done, other in machines {
    invariant every earlier in machines[..done] { is_noticed(kept, shed, earlier, notices) }

    name = kept.item(other).name
    match effect_on(kept, shed, other) {
      :change(change) => notices.push(Notice { name, change })
      :gain(seconds) => if other != at and seconds != 0 { gains.push(Gain { name, seconds }) }
    }
  }

  notices.sort_by(notice => (notice.change.is_better, Int(notice.change.fate)))
  gains.sort_by(gain => -gain.seconds)
  Trade { given_up: kept.start(at) - shed.start(at), notices, gains }
}
