// What shedding one machine is worth to the others.
import ./plan { Plan }
import ./readings
import ./ship { Ship }
import ./standing { Change, Standing }

pub data Gain { name: Text, seconds: Int }

pub data Notice { name: Text, change: Change }

// `given_up` is the machine's own lost time. Each machine whose trouble changes has a notice, with
// the worst news first. The largest gain comes first.
pub data Trade { given_up: Int, notices: List<Notice> = [], gains: List<Gain> }

// Plans the ship again with the machine shed, or if it's shed already, with it kept.
pub fn trade(ship: Ship, plan: Plan, at: Size) -> Trade {
  var changed = copy ship
  if edit changed.items[at].kind is :machine(machine) { machine.is_shed = not machine.is_shed }
  other = Plan.of(changed) catch _ { panic("shedding can't spoil an outline") }
  if plan.item(at).is_shed() { compare(other, plan, at) } else { compare(plan, other, at) }
}

fn compare(kept: Plan, shed: Plan, at: Size) -> Trade {
  var notices = List<Notice>(), gains = List<Gain>()
  for other in readings.machines(kept) {
    name = kept.item(other).name
    match standing.effect(Standing.of(kept, other), Standing.of(shed, other)) {
      :change(change) => notices.push(Notice { name, change })
      :gain(seconds) => if other != at and seconds != 0 { gains.push(Gain { name, seconds }) }
    }
  }

  notices.sort_by(notice => (notice.change.is_better, Int(notice.change.fate)))
  gains.sort_by(gain => -gain.seconds)
  Trade { given_up: kept.start(at) - shed.start(at), notices, gains }
}
