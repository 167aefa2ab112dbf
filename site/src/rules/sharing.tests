// Generated ships whose batteries last for hours, so that there's much to share out.
import ./findings
import ./plan { Plan }
import ./readings
import ./ship { Ship }
import ../explain
import ../testing/generators { long_haul }

fn is_all_clear(plan: Plan) -> Bool {
  explain.verdict(plan, findings.find_all(plan)).severity == :note
}

fn allowance(ship: Ship) -> Int {
  ship.items.filter(item => item.is_machine()).sum(item => item.hands_on_seconds() + 15)
}

test "no crew starts a kept machine sooner than enough people would by more than the allowance" (
  seed: u32,
) {
  set_time_limit(120s)
  ship = long_haul(seed, [:keep])
  ample = Plan.of(Ship { ..ship, crew: none })
  machines = readings.machines(ample)
  if not is_all_clear(ample) { return }
  if machines.any(at => ample.start(at) < ship.reaction_seconds + allowance(ship)) { return }
  plan = Plan.of(ship)
  for at in machines { expect plan.start(at) >= ample.start(at) - allowance(ship) }
}

// A small load can get minutes from a large one's last second, so this goes by energy.
test "beside shed machines and set times, a kept machine's time doesn't go to its neighbor" (
  seed: u32,
) {
  set_time_limit(120s)
  ship = long_haul(seed, [:keep, :keep, :keep, :shed, :until(10), :until(60)])
  (items, plan) = (ship.items, Plan.of(ship))
  if not is_all_clear(plan) or items.any(it => it.is_battery() and it.parent is not none) { return }
  free = readings.machines(plan).filter(at => {
    items[at].is_kept() and not items.any(it => it.needs(items[at]) or items[at].needs(it))
  })

  for at in free {
    full_load = items.filter(it => it.parent == items[at].parent).sum(it => Int(it.watts()))
    for neighbor in free.filter(it => items[it].parent == items[at].parent) {
      used_after = items[neighbor].watts() * (plan.off(neighbor) - plan.off(at))
      expect used_after <= allowance(ship) * full_load
    }
  }
}
