// Whether one plan is better or worse for a machine than another. A later start is no gain to one
// that's short of time, so Shedding and the outline's tags both ask here.
import ./findings { has_trouble }
import ./plan { Plan }
import ./wiring { positions }

// How a machine ends, which is the first of these that applies. A gravity of 0 is no trouble.
pub table Fate | gravity: Int {
  // It can't stop cleanly.
  cut_off      | 4
  // It's still on when one that it relies on loses power.
  stranded     | 3
  // It needs no shutdown, and loses power before its turn.
  dropped      | 2
  // It stops in time only by using the safety margin.
  tight        | 1
  clean        | 0
}

// `seconds` is how long a dropped or a clean machine runs, and the time that any other lacks.
pub data Standing { fate: Fate, seconds: Int }

// A machine's trouble isn't what it was, and `fate` is how it ends now.
pub data Change { fate: Fate, is_better: Bool }

// A gain is negative for a loss, and 0 if there's nothing to show.
pub type Effect = change(Change) | gain(seconds: Int)

// Whether the alarm for `support` lists a machine as still running when its power ends.
spec fn outlives(plan: Plan, at: Size, support: Size) -> Bool {
  findings.stranded(plan, support).has(at)
}

// A machine's trouble is the first that the findings give it.
spec fn is_standing(plan: Plan, at: Size, standing: Standing) -> Bool {
  (count, seconds, off) = (plan.network.size(), standing.seconds, plan.on_until(at))
  if has_trouble(plan, :cut_off, at) {
    standing.fate == :cut_off and seconds == plan.off(at) - plan.end(at)
  } else if any support in 0..count { outlives(plan, at, support) } {
    standing.fate == :stranded
      and (any first in 0..count {
        outlives(plan, at, first) and seconds == off - plan.end(first)
      })
      and every other in 0..count {
        if outlives(plan, at, other) { seconds >= off - plan.end(other) }
      }
  } else if plan.start(at) > plan.end(at) {
    standing.fate == :dropped and seconds == plan.end(at)
  } else if has_trouble(plan, :tight, at) {
    standing.fate == :tight and seconds == off - plan.weak_end(at)
  } else {
    standing.fate == :clean and seconds == plan.start(at)
  }
}

pub fn Standing.of(plan: Plan, at: Size) -> Standing {
  require at < plan.network.size()
  claim never panics
  claim if plan.item(at).is_machine() { is_standing(plan, at, result) }

  if has_trouble(plan, :cut_off, at) {
    Standing { fate: :cut_off, seconds: plan.off(at) - plan.end(at) }
  } else if first_loss(plan, at) is some(loss) {
    Standing { fate: :stranded, seconds: plan.on_until(at) - loss }
  } else if plan.is_dropped(at) {
    Standing { fate: :dropped, seconds: plan.end(at) }
  } else if has_trouble(plan, :tight, at) {
    Standing { fate: :tight, seconds: plan.off(at) - plan.weak_end(at) }
  } else {
    Standing { fate: :clean, seconds: plan.start(at) }
  }
}

// When one that a machine relies on first loses power, if that's while the machine is still on.
fn first_loss(plan: Plan, at: Size) -> Int? {
  require at < plan.network.size()
  claim never panics
  claim every support in 0..plan.network.size() {
    if outlives(plan, at, support) { result is some(loss) and loss <= plan.end(support) }
  }

  claim if result is some(loss) {
    any support in 0..plan.network.size() {
      outlives(plan, at, support) and loss == plan.end(support)
    }
  }

  off = plan.on_until(at)
  positions(plan.network.size())
    .filter(support => plan.end(support) < off and plan.network.reliants[support].has(at))
    .map(support => Int(plan.end(support)))
    .min()
}

pub fn effect(before: Standing, after: Standing) -> Effect {
  if after.fate.gravity != before.fate.gravity {
    :change(Change { fate: after.fate, is_better: after.fate.gravity < before.fate.gravity })
  } else if after.fate is :dropped | :clean {
    :gain(after.seconds - before.seconds)
  } else {
    :gain(before.seconds - after.seconds)
  }
}

// Whether a machine is on for `seconds` or more after one that it relies on loses power.
spec fn overstays_by(plan: Plan, at: Size, seconds: Int) -> Bool {
  any support in 0..plan.network.size() {
    plan.network.reliants[support].has(at) and plan.on_until(at) - plan.end(support) >= seconds
  }
}

// Whether a machine ends in worse trouble under `after`, lacks more time for the same one, or is
// dropped sooner. It's at `was` in the earlier plan. This goes by the plans' own times, and not by
// a Standing.
pub spec fn is_harmed(before: Plan, was: Size, after: Plan, at: Size) -> Bool {
  if has_trouble(after, :cut_off, at) {
    not has_trouble(before, :cut_off, was)
      or after.off(at) - after.end(at) > before.off(was) - before.end(was)
  } else if has_trouble(before, :cut_off, was) {
    false
  } else if overstays_by(after, at, 1) {
    any seconds: Int {
      seconds > 0 and overstays_by(after, at, seconds) and not overstays_by(before, was, seconds)
    }
  } else if overstays_by(before, was, 1) {
    false
  } else if after.start(at) > after.end(at) {
    before.start(was) <= before.end(was) or after.end(at) < before.end(was)
  } else {
    has_trouble(after, :tight, at)
      and before.start(was) <= before.end(was)
      and (not has_trouble(before, :tight, was)
        or after.off(at) - after.weak_end(at) > before.off(was) - before.weak_end(was))
  }
}

// Harm is never shown as a gain, or passed over, whatever was changed.
pub proof fn harm_is_shown(before: Plan, was: Size, after: Plan, at: Size) {
  require was < before.network.size() and before.item(was).is_machine()
  require at < after.network.size() and after.item(at).is_machine()
  claim if is_harmed(before, was, after, at) {
    match effect(Standing.of(before, was), Standing.of(after, at)) {
      :change(change) => not change.is_better
      :gain(seconds) => seconds < 0
    }
  }

  // Undoing it is shown as a help.
  claim if is_harmed(before, was, after, at) {
    match effect(Standing.of(after, at), Standing.of(before, was)) {
      :change(change) => change.is_better
      :gain(seconds) => seconds > 0
    }
  }
}
