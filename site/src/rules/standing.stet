// Whether one plan is better or worse for a machine than another. A later start is no gain to one
// that's short of time, so Shedding and the outline's tags both ask here.
import ./findings { goes_dark, has_trouble, is_cut }
import ./plan { Plan }
import ./wiring { positions }

// How a machine ends, which is the first of these that applies. A gravity of 0 is no trouble.
pub table Fate | gravity: Int {
  // It can't stop cleanly.
  cut_off      | 3
  // It's still on when one that it relies on loses power.
  stranded     | 2
  // It stops in time only by using the safety margin.
  tight        | 1
  // It needs no shutdown, and loses power before its turn.
  dark         | 0
  clean        | 0
}

// `seconds` is the time that a machine in trouble lacks, and otherwise how long it runs.
pub data Standing { fate: Fate, seconds: Int }

// A machine's trouble isn't what it was, and `fate` is how it ends now.
pub data Change { fate: Fate, is_better: Bool }

// A gain is negative for a loss, and 0 if there's nothing to show.
pub type Effect = change(Change) | gain(seconds: Int)

pub fn Standing.of(plan: Plan, at: Size) -> Standing {
  require at < plan.network.size()

  if has_trouble(plan, :cut_off, at) {
    Standing { fate: :cut_off, seconds: plan.off(at) - plan.ends[at] }
  } else if first_loss(plan, at) is some(loss) {
    Standing { fate: :stranded, seconds: goes_dark(plan, at) - loss }
  } else if has_trouble(plan, :tight, at) {
    Standing { fate: :tight, seconds: plan.off(at) - plan.weak_ends[at] }
  } else if is_cut(plan, at) {
    Standing { fate: :dark, seconds: plan.ends[at] }
  } else {
    Standing { fate: :clean, seconds: plan.start(at) }
  }
}

// When one that a machine relies on first loses power, if that's while the machine is still on.
fn first_loss(plan: Plan, at: Size) -> Int? {
  require at < plan.network.size()

  off = goes_dark(plan, at)
  positions(plan.network.size())
    .filter(support => plan.ends[support] < off and plan.network.reliants[support].has(at))
    .map(support => Int(plan.ends[support]))
    .min()
}

pub fn effect(before: Standing, after: Standing) -> Effect {
  if after.fate.gravity != before.fate.gravity {
    :change(Change { fate: after.fate, is_better: after.fate.gravity < before.fate.gravity })
  } else if after.fate.gravity > 0 {
    :gain(before.seconds - after.seconds)
  } else {
    :gain(after.seconds - before.seconds)
  }
}
