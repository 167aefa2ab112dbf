// What's wrong with an outline, or could go wrong.
import ./plan { Plan }
import ./reliance { reliants_are_exact, relies_on }
import ./waiting { needs_count_through_others }
import ./wiring { positions }

pub type Severity = danger | warning | note

// The most serious come first. The verdict names all that have the lowest rank that's found, and a
// trouble with no rank allows the all-clear. The printed card repeats those that are `is_on_card`.
pub table Trouble | severity: Severity | rank: Int? | is_on_card: Bool {
  // A machine's power ends before it has finished shutting down.
  cut_off         | :danger            | 1          | true
  // A machine loses power while others that rely on it are still running.
  strands         | :danger            | 2          | true
  // A battery is asked for more than its rating, and trips.
  overloaded      | :danger            | 3          | true
  // A machine that's dropped outlasts those that rely on it only by using the safety margin. Any
  // other machine for which that's so has an alarm, or is `tight`.
  barely_lasts    | :warning           | 4          | true
  // A machine stops in time only by using the safety margin.
  tight           | :warning           | 4          | true
  // A battery doesn't trip on the card, but would if it took over with everything running.
  over_rating     | :warning           | 5          | true
  // If nobody acts, a machine loses power before others that rely on it.
  outlived        | :warning           | none       | false
  // A machine has to stop before the time that it's wanted until.
  early           | :warning           | 6          | false
  // A machine that needs no shutdown loses power before both its turn and its set time.
  dropped_early   | :warning           | 6          | false
  // Any other machine that needs no shutdown loses power before its turn.
  dropped         | :note              | none       | false
}

pub data Finding { trouble: Trouble, subject: Size }

pub fn find_all(plan: Plan) -> List<Finding> {
  claim is_in_order(result) and every finding in result { finding.subject < plan.network.size() }
  claim every trouble: Trouble {
    every at in 0..plan.network.size() {
      is_named(result, trouble, at) == has_trouble(plan, trouble, at)
    }
  }

  candidates(plan.network.size()).filter(it => has_trouble(plan, it.trouble, it.subject))
}

fn candidates(count: Size) -> List<Finding> {
  claim is_in_order(result) and every finding in result { finding.subject < count }
  claim every trouble: Trouble {
    every at in 0..count { is_named(result, trouble, at) }
  }

  Trouble.all.flat_map(trouble => positions(count).map(subject => Finding { trouble, subject }))
}

// No finding comes twice, or after a less serious one.
spec fn is_in_order(found: [Finding]) -> Bool {
  every later in 0..found.size {
    every earlier in 0..later {
      (a, b) = (found[earlier], found[later])
      Int(a.trouble) < Int(b.trouble) or (a.trouble == b.trouble and a.subject < b.subject)
    }
  }
}

// The trouble that the verdict speaks of, or none for the all-clear.
pub fn worst_trouble(found: [Finding]) -> Trouble? {
  found.first_where(it => it.trouble.rank is not none)?.trouble
}

// The items that the verdict names, in the outline's order.
pub fn worst_subjects(found: [Finding]) -> List<Size> {
  claim every at: Size {
    result.has(at)
      == (worst_trouble(found) is some(worst)
        and any trouble: Trouble { trouble.rank == worst.rank and is_named(found, trouble, at) })
  }

  worst = worst_trouble(found) else return []
  found.filter(it => it.trouble.rank == worst.rank).map(it => it.subject).sorted()
}

spec fn is_named(found: [Finding], trouble: Trouble, subject: Size) -> Bool {
  found.has(Finding { trouble, subject })
}

pub fn has_trouble(plan: Plan, trouble: Trouble, at: Size) -> Bool {
  require at < plan.network.size()
  claim never panics

  item = plan.item(at)
  (is_cut, is_dropped) = (plan.is_cut(at), plan.is_dropped(at))
  match trouble {
    :cut_off => is_cut and not is_dropped
    :strands => not stranded(plan, at).is_empty()
    :overloaded => plan.outcome.trips(plan.network, at)
    :barely_lasts =>
      is_dropped and stranded(plan, at).is_empty() and not stranded_if_weak(plan, at).is_empty()
    :tight => item.is_machine() and not is_cut and plan.off(at) > plan.weak_end(at)
    :over_rating => item.kind is :battery(battery)
      and plan.peak_load(at) > battery.max_watts
      and not plan.outcome.trips(plan.network, at)
    :outlived => not outliving(plan, at).is_empty()
    :early => not is_cut and plan.start(at) < item.wanted_until()
    :dropped_early => is_dropped and plan.end(at) < item.wanted_until()
    :dropped => is_dropped and plan.end(at) >= item.wanted_until()
  }
}

// The other machines that a finding puts at risk.
pub fn victims(plan: Plan, finding: Finding) -> List<Size> {
  require finding.subject < plan.network.size()
  claim never panics

  match finding.trouble {
    :strands => stranded(plan, finding.subject)
    :barely_lasts => stranded_if_weak(plan, finding.subject)
    :outlived => outliving(plan, finding.subject)
    else => []
  }
}

pub fn Finding.concerns(self, plan: Plan, at: Size) -> Bool {
  @subject == at or victims(plan, self).has(at)
}

// The machines that are still relying on `support` when its power ends, despite the plan.
pub fn stranded(plan: Plan, support: Size) -> List<Size> {
  require support < plan.network.size()
  claim never panics

  plan.network.reliants[support].filter(at => plan.on_until(at) > plan.end(support))
}

// The machines that would be stranded if the batteries of `support` were weaker. Their own may not
// be, so they count as on until the card has them off, unless the two would go dark together.
pub fn stranded_if_weak(plan: Plan, support: Size) -> List<Size> {
  require support < plan.network.size()
  claim never panics

  end = plan.weak_end(support)
  plan.network.reliants[support].filter(at => plan.on_until(at) > end and plan.weak_end(at) != end)
}

// The machines that would be stranded if nobody acted, but which the plan takes care of.
pub fn outliving(plan: Plan, support: Size) -> List<Size> {
  require support < plan.network.size()
  claim never panics

  plan.network.reliants[support].filter(at => {
    plan.unattended_ends[at] > plan.unattended_ends[support]
      and plan.on_until(at) <= plan.end(support)
  })
}

// The machines that this one relies on, and whose rows say "Cut at".
pub fn cut_supports(plan: Plan, machine: Size) -> List<Size> {
  positions(plan.network.size())
    .filter(at => plan.is_cut(at) and plan.network.reliants[at].has(machine))
}

// Any other machines that can't stop cleanly, and are under one of this one's batteries.
pub fn lost_neighbors(plan: Plan, machine: Size) -> List<Size> {
  // The first is the one nearest the mains, which carries all that the rest do.
  battery = positions(plan.network.size())
      .first_where(at => plan.item(at).is_battery() and plan.network.carried[at].has(machine))
    else return []
  plan.network.carried[battery].filter(
    at => has_trouble(plan, :cut_off, at) and not plan.network.reliants[at].has(machine)
  )
}

// A machine is named as cut off just when its shutdown would end after its power does. One that
// needs no shutdown gets a warning instead if that's before its set time, and otherwise a note.
pub proof fn unclean_stops_are_named(plan: Plan, at: Size) {
  require at < plan.network.size()

  spec seconds = plan.item(at).shutdown_seconds()
  claim has_trouble(plan, :cut_off, at) == (seconds > 0 and plan.start(at) + seconds > plan.end(at))
  spec is_dropped = plan.item(at).is_machine() and seconds == 0 and plan.start(at) > plan.end(at)
  spec is_still_wanted = plan.item(at).wanted_until() > plan.end(at)
  claim has_trouble(plan, :dropped_early, at) == (is_dropped and is_still_wanted)
  claim has_trouble(plan, :dropped, at) == (is_dropped and not is_still_wanted)
}

// No other trouble can push a machine that's cut off out of the verdict.
pub proof fn cut_offs_come_first(plan: Plan, at: Size) {
  require at < plan.network.size() and has_trouble(plan, :cut_off, at)
  claim if find_all(plan) returns found {
    found.first()?.trouble == Trouble.cut_off
      and worst_trouble(found) == Trouble.cut_off
      and worst_subjects(found).has(at)
  }
}

// A machine is listed under another just when it relies on that one and would outlive it, whether
// that's with nobody acting or in spite of the card.
pub proof fn outliving_is_exposed(plan: Plan, at: Size, support: Size) {
  require at < plan.network.size() and support < plan.network.size()

  spec relies = relies_on(plan.network.items, at, support)
  spec is_despite_card = plan.on_until(at) > plan.end(support)
  spec is_if_unattended = plan.unattended_ends[at] > plan.unattended_ends[support]
  claim is_victim(plan, :strands, support, at) == (relies and is_despite_card)
  claim is_victim(plan, :outlived, support, at)
    == (relies and is_if_unattended and not is_despite_card)

  reliants_are_exact(plan.network, at, support)
}

spec fn is_victim(plan: Plan, trouble: Trouble, subject: Size, at: Size) -> Bool {
  has_trouble(plan, trouble, subject) and victims(plan, Finding { trouble, subject }).has(at)
}

// Neither alarm is raised unless it names a machine, which the lemma above shows to be at risk.
pub proof fn no_alarm_is_empty(plan: Plan, finding: Finding) {
  require finding.subject < plan.network.size() and finding.trouble is :strands | :outlived
  claim has_trouble(plan, finding.trouble, finding.subject) == (victims(plan, finding).size > 0)
  claim every at in victims(plan, finding) { at < plan.network.size() }
}

// Unless the page warns of it, no machine has one that it relies on taken from under it, either by
// the crew or by a flat battery.
pub proof fn nothing_is_lost_unannounced(plan: Plan, at: Size, support: Size) {
  require at < plan.network.size() and support < plan.network.size()
  require relies_on(plan.network.items, at, support)
  claim has_trouble(plan, :strands, support)
    or plan.on_until(at) <= min(plan.start(support), plan.end(support))

  reliants_are_exact(plan.network, at, support)
  needs_count_through_others(plan, at, support)
}

// With weaker batteries a machine is never on without `support`, or else that one has an alarm or a
// warning about the safety margin.
pub spec fn is_named_if_weak(plan: Plan, at: Size, support: Size) -> Bool {
  min(plan.off(at), plan.weak_end(at)) <= plan.weak_end(support)
    or has_trouble(plan, :cut_off, support)
    or has_trouble(plan, :strands, support)
    or has_trouble(plan, :barely_lasts, support)
    or has_trouble(plan, :tight, support)
}

// That holds for all that a machine relies on, even one that's dropped.
pub proof fn weak_supports_are_named(plan: Plan, at: Size, support: Size) {
  require support < plan.network.size() and plan.item(support).is_machine()
  require plan.network.reliants[support].has(at)
  claim is_named_if_weak(plan, at, support)

  reliants_are_exact(plan.network, at, support)
  needs_count_through_others(plan, at, support)
}
