// The plan and its findings, in words.
import ./rules/findings { Finding, Severity }
import ./rules/network { Flaw, max_chained_batteries, max_items }
import ./rules/plan { Plan }
import ./rules/power { Time }
import ./rules/readings
import ./rules/rescue { Rescue }
import ./rules/ship { max_crew }
import ./rules/standing { Change, Fate }
import ./words { clock, listed, span }

pub fn names(plan: Plan, items: [Size]) -> Text { listed(items.map(at => plan.item(at).name)) }

// The same, with whose step each is if there's a crew.
pub fn names_with_people(plan: Plan, machines: [Size]) -> Text {
  if plan.crew is none { return names(plan, machines) }
  listed(machines.map(at => "{plan.item(at).name} ({person_for(plan, at)})"))
}

pub fn person_for(plan: Plan, machine: Size) -> Text {
  if plan.people[machine] is some(person) { "Person {person}" } else { "Nobody" }
}

pub fn why_nobody(plan: Plan, machine: Size) -> Text {
  if plan.item(machine).hands_on_seconds() == 0 { "No hands-on time" } else { "Power already cut" }
}

pub fn headline(plan: Plan, finding: Finding) -> Text {
  name = plan.item(finding.subject).name
  match finding.trouble {
    :cut_off => "{name} can't stop cleanly"
    :strands => "{name} dies while it's still needed"
    :overloaded => "{name} is overloaded"
    :barely_lasts => "{name} only just lasts while it's needed"
    :tight => "{name} only just makes it"
    :over_rating => "{name} is over its rating"
    :outlived => "{names(plan, findings.victims(plan, finding))} would outlive {name}"
    :early => "{name} has to stop early"
    :dropped_early => "{name} goes dark too soon"
    :dropped => "{name} simply goes dark"
  }
}

// `rescue` is for a machine that's lost for lack of hands.
pub fn detail(plan: Plan, finding: Finding, rescue: Rescue? = none) -> Text {
  at = finding.subject
  (off, end) = (plan.off(at), plan.end(at))
  match finding.trouble {
    :cut_off => "Its power ends at {clock(end)}, but it can't be off before {clock(off)}. That's {span(off - end)} short, {cause(rescue)}"
    :strands => "Its power ends at {clock(end)}, with {names(plan, findings.stranded(plan, at))} still running."
    :overloaded => "Its outlets would have to carry {overload(plan, at).with_commas()} W, which is over its rating, so it trips at {clock(end)}."
    :barely_lasts => "It lasts until {clock(end)}, but only by using the safety margin. Weaker batteries would end its power at {clock(plan.weak_end(at))}, with {names(plan, findings.stranded_if_weak(plan, at))} still running."
    :tight => "It's off at {clock(off)}, but only by using the safety margin. Weaker batteries would end its power at {clock(plan.weak_end(at))}."
    :over_rating => "With everything running, its outlets carry {plan.peak_load(at).with_commas()} W, but it's rated for {rating(plan, at).with_commas()} W."
    :outlived => "If nobody acts, {plan.item(at).name} dies at {clock(plan.unattended_ends[at])}, but is relied on until {clock(last_outliver(plan, at))}. Following the card prevents that."
    :early => "It's wanted until {clock(plan.item(at).wanted_until())}, but the card stops it at {clock(plan.start(at))}.{hindrances(plan, at)}"
    :dropped_early =>
      "It's wanted until {clock(plan.item(at).wanted_until())}, but its power ends at {clock(end)}."
    :dropped => "Its power ends at {clock(end)}, before its turn. It needs no shutdown."
  }
}

fn cause(rescue: Rescue?) -> Text {
  match rescue {
    some(:by_crew(crew)) => "for lack of hands. {crew} people would save it."
    some(:by_no_crew) => "for lack of hands. Even {max_crew} people wouldn't save it."
    none => "even if everything stops at once."
  }
}

// The machines whose trouble can stop this one early. Other causes go unnamed.
fn hindrances(plan: Plan, at: Size) -> Text {
  (supports, neighbors) = (findings.cut_supports(plan, at), findings.lost_neighbors(plan, at))
  var text = ""
  if not supports.is_empty() {
    text.add(" It relies on {names(plan, supports)}, whose power is cut.")
  }

  if not neighbors.is_empty() {
    text.add(" It shares a battery with {names(plan, neighbors)}, which can't stop cleanly.")
  }

  text
}

fn rating(plan: Plan, at: Size) -> Int {
  :battery(battery) = plan.item(at).kind else panic("only a battery has a rating")
  battery.max_watts
}

fn overload(plan: Plan, at: Size) -> Int {
  plan.outcome.overload(plan.network, at) else panic("it trips")
}

fn last_outliver(plan: Plan, support: Size) -> Int {
  findings.outliving(plan, support).map(at => plan.unattended_ends[at]).max()
    else panic("it's outlived")
}

pub fn better_or_worse(change: Change) -> Str {
  if change.is_better { "Better" } else { "Worse" }
}

// How one machine ends, or how several do.
pub table fate(ending: Fate, is_plural: Bool) -> Str {
  :cut_off  | _     => "can't stop cleanly"
  :stranded | false => "is still on when one that it relies on loses power"
  :stranded | true  => "are still on when one that they rely on loses power"
  :dropped  | false => "loses power before its turn"
  :dropped  | true  => "lose power before their turn"
  :tight    | false => "only just makes it"
  :tight    | true  => "only just make it"
  :clean    | false => "stops cleanly"
  :clean    | true  => "stop cleanly"
}

// The outline has little room, so the longest of those is put more briefly.
pub fn tag(change: Change) -> Text {
  ending = if change.fate == :stranded {
    "outlives one it relies on"
  } else {
    fate(change.fate, false)
  }

  "{better_or_worse(change)}: {ending}"
}

pub data Verdict { severity: Severity, sentence: Text }

// The one sentence that sums up a plan. It names every machine that can't stop cleanly.
pub fn verdict(plan: Plan, found: [Finding]) -> Verdict {
  spec is_all_clear = found == findings.find_all(plan) and result.severity == :note

  // The all-clear is never given while a machine is in danger or is short of its margin.
  claim if is_all_clear {
    every at, item in plan.network.items {
      if item.is_machine() {
        (plan.off(at) <= plan.weak_end(at) or findings.has_trouble(plan, :dropped, at))
          and not findings.has_trouble(plan, :strands, at)
      }
    }
  }

  // Nor if, with weaker batteries, a machine would be on without one that it relies on.
  claim if is_all_clear {
    every support, reliants in plan.network.reliants {
      every at in reliants {
        not plan.item(support).is_machine()
          or min(plan.off(at), plan.weak_end(at)) <= plan.weak_end(support)
      }
    }
  }

  // Nor is it given while a battery could trip, whenever it takes over and whatever is still on.
  claim if is_all_clear {
    every at, item in plan.network.items {
      if item.kind is :battery(battery) {
        every offs: List<Int> {
          every time: Time {
            if offs.size == plan.network.size() {
              power.output_at(plan.network, offs, at, time) <= battery.max_watts
            }
          }
        }
      }
    }
  }

  // Nor unless each machine with a set time has its power, and is left running, until then.
  claim if is_all_clear {
    every at, item in plan.network.items {
      if item.kind is :machine(it) and not it.is_shed and it.wanted_minutes is some(minutes) {
        minutes * 60 <= plan.end(at) and minutes * 60 <= plan.start(at)
      }
    }
  }

  prove every support, reliants in plan.network.reliants {
    every at in reliants {
      if plan.item(support).is_machine() { findings.is_named_if_weak(plan, at, support) }
    }
  } by {
    findings.weak_supports_are_named(plan, at, support)
  }

  subjects = names(plan, findings.worst_subjects(found))
  (severity, sentence) = match findings.worst_trouble(found) {
    some(:cut_off) => (Severity.danger, "{subjects} can't stop cleanly before the power ends.")
    some(:strands) => (:danger, "{subjects} will lose power while still needed.")
    some(:overloaded) => (:danger, "{subjects} will trip from overload.")
    some(:barely_lasts) =>
      (:warning, "{subjects} will last long enough only by using the safety margin.")
    some(:tight) => (:warning, "{subjects} will stop cleanly only by using the safety margin.")
    some(:over_rating) => (:warning, "The load on {subjects} is over the rated output.")
    some(:early) | some(:dropped_early) => (:warning, "{subjects} will miss the set time.")
    _ if readings.machines(plan).is_empty() => (:note, "There are no machines to shut down yet.")
    else => (:note, "Follow the card, and every machine stops cleanly.")
  }

  Verdict { severity, sentence }
}

pub fn refusal(flaw: Flaw) -> Text {
  match flaw {
    :too_many_items => "An outline can have up to {max_items} items."
    :long_chain =>
      "A chain can have up to {max_chained_batteries} batteries, each plugged into the last."
    :repeated_id => "Two items have the same id."
    :bad_outlet => "An item has to be plugged into a strip or a battery that's listed before it."
    :bad_need => "A machine can only need other machines in the outline."
    :circular_needs => "Machines can't need each other in a circle, since none could stop first."
  }
}

// An item's part in the plan.
pub fn story(plan: Plan, at: Size) -> Text {
  load = "It carries {readings.full_load(plan, at).with_commas()} W."
  match plan.item(at).kind {
    :battery(_) => "{load} {battery_story(plan, at)}"
    :strip => "{load} {supply_story(plan, at, plan.end(at))}"
    :machine(_) => "{machine_story(plan, at)} {supply_story(plan, at, plan.off(at))}"
  }
}

fn battery_story(plan: Plan, at: Size) -> Text {
  finish = readings.finish(plan)
  with_card = if plan.end(at) <= finish {
    "it ends at {clock(plan.end(at))}"
  } else {
    "it has {readings.percent_left(plan, at, finish).to_fixed(0)}% left when the last machine is off"
  }

  "If nobody acts, it lasts until {clock(plan.unattended_ends[at])}. With the card, {with_card}."
}

fn machine_story(plan: Plan, at: Size) -> Text {
  awaited = readings.awaited(plan, at)
  after = if awaited.is_empty() { "" } else { ", after {names(plan, awaited)}" }
  "Its turn comes at {clock(plan.start(at))}{after}."
}

fn supply_story(plan: Plan, at: Size, until: Int) -> Text {
  sources = readings.sources(plan, at, until).map(battery => plan.item(battery).name)
  if sources.is_empty() {
    "No battery carries it."
  } else {
    "It draws from {sources.join(", then ")}."
  }
}
