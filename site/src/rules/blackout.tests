// Plays out generated ships one second at a time, with none of the planner's arithmetic.
import ./findings { Finding, Severity, Trouble }
import ./outcome { Outcome }
import ./plan { Plan }
import ./ship { Item, Margin, Ship }
import ./stretching
import ./wiring { positions }
import ../explain
import ../testing/fixtures { with_kept_machines_shed }
import ../testing/generators { Trial, build, near_thing }
import ../words { clock }

// The batteries between an item and the mains, nearest first.
fn batteries_over(items: [Item], item: Item) -> List<Size> {
  var found = List<Size>(), id: Text? = item.id
  while items.find_where(other => other.id == id) is some(at) {
    if items[at].is_battery() { found.push(at) }
    id = items[at].parent
  }

  found
}

// A percentage of a percentage is a whole number of these, so no charge has to be rounded.
const parts_per_watt_second = 10_000

data Cell { charge: Int, rating: Int, died_at: Int? = none, has_tripped: Bool = false }

// When each item's power ended, and whether it's a battery that tripped.
pub data Blackout { ends: List<Int>, trips: List<Bool> }

// Each load draws from the live battery nearest the mains. A battery's cells pay for its own draw
// as well, but it trips only on what goes out through its outlets.
pub fn play(items: [Item], offs: [Int], margin: Margin = 0) -> Blackout {
  chains = items.map(item => batteries_over(items, item))
  var cells = items.map(item => match item.kind {
    :battery(it) => {
      usable = it.watt_hours * 3600 * it.usable_percent
      Cell { charge: usable * 100 - usable * margin, rating: it.max_watts }
    }
    else => Cell { charge: 0, rating: 0, died_at: 0 }
  })

  var second = 0
  while cells.any(cell => cell.died_at is none) {
    for at in 0..items.size {
      if cells[at].died_at is not none { continue }
      var watts = 0, through_outlets = 0
      for load, chain in chains {
        if second < offs[load] and chain.last_where(it => cells[it].died_at is none) == at {
          watts += items[load].watts()
          if load != at { through_outlets += items[load].watts() }
        }
      }

      cells[at].charge -= watts * parts_per_watt_second
      cells[at].has_tripped = through_outlets > cells[at].rating
      if cells[at].has_tripped or cells[at].charge < 0 { cells[at].died_at = second }
    }

    second += 1
  }

  Blackout {
    ends: chains.map(chain => if chain.first() is some(at) { cells[at].died_at else 0 } else { 0 }),
    trips: cells.map(cell => cell.has_tripped),
  }
}

// Whether all that's plugged into a battery, directly or not, adds up to more than its rating.
fn is_over_rating(items: [Item], at: Size) -> Bool {
  :battery(it) = items[at].kind else return false
  plugged_in = items.filter(item => item != items[at] and batteries_over(items, item).has(at))
  plugged_in.sum(item => Int(item.watts())) > it.max_watts
}

pub fn relies_on(items: [Item], item: Item, support: Item) -> Bool {
  item.needs(support) or items.any(it => item.needs(it) and relies_on(items, it, support))
}

pub fn reliants_of(items: [Item], support: Item) -> List<Size> {
  positions(items.size).filter(at => relies_on(items, items[at], support))
}

test "the generated ships have every kind of trouble, so the tests aren't idle" {
  for trouble in Trouble.all {
    found = List.filled_by(100, seed => {
      ship = if trouble == :barely_lasts { near_thing(u32(seed)) } else { build(:busy(u32(seed))) }
      findings.find_all(Plan.of(ship))
    })

    expect found.any(it => it.any(finding => finding.trouble == trouble))
  }
}

test "the plan and its findings agree with a blackout that's played out" (trial: Trial) {
  set_time_limit(120s)
  expect_true_findings(build(trial))
}

pub fn expect_true_findings(ship: Ship) {
  plan = Plan.of(ship)
  (items, offs) = (ship.items, plan.timetable.offs)
  Blackout { ends, trips } = play(items, offs)
  weak = play(items, offs, margin: ship.margin_percent).ends
  unattended = play(items, List.filled(items.size, 86_400)).ends
  found = findings.find_all(plan)
  for at, item in items {
    expect (plan.ends[at], plan.weak_ends[at]) == (ends[at], weak[at])
    expect plan.unattended_ends[at] == unattended[at]
    expect plan.start(at) >= ship.reaction_seconds

    reliants = reliants_of(items, item)
    stranded = reliants.filter(it => offs[it] > ends[at] and ends[it] > ends[at])
    outliving = reliants.filter(it => unattended[it] > unattended[at] and not stranded.has(it))
    expect findings.victims(plan, Finding { trouble: :strands, subject: at }) == stranded
    expect findings.victims(plan, Finding { trouble: :outlived, subject: at }) == outliving

    exposed =
      reliants.filter(it => offs[it] > weak[at] and ends[it] > weak[at] and weak[it] != weak[at])
    expect findings.victims(plan, Finding { trouble: :barely_lasts, subject: at }) == exposed

    is_lost = item.is_machine() and offs[at] > ends[at]
    is_clean = item.is_machine() and not is_lost
    is_dark = is_lost and item.shutdown_seconds() == 0
    expected = Trouble.all.filter(trouble => match trouble {
      :cut_off => is_lost and item.shutdown_seconds() > 0
      :strands => stranded.size > 0
      :overloaded => trips[at]
      :barely_lasts => is_dark and stranded.is_empty() and exposed.size > 0
      :tight => is_clean and offs[at] > weak[at]
      :over_rating => is_over_rating(items, at) and not trips[at]
      :outlived => outliving.size > 0
      :early => is_clean and plan.start(at) < item.wanted_until()
      :dropped_early => is_dark and ends[at] < item.wanted_until()
      :dropped => is_dark and ends[at] >= item.wanted_until()
    })

    expect found.filter(it => it.subject == at).map(it => it.trouble) == expected
  }
}

// The items whose names are in a text, on a ship whose ids begin with "#".
fn named_in(text: Str, items: [Item]) -> List<Size> {
  positions(items.size).filter(at => text.contains(items[at].name))
}

test "the verdict names all with the first trouble that counts, or gives the all-clear" (
  trial: Trial,
) {
  ship = build(trial, room: "#")
  plan = Plan.of(ship)
  precedence: List<(List<Trouble>, Severity)> = [
    ([:cut_off], :danger),
    ([:strands], :danger),
    ([:overloaded], :danger),
    ([:barely_lasts, :tight], :warning),
    ([:over_rating], :warning),
    ([:early, :dropped_early], :warning),
  ]

  // Each trouble is taken away once it has had its turn, so that the lesser ones are reached too.
  var found = findings.find_all(plan)
  for (troubles, severity) in precedence {
    subjects = found.filter(it => troubles.has(it.trouble)).map(it => it.subject)
    if subjects.is_empty() { continue }
    verdict = explain.verdict(plan, found)
    expect (verdict.severity, named_in(verdict.sentence, ship.items))
      == (severity, subjects.sorted())
    found.retain(it => not troubles.has(it.trouble))
  }

  verdict = explain.verdict(plan, found)
  expect verdict.severity == :note and named_in(verdict.sentence, ship.items).is_empty()
}

test "an early stop gives its two times, and names just the lost machines that bear on it" (
  trial: Trial,
) {
  set_time_limit(120s)
  ship = build(trial, room: "#")
  (items, plan) = (ship.items, Plan.of(ship))
  ends = play(items, plan.timetable.offs).ends
  lost = positions(items.size).filter(at => items[at].is_machine() and plan.off(at) > ends[at])
  for finding in findings.find_all(plan).filter(it => it.trouble == :early) {
    item = items[finding.subject]
    batteries = batteries_over(items, item)
    expected = lost.filter(at => {
      is_neighbor = batteries_over(items, items[at]).any(it => batteries.has(it))
      relies_on(items, item, items[at]) or (is_neighbor and items[at].shutdown_seconds() > 0)
    })

    detail = explain.detail(plan, finding)
    expect named_in(detail, items) == expected
      and detail.split('#').list().size == expected.size + 1
    expect detail.contains(" {clock(item.wanted_until())},")
      and detail.contains(" {clock(plan.start(finding.subject))}.")
  }
}

test "the plan is as safe as the quickest, with full batteries and weaker ones" (trial: Trial) {
  set_time_limit(120s)
  expect_as_safe_as_quickest(build(trial))
}

pub fn expect_as_safe_as_quickest(ship: Ship) {
  plan = Plan.of(ship)
  (items, offs) = (ship.items, plan.timetable.offs)
  quickest = Outcome.quickest(plan.network, ship.margin_percent, ship.reaction_seconds)
  quick_offs = quickest.timetable.offs
  (cuts, quick_cuts) = (play(items, offs).ends, play(items, quick_offs).ends)
  for margin in [0, ship.margin_percent] {
    ends = play(items, offs, margin: margin).ends
    quick_ends = play(items, quick_offs, margin: margin).ends
    for at, item in items {
      if not item.is_machine() { continue }
      if quick_offs[at] <= quick_ends[at] { expect offs[at] <= ends[at] }
      for reliant in reliants_of(items, item) {
        if min(quick_offs[reliant], quick_cuts[reliant]) <= quick_ends[at] {
          expect min(offs[reliant], cuts[reliant]) <= ends[at]
        }
      }
    }
  }
}

test "no kept machine could have two more minutes" (trial: Trial) {
  ship = build(trial)
  plan = Plan.of(ship)
  (network, margin) = (plan.network, ship.margin_percent)
  quickest = Outcome.quickest(network, margin, ship.reaction_seconds)

  // Rounding leaves a little energy over, so it's the unrounded times that have no room to spare.
  wishes = stretching.latest_wishes(network, margin, quickest, is_rounded: false)
  exact = quickest.delayed(network, margin, wishes).timetable.starts

  // These have run on, by 15 minutes from a rounded time, or else to their set times.
  runners = positions(exact.size).filter(at => {
    plan.start(at) > exact[at] + 15 * 60 - 30
      or plan.start(at) >= ship.items[at].wanted_until() > exact[at]
  })

  for at, item in network.items {
    :machine(it) = item.kind else continue
    expect plan.start(at) <= exact[at] or not runners.is_empty()
    expect plan.start(at) > exact[at] - 15
      or runners.any(runner => ship.items[runner].wanted_until() > exact[runner])
    if it.policy() is :keep {
      var later = copy exact
      later[at] += 120
      expect not quickest.delayed(network, margin, later).is_as_safe_as(quickest, network)
    }
  }
}

test "a set time is served first, and is only missed for want of power" (trial: Trial) {
  set_time_limit(120s)
  expect_set_times_first(build(trial))
}

pub fn expect_set_times_first(ship: Ship) {
  (plan, alone) = (Plan.of(ship), Plan.of(with_kept_machines_shed(ship)))
  (network, margin) = (alone.network, ship.margin_percent)
  quickest = Outcome.quickest(network, margin, ship.reaction_seconds)
  exact = stretching.latest_wishes(network, margin, quickest, is_rounded: false)
  for at, item in ship.items {
    if item.wanted_until() == 0 { continue }
    expect plan.start(at) >= alone.start(at)
    if plan.start(at) < item.wanted_until() {
      var later = copy exact
      later[at] = min(plan.start(at) + 120, item.wanted_until())
      expect not quickest.delayed(network, margin, later).is_as_safe_as(quickest, network)
    }
  }
}

test "rooms that share no battery and no need have the times that each would have alone" (
  first: Trial,
  second: Trial,
) {
  set_time_limit(120s)
  ship = build(first, room: "fore ")
  (fore, aft) = (ship.items, build(second, room: "aft ").items)
  expect starts_of(ship, fore + aft) == starts_of(ship, fore) + starts_of(ship, aft)
}

pub fn starts_of(ship: Ship, items: List<Item>) -> List<Int> {
  Plan.of(Ship { ..ship, items }).timetable.starts
}

// Whether some power that ends at `second` would last longer if `load` went off just then.
pub fn puts_off_a_cut(items: [Item], offs: [Int], load: Size, second: Int) -> Bool {
  var sooner: List<Int> = copy offs
  sooner[load] = second
  (ends, other_ends) = (play(items, offs).ends, play(items, sooner).ends)
  positions(items.size).any(at => ends[at] == second and other_ends[at] > second)
}

test "a machine waits for all that rely on it to be off, and no longer unless it's wanted" (
  trial: Trial,
) {
  set_time_limit(120s)
  ship = build(trial)
  (items, plan) = (ship.items, Plan.of(ship))
  quickest = Outcome.quickest(plan.network, ship.margin_percent, ship.reaction_seconds).timetable
  ends = play(items, plan.timetable.offs).ends
  for at, item in items {
    if not item.is_machine() { continue }
    var ready: Int = ship.reaction_seconds
    for other in reliants_of(items, item) {
      // A machine that's cut off still has its row on the card first.
      ready = max(ready, max(plan.start(other), min(plan.off(other), ends[other])))
    }

    expect plan.start(at) >= ready
    is_overdue = not item.is_kept() and plan.start(at) > item.wanted_until()
    if item.is_shed() or is_overdue or plan.off(at) > ends[at] {
      expect plan.start(at) == ready
        or (plan.off(at) == ready + 1 and puts_off_a_cut(items, quickest.offs, at, ready))
    }
  }
}
