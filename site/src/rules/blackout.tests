// Generated ships with enough people, checked against blackouts that are played out.
import ./findings { Severity, Trouble }
import ./outcome { Outcome }
import ./plan { Plan }
import ./ship { Item }
import ./wiring { positions }
import ../explain
import ../testing/checks { expect_as_safe_as_quickest, expect_rooms_apart, expect_true_findings }
import ../testing/generators { Trial, build, near_thing }
import ../testing/playback { batteries_over, play, puts_off_a_cut, reliants_of, relies_on }
import ../words { clock }

test "the generated ships have every kind of trouble, so the tests aren't idle" {
  for trouble in Trouble.all {
    found = List.filled_by(100, seed => {
      ship = if trouble == :barely_lasts { near_thing(u32(seed)) } else { build(:busy(u32(seed))) }
      findings.find_all(Plan.of(ship))
    })

    expect found.any(it => it.any(finding => finding.trouble == trouble))
  }
}

test "the plan and its findings agree with a blackout that's played out" (trial: Trial) {
  set_time_limit(120s)
  expect_true_findings(build(trial))
}

// The items whose names are in a text, on a ship whose ids begin with "#".
fn named_in(text: Str, items: [Item]) -> List<Size> {
  positions(items.size).filter(at => text.contains(items[at].name))
}

test "the verdict names all with the first trouble that counts, or gives the all-clear" (
  trial: Trial,
) {
  ship = build(trial, room: "#")
  plan = Plan.of(ship)
  precedence: List<(List<Trouble>, Severity)> = [
    ([:cut_off], :danger),
    ([:strands], :danger),
    ([:overloaded], :danger),
    ([:barely_lasts, :tight], :warning),
    ([:over_rating], :warning),
    ([:early, :dropped_early], :warning),
  ]

  // Each trouble is taken away once it has had its turn, so that the lesser ones are reached too.
  var found = findings.find_all(plan)
  for (troubles, severity) in precedence {
    subjects = found.filter(it => troubles.has(it.trouble)).map(it => it.subject)
    if subjects.is_empty() { continue }
    verdict = explain.verdict(plan, found)
    expect (verdict.severity, named_in(verdict.sentence, ship.items))
      == (severity, subjects.sorted())
    found.retain(it => not troubles.has(it.trouble))
  }

  verdict = explain.verdict(plan, found)
  expect verdict.severity == :note and named_in(verdict.sentence, ship.items).is_empty()
}

test "an early stop gives its two times, and names just the lost machines that bear on it" (
  trial: Trial,
) {
  set_time_limit(120s)
  ship = build(trial, room: "#")
  (items, plan) = (ship.items, Plan.of(ship))
  ends = play(items, plan.outcome.timetable.offs).ends
  lost = positions(items.size).filter(at => items[at].is_machine() and plan.off(at) > ends[at])
  for finding in findings.find_all(plan).filter(it => it.trouble == :early) {
    item = items[finding.subject]
    batteries = batteries_over(items, item)
    expected = lost.filter(at => {
      is_neighbor = batteries_over(items, items[at]).any(it => batteries.has(it))
      relies_on(items, item, items[at]) or (is_neighbor and items[at].shutdown_seconds() > 0)
    })

    detail = explain.detail(plan, finding)
    expect named_in(detail, items) == expected
      and detail.split('#').list().size == expected.size + 1
    expect detail.contains(" {clock(item.wanted_until())},")
      and detail.contains(" {clock(plan.start(finding.subject))}.")
  }
}

test "the plan is as safe as the quickest, with full batteries and weaker ones" (trial: Trial) {
  set_time_limit(120s)
  expect_as_safe_as_quickest(build(trial))
}

test "rooms that share no battery and no need have the times that each would have alone" (
  first: Trial,
  second: Trial,
) {
  set_time_limit(120s)
  expect_rooms_apart(build(first, room: "fore "), build(second, room: "aft ").items)
}

test "a machine waits for all that rely on it to be off, and no longer unless it's wanted" (
  trial: Trial,
) {
  set_time_limit(120s)
  ship = build(trial)
  (items, plan) = (ship.items, Plan.of(ship))
  quickest = Outcome.quickest(plan.network, ship.margin_percent, ship.reaction_seconds).timetable
  ends = play(items, plan.outcome.timetable.offs).ends
  for at, item in items {
    if not item.is_machine() { continue }
    var ready: Int = ship.reaction_seconds
    for other in reliants_of(items, item) {
      // A machine that's cut off still has its row on the card first.
      ready = max(ready, max(plan.start(other), min(plan.off(other), ends[other])))
    }

    expect plan.start(at) >= ready
    is_overdue = not item.is_kept() and plan.start(at) > item.wanted_until()
    if item.is_shed() or is_overdue or plan.off(at) > ends[at] {
      expect plan.start(at) == ready
        or (plan.off(at) == ready + 1 and puts_off_a_cut(items, quickest.offs, at, ready))
    }
  }
}
