// Generated ships on which a switch's power ends at about the time that its users are off.
import ./findings
import ./plan { Plan }
import ../explain
import ../testing/checks { expect_true_findings }
import ../testing/generators { near_thing }
import ../testing/playback { play, reliants_of }

test "with the all-clear, weaker batteries leave no machine on without one that it relies on" (
  seed: u32,
) {
  ship = near_thing(seed)
  (items, plan) = (ship.items, Plan.of(ship))
  expect_true_findings(ship)
  if explain.verdict(plan, findings.find_all(plan)).severity != :note { return }
  weak = play(items, plan.outcome.timetable.offs, margin: ship.margin_percent).ends
  for support, item in items {
    for at in reliants_of(items, item) { expect min(plan.off(at), weak[at]) <= weak[support] }
  }
}
