// The proof that a plan has each machine wait for all that rely on it. A timetable only promises
// that for those that need it directly.
import ./plan { Plan }
import ./reliance { leads_to, relies_on }

// No machine starts to stop while one that needs it, directly or through others, is still on.
pub proof fn needs_count_through_others(plan: Plan, at: Size, support: Size) {
  require at < plan.network.size() and support < plan.network.size()
  require relies_on(plan.network.items, at, support)
  claim plan.on_until(at) <= plan.start(support)

  prove every links: Int {
    if leads_to(plan.network.items, at, support, links) { plan.on_until(at) <= plan.start(support) }
  } by {
    waits_along_chain(plan, at, support, links)
  }
}

proof fn waits_along_chain(plan: Plan, at: Size, support: Size, links: Int) {
  require at < plan.network.size() and support < plan.network.size()
  require leads_to(plan.network.items, at, support, links)
  claim plan.on_until(at) <= plan.start(support)
  decreases links

  prove every between in 0..plan.network.size() {
    if leads_to(plan.network.items, at, between, links - 1) {
      plan.on_until(at) <= plan.start(between)
    }
  } by {
    waits_along_chain(plan, at, between, links - 1)
  }
}
