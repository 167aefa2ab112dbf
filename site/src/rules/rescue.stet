// Which machines are lost for lack of hands, and how many people it would take to save each.
import ./findings { has_trouble }
import ./plan { Plan }
import ./readings
import ./ship { Crew, Ship, max_crew }

pub type Rescue = by_crew(Crew) | by_no_crew

// Has an entry for each machine that can't stop cleanly, but would with enough people. One more
// person doesn't always do better, so each larger crew's own card is planned in turn.
pub fn find_all(ship: Ship, plan: Plan) -> Map<Size, Rescue> {
  var found = Map<Size, Rescue>()
  var lost = readings.machines(plan).filter(at => has_trouble(plan, :cut_off, at))
  crew = plan.crew else return found
  if lost.is_empty() { return found }
  ample = Plan.with_enough_people(ship) catch _ { panic("the ship has a plan already") }

  // With enough people, whole minutes neither save a machine nor lose one.
  lost.retain(at => not ample.is_cut(at))
  for larger in crew + 1..=max_crew {
    if lost.is_empty() { break }
    other = ample.for_crew(ship, larger).as_called(ship, ample)
    for at in lost.filter(at => not other.is_cut(at)) { found[at] = :by_crew(larger) }
    lost.retain(at => other.is_cut(at))
  }

  for at in lost { found[at] = :by_no_crew }
  found
}
