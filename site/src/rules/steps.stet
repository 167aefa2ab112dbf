// The order of the machines on the shutdown card.
import ./plan { Plan }
import ./roster { Person }
import ./wiring { positions }

// Each machine comes once. One with no shutdown time can share a time with one that it needs, and
// still comes first.
pub fn in_card_order(plan: Plan) -> List<Size> {
  claim every at in result { at < plan.network.size() }
  claim every at, item in plan.network.items { result.has(at) == item.is_machine() }
  claim every later in 0..result.size {
    every earlier in 0..later { may_precede(plan, result[earlier], result[later]) }
  }

  order = plan.network.stop_order
  prove every later in 0..order.size {
    every earlier in 0..=later { not plan.item(order[later]).needs(plan.item(order[earlier])) }
  } by {
    prove not order[..later].has(order[later])
    prove not order[..earlier].has(order[later])
    prove not plan.network.dependents[order[earlier]].has(order[later])
  }

  var turns = positions(order.size).filter(turn => plan.item(order[turn]).is_machine())
  turns.sort_by(turn => (plan.start(order[turn]), turn))
  turns.map(turn => order[turn])
}

spec fn may_precede(plan: Plan, first: Size, second: Size) -> Bool {
  first != second
    and plan.start(first) <= plan.start(second)
    and not plan.item(second).needs(plan.item(first))
}

// One person's steps, in the order of the whole card.
pub fn of_person(plan: Plan, person: Person) -> List<Size> {
  claim every at in result { at < plan.network.size() }
  claim every at, item in plan.network.items {
    result.has(at) == (item.is_machine() and plan.people[at] == person)
  }

  claim every later in 0..result.size {
    every earlier in 0..later { may_precede(plan, result[earlier], result[later]) }
  }

  in_card_order(plan).filter(at => plan.people[at] == person)
}
