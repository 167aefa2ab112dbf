// Which machines need which, and so the order in which they can stop.
import ./ship { Item }
import ./wiring { positions }

// Each item's list has just the items that need it.
pub spec fn are_dependents(items: [Item], dependents: [List<Size>]) -> Bool {
  dependents.size == items.size and are_positions(dependents) and every needed in 0..items.size {
    every at in 0..items.size { dependents[needed].has(at) == items[at].needs(items[needed]) }
  }
}

pub spec fn are_positions(lists: [List<Size>]) -> Bool {
  every list in lists {
    every at in list { at < lists.size }
  }
}

pub fn find_dependents(items: [Item]) -> List<List<Size>> {
  claim are_dependents(items, result)

  items.map(needed => positions(items.size).filter(at => items[at].needs(needed)))
}

// No item comes twice, and each comes after all that need it.
pub spec fn is_in_stop_order(dependents: [List<Size>], order: [Size]) -> Bool {
  every turn in 0..order.size {
    order[turn] < dependents.size
      and not order[..turn].has(order[turn])
      and every dependent in dependents[order[turn]] { order[..turn].has(dependent) }
  }
}

pub spec fn is_stop_order(dependents: [List<Size>], order: [Size]) -> Bool {
  is_in_stop_order(dependents, order) and every at in 0..dependents.size { order.has(at) }
}

// Returns none if some machines need each other in a circle, since none of those can go first.
pub fn find_stop_order(dependents: [List<Size>]) -> List<Size>? {
  proved require are_positions(dependents)
  claim if result is some(found) { is_stop_order(dependents, found) }
  claim if result is none {
    every other: List<Size> { not is_stop_order(dependents, other) }
  }

  all = positions(dependents.size)
  var order = List<Size>(), is_placed = List.filled(dependents.size, false)
  loop {
    invariant is_in_stop_order(dependents, order) and is_placed.size == dependents.size
    invariant every at in 0..dependents.size { is_placed[at] == order.has(at) }

    ready = all.first_where(at => not is_placed[at] and dependents[at].all(it => is_placed[it]))
    next = ready else break
    order.push(next)
    is_placed[next] = true
  }

  prove every other: List<Size> {
    if is_stop_order(dependents, other) {
      every at in other { is_placed[at] }
    }
  } by {
    gets_as_far(dependents, is_placed, other, other.size)
  }

  if is_placed.has(false) { none } else { order }
}

// If nothing more is ready, then all that any other order could stop has been placed.
proof fn gets_as_far(dependents: [List<Size>], is_placed: [Bool], other: [Size], turns: Size) {
  require are_positions(dependents) and is_placed.size == dependents.size
  require every at in 0..dependents.size {
    is_placed[at] or any dependent in dependents[at] { not is_placed[dependent] }
  }

  require is_in_stop_order(dependents, other) and turns <= other.size
  claim every at in other[..turns] { is_placed[at] }
  decreases turns

  if turns > 0 { gets_as_far(dependents, is_placed, other, turns - 1) }
}

// `found` has the dependents and all that rely on them, each once, and nothing else.
spec fn is_gathered(dependents: [Size], reliants: [List<Size>], found: [Size]) -> Bool {
  (every dependent in dependents {
    found.has(dependent) and every at in reliants[dependent] { found.has(at) }
  })
    and (every at in found {
      any dependent in dependents { at == dependent or reliants[dependent].has(at) }
    })
    and every later in 1..found.size { found[later - 1] < found[later] }
}

pub spec fn has_reliants(dependents: [List<Size>], reliants: [List<Size>], needed: Int) -> Bool {
  is_gathered(dependents[needed], reliants, reliants[needed])
}

pub spec fn are_reliants(dependents: [List<Size>], reliants: [List<Size>]) -> Bool {
  reliants.size == dependents.size
    and are_positions(reliants)
    and every needed in 0..dependents.size { has_reliants(dependents, reliants, needed) }
}

pub fn find_reliants(dependents: [List<Size>], order: [Size]) -> List<List<Size>> {
  proved require are_positions(dependents) and is_stop_order(dependents, order)
  claim are_reliants(dependents, result)

  var reliants = List.filled(dependents.size, List<Size>())
  for turn, needed in order {
    invariant every done in 0..turn { has_reliants(dependents, reliants, order[done]) }

    reliants[needed] = gather_reliants(dependents[needed], reliants)

    // Only this item's list has changed, and no list that's finished was made from it.
    prove every done in 0..=turn { not dependents[order[done]].has(needed) }
  }

  reliants
}

fn gather_reliants(dependents: [Size], reliants: [List<Size>]) -> List<Size> {
  proved require are_positions(reliants) and every at in dependents { at < reliants.size }
  claim every at in result { at < reliants.size }
  claim is_gathered(dependents, reliants, result)

  positions(reliants.size).filter(at => dependents.any(it => it == at or reliants[it].has(at)))
}
