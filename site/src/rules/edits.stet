// Changes to an outline. Each keeps every outlet ahead of the items that are plugged into it.
import extra/viewers/nesting { Move }
import ./network { Network }
import ./ship { Item, Kind }
import ./wiring { positions }

// Adds an item inside `near` if that's an outlet, and otherwise beside it. Returns its id.
pub fn add(edit items: List<Item>, name: Str, kind: Kind, near: Text?) -> Text {
  parent = match items.first_where(item => item.id == near) {
    some(item) => if item.is_machine() { copy item.parent } else { some(copy item.id) }
    none => none
  }

  id = unused("item", items.map(item => item.id))
  items.push(Item { id, name: unused(name, items.map(item => item.name)), parent, kind })
  items = in_outline_order(items)
  id
}

// Returns `word`, with a number after it if that's needed to tell it from those that are taken.
fn unused(word: Str, taken: [Text]) -> Text {
  claim not taken.has(result)

  var candidate: Text = word, number = 1
  while taken.has(candidate) {
    number += 1
    candidate = "{word} {number}"
  }

  candidate
}

// Whatever was plugged into the item goes into the outlet that it leaves free.
pub fn remove(edit items: List<Item>, id: Str) {
  at = items.find_where(item => item.id == id) else return
  removed = items.remove(at)
  for edit item in items {
    if item.parent == id { item.parent = removed.parent }
    if edit item.kind is :machine(machine) { machine.needs.retain(needed => needed != id) }
  }
}

pub fn move(edit items: List<Item>, to: Move) {
  _ = to.apply(
    edit items,
    item => item.id,
    item => item.parent,
    (item, parent) => Item { ..item, parent },
  )
  items = in_outline_order(items)
}

pub fn in_outline_order(items: [Item]) -> List<Item> {
  parents = nesting.parents_of(items, item => item.id, item => item.parent)
  nesting.nest(parents).order.map(at => items[at])
}

// The strips and batteries that an item could be plugged into without feeding itself.
pub fn possible_outlets(network: Network, at: Size) -> List<Size> {
  positions(network.size()).filter(
    outlet => not network.items[outlet].is_machine() and not network.carried[at].has(outlet)
  )
}
