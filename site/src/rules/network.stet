// An outline that has been checked, with its ids turned into positions. The other rules name an
// item by its position, and keep their answers in lists that have an entry for each.
import ./needs
import ./ship { Item }
import ./wiring

// Planning takes longer with each item, and with each battery in a chain. These limits keep an
// outline from freezing the page.
pub const max_items = 200
pub const max_chained_batteries = 8

pub type Flaw = too_many_items | long_chain | repeated_id | bad_outlet | bad_need | circular_needs

pub type Network {
  pub readonly items: List<Item>,
  pub readonly parents: List<Size?>,
  // For each item, itself and all that draws power through it.
  pub readonly carried: List<List<Size>>,
  // For each item, the machines that need it.
  pub readonly dependents: List<List<Size>>,
  // For each item, the machines that need it directly or through others.
  pub readonly reliants: List<List<Size>>,
  pub readonly stop_order: List<Size>,
}
  claim @items.size <= max_items
  claim wiring.are_parents(@items, @parents)
  claim wiring.are_carried(@parents, @carried)
  claim needs.are_dependents(@items, @dependents)
  claim needs.is_stop_order(@dependents, @stop_order)
  claim needs.are_reliants(@dependents, @reliants)

pub fn Network.of(items: [Item]) -> Network {
  claim if succeeds { result.items == items }

  if items.size > max_items { fail Flaw.too_many_items }
  if Set.of(items.map(item => item.id)).size < items.size { fail Flaw.repeated_id }
  parents = wiring.find_parents(items) else fail Flaw.bad_outlet
  if wiring.positions(items.size)
      .any(at => batteries_over(items, parents, at) > max_chained_batteries) {
    fail Flaw.long_chain
  }

  if items.any(item => has_bad_need(item, items)) { fail Flaw.bad_need }
  dependents = needs.find_dependents(items)
  stop_order = needs.find_stop_order(dependents) else fail Flaw.circular_needs
  reliants = needs.find_reliants(dependents, stop_order)
  Network {
    items,
    carried: wiring.find_carried(parents),
    parents,
    dependents,
    reliants,
    stop_order,
  }
}

fn batteries_over(items: [Item], parents: [Size?], load: Size) -> Int {
  wiring.positions(items.size)
    .count(at => items[at].is_battery() and wiring.is_under(parents, load, at))
}

fn has_bad_need(item: Item, items: [Item]) -> Bool {
  :machine(machine) = item.kind else return false
  machine.needs.any(id => not items.any(other => other.id == id and other.is_machine()))
}

pub fn Network.size(self) -> Size { @items.size }
