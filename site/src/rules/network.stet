// An outline that has been checked, with its ids turned into positions. The other rules name an
// item by its position, and keep their answers in lists that have an entry for each.
import ./ship { Item }
import ./wiring

// Planning takes longer with each item, so this keeps a file from freezing the page.
pub const max_items = 200

pub type Flaw = too_many_items | repeated_id | bad_outlet

pub type Network {
  pub readonly items: List<Item>,
  pub readonly parents: List<Size?>,
  // For each item, itself and all that draws power through it.
  pub readonly carried: List<List<Size>>,
}
  claim @items.size <= max_items
  claim wiring.are_parents(@items, @parents)
  claim wiring.are_carried(@parents, @carried)

pub fn Network.of(items: [Item]) -> Network {
  claim if succeeds { result.items == items }

  if items.size > max_items { fail Flaw.too_many_items }
  if Set.of(items.map(item => item.id)).size < items.size { fail Flaw.repeated_id }
  parents = wiring.find_parents(items) else fail Flaw.bad_outlet
  Network { items, carried: wiring.find_carried(parents), parents }
}

pub fn Network.size(self) -> Size { @items.size }
