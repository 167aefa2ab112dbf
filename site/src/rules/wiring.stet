// What plugs into what.
import ./ship { Item }

// Each item is on the mains, or in a strip or a battery that's listed before it. So following the
// plugs always leads to the mains.
pub spec fn are_parents(items: [Item], parents: [Size?]) -> Bool {
  parents.size == items.size and every at in 0..items.size { is_parent(items, at, parents[at]) }
}

spec fn is_parent(items: [Item], at: Int, parent: Size?) -> Bool {
  require 0 <= at < items.size

  outlet = parent else return items[at].parent is none
  outlet < at and items[at].parent == items[outlet].id and not items[outlet].is_machine()
}

pub fn find_parents(items: [Item]) -> List<Size?>? {
  claim if result is some(found) { are_parents(items, found) }

  var parents = List<Size?>()
  for at, item in items {
    if item.parent is some(id) {
      outlet = try items[..at].find_where(other => other.id == id and not other.is_machine())
      parents.push(outlet)
    } else {
      parents.push(none)
    }
  }

  parents
}

// Whether `load` is `outlet`, or gets its power through it.
pub fn is_under(parents: [Size?], load: Size, outlet: Size) -> Bool {
  require load < parents.size
  decreases load

  if load == outlet { return true }
  parent = parents[load] else return false
  parent < load and is_under(parents, parent, outlet)
}

pub spec fn are_carried(parents: [Size?], carried: [List<Size>]) -> Bool {
  carried.size == parents.size
    and every outlet in 0..parents.size { carried[outlet] == loads_under(parents, outlet) }
}

fn loads_under(parents: [Size?], outlet: Size) -> List<Size> {
  positions(parents.size).filter(load => is_under(parents, load, outlet))
}

pub fn find_carried(parents: [Size?]) -> List<List<Size>> {
  claim are_carried(parents, result)

  positions(parents.size).map(outlet => loads_under(parents, outlet))
}

pub fn positions(count: Size) -> List<Size> {
  claim result.size == count and every at in 0..count { result[at] == at and result.has(at) }

  List.filled_by(count, at => Size(at))
}
