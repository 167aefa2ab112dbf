// Plays a blackout out one second at a time. It's the model that the planner is checked against, so
// it uses none of the planner's arithmetic, and has its own answer to which machines rely on which.
import ../rules/ship { Item, Margin }
import ../rules/wiring { positions }

// A percentage of a percentage is a whole number of these, so no charge has to be rounded.
const parts_per_watt_second = 10_000

data Cell { charge: Int, rating: Int, died_at: Int? = none, has_tripped: Bool = false }

// When each item's power ended, and whether it's a battery that tripped.
pub data Blackout { ends: List<Int>, trips: List<Bool> }

// Each load draws from the live battery nearest the mains. A battery's cells pay for its own draw
// as well, but it trips only on what goes out through its outlets.
pub fn play(items: [Item], offs: [Int], margin: Margin = 0) -> Blackout {
  chains = items.map(item => batteries_over(items, item))
  var cells = items.map(item => match item.kind {
    :battery(it) => {
      usable = it.watt_hours * 3600 * it.usable_percent
      Cell { charge: usable * 100 - usable * margin, rating: it.max_watts }
    }
    else => Cell { charge: 0, rating: 0, died_at: 0 }
  })

  var second = 0
  while cells.any(cell => cell.died_at is none) {
    for at in 0..items.size {
      if cells[at].died_at is not none { continue }
      var watts = 0, through_outlets = 0
      for load, chain in chains {
        if second < offs[load] and chain.last_where(it => cells[it].died_at is none) == at {
          watts += items[load].watts()
          if load != at { through_outlets += items[load].watts() }
        }
      }

      cells[at].charge -= watts * parts_per_watt_second
      cells[at].has_tripped = through_outlets > cells[at].rating
      if cells[at].has_tripped or cells[at].charge < 0 { cells[at].died_at = second }
    }

    second += 1
  }

  Blackout {
    ends: chains.map(chain => if chain.first() is some(at) { cells[at].died_at else 0 } else { 0 }),
    trips: cells.map(cell => cell.has_tripped),
  }
}

// Whether some power that ends at `second` would last longer if `load` went off just then.
pub fn puts_off_a_cut(items: [Item], offs: [Int], load: Size, second: Int) -> Bool {
  var sooner: List<Int> = copy offs
  sooner[load] = second
  (ends, other_ends) = (play(items, offs).ends, play(items, sooner).ends)
  positions(items.size).any(at => ends[at] == second and other_ends[at] > second)
}

// The batteries between an item and the mains, nearest first.
pub fn batteries_over(items: [Item], item: Item) -> List<Size> {
  var found = List<Size>(), id: Text? = item.id
  while items.find_where(other => other.id == id) is some(at) {
    if items[at].is_battery() { found.push(at) }
    id = items[at].parent
  }

  found
}

pub fn relies_on(items: [Item], item: Item, support: Item) -> Bool {
  item.needs(support) or items.any(it => item.needs(it) and relies_on(items, it, support))
}

pub fn reliants_of(items: [Item], support: Item) -> List<Size> {
  positions(items.size).filter(at => relies_on(items, items[at], support))
}
