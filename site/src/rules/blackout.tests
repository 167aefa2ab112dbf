// Plays out generated ships one second at a time, with none of the planner's arithmetic.
import ./findings
import ./fixtures { battery, machine, ship_with, strip }
import ./outcome { Outcome }
import ./plan { Plan }
import ./ship { Item, Policy, Ship }
import ./stretching
import ./wiring { positions }

type Small = Int where 0 <= it <= 9
type Shape = ups(size: Small, rating: Small) | bar | load(watts: Small, time: Small, wanted: Small)
data Sketch { shape: Shape, outlet: Small, need: Small, other_need: Small }
type Sketches = List<Sketch> where it.size <= 9

// Every ship has at least one battery, and most items are plugged into something.
fn build(sketches: [Sketch]) -> List<Item> {
  var items: List<Item> = [battery("main", "", 30, own_watts: 30)]
  for at, sketch in sketches {
    outlets = items.filter(item => not item.is_machine())
    parent = if sketch.outlet == 9 { "" } else { outlets[sketch.outlet % outlets.size].id }
    machines = items.filter(item => item.is_machine())
    needs = [sketch.need, sketch.other_need].filter_map(pick => copy machines.get(pick)?.id)
    items.push(match sketch.shape {
      :ups(size, rating) =>
        battery("{at}", parent, size * 4, own_watts: 40, max_watts: 1000 - rating * 100)
      :bar => strip("{at}", parent)
      :load(watts, time, wanted) =>
        machine("{at}", parent, watts * 23, time * 17, needs: needs, policy: policy(wanted))
    })
  }

  items
}

table policy(wanted: Small) -> Policy {
  0..=4  => :keep
  5 or 6 => :shed
  else   => :until(4)
}

// The batteries between an item and the mains, nearest first.
fn batteries_over(items: [Item], item: Item) -> List<Size> {
  var found = List<Size>(), id: Text? = item.id
  while items.find_where(other => other.id == id) is some(at) {
    if items[at].is_battery() { found.push(at) }
    id = items[at].parent
  }

  found
}

data Cell { charge: Int, rating: Int, died_at: Int? = none }

// Returns when each item's power ends. Each load draws from the live battery nearest the mains.
fn play(items: [Item], offs: [Int]) -> List<Int> {
  chains = items.map(item => batteries_over(items, item))
  var cells = items.map(item => match item.kind {
    :battery(it) => Cell { charge: it.watt_hours * 3600, rating: it.max_watts }
    else => Cell { charge: 0, rating: 0, died_at: 0 }
  })

  var second = 0
  while cells.any(cell => cell.died_at is none) {
    for at in 0..items.size {
      if cells[at].died_at is not none { continue }
      var watts = 0
      for load, chain in chains {
        if second < offs[load] and chain.last_where(it => cells[it].died_at is none) == at {
          watts += items[load].watts()
        }
      }

      if watts > min(cells[at].charge, cells[at].rating) { cells[at].died_at = second }
      cells[at].charge -= watts
    }

    second += 1
  }

  chains.map(chain => if chain.first() is some(at) { cells[at].died_at else 0 } else { 0 })
}

test "the plan agrees with a blackout that's played out second by second" (sketches: Sketches) {
  set_time_limit(120s)
  items = build(sketches)
  plan = Plan.of(ship_with(items, margin: 10))
  ends = play(items, plan.timetable.offs)
  unattended = play(items, List.filled(items.size, 86_400))
  found = findings.find_all(plan)
  for at, item in items {
    expect plan.ends[at] == ends[at] and plan.unattended_ends[at] == unattended[at]
    expect plan.start(at) >= 60
    is_named = found.any(it => it.subject == at and it.trouble is :cut_off | :dropped)
    expect is_named == (item.is_machine() and plan.off(at) > ends[at])
  }
}

test "the plan is as safe as the quickest, and no kept machine could have two more minutes" (
  sketches: Sketches,
) {
  plan = Plan.of(ship_with(build(sketches), margin: 10))
  network = plan.network
  quickest = Outcome.quickest(network, 10, 60)

  // Rounding leaves a little energy over, so it's the unrounded times that have no room to spare.
  exact = quickest.delayed(network, 10, stretching.latest_wishes(network, 10, quickest, tick: 1))
  for at, item in network.items {
    :machine(it) = item.kind else continue
    if quickest.timetable.offs[at] <= quickest.weak_ends[at] {
      expect plan.off(at) <= plan.weak_ends[at]
    }

    for reliant in network.reliants[at] {
      if min(quickest.timetable.offs[reliant], quickest.ends[reliant]) <= quickest.ends[at] {
        expect findings.goes_dark(plan, reliant) <= plan.ends[at]
      }
    }

    expect 0 <= exact.timetable.starts[at] - plan.start(at) < 15
    if it.policy() is :keep {
      var later = copy exact.timetable.starts
      later[at] += 120
      expect not quickest.delayed(network, 10, later).is_as_safe_as(quickest, network)
    }
  }
}

fn relies_on(items: [Item], item: Item, support: Item) -> Bool {
  item.needs(support) or items.any(it => item.needs(it) and relies_on(items, it, support))
}

// Whether some power that ends at `second` would last longer if `load` went off just then.
fn puts_off_a_cut(items: [Item], offs: [Int], load: Size, second: Int) -> Bool {
  var sooner: List<Int> = copy offs
  sooner[load] = second
  (ends, other_ends) = (play(items, offs), play(items, sooner))
  positions(items.size).any(at => ends[at] == second and other_ends[at] > second)
}

test "a machine waits for all that rely on it to be off, and no longer if it's shed or cut off" (
  sketches: Sketches,
  is_crew_instant: Bool,
) {
  set_time_limit(120s)
  items = build(sketches)
  ship = Ship {
    ..ship_with(items, margin: 10),
    reaction_seconds: if is_crew_instant { 0 } else { 60 },
  }

  plan = Plan.of(ship)
  quickest = Outcome.quickest(plan.network, 10, ship.reaction_seconds).timetable
  ends = play(items, plan.timetable.offs)
  for at, item in items {
    if not item.is_machine() { continue }
    var ready: Int = ship.reaction_seconds
    for other, reliant in items {
      if relies_on(items, reliant, item) {
        // A machine that's cut off still has its row on the card first.
        ready = max(ready, max(plan.start(other), min(plan.off(other), ends[other])))
      }
    }

    expect plan.start(at) >= ready
    if item.is_shed() or plan.off(at) > ends[at] {
      expect plan.start(at) == ready
        or (plan.off(at) == ready + 1 and puts_off_a_cut(items, quickest.offs, at, ready))
    }
  }
}
