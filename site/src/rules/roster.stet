// Who takes each step of a timetable.
import ./network { Network }
import ./power { Time }
import ./ship { Crew, Item }
import ./wiring { positions }

// People are numbered from 1.
pub type Person = Crew

// The first second in which a machine's turn would find it cut off. One that needs no shutdown can
// still be stopped in the second that its power ends.
pub fn dark_from(item: Item, end: Time) -> Int {
  if item.shutdown_seconds() == 0 { end + 1 } else { end }
}

pub fn takes_person(item: Item, start: Int, end: Time) -> Bool {
  spec is_cut = start + item.shutdown_seconds() > end
  claim result == not (item.hands_on_seconds() == 0 or (is_cut and end <= start))

  item.hands_on_seconds() > 0 and start < dark_from(item, end)
}

// Just the steps that take a person have one, who's in the crew and has no other machine then.
pub spec fn is_staffed(
  network: Network,
  starts: [Int],
  ends: [Time],
  crew: Crew,
  people: [Person?],
) -> Bool {
  people.size == starts.size == ends.size == network.size()
    and (every at, item in network.items {
      (people[at] is not none) == takes_person(item, starts[at], ends[at])
        and (if people[at] is some(person) { person <= crew })
    })
    and has_no_clash(network, starts, people)
}

spec fn has_no_clash(network: Network, starts: [Int], people: [Person?]) -> Bool {
  every a in 0..people.size {
    every b in 0..people.size {
      if a != b and people[a] is not none and people[a] == people[b] {
        starts[a] + network.items[a].hands_on_seconds() <= starts[b]
          or starts[b] + network.items[b].hands_on_seconds() <= starts[a]
      }
    }
  }
}

// Whether more steps want a person at some moment than the crew has people.
pub spec fn is_short_handed(network: Network, starts: [Int], ends: [Time], crew: Crew) -> Bool {
  any time: Int {
    crew < positions(network.size())
      .count(at => starts[at] <= time and is_unfinished(network, starts, ends, at, time))
  }
}

spec fn is_unfinished(network: Network, starts: [Int], ends: [Time], at: Size, time: Int) -> Bool {
  item = network.items[at]
  takes_person(item, starts[at], ends[at]) and time < starts[at] + item.hands_on_seconds()
}

// Gives each step, in order of time, to the first person who's free. Returns none if the crew is
// too small.
pub fn assign(network: Network, starts: [Int], ends: [Time], crew: Crew) -> List<Person?>? {
  require starts.size == ends.size == network.size()
  claim if result is some(people) { is_staffed(network, starts, ends, crew, people) }
  claim if result is none { is_short_handed(network, starts, ends, crew) }

  var people: List<Person?> = List.filled(network.size(), none)
  var free_from = List.filled(crew, Int.min_value())
  order = positions(network.size()).sorted_by(at => starts[at])
  for turn, at in order {
    invariant people.size == network.size() and free_from.size == crew
    invariant has_no_clash(network, starts, people)
    invariant every it, machine in network.items {
      match people[it] {
        some(person) => takes_person(machine, starts[it], ends[it])
          and person <= crew
          and starts[it] + machine.hands_on_seconds() <= free_from[person - 1]
        none => not (order[..turn].has(it) and takes_person(machine, starts[it], ends[it]))
      }
    }

    // Each person who's still busy at some time has a step of their own that accounts for it.
    invariant every time: Int {
      if time >= Int.min_value() {
        free_from.count(it => it > time)
          <= order[..turn].count(it => is_unfinished(network, starts, ends, it, time))
      }
    }

    item = network.items[at]
    if not takes_person(item, starts[at], ends[at]) { continue }
    free = free_from.find_where(time => time <= starts[at]) else {
      spec now = starts[at]
      prove crew <= order[..turn].count(it => is_unfinished(network, starts, ends, it, now))
      prove crew < order[..turn + 1].count(
        it => starts[it] <= now and is_unfinished(network, starts, ends, it, now)
      )
      prove crew
        < order.count(it => starts[it] <= now and is_unfinished(network, starts, ends, it, now))
      return none
    }

    free_from[free] = starts[at] + item.hands_on_seconds()
    people[at] = Person(free + 1)
  }

  people
}
