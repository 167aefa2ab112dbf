// Who takes each step of a timetable.
import ./network { Network }
import ./power { Time }
import ./ship { Crew, Item }
import ./wiring { positions }

// People are numbered from 1.
pub type Person = Crew

// The first second in which a machine's turn would find it cut off. One that needs no shutdown can
// still be stopped in the second that its power ends.
pub fn dark_from(item: Item, end: Time) -> Int {
  if item.shutdown_seconds() == 0 { end + 1 } else { end }
}

pub fn takes_person(item: Item, start: Int, end: Time) -> Bool {
  spec is_cut = start + item.shutdown_seconds() > end
  claim result == not (item.hands_on_seconds() == 0 or (is_cut and end <= start))

  item.hands_on_seconds() > 0 and start < dark_from(item, end)
}

// Just the steps that take a person have one, who's in the crew and has no other machine then.
pub spec fn is_staffed(
  network: Network,
  starts: [Int],
  ends: [Time],
  crew: Crew,
  people: [Person?],
) -> Bool {
  people.size == starts.size == ends.size == network.size()
    and (every at, item in network.items {
      (people[at] is not none) == takes_person(item, starts[at], ends[at])
        and (if people[at] is some(person) { person <= crew })
    })
    and has_no_clash(network, starts, people)
}

spec fn has_no_clash(network: Network, starts: [Int], people: [Person?]) -> Bool {
  every a in 0..people.size {
    every b in 0..people.size {
      if a != b and people[a] is not none and people[a] == people[b] {
        starts[a] + network.items[a].hands_on_seconds() <= starts[b]
          or starts[b] + network.items[b].hands_on_seconds() <= starts[a]
      }
    }
  }
}

// Gives each step, in order of time, to the first person who's free. Returns none if the crew is
// too small.
pub fn assign(network: Network, starts: [Int], ends: [Time], crew: Crew) -> List<Person?>? {
  require starts.size == ends.size == network.size()
  claim if result is some(people) { is_staffed(network, starts, ends, crew, people) }

  var people: List<Person?> = List.filled(network.size(), none)
  var free_from = List.filled(crew, 0)
  for at in positions(network.size()).sorted_by(at => starts[at]) {
    item = network.items[at]
    if not takes_person(item, starts[at], ends[at]) { continue }
    free = try free_from.find_where(time => time <= starts[at])
    free_from[free] = starts[at] + item.hands_on_seconds()
    people[at] = Person(free + 1)
  }

  people
}
