// The rush, which is "stopping everything at once" for a crew that's short-handed. Whoever is free
// takes the most urgent machine whose turn could come.
//
// Every machine begins with its turn after the horizon, where it's dark and takes nobody, and is
// then brought forward in order of time. So the timetable can be worked after every step.
import ./network { Network }
import ./outcome { Outcome }
import ./power { Time, are_ends, find_ends, horizon }
import ./quickest { soonest_start }
import ./roster { Person, dark_from, is_staffed, takes_person }
import ./ship { Crew, Item, Margin, Seconds }
import ./timetable { Timetable, is_orderly }
import ./wiring { positions }

const after_horizon = horizon + 1

// `wishes` has the time to react, or the second that a machine waits for so as not to put off a
// cut.
pub data Rush { timetable: Timetable, ends: List<Time>, people: List<Person?>, wishes: List<Int> }

// The most urgent comes first. `is_doomed` marks those that even enough people couldn't save.
pub fn by_urgency(network: Network, is_doomed: [Bool], unattended_ends: [Time]) -> List<Size> {
  var deadlines: List<Time> = copy unattended_ends
  for support, reliants in network.reliants {
    for at in reliants { deadlines[at] = min(deadlines[at], unattended_ends[support]) }
  }

  positions(network.size())
    .sorted_by(at => (is_doomed[at], deadlines[at], -relief(network.items[at])))
}

// Watts per second of hands-on time, on a scale so fine that no two ratios are rounded together.
fn relief(item: Item) -> Int {
  seconds = item.hands_on_seconds()
  if seconds == 0 { 0 } else { item.watts() * 7200 * 7200 / seconds }
}

pub fn Rush.of(network: Network, reaction: Seconds, crew: Crew, urgent_first: [Size]) -> Rush {
  claim is_orderly(network, result.timetable, result.ends)
  claim are_ends(network, result.timetable.offs, 0, result.ends)
  claim is_staffed(network, result.timetable.starts, result.ends, crew, result.people)
  claim every start in result.timetable.starts { start >= reaction }

  turns = network.items.map(item => if item.is_machine() { after_horizon } else { horizon })
  unattended = Timetable.of(network, turns, List.filled(network.size(), Time(0)))
  var rush = Rush {
    ends: find_ends(network, unattended.offs, 0),
    timetable: unattended,
    people: List.filled(network.size(), none),
    wishes: network.items.map(item => soonest_start(item, reaction)),
  }

  var now: Int = reaction
  while now < after_horizon {
    next = rush.next_step(network, crew, urgent_first, now) else {
      now = rush.next_event(network, now)
      continue
    }

    timetable = (copy rush.timetable).with_start(network, next, now)
    ends = find_ends(network, timetable.offs, 0)
    people = roster.assign(network, timetable.starts, ends, crew)
    if timetable.keeps_order(network, ends) and people is some(found) {
      (rush.timetable, rush.ends, rush.people) = (timetable, ends, found)
    } else {
      // Stopping it now would put off a cut that's counted on, so it waits a second for that.
      rush.wishes[next] = now + 1
    }
  }

  rush
}

pub fn Rush.outcome(self, network: Network, margin: Margin) -> Outcome {
  weak_ends = find_ends(network, @timetable.offs, margin)
  Outcome { timetable: @timetable, ends: @ends, weak_ends }
}

// A machine to start in this second, if there's one left. Those that take nobody come first, since
// they can release a machine that's more urgent than any which is waiting.
fn Rush.next_step(self, network: Network, crew: Crew, urgent_first: [Size], now: Int) -> Size? {
  (items, starts) = (network.items, @timetable.starts)
  dues = @timetable.dues(network, @wishes, @ends)
  ready = urgent_first.filter(at => dues[at] <= now < starts[at])
  busy = positions(items.size)
    .count(at => @people[at] is not none and now < starts[at] + items[at].hands_on_seconds())
  unmanned = ready.filter(at => not takes_person(items[at], now, @ends[at]))
  queue = ready.filter(at => takes_person(items[at], now, @ends[at]))
  manned = queue[..min(queue.size, crew - busy)]
  if unmanned.is_empty() or not @ends.any(end => end == now) { return (unmanned + manned).first() }

  // A machine that needs no shutdown can still put off a cut in its own second. So it goes ahead of
  // the steps that count on such a cut.
  hoped = List.filled_by(items.size, at => max(min(starts[at], now), @wishes[at]))
  best_ends = find_ends(network, Timetable.of(network, hoped, @ends).offs, 0)
  sure_dues = @timetable.dues(network, @wishes, best_ends)
  is_sure = List.filled_by(items.size, at => sure_dues[at] <= now)
  unmanned.first_where(at => is_sure[at] and not takes_person(items[at], now, best_ends[at]))
    else manned.first_where(at => is_sure[at] and @might_put_off_a_cut(network, best_ends, at, now))
    else unmanned.min_by(at => items[at].shutdown_seconds())
}

fn Rush.might_put_off_a_cut(self, network: Network, best_ends: [Time], at: Size, now: Int) -> Bool {
  network.items[at].shutdown_seconds() == 0
    and positions(network.size())
      .any(outlet => @ends[outlet] == now < best_ends[outlet] and network.carried[outlet].has(at))
}

// The next time that a person comes free, or a machine is released or goes dark.
fn Rush.next_event(self, network: Network, now: Int) -> Int {
  claim result > now or result == after_horizon

  var times = @timetable.dues(network, @wishes, @ends)
  for at, item in network.items {
    times.extend([@timetable.starts[at] + item.hands_on_seconds(), dark_from(item, @ends[at])])
  }

  times.filter(time => time > now).min() else after_horizon
}
