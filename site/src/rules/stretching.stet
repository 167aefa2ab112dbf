// Shares out the batteries' time when there are enough people. Starting from the quickest shutdown,
// it raises the machines' times as levels.stet describes.
//
// Nothing here is proved. Plan.of checks the answer before it uses it.
import ./levels { down_to_tick, least_gain, short_of_goals }
import ./network { Network }
import ./outcome { Outcome }
import ./power { Time }
import ./ship { Margin }
import ./timetable { Timetable }
import ./wiring { is_under, positions }

// A machine that has dropped out goes on after all, if it can gain this many seconds for free.
const free_run = 15 * 60

type AmpleSearch {
  network: read Network,
  margin: Margin,
  quickest: read Outcome,
  wishes: List<Int>,
}

fn AmpleSearch.new(network: Network, margin: Margin, quickest: Outcome) -> AmpleSearch {
  AmpleSearch { network, margin, quickest, wishes: quickest.timetable.starts }
}

// Machines with a set time are served first, and those that are kept share what's left.
pub fn latest_wishes(network: Network, margin: Margin, quickest: Outcome) -> List<Int> {
  var search = AmpleSearch(network, margin, quickest)
  (set_times, all_day) = (levels.set_times(network), levels.all_day(network))
  search.rise(set_times)
  unrounded = copy search.wishes
  search.settle(set_times)

  // A set time may run on into what rounding saves, but the kept machines mustn't share the rest.
  // So the set times take it back while those rise.
  search.rise(unrounded)
  search.rise(all_day)
  search.settle(List.filled_by(network.size(), at => max(set_times[at], all_day[at])))
  search.wishes
}

// Each rounding saves a little energy, on which another machine may be able to run on.
fn AmpleSearch.settle(edit self, goals: [Int]) {
  @round_down()
  while @run_on(goals) { @round_down() }
}

fn AmpleSearch.round_down(edit self) {
  for at, soonest in @quickest.timetable.starts {
    @wishes[at] = max(down_to_tick(@wishes[at]), soonest)
  }
}

// Raises the machines that can have a free run with the rest as they are, and returns whether there
// were any. A load on a pack drops out with its neighbors, since its next minute comes from their
// battery. But once they're off it costs them no more, and what rounding saves may carry it until
// then.
fn AmpleSearch.run_on(edit self, goals: [Int]) -> Bool {
  var card = @card(@wishes), runners = List<Size>()
  must_not_trip = positions(goals.size)
    .filter(at => @network.items[at].is_battery() and not card.trips(@network, at))
  for at, goal in goals {
    start = card.timetable.starts[at]
    if start >= goal or not @has_charge_to_run_on(card, at) { continue }
    var trial = copy @wishes
    trial[at] = start + free_run
    if not @at_risk(trial, must_not_trip).is_empty() { continue }
    @wishes[at] = min(trial[at], goal)
    card = @card(@wishes)
    runners.push(at)
  }

  @rise_together(runners, goals, must_not_trip)
  not runners.is_empty()
}

// This only saves time. It rules most machines out by the charge of their last battery.
fn AmpleSearch.has_charge_to_run_on(self, card: Outcome, machine: Size) -> Bool {
  var offs = copy card.timetable.offs
  offs[machine] += free_run
  off = Time.of(offs[machine]) else return false
  for at, item in reverse @network.items {
    if item.kind is :battery(battery) and is_under(@network.parents, machine, at) {
      start = power.supply_end(@network, card.weak_ends, at)
      return power.energy(@network, offs, at, start, off) <= power.capacity(battery, @margin)
    }
  }

  false
}

// Raises every machine that's short of its goal. A battery may trip for that, if the next one can
// then carry its load.
fn AmpleSearch.rise(edit self, goals: [Int]) { @rise_together(positions(goals.size), goals, []) }

fn AmpleSearch.rise_together(edit self, machines: [Size], goals: [Int], must_not_trip: [Size]) {
  var rising = short_of_goals(@wishes, machines, goals)

  // At least one machine drops out in each round.
  for _ in 0..goals.size {
    if rising.is_empty() { return }
    level =
      levels.highest_second(it => @at_risk(@wishes_at(it, rising, goals), must_not_trip).is_empty())
    @wishes = @wishes_at(level, rising, goals)
    out_of_time = @at_risk(@wishes_at(level + 1, rising, goals), must_not_trip)
    starts = Timetable.of(@network, @wishes, @quickest.ends).starts
    rising = levels.still_rising(
      short_of_goals(@wishes, rising, goals),
      @wishes,
      out_of_time,
      at => min(starts[at] + least_gain, goals[at]),
      trial => @at_risk(trial, must_not_trip),
    )
  }
}

fn AmpleSearch.wishes_at(self, level: Int, rising: [Size], goals: [Int]) -> List<Int> {
  levels.raised(@network, @wishes, rising, goals, level, 1)
}

// The machines that these wishes would harm, and any of the batteries that they'd trip.
fn AmpleSearch.at_risk(self, wishes: [Int], must_not_trip: [Size]) -> List<Size> {
  card = @card(wishes)
  card.at_risk(@quickest, @network) + must_not_trip.filter(at => card.trips(@network, at))
}

fn AmpleSearch.card(self, wishes: [Int]) -> Outcome { @quickest.delayed(@network, @margin, wishes) }
