// Shares out the batteries' time when there are enough people. Starting from the quickest shutdown,
// it raises the machines' times as levels.stet describes.
//
// Nothing here is proved. Plan.of checks the answer before it uses it.
import ./levels { down_to_tick, least_gain, short_of_goals }
import ./network { Network }
import ./outcome { Outcome }
import ./power { Time }
import ./ship { Margin }
import ./timetable { Timetable }
import ./wiring { is_under, positions }

// A machine that has dropped out goes on after all, if it can gain this many seconds for free.
const free_run = 15 * 60

// No safe wishes trip a battery that's `spared`.
type AmpleSearch {
  network: read Network,
  margin: Margin,
  quickest: read Outcome,
  wishes: List<Int>,
  spared: List<Size> = [],
}

// Machines that are wanted until a set time are served first, and those that are wanted for as long
// as possible share what's left. Times are rounded down, to be read off a watch, and none runs on
// until they are. Tests can ask for them as they'd be without either.
pub fn latest_wishes(
  network: Network,
  margin: Margin,
  quickest: Outcome,
  is_rounded: Bool = true,
) -> List<Int> {
  var search = AmpleSearch { network, margin, quickest, wishes: quickest.timetable.starts }
  (set_times, all_day) = (levels.set_times(network), levels.all_day(network))
  search.rise(set_times)
  if is_rounded {
    // A set time may run on into what rounding saves, but the kept machines don't share the rest.
    unrounded = copy search.wishes
    search.run_on(set_times)
    search.rise(unrounded)
  }

  search.rise(all_day)
  if is_rounded {
    search.run_on(List.filled_by(all_day.size, at => max(set_times[at], all_day[at])))
  }

  search.wishes
}

// Rounds the wishes down, and raises those that can then go much further with the rest as they are.
// A load on a pack drops out with its neighbors, since its next minute comes from their battery.
// But once they're off it costs them no more, and what rounding saves may carry it until then.
fn AmpleSearch.run_on(edit self, goals: [Int]) {
  loop {
    for at, soonest in @quickest.timetable.starts {
      @wishes[at] = max(down_to_tick(@wishes[at]), soonest)
    }

    var card = @card(@wishes), free_goals = List.filled(goals.size, 0)
    @spared = positions(goals.size)
      .filter(at => @network.items[at].is_battery() and not card.trips(@network, at))
    for at, goal in goals {
      start = card.timetable.starts[at]
      if start >= goal or not @has_charge_to_run_on(card, at) { continue }
      var trial = copy @wishes
      trial[at] = start + free_run
      if not @at_risk(trial).is_empty() { continue }
      (@wishes[at], free_goals[at]) = (min(trial[at], goal), goal)
      card = @card(@wishes)
    }

    @rise(free_goals)
    @spared.clear()
    if free_goals.all(goal => goal == 0) { return }
  }
}

// This only saves time. It rules most machines out by the charge of their last battery.
fn AmpleSearch.has_charge_to_run_on(self, card: Outcome, machine: Size) -> Bool {
  var offs = copy card.timetable.offs
  offs[machine] += free_run
  off = Time.of(offs[machine]) else return false
  for at, item in reverse @network.items {
    if item.kind is :battery(battery) and is_under(@network.parents, machine, at) {
      start = power.supply_end(@network, card.weak_ends, at)
      return power.energy(@network, offs, at, start, off) <= power.capacity(battery, @margin)
    }
  }

  false
}

fn AmpleSearch.rise(edit self, goals: [Int]) {
  var rising = short_of_goals(@wishes, positions(goals.size), goals)

  // At least one machine drops out in each round.
  for _ in 0..goals.size {
    if rising.is_empty() { return }
    level = levels.highest_second(it => @at_risk(@wishes_at(it, rising, goals)).is_empty())
    @wishes = @wishes_at(level, rising, goals)
    starts = Timetable.of(@network, @wishes, @quickest.ends).starts
    rising = levels.still_rising(
      short_of_goals(@wishes, rising, goals),
      @wishes,
      @at_risk(@wishes_at(level + 1, rising, goals)),
      at => min(starts[at] + least_gain, goals[at]),
      trial => @at_risk(trial),
    )
  }
}

fn AmpleSearch.wishes_at(self, level: Int, rising: [Size], goals: [Int]) -> List<Int> {
  levels.raised(@network, @wishes, rising, goals, level, 1)
}

fn AmpleSearch.at_risk(self, wishes: [Int]) -> List<Size> {
  card = @card(wishes)
  card.at_risk(@quickest, @network) + @spared.filter(at => card.trips(@network, at))
}

fn AmpleSearch.card(self, wishes: [Int]) -> Outcome { @quickest.delayed(@network, @margin, wishes) }
