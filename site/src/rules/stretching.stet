// Shares out the batteries' time. Starting from the quickest shutdown, the times at which the
// machines are off rise together like a water level, and each drops out when it can't safely go on.
//
// Nothing here is proved. Plan.of checks the answer before it uses it.
import ./network { Network }
import ./outcome { Outcome }
import ./power { Time, horizon }
import ./ship { Margin }
import ./timetable { Timetable }
import ./wiring { is_under, positions }

// A machine that can't gain this many seconds without harm to one that has run out of time stops
// with that one, which makes a simpler card.
pub const least_gain = 60

// A machine that has dropped out goes on after all, if it can gain this many seconds for free.
const free_run = 15 * 60

pub const watch_tick = 15

// No safe wishes trip a battery that's `spared`.
type Search {
  network: read Network,
  margin: Margin,
  quickest: read Outcome,
  wishes: List<Int>,
  spared: List<Size> = [],
}

// Machines that are wanted until a set time are served first, and those that are wanted for as long
// as possible share what's left. Times are rounded down, to be read off a watch, and none runs on
// until they are. Tests can ask for them as they'd be without either.
pub fn latest_wishes(
  network: Network,
  margin: Margin,
  quickest: Outcome,
  is_rounded: Bool = true,
) -> List<Int> {
  var search = Search { network, margin, quickest, wishes: quickest.timetable.starts }
  set_times = network.items.map(item => item.wanted_until())
  all_day = network.items.map(item => if item.is_kept() { horizon } else { 0 })
  search.stretch(set_times)
  if is_rounded {
    // A set time may run on into what rounding saves, but the kept machines don't share the rest.
    unrounded = copy search.wishes
    search.run_on(set_times)
    search.stretch(unrounded)
  }

  search.stretch(all_day)
  if is_rounded {
    search.run_on(List.filled_by(all_day.size, at => max(set_times[at], all_day[at])))
  }

  search.wishes
}

// Rounds the wishes down, and raises those that can then go much further with the rest as they are.
// A load on a pack drops out with its neighbors, since its next minute comes from their battery.
// But once they're off it costs them no more, and what rounding saves may carry it until then.
fn Search.run_on(edit self, goals: [Int]) {
  loop {
    for at, soonest in @quickest.timetable.starts {
      @wishes[at] = max(@wishes[at] - @wishes[at] % watch_tick, soonest)
    }

    var card = @card(@wishes), free_goals = List.filled(goals.size, 0)
    @spared = positions(goals.size)
      .filter(at => @network.items[at].is_battery() and not card.trips(@network, at))
    for at, goal in goals {
      start = card.timetable.starts[at]
      if start >= goal or not @has_charge_to_run_on(card, at) { continue }
      var trial = copy @wishes
      trial[at] = start + free_run
      if not @at_risk(trial).is_empty() { continue }
      (@wishes[at], free_goals[at]) = (min(trial[at], goal), goal)
      card = @card(@wishes)
    }

    @stretch(free_goals)
    @spared.clear()
    if free_goals.all(goal => goal == 0) { return }
  }
}

// This only saves time. It rules most machines out by the charge of their last battery.
fn Search.has_charge_to_run_on(self, card: Outcome, machine: Size) -> Bool {
  var offs = copy card.timetable.offs
  offs[machine] += free_run
  off = Time.of(offs[machine]) else return false
  for at, item in reverse @network.items {
    if item.kind is :battery(battery) and is_under(@network.parents, machine, at) {
      start = power.supply_end(@network, card.weak_ends, at)
      return power.energy(@network, offs, at, start, off) <= power.capacity(battery, @margin)
    }
  }

  false
}

fn Search.stretch(edit self, goals: [Int]) {
  var rising = positions(goals.size).filter(at => @wishes[at] < goals[at])

  // At least one machine drops out in each round.
  for _ in 0..goals.size {
    if rising.is_empty() { return }
    level = @highest_level(rising, goals)
    @wishes = @raised(rising, goals, level)
    out_of_time = Set.of(@at_risk(@raised(rising, goals, level + 1)))
    rising = @still_rising(rising, goals, out_of_time)
  }
}

fn Search.raised(self, rising: [Size], goals: [Int], level: Int) -> List<Int> {
  var wishes = @wishes
  for at in rising {
    start = level - @network.items[at].shutdown_seconds()
    wishes[at] = max(wishes[at], min(start, goals[at]))
  }

  wishes
}

fn Search.highest_level(self, rising: [Size], goals: [Int]) -> Int {
  var safe = 0, too_late = horizon + 1
  while safe + 1 < too_late {
    middle = (safe + too_late) / 2
    is_safe = @at_risk(@raised(rising, goals, middle)).is_empty()
    if is_safe { safe = middle } else { too_late = middle }
  }

  safe
}

// Only harm to a machine that's out of time counts here. One that's merely close to its own limit
// rises on until it gets there, or else its time would depend on where other batteries ran out.
//
// Each trial includes the earlier ones that passed, so two machines can't count on the same energy.
fn Search.still_rising(self, rising: [Size], goals: [Int], out_of_time: Set<Size>) -> List<Size> {
  starts = Timetable.of(@network, @wishes, @quickest.ends).starts
  var trial = copy @wishes, kept = List<Size>()
  for at in rising {
    if @wishes[at] >= goals[at] { continue }
    trial[at] = min(starts[at] + least_gain, goals[at])
    does_harm = @at_risk(trial).any(it => out_of_time.has(it))
    if does_harm { trial[at] = @wishes[at] } else { kept.push(at) }
  }

  kept
}

fn Search.at_risk(self, wishes: [Int]) -> List<Size> {
  card = @card(wishes)
  card.at_risk(@quickest, @network) + @spared.filter(at => card.trips(@network, at))
}

fn Search.card(self, wishes: [Int]) -> Outcome { @quickest.delayed(@network, @margin, wishes) }
