// Shares out the batteries' time. Starting from the quickest shutdown, the times at which the
// machines are off rise together like a water level, and each drops out when it can't safely go on.
//
// Nothing here is proved. Plan.of checks the answer before it uses it.
import ./network { Network }
import ./outcome { Outcome }
import ./power { horizon }
import ./ship { Margin }
import ./timetable { Timetable }
import ./wiring { positions }

// A machine that can't gain this many seconds without harm to one that has run out of time stops
// with that one, which makes a simpler card.
pub const least_gain = 60

pub const watch_tick = 15

type Search { network: read Network, margin: Margin, quickest: read Outcome, wishes: List<Int> }

// Machines that are wanted until a set time are served first, and those that are wanted for as long
// as possible share what's left. Times are rounded down to a `tick`, to be read off a watch.
pub fn latest_wishes(
  network: Network,
  margin: Margin,
  quickest: Outcome,
  tick: Int = watch_tick,
) -> List<Int> {
  var search = Search { network, margin, quickest, wishes: quickest.timetable.starts }
  search.stretch(network.items.map(item => item.wanted_until()))
  search.stretch(network.items.map(item => if item.is_kept() { horizon } else { 0 }))
  search.wishes.map(wish => wish - wish % tick)
}

fn Search.stretch(edit self, goals: [Int]) {
  var rising = positions(goals.size).filter(at => @wishes[at] < goals[at])

  // At least one machine drops out in each round.
  for _ in 0..goals.size {
    if rising.is_empty() { return }
    level = @highest_level(rising, goals)
    @wishes = @raised(rising, goals, level)
    out_of_time = Set.of(@at_risk(@raised(rising, goals, level + 1)))
    rising = @still_rising(rising, goals, out_of_time)
  }
}

fn Search.raised(self, rising: [Size], goals: [Int], level: Int) -> List<Int> {
  var wishes = @wishes
  for at in rising {
    start = level - @network.items[at].shutdown_seconds()
    wishes[at] = max(wishes[at], min(start, goals[at]))
  }

  wishes
}

fn Search.highest_level(self, rising: [Size], goals: [Int]) -> Int {
  var safe = 0, too_late = horizon + 1
  while safe + 1 < too_late {
    middle = (safe + too_late) / 2
    is_safe = @at_risk(@raised(rising, goals, middle)).is_empty()
    if is_safe { safe = middle } else { too_late = middle }
  }

  safe
}

// Only harm to a machine that's out of time counts here. One that's merely close to its own limit
// rises on until it gets there, or else its time would depend on where other batteries ran out.
//
// Each trial includes the earlier ones that passed, so two machines can't count on the same energy.
fn Search.still_rising(self, rising: [Size], goals: [Int], out_of_time: Set<Size>) -> List<Size> {
  starts = Timetable.of(@network, @wishes, @quickest.ends).starts
  var trial = copy @wishes, kept = List<Size>()
  for at in rising {
    if @wishes[at] >= goals[at] { continue }
    trial[at] = min(starts[at] + least_gain, goals[at])
    does_harm = @at_risk(trial).any(it => out_of_time.has(it))
    if does_harm { trial[at] = @wishes[at] } else { kept.push(at) }
  }

  kept
}

fn Search.at_risk(self, wishes: [Int]) -> List<Size> {
  @quickest.delayed(@network, @margin, wishes).at_risk(@quickest, @network)
}
