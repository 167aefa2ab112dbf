// Shares out the batteries' time. Starting from the quickest shutdown, the times at which the
// machines are off rise together like a water level, and each drops out when it can't safely go on.
//
// Nothing here is proved. Plan.of checks the answer before it uses it.
import ./network { Network }
import ./outcome { Outcome }
import ./power { horizon }
import ./ship { Margin }
import ./timetable { Timetable }
import ./wiring { positions }

// A machine that can't gain this many seconds stops with the others, which makes a simpler card.
const least_gain = 60

type Search { network: read Network, margin: Margin, quickest: read Outcome, wishes: List<Int> }

// Machines that are wanted until a set time are served first, and those that are wanted for as long
// as possible share what's left. Times are rounded down to a `tick`, to be read off a watch.
pub fn latest_wishes(
  network: Network,
  margin: Margin,
  quickest: Outcome,
  tick: Int = 15,
) -> List<Int> {
  var search = Search { network, margin, quickest, wishes: quickest.timetable.starts }
  search.stretch(network.items.map(item => item.wanted_until()))
  search.stretch(network.items.map(item => if item.is_kept() { horizon } else { 0 }))
  search.wishes.map(wish => wish - wish % tick)
}

fn Search.stretch(edit self, goals: [Int]) {
  var rising = positions(goals.size).filter(at => @wishes[at] < goals[at])

  // At least one machine drops out in each round.
  for _ in 0..goals.size {
    if rising.is_empty() { return }
    @wishes = @raised(rising, goals, @highest_level(rising, goals))
    rising = @still_rising(rising, goals)
  }
}

fn Search.raised(self, rising: [Size], goals: [Int], level: Int) -> List<Int> {
  var wishes = @wishes
  for at in rising {
    start = level - @network.items[at].shutdown_seconds()
    wishes[at] = max(wishes[at], min(start, goals[at]))
  }

  wishes
}

fn Search.highest_level(self, rising: [Size], goals: [Int]) -> Int {
  var safe = 0, too_late = horizon + 1
  while safe + 1 < too_late {
    middle = (safe + too_late) / 2
    if @is_safe(@raised(rising, goals, middle)) { safe = middle } else { too_late = middle }
  }

  safe
}

// Each trial includes the earlier ones that passed, so two machines can't count on the same energy.
fn Search.still_rising(self, rising: [Size], goals: [Int]) -> List<Size> {
  starts = Timetable.of(@network, @wishes, @quickest.ends).starts
  var trial = copy @wishes, kept = List<Size>()
  for at in rising {
    if @wishes[at] >= goals[at] { continue }
    trial[at] = min(starts[at] + least_gain, goals[at])
    if @is_safe(trial) { kept.push(at) } else { trial[at] = @wishes[at] }
  }

  kept
}

fn Search.is_safe(self, wishes: [Int]) -> Bool {
  @quickest.delayed(@network, @margin, wishes).is_as_safe_as(@quickest, @network)
}
