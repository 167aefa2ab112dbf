// What the two searches for later times have in common. stretching.stet is the search for enough
// people, and staggering.stet is the one for a short-handed crew.
//
// Each machine has a wish, which is the soonest that it's to start, and a goal, which is the latest
// that it's wanted. The times at which the machines are off rise together like a water level, and a
// machine drops out when it reaches its goal or can't safely go on.
//
// The searches differ on purpose in three ways.
// - With enough people, a machine only ever moves later, so each card is compared with the quickest
//   shutdown. With a crew, others move up into the gap that it leaves. So each card is compared
//   with the one before, and a machine that's short of time keeps what it gains.
// - With enough people, the level rises by seconds, and the wishes are rounded afterward. With a
//   crew it rises by ticks, since rounding afterward could give a person two machines at once.
// - A crew's card takes far longer to try, so that search strides up from the last level, where the
//   other halves the whole day.
import ./network { Network }
import ./power { horizon }

// Starts that a search is free to choose are rounded down to this, to be read off a watch.
pub const watch_tick = 15

// A machine that can't gain this many seconds without harm to one that has run out of time stops
// with that one, which makes a simpler card.
pub const least_gain = 60

pub fn down_to_tick(time: Int) -> Int { time - time.floor_mod(watch_tick) }

// The goals of the machines that have a set time, and 0 for any other item.
pub fn set_times(network: Network) -> List<Int> { network.items.map(item => item.wanted_until()) }

// The goals of the machines that are kept as long as possible, and 0 for any other item.
pub fn all_day(network: Network) -> List<Int> {
  network.items.map(item => if item.is_kept() { horizon } else { 0 })
}

pub fn short_of_goals(wishes: [Int], machines: [Size], goals: [Int]) -> List<Size> {
  machines.filter(at => wishes[at] < goals[at])
}

// The wishes that have the `rising` machines off at `level`, with their starts rounded down to
// `step` seconds. No wish comes down, and none rises past its goal.
pub fn raised(
  network: Network,
  take wishes: List<Int>,
  rising: [Size],
  goals: [Int],
  level: Int,
  step: Int,
) -> List<Int> {
  for at in rising {
    start = level - network.items[at].shutdown_seconds()
    wishes[at] = max(wishes[at], min(start - start.floor_mod(step), goals[at]))
  }

  wishes
}

// A level that's safe, where the next second isn't or is past the end of the day.
pub fn highest_second(is_safe: fn(Int) -> Bool) -> Int {
  var safe = 0, too_late = horizon + 1
  while safe + 1 < too_late {
    middle = (safe + too_late) / 2
    if is_safe(middle) { safe = middle } else { too_late = middle }
  }

  safe
}

// The same for levels that are a tick apart. The answer is seldom far above `from`.
pub fn highest_tick(from: Int, is_safe: fn(Int) -> Bool) -> Int {
  var safe = from, stride = watch_tick
  while safe + stride <= horizon and is_safe(safe + stride) {
    safe += stride
    stride *= 2
  }

  while stride > watch_tick {
    stride /= 2
    if safe + stride <= horizon and is_safe(safe + stride) { safe += stride }
  }

  safe
}

// Those of `machines` that can go from their `times` to their `next_time` without harm to one
// that's `out_of_time`. A machine that's merely close to its own limit rises on until it gets
// there, or else its time would depend on where other batteries ran out.
//
// Each trial includes the earlier ones that passed, so two machines can't count on the same energy.
pub fn still_rising(
  machines: [Size],
  times: [Int],
  out_of_time: [Size],
  next_time: fn(Size) -> Int,
  harmed_by: fn([Int]) -> List<Size>,
) -> List<Size> {
  protected = Set.of(out_of_time)
  var trial: List<Int> = copy times, passed = List<Size>()
  for at in machines {
    trial[at] = next_time(at)
    does_harm = harmed_by(trial).any(it => protected.has(it))
    if does_harm { trial[at] = times[at] } else { passed.push(at) }
  }

  passed
}
