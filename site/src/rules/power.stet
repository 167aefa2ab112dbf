// When each item's power ends, given when each load goes off.
//
// A battery that's plugged into another sees good power, and keeps its charge, until that one is
// empty. So each battery works one shift, which starts when the power at its own plug ends.
import ./network { Network }
import ./ship { Battery, Margin }
import ./wiring { is_under }

// A plan looks one day ahead, and takes any battery that's still going to end then.
pub const horizon = 24 * 60 * 60

// A second of the blackout, counted from when the mains failed.
pub type Time = Int where 0 <= it <= horizon

// In watt-seconds, if the battery holds `margin` percent less than it should.
pub fn capacity(battery: Battery, margin: Margin) -> Int {
  claim result >= 0

  // Rounding never promises energy that isn't there, and loses less than a watt-second.
  spec usable = battery.watt_hours * 60 * 60 * battery.usable_percent
  claim 0 <= usable * 100 - usable * margin - result * 10_000 < 10_000

  battery.watt_hours * 3600 * battery.usable_percent * (100 - margin) / (100 * 100)
}

// The watts that go through an outlet during the second that starts at `time`.
pub fn watts_at(network: Network, offs: [Int], outlet: Size, time: Time) -> Int {
  require outlet < network.size() and offs.size == network.size()
  claim never panics

  network.carried[outlet].sum(load => if time < offs[load] {
    Int(network.items[load].watts())
  } else {
    0
  })
}

// The watts that count against a battery's rating. Its own draw doesn't, though that of a battery
// which is plugged into it does.
pub fn output_at(network: Network, offs: [Int], battery: Size, time: Time) -> Int {
  require battery < network.size() and offs.size == network.size()
  claim never panics

  network.carried[battery].sum(load => if load != battery and time < offs[load] {
    Int(network.items[load].watts())
  } else {
    0
  })
}

// The watts that trip a battery which takes over at `start`. It's none if the battery can carry its
// load, and for any other item.
pub fn overload(network: Network, offs: [Int], at: Size, start: Time) -> Int? {
  require at < network.size() and offs.size == network.size()
  claim never panics

  :battery(battery) = network.items[at].kind else return none
  watts = output_at(network, offs, at, start)
  if watts > battery.max_watts { watts } else { none }
}

// The watt-seconds that go through an outlet between two times.
pub fn energy(network: Network, offs: [Int], outlet: Size, from: Time, to: Time) -> Int {
  require outlet < network.size() and offs.size == network.size()
  claim never panics

  network.carried[outlet].sum(
    load => network.items[load].watts() * (max(from, min(offs[load], to)) - from)
  )
}

// The energy is just the watts of each second, added up.
pub proof fn energy_adds_up(network: Network, offs: [Int], outlet: Size, from: Time, to: Time) {
  require outlet < network.size() and offs.size == network.size() and from <= to < horizon
  claim energy(network, offs, outlet, from, from) == 0
  claim energy(network, offs, outlet, from, to + 1)
    == energy(network, offs, outlet, from, to) + watts_at(network, offs, outlet, to)
}

// When the power at an item's own plug ends, which for a battery is the start of its shift.
pub fn supply_end(network: Network, ends: [Time], at: Size) -> Time {
  require at < network.size() and at <= ends.size
  claim never panics

  ends[network.parents[at] else return 0]
}

// A battery that's overloaded trips at once. Any other lasts for as many whole seconds as it has
// the energy for.
pub spec fn is_end(
  network: Network,
  offs: [Int],
  margin: Margin,
  at: Size,
  start: Time,
  end: Time,
) -> Bool {
  :battery(battery) = network.items[at].kind else return end == start
  if output_at(network, offs, at, start) > battery.max_watts { return end == start }
  start <= end
    and energy(network, offs, at, start, end) <= capacity(battery, margin)
    and (end == horizon or energy(network, offs, at, start, end + 1) > capacity(battery, margin))
}

fn find_end(network: Network, offs: [Int], margin: Margin, at: Size, start: Time) -> Time {
  claim is_end(network, offs, margin, at, start, result)

  :battery(battery) = network.items[at].kind else return start
  if overload(network, offs, at, start) is not none { return start }
  charge = capacity(battery, margin)
  var lasts: Time = start, is_empty_by = horizon + 1
  while lasts + 1 < is_empty_by {
    middle = (lasts + is_empty_by) / 2
    if energy(network, offs, at, start, middle) <= charge {
      lasts = middle
    } else {
      is_empty_by = middle
    }
  }

  lasts
}

pub spec fn are_ends(network: Network, offs: [Int], margin: Margin, ends: [Time]) -> Bool {
  offs.size == ends.size == network.size() and every at in 0..ends.size {
    is_end(network, offs, margin, at, supply_end(network, ends, at), ends[at])
  }
}

pub fn find_ends(network: Network, offs: [Int], margin: Margin) -> List<Time> {
  require offs.size == network.size()
  claim are_ends(network, offs, margin, result)

  var ends = List<Time>()
  for at in 0..network.size() {
    ends.push(find_end(network, offs, margin, at, supply_end(network, ends, at)))
  }

  ends
}

// Whether `battery` is on its shift at this time, and has `load` under it.
pub fn feeds(network: Network, ends: [Time], battery: Size, load: Size, time: Int) -> Bool {
  network.items[battery].is_battery()
    and is_under(network.parents, load, battery)
    and supply_end(network, ends, battery) <= time < ends[battery]
}

// A load draws from exactly one battery at each moment until its power ends, and from none after.
pub proof fn one_battery_at_a_time(
  network: Network,
  offs: [Int],
  margin: Margin,
  ends: [Time],
  load: Size,
  time: Time,
) {
  require are_ends(network, offs, margin, ends) and load < network.size()
  claim every a in 0..network.size() {
    every b in 0..network.size() {
      if feeds(network, ends, a, load, time) and feeds(network, ends, b, load, time) { a == b }
    }
  }

  claim (time < ends[load]) == any at in 0..network.size() { feeds(network, ends, at, load, time) }
  decreases load

  if network.parents[load] is some(parent) {
    one_battery_at_a_time(network, offs, margin, ends, parent, time)
  }
}
