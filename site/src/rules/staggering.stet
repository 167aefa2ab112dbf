// Shares out the batteries' time for a short-handed crew. Starting from the rush, the times at
// which the machines are off rise together, as in stretching.stet. But here a machine that moves
// needs a gap in the crew's time, and leaves one that others move up into.
//
// Each card is compared with the one before, so a machine that's short of time keeps what it gains.
// Nothing here is proved. Plan.of checks the answer before it uses it.
import ./fitting
import ./network { Network }
import ./outcome { Outcome }
import ./power { Time, horizon }
import ./roster { dark_from }
import ./rushing { Rush }
import ./ship { Crew, Margin }
import ./stretching { least_gain, watch_tick }
import ./timetable { Timetable }
import ./wiring { positions }

// A card whose cuts haven't settled after this many tries isn't used.
const most_refits = 8

// How machines that move later take their place among the rest. Each is tried, in this order.
type Manner = in_turn | giving_way | going_first

// `card` is what comes of fitting the machines in at their `wishes`, or as soon after as can be.
type Search { network: read Network, margin: Margin, crew: Crew, card: Outcome, wishes: List<Int> }

// `ample` has the starts for enough people.
pub fn latest_timetable(
  network: Network,
  margin: Margin,
  crew: Crew,
  rush: Rush,
  ample: [Int],
) -> Timetable {
  card = rush.outcome(network, margin)
  var search = Search { network, margin, crew, card, wishes: rush.wishes }
  set_times = network.items.map(item => item.wanted_until())
  search.rise(search.free_to_rise(set_times), set_times)
  _ = search.serve(set_times, rush.wishes)
  loop {
    // Starting from the shares saves rising twice. But a machine that's short of time first has to
    // gain what it can, as the kept ones make way.
    if search.card.short_of_time(network).is_empty() { _ = search.give_shares(ample, rush.wishes) }
    search.rise_kept()
    if search.give_shares(ample, rush.wishes) { search.rise_kept() }
    if not search.serve(set_times, rush.wishes) { return search.card.timetable }
  }
}

fn Search.rise_kept(edit self) {
  all_day = @network.items.map(item => if item.is_kept() { horizon } else { 0 })
  @rise(@free_to_rise(all_day), all_day)
  while @rise_again(all_day) {}
}

// A kept machine's share is its start with enough people, less all the hands-on times. If one has
// less than that, this puts them all at their shares, and returns whether it was safe to.
//
// Taken in turn, no machine waits for longer than all the hands-on times. So if all are kept, and
// no share is before the time to react, none starts later than in `ample`, and the card is as safe.
fn Search.give_shares(edit self, ample: [Int], soonest: [Int]) -> Bool {
  longest_wait = @network.items.sum(item => Int(item.hands_on_seconds()))
  short = Set.of(@card.short_of_time(@network))
  kept = positions(ample.size).filter(at => @network.items[at].is_kept() and not short.has(at))
  var wishes = copy @wishes
  for at in kept {
    wishes[at] = max(rounded(ample[at] - longest_wait), soonest[at])
  }

  if kept.all(at => @start(at) >= wishes[at]) { return false }
  card = @refitted(copy wishes, @in_turn(wishes)) else return false
  if not card.is_as_safe_as(@card, @network) { return false }
  (@card, @wishes) = (card, wishes)
  true
}

// Gives the set times what more they can have, and returns whether any gained. They come first, so
// that's judged with the kept machines back at their `soonest` wishes.
fn Search.serve(edit self, set_times: [Int], soonest: [Int]) -> Bool {
  var trial = copy self
  for at, item in @network.items {
    if item.is_kept() { trial.wishes[at] = soonest[at] }
  }

  var has_gained = trial.rise_again(set_times)
  if has_gained { self = trial }
  while @rise_again(set_times) { has_gained = true }
  @keep_places(@free_to_rise(set_times), set_times)
  has_gained
}

fn rounded(time: Int) -> Int { time - time.floor_mod(watch_tick) }

fn Search.start(self, at: Size) -> Int { @card.timetable.starts[at] }

// Leaves out any machine that would take from one that's short of time. Those move up into the
// first gap, as the ones that are shed do.
fn Search.free_to_rise(self, goals: [Int]) -> List<Size> {
  short = @card.short_of_time(@network)
  @still_rising(positions(goals.size), goals, @card.timetable.starts, short)
}

fn Search.rise(edit self, take rising: List<Size>, goals: [Int]) {
  while not rising.is_empty() {
    lowest = rising.map(at => @card.timetable.offs[at]).min() else 0
    level = @highest_level(rising, goals, rounded(lowest))
    _ = @try_wishes(@raised(rising, goals, level))
    @keep_places(rising, goals)
    if level >= horizon { return }
    too_late = @raised(rising, goals, level + watch_tick)
    failed = @refitted(too_late, @order_of(too_late, :giving_way)) else copy @card
    left = @still_rising(rising, goals, failed.timetable.starts, failed.at_risk(@card, @network))
    rising = if left.size < rising.size { left } else { @move_singly(rising, too_late) }
  }
}

// If none is short of power, then some may have no gap. This moves those that have one to their
// `wishes`, and returns them.
fn Search.move_singly(edit self, rising: [Size], wishes: [Int]) -> List<Size> {
  var moved = List<Size>()
  for at in rising {
    var trial = copy @wishes
    trial[at] = wishes[at]
    if @try_wishes(trial) { moved.push(at) }
  }

  moved
}

// A machine that dropped out may have room since others have moved. Returns whether any had.
fn Search.rise_again(edit self, goals: [Int]) -> Bool {
  short = Set.of(@card.short_of_time(@network))
  var rising = List<Size>()
  for at, goal in goals {
    if @start(at) >= goal or short.has(at) { continue }
    var wishes = copy @wishes
    wishes[at] = min(rounded(@start(at) + least_gain), goal)
    if not @try_wishes(wishes) { continue }
    @keep_places([at], goals)
    rising.push(at)
  }

  has_risen = not rising.is_empty()
  @rise(rising, goals)
  has_risen
}

// Returns whether the wishes are safe, in which case they make the card.
fn Search.try_wishes(edit self, take wishes: List<Int>) -> Bool {
  @card = @safe_card(wishes) else return false
  @wishes = wishes
  true
}

// These won't move up again, though they may have got this far only by waiting for others.
fn Search.keep_places(edit self, machines: [Size], goals: [Int]) {
  for at in machines {
    @wishes[at] = max(@wishes[at], min(rounded(@start(at)), goals[at]))
  }
}

fn Search.raised(self, rising: [Size], goals: [Int], level: Int) -> List<Int> {
  var wishes = @wishes
  for at in rising {
    start = rounded(level - @network.items[at].shutdown_seconds())
    wishes[at] = max(wishes[at], min(start, goals[at]))
  }

  wishes
}

// Levels are a tick apart. The next is seldom far above the last, so this strides up from there.
fn Search.highest_level(self, rising: [Size], goals: [Int], from: Int) -> Int {
  var safe = from, stride = watch_tick
  while safe + stride <= horizon and @is_safe_at(rising, goals, safe + stride) {
    safe += stride
    stride *= 2
  }

  while stride > watch_tick {
    stride /= 2
    if safe + stride <= horizon and @is_safe_at(rising, goals, safe + stride) { safe += stride }
  }

  safe
}

fn Search.is_safe_at(self, rising: [Size], goals: [Int], level: Int) -> Bool {
  @safe_card(@raised(rising, goals, level)) is not none
}

// Those that could go as late as `starts`, and a little later than now, without harm to any that's
// out of time. Each trial includes the earlier ones that passed, as in stretching.stet.
fn Search.still_rising(
  self,
  rising: [Size],
  goals: [Int],
  starts: [Int],
  out_of_time: [Size],
) -> List<Size> {
  spared = Set.of(out_of_time)
  var trial = copy @card.timetable.starts, kept = List<Size>()
  for at in rising {
    if @wishes[at] >= goals[at] { continue }
    trial[at] = max(starts[at], @start(at) + least_gain)
    if @harmed_by(trial).any(it => spared.has(it)) { trial[at] = @start(at) } else { kept.push(at) }
  }

  kept
}

// This asks only about power and needs, as if there were enough people.
fn Search.harmed_by(self, starts: [Int]) -> List<Size> {
  @card.delayed(@network, @margin, starts).at_risk(@card, @network)
}

fn Search.safe_card(self, wishes: [Int]) -> Outcome? {
  if positions(wishes.size).all(at => wishes[at] <= @start(at)) { return @card }
  for manner in Manner.all {
    card = @refitted(copy wishes, @order_of(wishes, manner)) else continue
    if card.is_as_safe_as(@card, @network) { return card }
  }

  none
}

// A machine that moves up can put off a cut, and so the steps that wait for that. So this fits them
// all again until the cuts are where it took them to be.
fn Search.refitted(self, take wishes: List<Int>, order: [Size]) -> Outcome? {
  var cuts = @cuts_in(@card)
  for _ in 0..most_refits {
    card = Outcome.of(@network, @margin, @fit(order, wishes, cuts))
    found = @cuts_in(card)
    if found == cuts { return card }

    // One that needs no shutdown waits a second for a cut that it would put off, as in the rush.
    Timetable { starts, offs } = card.timetable
    hasty = order.filter(at => {
      starts[at] == offs[at] and @network.reliants[at].any(it => offs[at] == cuts[it] < found[it])
    })

    for at in hasty { wishes[at] = starts[at] + 1 }
    if hasty.is_empty() { cuts = found }
  }

  none
}

// A machine that's dark before its turn has no place to keep, and mustn't take another's.
fn Search.fit(self, order: [Size], wishes: [Int], cuts: [Time]) -> Timetable {
  is_dark =
    List.filled_by(wishes.size, at => @start(at) >= dark_from(@network.items[at], @card.ends[at]))
  fitting.fit(@network, @crew, order, wishes, cuts, is_dark)
}

// Only the machines that are cut off already count, since no safe card cuts off another.
fn Search.cuts_in(self, other: Outcome) -> List<Time> {
  List.filled_by(@network.size(), at => if @card.timetable.offs[at] > @card.ends[at] {
    other.ends[at]
  } else {
    horizon
  })
}

// The order in which the machines choose their gaps. Each comes after all that need it.
fn Search.order_of(self, wishes: [Int], manner: Manner) -> List<Size> {
  later = List.filled_by(wishes.size, at => max(wishes[at], @start(at)))
  in_turn = @in_turn(later)
  var is_moving = List.filled_by(wishes.size, at => wishes[at] > @start(at))
  match manner {
    :in_turn => in_turn
    :giving_way => {
      // They and what they need find gaps while the rest stay put. Only then does anything move up.
      for at in in_turn {
        if @network.dependents[at].any(it => is_moving[it]) { is_moving[at] = true }
      }

      places = @fit(in_turn.sorted_by(at => is_moving[at]), later, @cuts_in(@card)).starts
      in_turn.sorted_by(at => places[at])
    }
    :going_first => {
      for at in reverse in_turn {
        if not is_moving[at] { continue }
        for other in @network.dependents[at] { is_moving[other] = true }
      }

      in_turn.sorted_by(at => not is_moving[at])
    }
  }
}

fn Search.in_turn(self, wishes: [Int]) -> List<Size> {
  turns = Timetable.of(@network, wishes, @card.ends).starts
  @network.stop_order.sorted_by(at => (turns[at], @start(at)))
}
