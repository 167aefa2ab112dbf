// Shares out the batteries' time for a short-handed crew. Starting from the rush, it raises the
// machines' times as levels.stet describes. A machine that moves needs a gap in the crew's time,
// and leaves one that others move up into.
//
// Nothing here is proved. Plan.of checks the answer before it uses it.
import ./fitting
import ./levels { down_to_tick, least_gain, short_of_goals, watch_tick }
import ./network { Network }
import ./outcome { Outcome }
import ./power { Time, horizon }
import ./roster { dark_from }
import ./rushing { Rush }
import ./ship { Crew, Margin }
import ./timetable { Timetable }
import ./wiring { positions }

// A card whose cuts haven't settled after this many tries isn't used.
const most_refits = 8

// How machines that move later take their place among the rest. Each is tried, in this order.
type Manner = in_turn | giving_way | going_first

type CrewSearch {
  network: read Network,
  margin: Margin,
  crew: Crew,
  // The wishes in the rush, which no machine goes before.
  soonest: [Int],
  // The starts for enough people.
  ample: [Int],
  wishes: List<Int>,
  // What comes of fitting the machines in at their wishes, or as soon after as can be.
  card: Outcome,
}

// Machines with a set time are served first, and those that are kept share what's left. `ample` has
// the starts for enough people.
pub fn latest_timetable(
  network: Network,
  margin: Margin,
  crew: Crew,
  rush: Rush,
  ample: [Int],
) -> Timetable {
  (soonest, card) = (rush.wishes, rush.outcome(network, margin))
  var search = CrewSearch { network, margin, crew, soonest, ample, wishes: soonest, card }
  search.serve_set_times()
  loop {
    search.share_among_kept()

    // The kept machines have left their places in the rush, and a set time may now do better. If
    // one does, then what's left has to be shared again.
    if not search.serve_set_times_again() { return search.card.timetable }
  }
}

// The set times rise together, and then each that dropped out tries the gaps that the others left.
fn CrewSearch.serve_set_times(edit self) {
  @rise(levels.set_times(@network))
  _ = @serve_set_times_again()
}

// Gives the set times what more they can have, and returns whether any gained. They come first, so
// that's judged with the kept machines back at their soonest wishes.
fn CrewSearch.serve_set_times_again(edit self) -> Bool {
  set_times = levels.set_times(@network)
  var trial = copy self
  for at, item in @network.items {
    if item.is_kept() { trial.wishes[at] = @soonest[at] }
  }

  var has_gained = trial.rise_again(set_times)
  if has_gained { self = trial }
  while @rise_again(set_times) { has_gained = true }
  @hold_places(@free_to_rise(set_times), set_times)
  has_gained
}

// Rising alone isn't fair. A machine can drop out early for want of a gap, and its neighbors then
// use up its energy. So if one ends below its share, they all rise again from their shares.
fn CrewSearch.share_among_kept(edit self) {
  // Starting from the shares saves rising twice. But a machine that's short of time first has to
  // gain what it can, as the kept ones make way.
  if @card.short_of_time(@network).is_empty() { _ = @put_kept_at_shares() }
  @rise_kept()
  if @put_kept_at_shares() { @rise_kept() }
}

fn CrewSearch.rise_kept(edit self) {
  all_day = levels.all_day(@network)
  @rise(all_day)
  while @rise_again(all_day) {}
}

// A kept machine's share is its start with enough people, less all the hands-on times. If one has
// less than that, this puts them all at their shares, and returns whether it was safe to.
//
// Taken in turn, no machine waits for longer than all the hands-on times. So if all are kept, and
// no share is before the time to react, none starts later than in `ample`, and the card is as safe.
fn CrewSearch.put_kept_at_shares(edit self) -> Bool {
  longest_wait = @network.items.sum(item => Int(item.hands_on_seconds()))
  short = Set.of(@card.short_of_time(@network))
  kept = positions(@network.size()).filter(at => @network.items[at].is_kept() and not short.has(at))
  var wishes = copy @wishes
  for at in kept {
    wishes[at] = max(down_to_tick(@ample[at] - longest_wait), @soonest[at])
  }

  if kept.all(at => @start(at) >= wishes[at]) { return false }
  card = @refitted(copy wishes, @in_turn(wishes)) else return false
  if not card.is_as_safe_as(@card, @network) { return false }
  (@card, @wishes) = (card, wishes)
  true
}

fn CrewSearch.start(self, at: Size) -> Int { @card.timetable.starts[at] }

// Leaves out any machine that would take from one that's short of time. Those move up into the
// first gap, as the ones that are shed do.
fn CrewSearch.free_to_rise(self, goals: [Int]) -> List<Size> {
  short = @card.short_of_time(@network)
  @able_to_reach(@card.timetable.starts, positions(goals.size), goals, short)
}

fn CrewSearch.rise(edit self, goals: [Int]) { @rise_together(@free_to_rise(goals), goals) }

fn CrewSearch.rise_together(edit self, take rising: List<Size>, goals: [Int]) {
  while not rising.is_empty() {
    lowest = rising.map(at => @card.timetable.offs[at]).min() else 0
    level = levels.highest_tick(
      down_to_tick(lowest),
      it => @safe_card(@wishes_at(it, rising, goals)) is not none,
    )
    _ = @try_wishes(@wishes_at(level, rising, goals))
    @hold_places(rising, goals)
    if level >= horizon { return }
    too_late = @wishes_at(level + watch_tick, rising, goals)
    failed = @refitted(too_late, @order_of(too_late, :giving_way)) else copy @card
    left = @able_to_reach(failed.timetable.starts, rising, goals, failed.at_risk(@card, @network))
    rising = if left.size < rising.size { left } else { @move_singly(rising, too_late) }
  }
}

// If none is short of power, then some may have no gap. This moves those that have one to their
// `wishes`, and returns them.
fn CrewSearch.move_singly(edit self, rising: [Size], wishes: [Int]) -> List<Size> {
  var moved = List<Size>()
  for at in rising {
    var trial = copy @wishes
    trial[at] = wishes[at]
    if @try_wishes(trial) { moved.push(at) }
  }

  moved
}

// A machine that dropped out may have room since others have moved. Returns whether any had.
fn CrewSearch.rise_again(edit self, goals: [Int]) -> Bool {
  short = Set.of(@card.short_of_time(@network))
  var rising = List<Size>()
  for at, goal in goals {
    if @start(at) >= goal or short.has(at) { continue }
    var wishes = copy @wishes
    wishes[at] = min(down_to_tick(@start(at) + least_gain), goal)
    if not @try_wishes(wishes) { continue }
    @hold_places([at], goals)
    rising.push(at)
  }

  has_risen = not rising.is_empty()
  @rise_together(rising, goals)
  has_risen
}

// Returns whether the wishes are safe, in which case they make the card.
fn CrewSearch.try_wishes(edit self, take wishes: List<Int>) -> Bool {
  @card = @safe_card(wishes) else return false
  @wishes = wishes
  true
}

// These won't move up again, though they may have got this far only by waiting for others.
fn CrewSearch.hold_places(edit self, machines: [Size], goals: [Int]) {
  for at in machines {
    @wishes[at] = max(@wishes[at], min(down_to_tick(@start(at)), goals[at]))
  }
}

fn CrewSearch.wishes_at(self, level: Int, rising: [Size], goals: [Int]) -> List<Int> {
  levels.raised(@network, @wishes, rising, goals, level, watch_tick)
}

// Those that could go as late as `starts`, and a little later than now, without harm to any that's
// out of time. This asks only about power and needs, as if there were enough people.
fn CrewSearch.able_to_reach(
  self,
  starts: [Int],
  machines: [Size],
  goals: [Int],
  out_of_time: [Size],
) -> List<Size> {
  levels.still_rising(
    short_of_goals(@wishes, machines, goals),
    @card.timetable.starts,
    out_of_time,
    at => max(starts[at], @start(at) + least_gain),
    trial => @card.delayed(@network, @margin, trial).at_risk(@card, @network),
  )
}

fn CrewSearch.safe_card(self, wishes: [Int]) -> Outcome? {
  if positions(wishes.size).all(at => wishes[at] <= @start(at)) { return @card }
  for manner in Manner.all {
    card = @refitted(copy wishes, @order_of(wishes, manner)) else continue
    if card.is_as_safe_as(@card, @network) { return card }
  }

  none
}

// A machine that moves up can put off a cut, and so the steps that wait for that. So this fits them
// all again until the cuts are where it took them to be.
fn CrewSearch.refitted(self, take wishes: List<Int>, order: [Size]) -> Outcome? {
  var cuts = @cuts_in(@card)
  for _ in 0..most_refits {
    card = Outcome.of(@network, @margin, @fit(order, wishes, cuts))
    found = @cuts_in(card)
    if found == cuts { return card }

    // One that needs no shutdown waits a second for a cut that it would put off, as in the rush.
    Timetable { starts, offs } = card.timetable
    hasty = order.filter(at => {
      starts[at] == offs[at] and @network.reliants[at].any(it => offs[at] == cuts[it] < found[it])
    })

    for at in hasty { wishes[at] = starts[at] + 1 }
    if hasty.is_empty() { cuts = found }
  }

  none
}

// A machine that's dark before its turn has no place to keep, and mustn't take another's.
fn CrewSearch.fit(self, order: [Size], wishes: [Int], cuts: [Time]) -> Timetable {
  is_dark =
    List.filled_by(wishes.size, at => @start(at) >= dark_from(@network.items[at], @card.ends[at]))
  fitting.fit(@network, @crew, order, wishes, cuts, is_dark)
}

// Only the machines that are cut off already count, since no safe card cuts off another.
fn CrewSearch.cuts_in(self, other: Outcome) -> List<Time> {
  List.filled_by(@network.size(), at => if @card.timetable.offs[at] > @card.ends[at] {
    other.ends[at]
  } else {
    horizon
  })
}

// The order in which the machines choose their gaps. Each comes after all that need it.
fn CrewSearch.order_of(self, wishes: [Int], manner: Manner) -> List<Size> {
  later = List.filled_by(wishes.size, at => max(wishes[at], @start(at)))
  in_turn = @in_turn(later)
  var is_moving = List.filled_by(wishes.size, at => wishes[at] > @start(at))
  match manner {
    :in_turn => in_turn
    :giving_way => {
      // They and what they need find gaps while the rest stay put. Only then does anything move up.
      for at in in_turn {
        if @network.dependents[at].any(it => is_moving[it]) { is_moving[at] = true }
      }

      places = @fit(in_turn.sorted_by(at => is_moving[at]), later, @cuts_in(@card)).starts
      in_turn.sorted_by(at => places[at])
    }
    :going_first => {
      for at in reverse in_turn {
        if not is_moving[at] { continue }
        for other in @network.dependents[at] { is_moving[other] = true }
      }

      in_turn.sorted_by(at => not is_moving[at])
    }
  }
}

fn CrewSearch.in_turn(self, wishes: [Int]) -> List<Size> {
  turns = Timetable.of(@network, wishes, @card.ends).starts
  @network.stop_order.sorted_by(at => (turns[at], @start(at)))
}
