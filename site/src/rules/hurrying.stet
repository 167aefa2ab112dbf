// Works out the quickest shutdown, in which nothing waits for a machine that has lost its power.
//
// When the power ends depends on the timetable, which depends in turn on when the power ends. So
// this begins by waiting out every shutdown in full, and then brings machines forward in order of
// time. That's safe, since stopping a machine can't undo a cut that has already happened.
import ./network { Network }
import ./power { Time, are_ends, find_ends, horizon }
import ./quickest {
  are_sooner, beats_patience, loses_no_time, past_cuts_stand, power_lasts_longer,
  prompt_beats_patience, soonest_start,
}
import ./ship { Seconds }
import ./timetable { Timetable, are_dues, is_held_until, is_orderly, release }
import ./wiring { positions }

pub fn quickest_timetable(network: Network, reaction: Seconds) -> (Timetable, List<Time>) {
  claim is_orderly(network, result.0, result.1) and are_ends(network, result.0.offs, 0, result.1)
  claim beats_patience(network, reaction, result.0.offs)
  claim every at, item in network.items {
    result.0.starts[at] >= soonest_start(item, reaction)
      and loses_no_time(network, reaction, result.0, result.1, at)
  }

  var wishes = network.items.map(item => soonest_start(item, reaction))
  no_cuts = List.filled(network.size(), Time(horizon))
  var timetable = Timetable.of(network, wishes, no_cuts)
  var ends = find_ends(network, timetable.offs, 0)
  proof prompt_beats_patience(network, reaction, timetable, no_cuts, wishes)
  spec unhurried = timetable.offs
  spec var now = 0
  loop {
    invariant is_orderly(network, timetable, ends) and are_ends(network, timetable.offs, 0, ends)
    invariant are_sooner(timetable.offs, unhurried)
    invariant counts_on_no_cut_after(network, timetable, ends, now)
    invariant every at, item in network.items {
      soonest_start(item, reaction) <= wishes[at] <= timetable.starts[at]
        and (wishes[at] == soonest_start(item, reaction) or wishes[at] == timetable.starts[at])
    }

    // Nothing is left to move to a time before `now`.
    invariant every at in 0..network.size() {
      time = min(timetable.starts[at], now)
      time <= wishes[at] or is_held_until(network, timetable, ends, at, time)
    }

    // No machine that has moved loses any time.
    invariant every at, item in network.items {
      time = if item.shutdown_seconds() == 0 { wishes[at] - 1 } else { wishes[at] }
      time <= soonest_start(item, reaction)
        or (wishes[at] == timetable.starts[at]
          and time <= now
          and is_held_until(network, timetable, ends, at, time))
    }

    dues = timetable.dues(network, wishes, ends)
    next = first_overdue(network, timetable, ends, wishes, dues) else return (timetable, ends)
    prove now <= dues[next]
    (timetable, ends) = brought_forward(network, timetable, ends, next, dues[next])
    wishes[next] = timetable.starts[next]  // So each machine moves only once.
    spec now = dues[next]
  }
}

// Whether each shutdown that the timetable doesn't wait out has lost its power by `time`.
fn counts_on_no_cut_after(network: Network, timetable: Timetable, ends: [Time], time: Int) -> Bool {
  require timetable.starts.size == timetable.offs.size == ends.size == network.size()
  claim never panics

  positions(network.size()).all(needed => {
    network.dependents[needed].all(
      at => ends[at] <= time or min(timetable.offs[at], horizon) <= timetable.starts[needed]
    )
  })
}

// Of the machines that could start sooner, the one that's due first.
fn first_overdue(
  network: Network,
  timetable: Timetable,
  ends: [Time],
  wishes: [Int],
  dues: [Int],
) -> Size? {
  proved require dues.size == timetable.starts.size == network.size()
  claim if result is some(first) {
    first < network.size() and dues[first] < timetable.starts[first]
  }

  claim every at in 0..network.size() {
    if dues[at] < timetable.starts[at] { result is some(first) and dues[first] <= dues[at] }
  }

  overdue = positions(network.size()).filter(at => dues[at] < timetable.starts[at])
  earliest = try overdue.min_by(at => dues[at])
  tied = overdue.filter(at => dues[at] == dues[earliest])
  if tied.size == 1 { return earliest }

  // A machine that needs no shutdown can still put off a cut in its own second. So within a second,
  // those that count on a cut which might be put off go last.
  best_ends = find_ends(network, Timetable.of(network, wishes, ends).offs, 0)
  sure_dues = timetable.dues(network, wishes, best_ends)
  tied.min_by(at => (dues[at] < sure_dues[at], network.items[at].shutdown_seconds()))
}

// Moves a machine to `due`, and returns the new timetable and ends. If stopping it then would put
// off a cut that the timetable counts on, it waits a second for that cut to happen.
fn brought_forward(
  network: Network,
  timetable: Timetable,
  ends: [Time],
  moving: Size,
  due: Int,
) -> (Timetable, List<Time>) {
  proved require is_orderly(network, timetable, ends) and are_ends(network, timetable.offs, 0, ends)
  proved require moving < network.size() and due < timetable.starts[moving]
  proved require counts_on_no_cut_after(network, timetable, ends, due)
  proved require every at in network.dependents[moving] {
    release(timetable.starts[at], timetable.offs[at], ends[at]) <= due
  }

  claim is_orderly(network, result.0, result.1) and are_ends(network, result.0.offs, 0, result.1)
  claim every at in 0..network.size() {
    result.1[at] >= ends[at] and (at == moving or result.0.starts[at] == timetable.starts[at])
  }

  claim counts_on_no_cut_after(network, result.0, result.1, due)
  claim result.0.starts[moving] == due
    or (result.0.starts[moving] == result.0.offs[moving] == due + 1)

  on_time = (copy timetable).with_start(network, moving, due)
  new_ends = find_ends(network, on_time.offs, 0)
  proof moving_keeps_past_cuts(network, timetable.offs, ends, moving, on_time.offs, new_ends)
  if counts_on_no_cut_after(network, on_time, new_ends, due) { return (on_time, new_ends) }

  held = (copy timetable).with_start(network, moving, due + 1)
  held_ends = find_ends(network, held.offs, 0)
  proof moving_keeps_past_cuts(network, timetable.offs, ends, moving, held.offs, held_ends)
  (held, held_ends)
}

// Stopping one machine sooner ends no power sooner, and puts off no cut from before it's off.
proof fn moving_keeps_past_cuts(
  network: Network,
  offs: [Int],
  ends: [Time],
  moving: Size,
  new_offs: [Int],
  new_ends: [Time],
) {
  require are_ends(network, offs, 0, ends) and are_ends(network, new_offs, 0, new_ends)
  require moving < network.size() and new_offs[moving] <= offs[moving]
  require every at in 0..network.size() { at == moving or new_offs[at] == offs[at] }
  claim every at in 0..network.size() {
    new_ends[at] == ends[at] or new_offs[moving] <= ends[at] < new_ends[at]
  }

  power_lasts_longer(network, new_offs, new_ends, offs, ends)
  past_cuts_stand(network, new_offs, new_ends, offs, ends, new_offs[moving], network.size())
}
