// Brings a card's starts forward to whole minutes. Rounding them all can stop a machine while one
// that needs it is still on, give a person two machines at once, or put off a cut that's counted
// on. So each move is checked, and a start that can't have its minute keeps some seconds.
import ./network { Network }
import ./outcome { Outcome }
import ./roster { Person, dark_from }
import ./ship { Crew, Margin }
import ./timetable { Timetable }
import ./wiring { positions }

// A card, and who takes each of its steps.
pub data Draft { outcome: Outcome, people: List<Person?> }

// `exact` is the card without the tick.
pub data Rounding { network: read Network, margin: Margin, crew: Crew?, exact: read Draft }

// No machine moves to before its time in `soonest`.
pub fn Rounding.on_whole_minutes(self, soonest: [Int]) -> Draft {
  starts = @exact.outcome.timetable.starts
  goals = List.filled_by(@network.size(), at => max(starts[at] - starts[at] % 60, soonest[at]))
  offs = List.filled_by(goals.size, at => goals[at] + @network.items[at].shutdown_seconds())
  if @checked(Timetable { starts: goals, offs }) is some(rounded) { return rounded }

  // The earlier steps choose first. One that was held may be free once a later one has moved.
  order = @network.stop_order.sorted_by(at => starts[at])
  var draft = copy @exact
  loop {
    var has_moved = false
    for at in order {
      draft = @brought_forward(draft, goals, at) else continue
      has_moved = true
    }

    if not has_moved { return draft }
  }
}

// Moves a machine to its goal, or else to when it's released, a person comes free or it goes dark.
// Returns none if it has to stay where it is.
fn Rounding.brought_forward(self, draft: Draft, goals: [Int], at: Size) -> Draft? {
  (items, timetable, ends) = (@network.items, draft.outcome.timetable, draft.outcome.ends)
  due = timetable.dues(@network, goals, ends)[at]
  frees = positions(items.size)
    .filter(it => draft.people[it] is not none)
    .map(it => timetable.starts[it] + items[it].hands_on_seconds())
  var times = (frees + [due, dark_from(items[at], ends[at])]).sorted()
  times.dedup()
  for time in times {
    if not (due <= time < timetable.starts[at]) { continue }
    if @checked((copy timetable).with_start(@network, at, time)) is some(moved) { return moved }
  }

  none
}

// Returns none if the timetable is out of order, too much for the crew, or less safe than `exact`.
fn Rounding.checked(self, take timetable: Timetable) -> Draft? {
  outcome = Outcome.of(@network, @margin, timetable)
  if not outcome.timetable.keeps_order(@network, outcome.ends) { return none }
  if not outcome.is_as_safe_as(@exact.outcome, @network) { return none }
  people = match @crew {
    some(crew) => try roster.assign(@network, outcome.timetable.starts, outcome.ends, crew)
    none => copy @exact.people
  }

  Draft { outcome, people }
}
