// Brings a card's starts forward to whole minutes. Rounding them all can stop a machine while one
// that needs it is still on, give a person two machines at once, or put off a cut that's counted
// on. So each move is checked, and a start that can't have its minute keeps some seconds.
import ./network { Network }
import ./outcome { Outcome, gives_up_nothing, is_true_to }
import ./reliance { none_relies_on_itself }
import ./roster { Person, dark_from, is_short_handed, is_staffed }
import ./ship { Crew, Margin }
import ./timetable { Timetable, is_orderly }
import ./wiring { positions }

// A card, and who takes each of its steps.
pub data Draft { outcome: Outcome, people: List<Person?> }

// `exact` is the card without the tick.
pub data Rounding { network: read Network, margin: Margin, crew: Crew?, exact: read Draft }

pub spec fn Rounding.can_work(self, draft: Draft) -> Bool {
  Outcome { timetable, ends, .. } = draft.outcome
  is_true_to(draft.outcome, @network, @margin)
    and is_orderly(@network, timetable, ends)
    and draft.people.size == @network.size()
    and if @crew is some(crew) {
      is_staffed(@network, timetable.starts, ends, crew, draft.people)
    }
}

// The card can be worked, and is as safe as it is without the tick.
pub spec fn Rounding.is_sound(self, draft: Draft) -> Bool {
  @can_work(draft) and gives_up_nothing(@network, draft.outcome, @exact.outcome)
}

// Whether a timetable is in order, within the crew's means, and as safe as it is without the tick.
pub spec fn Rounding.allows(self, timetable: Timetable) -> Bool {
  outcome = Outcome.of(@network, @margin, timetable)
  is_orderly(@network, timetable, outcome.ends)
    and outcome.is_as_safe_as(@exact.outcome, @network)
    and if @crew is some(crew) {
      not is_short_handed(@network, timetable.starts, outcome.ends, crew)
    }
}

pub spec fn Rounding.is_between(self, goals: [Int], draft: Draft) -> Bool {
  (starts, latest) = (draft.outcome.timetable.starts, @exact.outcome.timetable.starts)
  goals.size == starts.size == latest.size
    and every at in 0..goals.size { goals[at] <= starts[at] <= latest[at] }
}

// Every machine's start rounded down, though not to before its time in `soonest`.
pub fn Rounding.plain(self, soonest: [Int]) -> Timetable {
  claim every at, item in @network.items {
    minute = @exact.outcome.timetable.starts[at].floor_div(60) * 60
    if item.is_machine() { result.starts[at] == max(minute, soonest[at]) }
  }

  exact = @exact.outcome.timetable.starts
  starts = List.filled_by(@network.size(), at => if @network.items[at].is_machine() {
    max(exact[at] - exact[at].floor_mod(60), soonest[at])
  } else {
    exact[at]
  })

  offs = List.filled_by(starts.size, at => starts[at] + @network.items[at].shutdown_seconds())
  Timetable { starts, offs }
}

// `plain` itself if the rules allow it, and otherwise a card that's as far toward it as they do.
pub fn Rounding.toward(self, plain: Timetable) -> Draft {
  proved require @can_work(@exact) and @is_between(plain.starts, @exact)
  proved require plain.starts.size == plain.offs.size == @network.size()
  claim @is_sound(result) and @is_between(plain.starts, result)
  claim if @allows(plain) { result.outcome.timetable == plain }

  if @checked(plain) is some(rounded) { return rounded }

  // The earlier steps choose first. One that was held may be free once a later one has moved.
  goals = plain.starts
  order = @network.stop_order.sorted_by(at => @exact.outcome.timetable.starts[at])
  var draft = copy @exact
  loop {
    invariant @is_sound(draft) and @is_between(goals, draft)

    var has_moved = false
    for at in order {
      draft = @brought_forward(draft, goals, at) else continue
      has_moved = true
    }

    if not has_moved { return draft }
  }
}

// Moves a machine to its goal, or else to when it's released, a person comes free or it goes dark.
// Returns none if it has to stay where it is.
fn Rounding.brought_forward(self, draft: Draft, goals: [Int], at: Size) -> Draft? {
  proved require @can_work(@exact) and @is_sound(draft) and @is_between(goals, draft)
  claim if result is some(moved) { @is_sound(moved) and @is_between(goals, moved) }

  (items, timetable, ends) = (@network.items, draft.outcome.timetable, draft.outcome.ends)
  due = timetable.dues(@network, goals, ends)[at]
  frees = positions(items.size)
    .filter(it => draft.people[it] is not none)
    .map(it => timetable.starts[it] + items[it].hands_on_seconds())
  var times = (frees + [due, dark_from(items[at], ends[at])]).sorted()
  times.dedup()
  for time in times {
    if not (due <= time < timetable.starts[at]) { continue }
    if @checked((copy timetable).with_start(@network, at, time)) is some(moved) { return moved }
  }

  none
}

fn Rounding.checked(self, take timetable: Timetable) -> Draft? {
  proved require @can_work(@exact)
  claim if result is some(draft) { @is_sound(draft) and draft.outcome.timetable == timetable }
  claim if result is none { not @allows(timetable) }

  outcome = Outcome.of(@network, @margin, timetable)
  if not outcome.timetable.keeps_order(@network, outcome.ends) { return none }
  if not outcome.is_as_safe_as(@exact.outcome, @network) { return none }
  people = match @crew {
    some(crew) => try roster.assign(@network, outcome.timetable.starts, outcome.ends, crew)
    none => copy @exact.people
  }

  proof none_relies_on_itself(@network)
  Draft { outcome, people }
}
