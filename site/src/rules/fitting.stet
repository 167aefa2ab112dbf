// Fits machines into a crew's time one by one, each into the first gap that's long enough for it.
// So no machine waits past its wished time while somebody could see to it.
import ./network { Network }
import ./power { Time }
import ./roster { dark_from, takes_person }
import ./ship { Crew, Item }
import ./timetable { Timetable, release }

// How many people are busy from a time until the next Spell's. In the last one, nobody is.
data Spell { from: Int, busy: Int }

type Diary { crew: Crew, spells: List<Spell> = [Spell { from: 0, busy: 0 }] }

// In `order`, each item comes after all that need it. The power is taken to end at `ends`. The
// machines that are `given_up` are left to go dark, unless the others leave a gap for them.
pub fn fit(
  network: Network,
  crew: Crew,
  order: [Size],
  wishes: [Int],
  ends: [Time],
  take given_up: List<Bool>,
) -> Timetable {
  loop {
    var diary = Diary { crew }, passed_over = List<(Size, Int)>()
    var starts = List.filled(network.size(), 0), offs = List.filled(network.size(), 0)
    for at in order {
      item = network.items[at]
      var start = wishes[at]
      for other in network.dependents[at] {
        start = max(start, release(starts[other], offs[other], ends[other]))
      }

      if takes_person(item, start, ends[at]) {
        if given_up[at] { passed_over.push((at, start)) }
        booked = if given_up[at] { none } else { diary.book_first_gap(item, start, ends[at]) }
        start = booked else dark_from(item, ends[at])
      }

      (starts[at], offs[at]) = (start, start + item.shutdown_seconds())
    }

    // One that's seen to after all may release others sooner, so they're all fitted again.
    for (at, due) in passed_over {
      given_up[at] = diary.book_first_gap(network.items[at], due, ends[at]) is none
    }

    if passed_over.all(((at, _)) => given_up[at]) { return Timetable { starts, offs } }
  }
}

// Returns when the gap starts, or none if the machine would be dark by then.
fn Diary.book_first_gap(edit self, item: Item, from: Int, end: Time) -> Int? {
  length = item.hands_on_seconds()
  var start = from
  for at in @spell_at(from)..@spells.size {
    if @spells[at].from >= start + length { break }
    if @spells[at].busy == @crew { start = @spells[at + 1].from }
  }

  if not takes_person(item, start, end) { return none }
  first = @split(start)
  for at in first..@split(start + length) { @spells[at].busy += 1 }
  start
}

fn Diary.spell_at(self, time: Int) -> Size {
  @spells.partition_point(spell => spell.from <= time) - 1
}

// Returns the position of a spell that begins at `time`.
fn Diary.split(edit self, time: Int) -> Size {
  at = @spell_at(time)
  if @spells[at].from == time { return at }
  @spells.insert(at + 1, Spell { from: time, busy: @spells[at].busy })
  at + 1
}
