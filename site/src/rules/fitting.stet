// Fits machines into a crew's time one by one, each into the first gap that's long enough for it.
// So no machine waits past its wished time while somebody could see to it.
import ./network { Network }
import ./power { Time }
import ./roster { dark_from, takes_person }
import ./ship { Crew }
import ./timetable { Timetable, release }

// How many people are busy from a time until the next Spell's. In the last one, nobody is.
data Spell { from: Int, busy: Int }

type Diary { crew: Crew, spells: List<Spell> = [Spell { from: 0, busy: 0 }] }

// In `order`, each item comes after all that need it. The power is taken to end at `ends`.
pub fn fit(network: Network, crew: Crew, order: [Size], wishes: [Int], ends: [Time]) -> Timetable {
  var diary = Diary { crew }
  var starts = List.filled(network.size(), 0), offs = List.filled(network.size(), 0)
  for at in order {
    item = network.items[at]
    var start = wishes[at]
    for other in network.dependents[at] {
      start = max(start, release(starts[other], offs[other], ends[other]))
    }

    if takes_person(item, start, ends[at]) {
      dark = dark_from(item, ends[at])
      start = min(diary.first_gap(start, item.hands_on_seconds()), dark)
      if start < dark { diary.book(start, start + item.hands_on_seconds()) }
    }

    (starts[at], offs[at]) = (start, start + item.shutdown_seconds())
  }

  Timetable { starts, offs }
}

fn Diary.spell_at(self, time: Int) -> Size {
  @spells.partition_point(spell => spell.from <= time) - 1
}

fn Diary.first_gap(self, from: Int, length: Int) -> Int {
  var start = from
  for at in @spell_at(from)..@spells.size {
    if @spells[at].from >= start + length { break }
    if @spells[at].busy == @crew { start = @spells[at + 1].from }
  }

  start
}

fn Diary.book(edit self, from: Int, to: Int) {
  first = @split(from)
  for at in first..@split(to) { @spells[at].busy += 1 }
}

// Returns the position of a spell that begins at `time`.
fn Diary.split(edit self, time: Int) -> Size {
  at = @spell_at(time)
  if @spells[at].from == time { return at }
  @spells.insert(at + 1, Spell { from: time, busy: @spells[at].busy })
  at + 1
}
