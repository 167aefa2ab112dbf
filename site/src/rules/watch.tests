// Generated ships with a small crew, checked against the ticket's words and blackouts played out.
import random
import ./blackout { Trial, build, play, puts_off_a_cut, reliants_of, relies_on }
import ./plan { Plan }
import ./ship { Item, Seconds, Ship }
import ./timetable { Timetable }
import ./wiring { positions }

// `seed` picks the crew and the hands-on times.
data Watch { trial: Trial, seed: u32 }

fn crewed(watch: Watch) -> Ship {
  var ship = build(watch.trial), rng = random.new(watch.seed)
  ship.crew = [1, 1, 2, 3][rng.below(4)]
  for edit item in ship.items {
    if edit item.kind is :machine(it) {
      it.hands_on_seconds = [0, 17, 30, 30, 60, rng.below(100), rng.below(600)][rng.below(7)]
    }
  }

  ship
}

// A timetable, and the ends of power that come of playing it out.
data Night { ship: Ship, starts: List<Int>, offs: List<Int>, ends: List<Int> }

fn Night.of(ship: Ship, timetable: Timetable) -> Night {
  ends = play(ship.items, timetable.offs).ends
  Night { ship, starts: timetable.starts, offs: timetable.offs, ends }
}

fn machines(ship: Ship) -> List<Size> {
  positions(ship.items.size).filter(at => ship.items[at].is_machine())
}

fn Night.hands_on(self, at: Size) -> Int { @ship.items[at].hands_on_seconds() }

// Whether a machine's step would take a person, if it started at `start`.
fn Night.wants_person(self, at: Size, start: Int) -> Bool {
  is_cut = start + @ship.items[at].shutdown_seconds() > @ends[at]
  @hands_on(at) > 0 and not (is_cut and @ends[at] <= start)
}

// The machines that have a person at them.
fn Night.in_hand(self, second: Int) -> List<Size> {
  machines(@ship).filter(at => {
    @wants_person(at, @starts[at]) and @starts[at] <= second < @starts[at] + @hands_on(at)
  })
}

fn Night.crew(self) -> Int { @ship.crew else panic("a watch has a crew") }

// When all that rely on a machine are off, and have had their rows on the card.
fn Night.ready(self, at: Size) -> Int {
  releases =
    reliants_of(@ship.items, @ship.items[at]).map(it => max(@starts[it], min(@offs[it], @ends[it])))
  max(@ship.reaction_seconds, releases.max() else 0)
}

fn Night.can_be_worked(self) -> Bool {
  machines(@ship).all(at => @starts[at] >= @ready(at) and @in_hand(@starts[at]).size <= @crew())
}

// Whether a machine that needs no shutdown is only a second late, so as not to put off a cut.
fn Night.waits_for_a_cut(self, at: Size) -> Bool {
  @offs[at] == @ready(at) + 1 and puts_off_a_cut(@ship.items, @offs, at, @ready(at))
}

fn rush_of(ship: Ship) -> Night {
  ample = Plan.of(Ship { ..ship, crew: none })
  Night.of(ship, ample.rush(ship.reaction_seconds, ship.crew else 1).timetable)
}

fn is_more_urgent(ample: Night, unattended: [Int], a: Size, b: Size) -> Bool {
  items = ample.ship.items
  ranks = [a, b].map(at => {
    supplies = machines(ample.ship).filter(it => it == at or relies_on(items, items[at], items[it]))
    (ample.offs[at] > ample.ends[at], supplies.map(it => unattended[it]).min() else 0)
  })

  (ranks[0], items[b].watts() * ample.hands_on(a), a)
    < (ranks[1], items[a].watts() * ample.hands_on(b), b)
}

test "in the rush, a machine waits only while everybody has one that was taken before it" (
  watch: Watch,
) {
  set_time_limit(120s)
  ship = crewed(watch)
  rush = rush_of(ship)
  ample = Night.of(ship, Plan.of(Ship { ..ship, crew: none }).timetable)
  unattended = play(ship.items, List.filled(ship.items.size, 86_400)).ends
  expect rush.can_be_worked()
  for at in machines(ship) {
    if rush.waits_for_a_cut(at) { continue }
    for second in rush.ready(at)..rush.starts[at] {
      expect rush.wants_person(at, second) and rush.in_hand(second).size == rush.crew()
      taken = rush.in_hand(second).filter(it => rush.starts[it] == second)

      // One that's off at once can release another in that second, or put off its cut.
      instant = taken.filter(it => rush.offs[it] == second)
      if instant.any(it => relies_on(ship.items, ship.items[it], ship.items[at])) { continue }
      for other in taken {
        expect is_more_urgent(ample, unattended, other, at)
          or (instant.has(other) and puts_off_any_cut(rush, other))
      }
    }
  }
}

// Whether some power would end in the second that a machine is off, if it stayed on.
fn puts_off_any_cut(night: Night, at: Size) -> Bool {
  var later = copy night.offs
  later[at] += 1
  puts_off_a_cut(night.ship.items, later, at, night.offs[at])
}

test "the times stay if the crew can work them, and the card can always be worked" (watch: Watch) {
  set_time_limit(120s)
  ship = crewed(watch)
  (plan, ample) = (Plan.of(ship), Plan.of(Ship { ..ship, crew: none }))
  card = Night.of(ship, plan.timetable)
  expect card.can_be_worked()
  expect (plan.timetable == ample.timetable) == Night.of(ship, ample.timetable).can_be_worked()
  for at in machines(ship) {
    expect (plan.people[at] is not none) == card.wants_person(at, card.starts[at])
    people = card.in_hand(card.starts[at]).filter_map(it => plan.people[it])
    expect Set.of(people).size == people.size and people.all(person => person <= card.crew())
  }
}
