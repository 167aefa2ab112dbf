// Generated ships with a small crew, checked against blackouts that are played out.
import ./plan { Plan }
import ./readings
import ./ship { Ship }
import ../testing/checks { expect_true_rescues }
import ../testing/fixtures { battery, machine, ship_with, strip, with_kept_machines_shed }
import ../testing/generators { Watch, crewed }
import ../testing/night { Night, machines }
import ../testing/playback { play, puts_off_a_cut, relies_on }

// Whether a machine that needs no shutdown has to let a second go by, so as not to put off a cut.
fn Night.waits_for_a_cut(self, at: Size) -> Bool {
  @offs[at] == @starts[at] > @ready(at) and puts_off_a_cut(@ship.items, @offs, at, @ready(at))
}

// If it isn't, the times are those for enough people, which blackout.tests checks.
fn is_short_handed(ship: Ship) -> Bool {
  not Night.of(ship, Plan.of(Ship { ..ship, crew: none }).outcome.timetable).can_be_worked()
}

fn rush_of(ship: Ship) -> Night {
  ample = Plan.of(Ship { ..ship, crew: none })
  Night.of(ship, ample.rush(ship.reaction_seconds, ship.crew else 1).timetable)
}

fn is_more_urgent(ample: Night, unattended: [Int], a: Size, b: Size) -> Bool {
  items = ample.ship.items
  ranks = [a, b].map(at => {
    supplies = machines(ample.ship).filter(it => it == at or relies_on(items, items[at], items[it]))
    (ample.offs[at] > ample.ends[at], supplies.map(it => unattended[it]).min() else 0)
  })

  (ranks[0], items[b].watts() * ample.hands_on(a), a)
    < (ranks[1], items[a].watts() * ample.hands_on(b), b)
}

test "in the rush, a machine waits only while everybody has one that was taken before it" (
  watch: Watch,
) {
  set_time_limit(120s)
  ship = crewed(watch)
  rush = rush_of(ship)
  ample = Night.of(ship, Plan.of(Ship { ..ship, crew: none }).outcome.timetable)
  unattended = play(ship.items, List.filled(ship.items.size, 86_400)).ends
  expect rush.can_be_worked()
  for at in machines(ship) {
    due = if rush.waits_for_a_cut(at) { rush.ready(at) + 1 } else { rush.ready(at) }
    for second in due..rush.starts[at] {
      expect rush.wants_person(at, second) and rush.in_hand(second).size == rush.crew()
      taken = rush.in_hand(second).filter(it => rush.starts[it] == second)

      // One that's off at once can release another in that second, or put off its cut.
      instant = taken.filter(it => rush.offs[it] == second)
      if instant.any(it => relies_on(ship.items, ship.items[it], ship.items[at])) { continue }
      for other in taken {
        expect is_more_urgent(ample, unattended, other, at)
          or (instant.has(other) and puts_off_any_cut(rush, other))
      }
    }
  }
}

// Whether some power would end in the second that a machine is off, if it stayed on.
fn puts_off_any_cut(night: Night, at: Size) -> Bool {
  var later = copy night.offs
  later[at] += 1
  puts_off_a_cut(night.ship.items, later, at, night.offs[at])
}

test "the times stay if the crew can work them, and the card can always be worked" (watch: Watch) {
  set_time_limit(120s)
  ship = crewed(watch)
  (plan, ample) = (Plan.of(ship), Plan.of(Ship { ..ship, crew: none }))
  card = Night.of(ship, plan.outcome.timetable)
  expect card.can_be_worked()
  expect (plan.outcome.timetable != ample.outcome.timetable) == is_short_handed(ship)
  for at in machines(ship) {
    expect (plan.people[at] is not none) == card.wants_person(at, card.starts[at])
    people = card.in_hand(card.starts[at]).filter_map(it => plan.people[it])
    expect Set.of(people).size == people.size and people.all(person => person <= card.crew())
  }
}

test "no machine is worse off than in the rush" (watch: Watch) {
  set_time_limit(120s)
  ship = crewed(watch)
  if not is_short_handed(ship) { return }
  expect Night.planned(ship).is_as_safe_as(rush_of(ship))
}

// Whether a machine could be seen to at `start`, with all the other steps where they are.
fn Night.has_gap(self, at: Size, start: Int) -> Bool {
  if not @wants_person(at, start) { return true }
  inside = machines(@ship).map(it => @starts[it]).filter(it => start < it < start + @hands_on(at))
  (inside + [start]).all(second => @in_hand(second).count(it => it != at) < @crew())
}

// Whether a machine that's shed, past its set time or lost waits while there's a gap for it.
fn Night.dawdles(self, rush: Night, at: Size) -> Bool {
  (item, is_lost, ready) = (@ship.items[at], @offs[at] > @ends[at], @ready(at))
  if item.is_kept() and not is_lost { return false }
  var due = max(ready, if is_lost { 0 } else { item.wanted_until() })
  if due == ready and (@waits_for_a_cut(at) or rush.waits_for_a_cut(at)) { due += 1 }
  for second in due..@starts[at] {
    if @has_gap(at, second) { return true }
  }

  false
}

test "a machine that's shed, overdue or lost doesn't wait while somebody has the time for it" (
  watch: Watch,
) {
  set_time_limit(120s)
  ship = crewed(watch)
  if not is_short_handed(ship) { return }
  (card, rush) = (Night.planned(ship), rush_of(ship))
  for at in machines(ship) { expect not card.dawdles(rush, at) }
}

// Moves a machine to the first gap from `wish`, and after it any that it needs and that's too soon.
fn Night.put_off(take self, at: Size, wish: Int) -> Night {
  start = first_gap(self, at, max(wish, @ready(at)))
  (@starts[at], @offs[at]) = (start, start + @ship.items[at].shutdown_seconds())
  var night = self
  for needed in machines(night.ship) {
    if night.starts[needed] < night.ready(needed) { night = night.put_off(needed, 0) }
  }

  Night { ..night, ends: play(night.ship.items, night.offs).ends }
}

fn first_gap(night: Night, at: Size, from: Int) -> Int {
  var start = from
  while not night.has_gap(at, start) { start += 1 }
  start
}

test "no kept machine, and none that stops early, could safely move to a later gap" (watch: Watch) {
  set_time_limit(120s)
  ship = crewed(watch)
  if not is_short_handed(ship) { return }
  plan = Plan.of(ship)
  card = Night.of(ship, plan.outcome.timetable)
  for at in machines(ship) {
    goal = if ship.items[at].is_kept() { 86_400 } else { ship.items[at].wanted_until() }
    if card.starts[at] + 120 > goal { continue }
    later = card.put_off(at, card.starts[at] + 120)

    // Others have to move up into the gap that it leaves, which may put off a cut that's counted
    // on.
    if readings.counts_on_a_cut(plan) and machines(ship).any(it => later.dawdles(card, it)) {
      continue
    }

    expect not (later.can_be_worked() and later.is_as_safe_as(card))
  }
}

// Helping a machine that's short of time comes before set times, so those ships are left out.
test "no set time is missed for the sake of a kept machine" (watch: Watch) {
  set_time_limit(120s)
  ship = crewed(watch)
  (plan, alone) = (Plan.of(ship), Plan.of(with_kept_machines_shed(ship)))
  risks = [plan, alone].flat_map(it => Night.of(ship, it.outcome.timetable).risks())
  if risks.any(it => it.shortfall > 0) { return }
  for at, item in ship.items {
    if alone.start(at) >= item.wanted_until() { expect plan.start(at) >= item.wanted_until() }
  }
}

// Camera has the one person from 2:42 to 10:53, and Main ends at 11:36. Sonar and Radar are lost.
fn with_a_long_job_before_the_cut() -> Ship {
  items = [
    battery("Main", "", 80, own_watts: 30),
    strip("Strip", "Main"),
    machine("Sonar", "Strip", 115, 102, policy: :until(11), hands_on: 17),
    machine("Winch", "Strip", 207, 119, needs: ["Sonar"], policy: :shed, hands_on: 0),
    machine("Logger", "Main", 184, 68, policy: :until(1)),
    battery("Pack", "Main", 36, own_watts: 40),
    machine("Radar", "Strip", 46, 102, policy: :shed, hands_on: 77),
    machine("Modem", "Pack", 23, 153, needs: ["Radar", "Winch"], hands_on: 17),
    machine("Camera", "Main", 23, 51, needs: ["Winch"], hands_on: 491),
    machine("Plotter", "Pack", 92, 102, needs: ["Camera"], hands_on: 8),
  ]
  ship_with(items, margin: 1, crew: 1)
}

// Winch is lost. The rush has it cut at 9:53, and the card puts that off until 12:39.
fn with_a_cut_put_off() -> Ship {
  items = [
    battery("Main", "", 80, own_watts: 30),
    battery("Pack", "Main", 60, own_watts: 40, usable_percent: 85),
    strip("Strip", "Pack"),
    machine("Sonar", "Main", 0, 51, needs: ["Modem", "Radar"], policy: :until(11)),
    machine("Winch", "Main", 46, 136, hands_on: 51),
    machine("Logger", "Main", 92, 68, needs: ["Winch"], hands_on: 60),
    machine("Radar", "Pack", 92, 102, hands_on: 78),
    machine("Modem", "Pack", 138, 119, needs: ["Winch", "Logger"], policy: :shed, hands_on: 17),
    machine("Camera", "Pack", 184, 68, hands_on: 537),
    machine("Plotter", "Strip", 207, 34, needs: ["Modem"], policy: :until(11), hands_on: 17),
  ]
  Ship { ..ship_with(items, margin: 30, crew: 1), reaction_seconds: 0 }
}

// Logger has the one person until 6:31, and Pack ends at 7:01. Sonar, Winch and Radar are lost.
fn with_three_lost_on_one_pack() -> Ship {
  items = [
    battery("Main", "", 30, own_watts: 30),
    battery("Pack", "Main", 24, own_watts: 40, max_watts: 1000),
    machine("Sonar", "Pack", 207, 51, hands_on: 60),
    strip("Strip", "Pack"),
    machine("Winch", "Pack", 69, 34, hands_on: 60),
    battery("Spare", "Pack", 20, own_watts: 40, max_watts: 900, usable_percent: 85),
    battery("Mini", "Main", 12, own_watts: 40, max_watts: 100),
    machine("Logger", "Mini", 138, 0, hands_on: 391),
    machine("Radar", "Pack", 0, 102, needs: ["Winch"], hands_on: 456),
    machine("Modem", "Spare", 69, 102, needs: ["Sonar", "Winch"], hands_on: 17),
  ]
  Ship { ..ship_with(items, margin: 33, crew: 1), reaction_seconds: 0 }
}

test "a lost machine isn't kept running into the time that others gain for it" {
  for ship in [
    with_a_long_job_before_the_cut(), with_a_cut_put_off(), with_three_lost_on_one_pack(),
  ] {
    (card, rush) = (Night.planned(ship), rush_of(ship))
    expect not machines(ship).any(at => card.dawdles(rush, at))
  }
}

test "a machine that's lost for lack of hands gets the smallest larger crew that saves it" (
  watch: Watch,
) {
  set_time_limit(120s)
  expect_true_rescues(crewed(watch))
}
