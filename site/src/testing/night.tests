// A card that has been played out, and whether its crew could work it and how safe it was.
import ./playback { play, reliants_of }
import ../rules/plan { Plan }
import ../rules/ship { Ship }
import ../rules/timetable { Timetable }
import ../rules/wiring { positions }

// A timetable, and the ends of power that come of playing it out.
pub data Night { ship: Ship, starts: List<Int>, offs: List<Int>, ends: List<Int> }

pub fn Night.of(ship: Ship, timetable: Timetable) -> Night {
  ends = play(ship.items, timetable.offs).ends
  Night { ship, starts: timetable.starts, offs: timetable.offs, ends }
}

// The card that the page gives for a ship.
pub fn Night.planned(ship: Ship) -> Night { Night.of(ship, Plan.of(ship).outcome.timetable) }

pub fn machines(ship: Ship) -> List<Size> {
  positions(ship.items.size).filter(at => ship.items[at].is_machine())
}

pub fn Night.hands_on(self, at: Size) -> Int { @ship.items[at].hands_on_seconds() }

// Whether a machine's step would take a person, if it started at `start`.
pub fn Night.wants_person(self, at: Size, start: Int) -> Bool {
  is_cut = start + @ship.items[at].shutdown_seconds() > @ends[at]
  @hands_on(at) > 0 and not (is_cut and @ends[at] <= start)
}

// The machines that have a person at them.
pub fn Night.in_hand(self, second: Int) -> List<Size> {
  machines(@ship).filter(at => {
    @wants_person(at, @starts[at]) and @starts[at] <= second < @starts[at] + @hands_on(at)
  })
}

// A blank crew has a person for every machine.
pub fn Night.crew(self) -> Int {
  if @ship.crew is some(crew) { crew } else { @ship.items.size }
}

// When all that rely on a machine are off, and have had their rows on the card.
pub fn Night.ready(self, at: Size) -> Int {
  releases =
    reliants_of(@ship.items, @ship.items[at]).map(it => max(@starts[it], min(@offs[it], @ends[it])))
  max(@ship.reaction_seconds, releases.max() else 0)
}

pub fn Night.can_be_worked(self) -> Bool {
  machines(@ship).all(at => @starts[at] >= @ready(at) and @in_hand(@starts[at]).size <= @crew())
}

// A machine wants some power, which is its own or that of one it relies on, for `shortfall` seconds
// past its `end`.
pub data Risk { machine: Size, end: Int, shortfall: Int, is_its_own_cut: Bool }

// Each way in which a night could go wrong, with full batteries and then with weaker ones.
pub fn Night.risks(self) -> List<Risk> {
  var found = List<Risk>()
  for is_full in [true, false] {
    ends = play(@ship.items, @offs, margin: if is_full { 0 } else { @ship.margin_percent }).ends
    for at in machines(@ship) {
      end = ends[at]
      found.push(Risk { machine: at, end, shortfall: @offs[at] - end, is_its_own_cut: is_full })
      for machine in reliants_of(@ship.items, @ship.items[at]) {
        shortfall = min(@offs[machine], @ends[machine]) - end
        found.push(Risk { machine, end, shortfall, is_its_own_cut: false })
      }
    }
  }

  found
}

// No risk is new, and none has its power end sooner. Nor does any shortfall grow, except as a
// result of putting off a machine's cut.
pub fn Night.is_as_safe_as(self, other: Night) -> Bool {
  (risks, others) = (@risks(), other.risks())
  positions(risks.size).all(at => {
    (risk, before, machine) = (risks[at], others[at], risks[at].machine)
    is_put_off = other.offs[machine] > other.ends[machine] and @ends[machine] > other.ends[machine]
    is_held = risk.shortfall <= before.shortfall or (is_put_off and not risk.is_its_own_cut)
    risk.shortfall <= 0 or (before.shortfall > 0 and risk.end >= before.end and is_held)
  })
}
