// The checks that are made of more than one kind of ship.
import ./fixtures { with_shed }
import ./lots { Plight, figure, lots }
import ./night { Night }
import ./playback { Blackout, batteries_over, play, reliants_of }
import ../rules/findings { Finding, Trouble }
import ../rules/outcome { Outcome }
import ../rules/plan { Plan }
import ../rules/readings
import ../rules/rescue { Rescue }
import ../rules/shedding { Gain, Notice, trade }
import ../rules/ship { Crew, Item, Ship }
import ../rules/standing { Change, Fate }
import ../rules/wiring { positions }

pub fn expect_true_findings(ship: Ship) {
  plan = Plan.of(ship)
  (items, offs) = (ship.items, plan.outcome.timetable.offs)
  Blackout { ends, trips } = play(items, offs)
  weak = play(items, offs, margin: ship.margin_percent).ends
  unattended = play(items, List.filled(items.size, 86_400)).ends
  found = findings.find_all(plan)
  for at, item in items {
    expect (plan.end(at), plan.weak_end(at)) == (ends[at], weak[at])
    expect plan.unattended_ends[at] == unattended[at]
    expect plan.start(at) >= ship.reaction_seconds

    reliants = reliants_of(items, item)
    stranded = reliants.filter(it => offs[it] > ends[at] and ends[it] > ends[at])
    outliving = reliants.filter(it => unattended[it] > unattended[at] and not stranded.has(it))
    expect findings.victims(plan, Finding { trouble: :strands, subject: at }) == stranded
    expect findings.victims(plan, Finding { trouble: :outlived, subject: at }) == outliving

    exposed =
      reliants.filter(it => offs[it] > weak[at] and ends[it] > weak[at] and weak[it] != weak[at])
    expect findings.victims(plan, Finding { trouble: :barely_lasts, subject: at }) == exposed

    is_lost = item.is_machine() and offs[at] > ends[at]
    is_clean = item.is_machine() and not is_lost
    is_dropped = is_lost and item.shutdown_seconds() == 0
    expected = Trouble.all.filter(trouble => match trouble {
      :cut_off => is_lost and item.shutdown_seconds() > 0
      :strands => stranded.size > 0
      :overloaded => trips[at]
      :barely_lasts => is_dropped and stranded.is_empty() and exposed.size > 0
      :tight => is_clean and offs[at] > weak[at]
      :over_rating => is_over_rating(items, at) and not trips[at]
      :outlived => outliving.size > 0
      :early => is_clean and plan.start(at) < item.wanted_until()
      :dropped_early => is_dropped and ends[at] < item.wanted_until()
      :dropped => is_dropped and ends[at] >= item.wanted_until()
    })

    expect found.filter(it => it.subject == at).map(it => it.trouble) == expected
  }
}

// Whether all that's plugged into a battery, directly or not, adds up to more than its rating.
fn is_over_rating(items: [Item], at: Size) -> Bool {
  :battery(it) = items[at].kind else return false
  plugged_in = items.filter(item => item != items[at] and batteries_over(items, item).has(at))
  plugged_in.sum(item => Int(item.watts())) > it.max_watts
}

pub fn expect_as_safe_as_quickest(ship: Ship) {
  plan = Plan.of(ship)
  (items, offs) = (ship.items, plan.outcome.timetable.offs)
  quickest = Outcome.quickest(plan.network, ship.margin_percent, ship.reaction_seconds)
  quick_offs = quickest.timetable.offs
  (cuts, quick_cuts) = (play(items, offs).ends, play(items, quick_offs).ends)
  for margin in [0, ship.margin_percent] {
    ends = play(items, offs, margin: margin).ends
    quick_ends = play(items, quick_offs, margin: margin).ends
    for at, item in items {
      if not item.is_machine() { continue }
      if quick_offs[at] <= quick_ends[at] { expect offs[at] <= ends[at] }
      for reliant in reliants_of(items, item) {
        if min(quick_offs[reliant], quick_cuts[reliant]) <= quick_ends[at] {
          expect min(offs[reliant], cuts[reliant]) <= ends[at]
        }
      }
    }
  }
}

// The two rooms share no battery and no need, and both have the settings of `fore`.
pub fn expect_rooms_apart(fore: Ship, aft: List<Item>) {
  expect starts_of(fore, fore.items + aft) == starts_of(fore, fore.items) + starts_of(fore, aft)
}

fn starts_of(ship: Ship, items: List<Item>) -> List<Int> {
  Plan.of(Ship { ..ship, items }).outcome.timetable.starts
}

pub fn expect_true_rescues(ship: Ship) {
  found = rescue.find_all(ship, Plan.of(ship))
  crews: List<Crew?> = [none, 1, 2, 3, 4, 5, 6, 7, 8]
  nights = crews.map(crew => Night.planned(Ship { ..ship, crew }))
  own = ship.crew else 0
  for at, item in ship.items {
    is_saved = nights.map(night => night.offs[at] <= night.ends[at])
    if item.shutdown_seconds() == 0 or is_saved[own] or not is_saved[0] {
      expect not found.has(at)
    } else {
      smallest = positions(9).first_where(size => size > own and is_saved[size])
      expect found.get(at)
        == if smallest is some(size) { Rescue.by_crew(size) } else { :by_no_crew }
    }
  }
}

table fate_of(plight: Plight) -> Fate {
  :unclean     => :cut_off
  :unsupported => :stranded
  :unpowered   => :dropped
  :marginal    => :tight
  :untroubled  => :clean
}

pub fn expect_true_trades(ship: Ship) {
  plan = Plan.of(ship)
  for at in readings.machines(plan) {
    (kept, shed) = (lots(with_shed(ship, at, false)), lots(with_shed(ship, at, true)))
    var worse = List<Notice>(), better = List<Notice>(), gains = List<Gain>()
    for other, before in kept {
      (name, after) = (ship.items[other].name, shed[other])
      (fate, seconds) = (fate_of(after.plight), figure(before, after))
      if other != at and seconds != 0 { gains.push(Gain { name, seconds }) }
      if Int(after.plight) < Int(before.plight) {
        worse.push(Notice { name, change: Change { fate, is_better: false } })
      } else if after.plight != before.plight {
        better.push(Notice { name, change: Change { fate, is_better: true } })
      }
    }

    found = trade(ship, plan, at)
    expect found.gains == gains.sorted_by(it => -it.seconds)
    expect found.notices
      == [worse, better].flat_map(news => news.sorted_by(it => Int(it.change.fate)))
  }
}
