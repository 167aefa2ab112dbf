// The ship that's open, and all that's worked out from it. Every change goes through `change`.
import json
import storage
import extra/viewers/nesting { Move }
import widgets/toasts
import ./example
import ./explain
import ./rules/edits
import ./rules/findings
import ./rules/network { Network }
import ./rules/plan { Plan }
import ./rules/ship { Item, Machine, Ship }

live saved = storage.slot("ship", example.ship(), from_text: read_saved)

pub live ship = @saved.value
pub live plan = Plan.of(@ship) catch _ { panic("only a ship that can be planned is kept") }
pub live found = findings.find_all(@plan)

pub var selected_id: Text? = none

// The position of the item whose details are showing, unless that has since been removed.
pub live selected = @ship.items.find_where(item => item.id == @selected_id)

pub fn select(id: Text?) { @selected_id = id }

fn read_saved(text: Str) -> Ship? {
  read_ship = try json.try_decode<Ship>(text)
  _ = Network.of(read_ship.items) catch _ { return none }
  read_ship
}

// A change that would leave an outline which can't be planned is refused, and the person is told.
pub fn change(make_change: fn(edit Ship)) {
  @saved.read_again()
  var next = copy @ship
  make_change(edit next)
  if next == @ship { return }
  _ = Network.of(next.items) catch flaw {
    toasts.show(explain.refusal(flaw), kind: :error)
    return
  }

  @saved.set(next)
}

pub fn change_item(id: Str, make_change: fn(edit Item)) {
  change(
    it => for edit item in it.items {
      if item.id == id { make_change(edit item) }
    }
  )
}

pub fn change_machine(id: Str, make_change: fn(edit Machine)) {
  change_item(id, item => if edit item.kind is :machine(machine) { make_change(edit machine) })
}

pub fn move(to: Move) { change(it => edits.move(edit it.items, to)) }
