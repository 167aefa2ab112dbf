// The ship that's open, and all that's worked out from it. Every change goes through `change`.
import json
import storage
import extra/undo { History }
import extra/viewers/nesting { Move }
import widgets/toasts
import ./example
import ./explain
import ./rules/edits
import ./rules/findings
import ./rules/network { Network }
import ./rules/plan { Plan }
import ./rules/readings
import ./rules/rescue
import ./rules/ship { Item, Kind, Machine, Ship }
import ./rules/standing { Effect, Standing }

var history = History<Ship>.new(max_steps: 200)

// How each machine stood before the latest change, by its id.
var earlier_standings = Map<Text, Standing>()

live saved =
  storage.slot("ship", example.ship(), from_text: read_saved, on.outside_change: forget_changes())

pub live ship = @saved.value
pub live is_unreadable = @saved.is_unreadable
pub live plan = Plan.of(@ship) catch _ { panic("only a ship that can be planned is kept") }
pub live found = findings.find_all(@plan)
pub live rescues = rescue.find_all(@ship, @plan)
pub live can_undo = @history.can_undo()
pub live can_redo = @history.can_redo()

pub var selected_id: Text? = none

// The position of the item whose details are showing, unless that has since been removed.
pub live selected = @ship.items.find_where(item => item.id == @selected_id)

pub fn select(id: Text?) { @selected_id = id }

fn read_saved(text: Str) -> Ship? {
  read_ship = try json.try_decode<Ship>(text)
  _ = Network.of(read_ship.items) catch _ { return none }
  read_ship
}

// A change that would leave an outline which can't be planned is refused, and the person is told.
pub fn change(make_change: fn(edit Ship)) {
  @saved.read_again()
  var next = copy @ship
  make_change(edit next)
  if next == @ship { return }
  _ = Network.of(next.items) catch flaw {
    toasts.show(explain.refusal(flaw), kind: :error)
    return
  }

  @history.record(@ship)
  save(next)
}

fn save(next: Ship) {
  @earlier_standings =
    Map.of(readings.machines(@plan), at => (copy @plan.item(at).id, Standing.of(@plan, at)))
  @saved.set(next)
}

// This follows another tab's change, which Undo would otherwise erase.
fn forget_changes() {
  @history.clear()
  @earlier_standings.clear()
}

// What the latest change did to an item, if that was a machine before it.
pub fn latest_effect(at: Size) -> Effect? {
  before = try @earlier_standings.get(@plan.item(at).id)
  standing.effect(before, Standing.of(@plan, at))
}

pub fn undo() {
  @saved.read_again()
  var next = copy @ship
  if @history.undo(edit next) { save(next) }
}

pub fn redo() {
  @saved.read_again()
  var next = copy @ship
  if @history.redo(edit next) { save(next) }
}

pub fn replace_with(other: Ship) {
  change(it => it = other)
  select(none)
  @earlier_standings.clear()
}

pub fn change_item(id: Str, make_change: fn(edit Item)) {
  change(it => {
    at = it.items.find_where(item => item.id == id) else return
    make_change(edit it.items[at])
  })
}

pub fn change_machine(id: Str, make_change: fn(edit Machine)) {
  change_item(id, item => if edit item.kind is :machine(machine) { make_change(edit machine) })
}

pub fn move(to: Move) { change(it => edits.move(edit it.items, to)) }

// Adds an item at the selection. A battery goes on the mains, which is where most are plugged in.
pub fn add(name: Str, kind: Kind) {
  add_near(if kind is :battery(_) { none } else { @selected_id }, name, kind)
}

pub fn duplicate_selected() {
  item = copy @ship.items[@selected else return]
  add_near(item.parent, item.name, item.kind)
}

fn add_near(take near: Text?, name: Str, kind: Kind) {
  var id = ""
  change(it => id = edits.add(edit it.items, name, kind, near))
  if @ship.items.any(item => item.id == id) {
    select(id)
    Window.focus("item-name")
  }
}

pub fn remove_selected() {
  item = copy @ship.items[@selected else return]
  change(it => edits.remove(edit it.items, item.id))
  select(none)
  toasts.show("Removed {item.name}. Undo brings it back.")
}
