import ./network { Flaw }
import ../testing/fixtures { battery, machine, strip }

fn rack() -> List<Item> {
  [
    battery("ups", "", 10),
    strip("strip", "ups"),
    machine("pc", "strip", 1, 1, needs: ["switch"]),
    battery("spare", "", 10),
    machine("switch", "spare", 1, 1),
  ]
}

fn wiring_of(items: [Item]) -> Text {
  items.map(item => "{item.name}>{item.parent else ""}").join(" ")
}

test "a new item goes into an outlet, beside a machine, or on the mains" {
  var items = rack()
  _ = add(edit items, "new", :strip, "ups")
  _ = add(edit items, "new", :strip, "pc")
  _ = add(edit items, "new", :strip, none)
  expect wiring_of(items)
    == "ups> strip>ups pc>strip new 2>strip new>ups spare> switch>spare new 3>"
}

test "removing an item keeps what was plugged into it, and forgets that it was needed" {
  var items = rack()
  remove(edit items, "strip")
  remove(edit items, "switch")
  expect items == [battery("ups", "", 10), machine("pc", "ups", 1, 1), battery("spare", "", 10)]
}

test "an outlet moves with its loads, and is never offered a place inside itself" {
  var items = rack()
  expect possible_outlets(Network.of(items), 0) == [3]
  move(edit items, Move { id: "ups", parent: "spare", before: none })
  expect wiring_of(items) == "spare> switch>spare ups>spare strip>ups pc>strip"
}

type Pick = Int where 0 <= it <= 7
type Step = add_strip | remove_it | plug_into(Pick)

test "any series of edits leaves an outline that can be wired" (steps: List<(Pick, Step)>) {
  set_time_limit(120s)
  var items = rack()
  for (at, step) in steps {
    id = copy (items.get(at) else continue).id
    match step {
      :add_strip => _ = add(edit items, "new", :strip, id)
      :remove_it => remove(edit items, id)
      :plug_into(pick) => {
        parent =
          possible_outlets(Network.of(items), at).get(pick).map(outlet => copy items[outlet].id)
        move(edit items, Move { id, parent, before: none })
        expect items.any(item => item.id == id and item.parent == parent)
      }
    }

    if items.size > 200 {
      expect Network.of(items) fails Flaw.too_many_items
      return
    }

    expect Network.of(items).items == items
  }
}
