// The ship that's open, and all that's worked out from it.
import json
import storage
import ./example
import ./rules/findings
import ./rules/network { Network }
import ./rules/plan { Plan }
import ./rules/ship { Ship }

live saved = storage.slot("ship", example.ship(), from_text: read_saved)

pub live ship = @saved.value
pub live plan = Plan.of(@ship) catch _ { panic("only a ship that can be planned is kept") }
pub live found = findings.find_all(@plan)

// The id of the item whose details are showing.
pub var selected_id: Text? = none

pub fn select(id: Text?) { @selected_id = id }

fn read_saved(text: Str) -> Ship? {
  read_ship = try json.try_decode<Ship>(text)
  _ = Network.of(read_ship.items) catch _ { return none }
  read_ship
}
