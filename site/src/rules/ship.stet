// What the technician writes down. Everything else on the page is worked out from a Ship.
import json { Json }

pub type Watts = Int where 0 <= it <= 100_000, "Enter a whole number of watts, up to 100,000."
pub type WattHours = Int where 0 <= it <= 1_000_000, "Enter whole watt-hours, up to 1,000,000."
pub type Percent = Int where 0 <= it <= 100, "Enter a whole number from 0 to 100."
pub type Margin = Int where 0 <= it <= 50, "Enter a whole number from 0 to 50."
pub type Seconds = Int where 0 <= it <= 7200, "Enter a whole number of seconds, up to 7,200."
pub type Minutes = Int where 0 <= it <= 1440, "Enter a whole number of minutes, up to 1,440."

pub const max_crew = 8

pub type Crew = Int
  where 1 <= it <= max_crew, "Enter a whole number from 1 to 8, or leave it blank."

// `usable_percent` is what age, cold and the inverter leave of the capacity on the label.
pub data Battery {
  watt_hours: WattHours,
  usable_percent: Percent,
  own_watts: Watts,
  max_watts: Watts,
}

pub table Role | label: Str {
  computer     | "Computer"
  recorder     | "Recorder"
  network      | "Network"
  storage      | "Storage"
  instrument   | "Instrument"
  display      | "Display"
}

// How long a machine is wanted for its own sake. It also stays up for whatever needs it.
pub type Policy = shed | until(Minutes) | keep

pub data Machine {
  role: Role,
  watts: Watts,
  shutdown_seconds: Seconds,
  // How long its person is busy from its start, including the walk onward.
  hands_on_seconds: Seconds = 30,
  // These two make up the policy. They're apart so that shedding doesn't forget a set time.
  is_shed: Bool = false,
  wanted_minutes: Minutes? = none,
  needs: List<Text> = [],
  instruction: Text = "",
}

pub type Kind = battery(Battery) | strip | machine(Machine)

// An item has one plug. `parent` is the id of what that's in, or none for the ship's mains.
pub data Item { key id: Text, name: Text, parent: Text?, kind: Kind }

// Nobody starts a shutdown before `reaction_seconds`. The card is timed for batteries that hold
// `margin_percent` less than they should. `crew` is the people on watch, or none for enough people.
// `has_whole_minutes` rounds the card's starts down, so that they're easier to call out.
pub data Ship {
  name: Text,
  reaction_seconds: Seconds = 60,
  margin_percent: Margin = 15,
  crew: Crew? = none,
  has_whole_minutes: Bool = false,
  items: List<Item>,
}

pub Ship is Json

pub fn Machine.policy(self) -> Policy {
  if @is_shed { :shed } else if @wanted_minutes is some(minutes) { :until(minutes) } else { :keep }
}

pub fn Machine.with_policy(take self, policy: Policy) -> Machine {
  claim result.policy() == policy

  match policy {
    :shed => Machine { ..self, is_shed: true }
    :until(minutes) => Machine { ..self, is_shed: false, wanted_minutes: minutes }
    :keep => Machine { ..self, is_shed: false, wanted_minutes: none }
  }
}

pub fn Item.is_machine(self) -> Bool { @kind is :machine(_) }

pub fn Item.is_battery(self) -> Bool { @kind is :battery(_) }

// What the item draws itself, without anything that's plugged into it.
pub fn Item.watts(self) -> Watts {
  match @kind {
    :battery(battery) => battery.own_watts
    :strip => 0
    :machine(machine) => machine.watts
  }
}

pub fn Item.shutdown_seconds(self) -> Seconds {
  if @kind is :machine(machine) { machine.shutdown_seconds } else { 0 }
}

pub fn Item.hands_on_seconds(self) -> Seconds {
  if @kind is :machine(machine) { machine.hands_on_seconds } else { 0 }
}

pub fn Item.needs(self, other: Item) -> Bool {
  @kind is :machine(machine) and machine.needs.has(other.id)
}

// In seconds, or 0 if no time is set.
pub fn Item.wanted_until(self) -> Int {
  if @kind is :machine(machine) and machine.policy() is :until(minutes) { minutes * 60 } else { 0 }
}

pub fn Item.is_kept(self) -> Bool { @kind is :machine(machine) and machine.policy() is :keep }

pub fn Item.is_shed(self) -> Bool { @kind is :machine(machine) and machine.is_shed }
