// Small ships for the page tests, whose figures can be worked out by hand.
import ./fixtures { battery, machine, strip }
import ../rules/ship { Item, Seconds, WattHours }

// Small UPS holds 36,000 watt-seconds, which carries Switch for 10:00. So Switch starts stopping at
// 9:30, and Recorder, which needs it, at 7:30. Big UPS holds 360,000. Recorder uses 57,000 of
// those, and PC and Wall share the rest, at 300 W, until 16:50. That's rounded down to 16:45.
pub fn lab() -> List<Item> {
  [
    battery("Big UPS", "", 100),
    strip("Strip", "Big UPS"),
    machine("Recorder", "Strip", 100, 120, needs: ["Switch"]),
    machine("PC", "Strip", 100, 60),
    machine("Wall", "Big UPS", 200, 0),
    battery("Small UPS", "", 10),
    machine("Switch", "Small UPS", 60, 30),
  ]
}

// Recorder is cut off at 3:00, so Server is off at 5:00. That leaves 270,000 watt-seconds, which
// carry Logger until 45:00.
pub fn lab_with_cut() -> List<Item> {
  [
    battery("Small UPS", "", 10),
    machine("Recorder", "Small UPS", 200, 300, needs: ["Server"]),
    battery("Big UPS", "", 100),
    machine("Server", "Big UPS", 300, 120, policy: :shed),
    machine("Logger", "Big UPS", 100, 60),
  ]
}

// Each battery ends at 6:00. Disk is off in that very second, and Tape would be in the next.
pub fn near_misses() -> List<Item> {
  [
    battery("Left", "", 10),
    machine("Disk", "Left", 100, 300),
    battery("Right", "", 10),
    machine("Tape", "Right", 100, 301),
    machine("Lamp", "", 10, 0),
  ]
}

// For two people. One is at Recorder from 1:00 to 3:00, and the other has PC and then Server.
pub fn lab_for_two() -> List<Item> {
  [
    battery("UPS", "", 1000),
    machine("Recorder", "UPS", 200, 60, needs: ["Server"], policy: :shed, hands_on: 120),
    machine("PC", "UPS", 100, 30, policy: :shed),
    machine("Server", "UPS", 300, 60, policy: :shed),
    machine("Modem", "UPS", 10, 15, policy: :shed, hands_on: 0),
  ]
}

// Kept, Modem is off at 5:00. Shed, it's the most urgent, and has one person from 1:00 to 1:30.
pub fn closet() -> List<Item> {
  [battery("Closet", "", 5), machine("Modem", "Closet", 60, 30)]
}

// Recorder takes 5:00 to stop, and each watt-hour carries it for 36 s.
pub fn closet_and_lab(watt_hours: WattHours) -> List<Item> {
  closet() + [battery("Lab", "", watt_hours), machine("Recorder", "Lab", 100, 300)]
}

// Switch's power ends at 6:00, and Recorder has plenty.
pub fn closet_and_rack(shutdown: Seconds) -> List<Item> {
  closet() + [
    battery("Rack", "", 3),
    machine("Switch", "Rack", 30, 0),
    battery("Big", "", 1000),
    machine("Recorder", "Big", 100, shutdown, needs: ["Switch"]),
  ]
}
