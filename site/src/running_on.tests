// A machine with a battery of its own runs on after its neighbors, as the page gives it.
import test_tabs { css, open_tab }
import ./rules/ship { Crew, Item, Policy }
import ./testing/fixtures { battery, machine }
import ./testing/page { is_all_clear, open_with, stop_times }

with test_tabs

// Lab holds 720,000 watt-seconds. With Server off at 29:30, and 20 W on Pack, it has 600 left.
fn lab_with_pack(recorder: Policy = :keep) -> List<Item> {
  [
    battery("Lab", "", 200),
    machine("Recorder", "Lab", 200, 60, needs: ["Server"], policy: recorder),
    machine("Server", "Lab", 200, 120),
    battery("Pack", "Lab", 200),
  ]
}

// Lab ends at 30:00, and Pack ten hours later.
test "a kept logger runs on into its own battery, which costs the others nothing" {
  crew: Crew? = each(none, 1)
  tab = open_with(lab_with_pack() + [machine("Logger", "Pack", 20, 30)], crew: crew)
  expect stop_times(tab) == ["26:30", "27:30", "10:29:30"] and is_all_clear(tab)
}

test "a machine that the logger needs runs on with it, even if it's shed" {
  crew: Crew? = each(none, 1)
  pair = [
    machine("Logger", "Pack", 15, 30, needs: ["GPS"]),
    machine("GPS", "Pack", 5, 15, policy: each(Policy.keep, :shed)),
  ]
  tab = open_with(lab_with_pack() + pair, crew: crew)
  expect stop_times(tab) == ["26:30", "27:30", "10:29:15", "10:29:45"] and is_all_clear(tab)
}

test "a logger with its own battery gets its set time, though a recorder has to stop early" {
  (minutes, start) = each((60, "1:00:00"), (35, "35:00"))
  logger = machine("Logger", "Pack", 20, 30, policy: :until(minutes))
  tab = open_with(lab_with_pack(recorder: :until(30)) + [logger])
  expect stop_times(tab) == ["26:30", "27:30", start]
  expect tab.texts(css(".findings strong")) == ["Recorder has to stop early"]
}

test "the example's times stay as they are" {
  expect stop_times(open_tab("/")).join(" ")
    == "21:30 19:30 1:00 12:00 13:00 21:30 25:30 4:00 15:00 36:30 35:30 1:00"
}

// With both off at 11:45, UPS has 7,500 watt-seconds left if Clock draws 1 W, and 2,565 at 7 W.
test "a clock runs on into what rounding saves, but only if that gives it 15 minutes" {
  (watts, start) = each((1, "2:05:00"), (7, "11:45"))
  tab = open_with([
    battery("UPS", "", 100),
    machine("Sonar", "UPS", 500, 0),
    machine("Clock", "UPS", watts, 0),
  ])
  expect stop_times(tab) == ["11:45", start]
}
