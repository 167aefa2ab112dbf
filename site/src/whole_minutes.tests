// What the page shows with "Whole minutes" ticked.
import test_tabs { css, open_tab }
import ./testing/fixtures { battery, machine }
import ./testing/page { effects, enter, open_with, show_trades, stop_times, tags }

with test_tabs

test "the outline, the timeline, the card and the drill follow the tick, and Undo clears it" {
  tab = open_with([battery("UPS", "", 100), machine("Logger", "UPS", 100, 90)])
  expect stop_times(tab) == ["58:30"]
  running = tab.bounding_box(css(".bar.running")).width
  tab.click("Whole minutes")
  expect stop_times(tab) == ["58:00"] and tags(tab) == ["Logger −30 s"]
  tab.click("Card")
  expect tab.texts(css(".step-start, .step-off")) == ["58:00", "59:30"]
  tab.click("Drill")
  tab.type("Time", "3490")
  expect tab.texts(css(".phase-stopping span")) == ["Logger", "1:20 to go"]
  tab.click("Outline")
  expect (tab.bounding_box(css(".bar.running")).width - running * 58.0 / 58.5).abs() < 1.0
  tab.click("Undo")
  expect stop_times(tab) == ["58:30"] and not tab.is_checked("Whole minutes")
}

test "the example's card is on whole minutes, and says so for each person and in print" {
  tab = open_tab("/")
  expect not tab.is_checked("Whole minutes")
  tab.click("Card")
  expect not tab.has_text(css(".shutdown-card hgroup p"), "whole minutes")
  tab.click("Outline")
  tab.click("Whole minutes")
  for crew in ["", "2"] {
    tab.click("Outline")
    enter(tab, "People on watch", crew)
    tab.click("Card")
    expect tab.texts(css(".step-start, .step-name, .step-off")).chunks(3).map(it => it.join(", "))
      == [
        "1:00, Processing PC, 2:30",
        "1:00, ADCP recorder, Cut at 4:00",
        "4:00, Satellite terminal, 4:45",
        "12:00, CTD computer, 13:00",
        "13:00, CTD deck unit, 13:30",
        "15:00, Gravimeter, 20:00",
        "19:00, Multibeam recorder, 21:00",
        "21:00, Data server, 25:00",
        "21:00, Video wall, 21:00",
        "25:00, Core switch, 25:15",
        "35:00, Navigation logger, 36:00",
        "36:00, GPS and motion unit, 36:15",
      ]
    expect tab.texts(css(".verdict")) == ["ADCP recorder can't stop cleanly before the power ends."]
    expect tab.has_text(css(".shutdown-card hgroup p"), "whole minutes")
  }

  tab.type("Card to show", "Person 2")
  tab.set_printing(true)
  expect tab.is_visible("Blackout shutdown card for Person 2")
  expect tab.screen().contains("2 people on watch · whole minutes")
}

// Once either is shed, the other would start at 59:45 without the tick.
test "Shedding compares two cards that are both on whole minutes" {
  tab = open_with([
    battery("UPS", "", 104), machine("A", "UPS", 100, 60), machine("B", "UPS", 100, 30),
  ])
  expect stop_times(tab) == ["30:00", "30:30"]
  tab.click("Whole minutes")
  show_trades(tab)
  expect stop_times(tab) == ["30:00", "30:00"] and tab.texts(css(".cost")) == ["29 min", "29 min"]
  expect effects(tab, "A") == ["+29 min B"] and effects(tab, "B") == ["+29 min A"]
}

test "a finding gives the rounded time" {
  tab = open_with([battery("UPS", "", 100), machine("Logger", "UPS", 100, 90, policy: :until(59))])
  tab.click("Whole minutes")
  expect tab.texts(css(".findings p"))
    == ["It's wanted until 59:00, but the card stops it at 58:00."]
}

test "a switch keeps its seconds on the card, so as to wait for its recorder" {
  tab = open_with([
    battery("Small", "", 10),
    machine("Switch", "Small", 60, 15),
    battery("Big", "", 100),
    machine("Recorder", "Big", 100, 90, needs: ["Switch"]),
  ])
  expect stop_times(tab) == ["9:45", "8:15"]
  tab.click("Whole minutes")
  tab.click("Card")
  expect tab.texts(css(".step-start, .step-off")) == ["8:00", "9:30", "9:30", "9:45"]
}

test "one person's card for the largest ship still has one step at a time" {
  set_time_limit(120s)
  machines = List.filled_by(199, at => machine("{at}", "UPS", 50, at))
  tab = open_with([battery("UPS", "", 50_000)] + machines, crew: 1)
  tab.click("Whole minutes")
  tab.click("Card")
  starts = tab.texts(css(".step-start"))
  expect Set.of(starts).size == 199 and tab.count(css(".findings li")) == 0
  expect starts.all(start => start.ends_with(":00") or start.ends_with(":30"))
}
