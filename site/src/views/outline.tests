import test_tabs { css, open_tab }
import ../testing/fixtures { battery, machine }
import ../testing/lab { closet_and_rack, lab, lab_with_cut }
import ../testing/page { enter, marks_losses, open_with, row, stop_times, tags }

with test_tabs

test "each row has its load, and each machine its time to stop" {
  tab = open_with(lab())
  expect tab.texts(css(".item-name"))
    == ["Big UPS", "Strip", "Recorder", "PC", "Wall", "Small UPS", "Switch"]
  expect tab.texts(css(".watts")) == ["400 W", "200 W", "100 W", "100 W", "200 W", "60 W", "60 W"]
  expect stop_times(tab) == ["7:30", "15:45", "16:45", "9:30"]
  expect tab.texts(css(".axis > span")) == ["0:00", "5:00", "10:00", "15:00"]
}

// The battery is flat at 6:00, and the disk would need until 8:00, which is the timeline's end.
test "the timeline draws running, stopping, the time that's lacking and the charge to scale" {
  tab = open_with([battery("UPS", "", 10), machine("Disk", "UPS", 100, 420)])
  track = tab.bounding_boxes(css(".track"))[1]
  for (part, from, to) in [
    (".running", 0.0, 1.0), (".stopping", 1.0, 6.0), (".unpowered", 6.0, 8.0),
  ] {
    bar = tab.bounding_box(css(".bar{part}"))
    expect (bar.x - track.x - track.width * from / 8.0).abs() < 1.0
    expect (bar.width - track.width * (to - from) / 8.0).abs() < 1.0
  }

  mark = tab.bounding_boxes(css(".track .unattended"))[1]
  expect (mark.x - track.x - track.width * 0.75).abs() < 1.0
  expect tab.attribute(css(".charge polygon"), "points")
    == "0,100 0.0,0.0 74.8,99.7 75.0,100.0 100.0,100.0 100,100"
}

test "the rows show what the latest change gave and took" {
  tab = open_with(lab())
  tab.click(row("Wall"))
  expect tab.count(css(".gain")) == 0
  tab.click("Shed it once nothing needs it")
  expect tab.texts(css(".gain")) == ["+31 min 45 s", "−15 min 45 s"]
  tab.click("Undo")
  expect tab.texts(css(".gain")) == ["−31 min 45 s", "+15 min 45 s"]
}

test "a later start is a loss to a machine that can't stop cleanly, and a gain to one that can" {
  tab = open_tab("/")
  enter(tab, "Time to react (s)", "90")
  expect tags(tab).has("ADCP recorder −30 s") and tags(tab).has("Processing PC +30 s")
  expect marks_losses(tab)
}

test "a machine that a change saves is tagged in words" {
  tab = open_tab("/")
  tab.resize(1360, 820)
  tab.drag(row("ADCP recorder"), row("Bench strip"))
  expect tags(tab).filter(it => it.starts_with("ADCP")) == ["ADCP recorder Better: stops cleanly"]
  expect tags(tab).has("Data server −1 min 45 s") and marks_losses(tab)
}

// Lamp's power ends at 1:12, or at 0:57 with a weaker battery.
// Each watt-hour lasts 36 s.
test "losing power before its turn is a trouble, whose figure is how long the machine runs" {
  tab = open_with([battery("UPS", "", 2), machine("Lamp", "UPS", 100, 0)], margin: 20)
  enter(tab, "Time to react (s)", "90")
  expect tags(tab) == ["Lamp Worse: loses power before its turn"]
  enter(tab, "Time to react (s)", "120")
  expect tags(tab).is_empty()
  enter(tab, "Time to react (s)", "60")
  expect tags(tab) == ["Lamp Better: only just makes it"]
  tab.click("Undo")
  tab.click(row("UPS"))
  enter(tab, "Capacity (Wh)", "3")
  expect tags(tab) == ["Lamp +36 s"]
  tab.click("Undo")
  expect tags(tab) == ["Lamp −36 s"] and marks_losses(tab)
}

// Rack ends at 6:00, and Switch's turn goes from then to 6:30.
test "a switch that only just made it is worse off for losing power before its turn" {
  items = [
    battery("Rack", "", 3),
    machine("Switch", "Rack", 30, 0),
    battery("Big", "", 1000),
    machine("Recorder", "Big", 100, 300, needs: ["Switch"]),
  ]
  tab = open_with(items, margin: 10)
  enter(tab, "Time to react (s)", "90")
  expect tags(tab)
    == ["Switch Worse: loses power before its turn", "Recorder Worse: outlives one it relies on"]
  expect marks_losses(tab)
  tab.click("Undo")
  expect tags(tab) == ["Switch Better: only just makes it", "Recorder Better: stops cleanly"]
}

test "the longest tags fit their rows on a phone" {
  tab = open_with(closet_and_rack(300), crew: 1)
  tab.resize(390, 800)
  enter(tab, "Time to react (s)", "90")
  expect tags(tab)
    == ["Switch Worse: loses power before its turn", "Recorder Worse: outlives one it relies on"]
  for words in tab.texts(css(".gain")) {
    tag = css(".gain", text: words)
    expect not tab.overflows_horizontally(tag)
    expect tab.bounding_box(tag).height <= tab.bounding_boxes(css(".track"))[0].height
  }
}

test "the rows show how they're tied to the selected machine" {
  tab = open_with(lab())
  tied = css("[role=treeitem]:has(.tie) .item-name")
  tab.click(row("Switch"))
  expect tab.texts(css(".tie")) == ["needs Switch"] and tab.texts(tied) == ["Recorder"]
  tab.click(row("Recorder"))
  expect tab.texts(css(".tie")) == ["needed by Recorder"] and tab.texts(tied) == ["Switch"]
}

test "the timeline can show just the first minutes" {
  tab = open_with(lab())
  tab.type("Timeline shows", "The first 6 min")
  expect tab.texts(css(".axis > span")).last() == "5:00" and tab.count(css(".bar.stopping")) == 0
}

test "the dotted line is where the power would end unattended, which the plan outlasts" {
  tab = open_with(lab())
  track = tab.bounding_boxes(css(".track"))[0]
  mark = tab.bounding_boxes(css(".track .unattended"))[0]
  expect (mark.x - track.x - track.width * 15.0 / 20.0).abs() < 1.0
}

test "the timeline starts a shutdown where the machine that it waits for is cut off" {
  tab = open_with(lab_with_cut())
  expect stop_times(tab) == ["1:00", "3:00", "44:00"]
  tab.type("Timeline shows", "The first 6 min")
  track = tab.bounding_boxes(css(".track"))[3]
  bar = tab.bounding_boxes(css(".bar.stopping"))[1]
  expect (bar.x - track.x - track.width * 3.0 / 6.0).abs() < 1.0
  expect (bar.width - track.width * 2.0 / 6.0).abs() < 1.0
}
