# Reviews

## 2027-01-08, of caa215a

Unless it says otherwise, batteries are on the mains, 100% usable, amply rated and draw nothing themselves. Machines are kept as long as possible, hands-on times are 30 s, the time to react is 60 s, and the margin is 0%. Each bug was seen on the built page, in Chromium.

### Bugs, worst first

**1. The all-clear is given while a recorder needs its switch's safety margin.**

- *Input.* The margin is 15%. Rack (3 Wh) carries Switch (30 W, 0 s). Big (1,000 Wh) carries Disk (100 W, 0 s, needs Switch) and Recorder (100 W, 280 s, needs Disk). With the crew blank, the verdict warns that Switch stops cleanly only by using the safety margin. Set "People on watch" to 1.
- *Right answer.* Still a warning, on the card too. Recorder is still off at 5:40, and the weaker Rack still ends at 5:06, so Recorder would lose its switch with 34 s to go. README's rule 9 gives no all-clear while a machine needs the safety margin, and having fewer people has made nothing safer.
- *What it did.* The verdict turns to "Follow the card, and every machine stops cleanly." Switch's turn moves to 6:01, and its warning gives way to the note "Switch simply goes dark". Nothing gives the 5:06, and the card lists no finding.
- *Also* in case 7 of "Put the card on whole minutes", with one person and the time to react left at 60 s. Raising Recorder's hands-on time to 301 s turns the warning into the all-clear.

**2. With one person, a kept recorder is stopped after 8 minutes, on a battery that would carry it for 4 hours.**

- *Input.* Lab (1,000 Wh) carries Recorder (200 W, 90 s) and Logger (50 W, 90 s). Closet (50 Wh) carries Modem (300 W, 60 s). Nothing needs anything. With the crew blank, Modem starts at 9:00, and the other two at 3:58:30. Set "People on watch" to 1.
- *Right answer.* Recorder and Logger both start at about 3:58, 30 s or more apart. README says that kept machines "run about as long as is safe" and "share what's left". Its limit allows that another order might keep a machine running longer, but here the person is free for hours, and Modem is on another battery. One person can do it: give Recorder a set time of 238 minutes, and the page has 3:58:00 and 4:00:30, with the all-clear.
- *What it did.* Recorder starts at 8:00, and Logger at 19:20:30, with the all-clear and no finding. Shedding then offers Recorder "+3 h 50 min 15 s" for shedding Modem, with which it shares no battery.
- *How often.* On generated one-person ships with no trouble, some kept machine lost over half of the run that it has with the crew blank, and over 15 minutes, in 256 of 23,383 ships with 3 to 6 machines, and in 83 of 820 with up to 25. Only a few of those were read.

**3. Undoing "Open a file" tags each row against an unrelated machine of the other ship.**

- *Input.* In an empty ship, add a battery and two machines, and download it. In another empty ship, add two batteries and a machine. Open the file, choose Replace, and press Undo.
- *Right answer.* The second ship, with no tags, as there are none just after a file is opened. None of its machines has gained or lost anything, and a battery has no turn.
- *What it did.* The outline comes back whole, but Machine is tagged "+33 min", and Battery 2 "+23 h 23 min 15 s". If the file's machines can't stop cleanly, both rows say "Better: stops cleanly".

### For the owner to decide

README.md names each of these gaps, so they aren't counted as bugs.

- **"Whole minutes" often leaves seconds on the card,** whose heading still says "whole minutes". On generated ships of up to 12 machines, 36% of starts kept seconds with one person, and 11% with the crew blank. Your eight PCs, with one person, get 20:30, 21:30 and 22:30, which are the times that get misheard. README.md has the question.
- **An alarm can ask for more people where another order would do.** With one person, Closet (5 Wh) carries Modem (60 W, 30 s, shed), and Lab (10 Wh) carries Recorder (100 W, 300 s). The card loses Recorder, "for lack of hands. 2 people would save it." Taking Recorder at 1:00 and Modem at 1:30 saves both. You've accepted that limit, but should the alarm say that another order might do?
- **The card may run on into a battery that trips.** Outer (10 Wh) carries Mid (100 Wh, rated 50 W), which carries Inner (100 Wh) and its PC (100 W, 60 s). The card keeps PC until 1:05:00, and Mid trips at 6:00, with an alarm. Stopping PC first would avoid the trip.
- **Shedding is slow on the largest ship.** With one person it filled in 2 s at 50 items, and 8 s at 80. At 200 it took 22 s with the crew blank, and hadn't filled after 100 s with one person on whole minutes.

### What else was tried, and held

- 40,000 generated ships with figures at their limits, chained and overloaded batteries, any crew, and the tick on or off. None panicked or hung.
- 150,000 more, of up to ten items. No machine ended in worse trouble, or lacked more time, than in the rush or than without the tick.
- Entries such as "1,000", "1.5", "-5" and a blank, a name with a slash, quotes and markup, files that are empty or cut short, Delete under a dialog, full storage, and a change from a second tab during a drill.
- Printing a card of one page from dark mode, and a card of three.

## 2027-01-08, a second review, of 30b54a5

This looked where the first didn't. The code is the same, so the three bugs above are still open. Unless it says otherwise, the figures are as above, and the crew is blank. Each bug was seen on the built page, in Chromium.

### Bugs, worst first

**4. With enough people, a kept logger is stopped after 27 minutes, with its own 10-hour battery still full.**

- *Input.* Lab (200 Wh) carries Recorder (200 W, 60 s, needs Server), Server (200 W, 120 s), and a second battery, Pack (200 Wh). Pack carries Logger (20 W, 30 s), which needs nothing, and which nothing needs.
- *Right answer.* Logger runs on into Pack, for 10 hours or more. It's kept as long as possible, and README says that the times are "about as late as they can be". That costs the others nothing on the card: give Logger a set time of 600 minutes, and the page has it at 10:00:00, with the all-clear, and with Recorder and Server still at 26:30 and 27:30. Unlike bug 2, this has no limited crew, so README's limit on other orders doesn't cover it.
- *What it did.* Logger starts at 27:00, with the all-clear and no finding. Pack's details say that it lasts until 10:28:34 if nobody acts, and that the card leaves it 100% full. Shedding offers Logger "+10 h 25 min 15 s" for shedding Recorder, which would give up 25 min 30 s for no need. Without Recorder's need of Server, Logger starts at 10:28:00.
- *Also* with set times. Give Recorder 30 minutes, which it can't have, and Logger 60. The card stops Logger at 27:00, and warns that it "has to stop early". It doesn't have to: with Recorder kept instead, Logger gets 1:00:00, and the other two have the very same starts.
- *How often.* On generated ships of six machines with the all-clear, a kept machine was given a set time of twice its run plus 15 minutes. It got that, with no other machine starting any sooner, in 135 of 3,852 ships that had one battery plugged into another, and in none of 6,595 that didn't. Those ships were counted, and not read.

**5. In the ship's settings, Escape doesn't drop an entry, and the next click saves it.**

- *Input.* In the example, type 0 over "Safety margin (%)", press Escape, and click Card.
- *Right answer.* The margin is still 15%, and Data server starts at 21:30. README says of an entry that "Escape drops it", and in an item's details it does.
- *What it did.* The 0 stays in the field, and is then saved. The card is timed for a 0% margin, with Data server at 26:15. "Time to react (s)" and "People on watch" do the same.

### For the owner to decide

- **With the crew blank, the card says only "Early is safe if you keep the order".** Somebody who's early could start Data server straight after starting Multibeam recorder, which takes 2 minutes to stop. The column "Once these are off" says otherwise, but the advice tells people to wait for those machines only if there's a crew. Should it always?
- **A refused number isn't told what's wrong with it.** The hint for a capacity says to multiply volts by amp-hours, but 86.4, for 12 V and 7.2 Ah, gets only "Capacity (Wh): This isn't valid." A new battery then stays at 200 Wh. A crew of 9 gets the same words. ship.stet has better ones, such as "Enter whole watt-hours", which weren't shown for any entry that was tried.

### What else was tried, and held

- Generated ships of 3 to 14 machines, with chained batteries, needs and set times. Reversing the machines' order never changed the verdict's severity, or moved a start by over 15 minutes, with the crew blank (35,000 ships). A second person never lost a machine where one person saved them all (78,000). With one or two people, keeping machines never cost the all-clear that shedding them gave (105,000). Nor did "Whole minutes" (40,000).
- The slowest of some hundreds of generated one-person ships. A change took 1 s at 54 items, 2 s at 89 and 6 s at 180.
- Leaving an entry by Duplicate, by another row, and on a phone by Escape or a tap outside the details. Delete in the list of needs. Entries such as "86,4", "1.000", "1e3" and "50 Wh", which are refused and not misread.
- Dragging a battery into its own pack or onto its own load, a ninth battery in a chain by "Plugged into", and undoing drags and Shedding's switches. Removing a battery during a drill, and undoing that.
- Choosing the same file twice, with a byte order mark and Windows line ends.
- Printing to A4 with long unbroken names and commands, and straight after a refusal and a removal.
