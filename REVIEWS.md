# Reviews

## 2027-01-08, of caa215a

Unless it says otherwise, batteries are on the mains, 100% usable, amply rated and draw nothing themselves. Machines are kept as long as possible, hands-on times are 30 s, the time to react is 60 s, and the margin is 0%. Each bug was seen on the built page, in Chromium.

### Bugs, worst first

**1. The all-clear is given while a recorder needs its switch's safety margin.**

- *Input.* The margin is 15%. Rack (3 Wh) carries Switch (30 W, 0 s). Big (1,000 Wh) carries Disk (100 W, 0 s, needs Switch) and Recorder (100 W, 280 s, needs Disk). With the crew blank, the verdict warns that Switch stops cleanly only by using the safety margin. Set "People on watch" to 1.
- *Right answer.* Still a warning, on the card too. Recorder is still off at 5:40, and the weaker Rack still ends at 5:06, so Recorder would lose its switch with 34 s to go. README's rule 9 gives no all-clear while a machine needs the safety margin, and having fewer people has made nothing safer.
- *What it did.* The verdict turns to "Follow the card, and every machine stops cleanly." Switch's turn moves to 6:01, and its warning gives way to the note "Switch simply goes dark". Nothing gives the 5:06, and the card lists no finding.
- *Also* in case 7 of "Put the card on whole minutes", with one person and the time to react left at 60 s. Raising Recorder's hands-on time to 301 s turns the warning into the all-clear.

**2. With one person, a kept recorder is stopped after 8 minutes, on a battery that would carry it for 4 hours.**

- *Input.* Lab (1,000 Wh) carries Recorder (200 W, 90 s) and Logger (50 W, 90 s). Closet (50 Wh) carries Modem (300 W, 60 s). Nothing needs anything. With the crew blank, Modem starts at 9:00, and the other two at 3:58:30. Set "People on watch" to 1.
- *Right answer.* Recorder and Logger both start at about 3:58, 30 s or more apart. README says that kept machines "run about as long as is safe" and "share what's left". Its limit allows that another order might keep a machine running longer, but here the person is free for hours, and Modem is on another battery. One person can do it: give Recorder a set time of 238 minutes, and the page has 3:58:00 and 4:00:30, with the all-clear.
- *What it did.* Recorder starts at 8:00, and Logger at 19:20:30, with the all-clear and no finding. Shedding then offers Recorder "+3 h 50 min 15 s" for shedding Modem, with which it shares no battery.
- *How often.* On generated one-person ships with no trouble, some kept machine lost over half of the run that it has with the crew blank, and over 15 minutes, in 256 of 23,383 ships with 3 to 6 machines, and in 83 of 820 with up to 25. Only a few of those were read.

**3. Undoing "Open a file" tags each row against an unrelated machine of the other ship.**

- *Input.* In an empty ship, add a battery and two machines, and download it. In another empty ship, add two batteries and a machine. Open the file, choose Replace, and press Undo.
- *Right answer.* The second ship, with no tags, as there are none just after a file is opened. None of its machines has gained or lost anything, and a battery has no turn.
- *What it did.* The outline comes back whole, but Machine is tagged "+33 min", and Battery 2 "+23 h 23 min 15 s". If the file's machines can't stop cleanly, both rows say "Better: stops cleanly".

### For the owner to decide

README.md names each of these gaps, so they aren't counted as bugs.

- **"Whole minutes" often leaves seconds on the card,** whose heading still says "whole minutes". On generated ships of up to 12 machines, 36% of starts kept seconds with one person, and 11% with the crew blank. Your eight PCs, with one person, get 20:30, 21:30 and 22:30, which are the times that get misheard. README.md has the question.
- **An alarm can ask for more people where another order would do.** With one person, Closet (5 Wh) carries Modem (60 W, 30 s, shed), and Lab (10 Wh) carries Recorder (100 W, 300 s). The card loses Recorder, "for lack of hands. 2 people would save it." Taking Recorder at 1:00 and Modem at 1:30 saves both. You've accepted that limit, but should the alarm say that another order might do?
- **The card may run on into a battery that trips.** Outer (10 Wh) carries Mid (100 Wh, rated 50 W), which carries Inner (100 Wh) and its PC (100 W, 60 s). The card keeps PC until 1:05:00, and Mid trips at 6:00, with an alarm. Stopping PC first would avoid the trip.
- **Shedding is slow on the largest ship.** With one person it filled in 2 s at 50 items, and 8 s at 80. At 200 it took 22 s with the crew blank, and hadn't filled after 100 s with one person on whole minutes.

### What else was tried, and held

- 40,000 generated ships with figures at their limits, chained and overloaded batteries, any crew, and the tick on or off. None panicked or hung.
- 150,000 more, of up to ten items. No machine ended in worse trouble, or lacked more time, than in the rush or than without the tick.
- Entries such as "1,000", "1.5", "-5" and a blank, a name with a slash, quotes and markup, files that are empty or cut short, Delete under a dialog, full storage, and a change from a second tab during a drill.
- Printing a card of one page from dark mode, and a card of three.
