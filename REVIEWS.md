# Reviews

## 2027-01-08, after "Send a car to the lobby" (a592789)

One bug was found, in the keys. None was found in the simulation, the sends or the figures.

### Bug: P on a parking floor moves the parked car, and doesn't play or pause

- **Input.** On a fresh page, pause and go to 9:45. Press A's "Park", open its parking floor, and
  choose "Parks at 13". Leave the focus there, and press P.
- **Right answer.** The clock plays, and the list still reads "9:45 A parks at floor 13". "How it
  works" gives P as "Play or pause", and an arrow key on that control pauses the clock, so P is the
  natural next key. Even if the keys are meant to be off there, P shouldn't alter her list.
- **What it did.** The clock stayed paused, and the entry became "9:45 A parks at floor 12". Another
  P made it 11. Her own entry is replaced, with no notice and no "Bring back".
- **At its worst,** a car that's parked in the lobby goes to floor 15. With "7:00 A parks at the
  lobby" on Monday, one P took the average wait at 10:00 from 50.4 s to 70.2 s. If the day is
  playing, P doesn't pause it, and adds "A parks at floor 15" to the list.

### For the owner to decide

README.md allows each of these, but each could hurt a user. All were seen.

1. **Looking at two days of the comparison loses an unsaved list.** Save "Call B", and make one more
   change. Compare, and choose Monday for "Call B". Compare again, and choose Monday for
   "Unchanged". "Bring back" now gives Call B's list, and hers is gone for good, with no question.
2. **A sent car with riders can take two minutes, and go up first.** On Monday at 8:51:11, D reads
   "At L, 12/12 aboard", but it has just left, so it can be sent. It then reads "On its way to the
   lobby" for 115 s, while it takes them up. The ticket says "straight to the lobby", and the brief
   forbids reversing on a rider. Should the status say that it's dropping riders off first?
3. **"Apply from 7:00" is disabled when the list has only sends,** as with "9:45 A is sent to the
   lobby" at 9:50, though the ticket says that it drops the sends so far.
4. **Two tabs that save one new name in the same instant** aren't asked, and only one plan is kept.
   It took a script to press both so close together.
5. **A name that's only a zero-width space is accepted,** so a plan can have no name to see.

### What was tried

- **The ticket, in Chromium, on the released site:** its eight cases, the button by keyboard, and
  the layout at 1280 px and 390 px.
- **The proved rules, on 60 whole days** with 200 to 10,700 random changes each, sends among them.
  Each second was checked for capacity, reversing, doors, calls left with a withdrawn car, and
  boarding a sent one. Every send that wasn't canceled reached the lobby within 138 s, and the doors
  opened fully. With all six cars back for the last 25 minutes, everyone was delivered. A replay
  gave the same journeys, and the second tower matched a day with no changes.
- **README.md's figures:** 75 s, 17 s and 22 s for the morning, and 719, 60 and no overlapping
  trips. Parking every car at the lobby, 8 or 15 didn't raise those counts.
- **The version before sends (cafdf31):** two plans saved there open with the same week's figures.
  A tab that's still on it doesn't list a plan with a send. Saving over that name there fails with
  a warning, and the plan is kept.
- **Doing things twice, and getting work back:** double clicks on the duty and send buttons, the
  list's buttons and the comparison's figures, keys under dialogs, two tabs, a reload, a restart of
  the browser, and names such as `__proto__`, `a/b` and `<b>x</b>`.
- **The largest comparison:** eight plans and her list, all with keypads, one car and sends. It took
  31 s, and opening one of its days took 3 s.

## 2027-01-08, a second look at the same code (ba8a173)

One new bug was found, in the clock's slider. No wrong figure, wrong explanation or lost plan was
found. The code hasn't changed, so the bug and the questions above are still open.

### Bug: going back with the slider's arrow key freezes the page, at worst for minutes

- **Input.** On a fresh page, pause and go to 7:00. Choose "Lobby keypads", and turn B to F off. Go
  to 18:00. With the focus on the slider ("Move the clock"), hold the left arrow for one second,
  which was sent as 30 key presses, 33 ms apart.
- **Right answer.** The clock reads 17:30 within a few seconds. Dragging the slider from 18:00 to
  17:30 takes 5 s and gives the same figures, and the right arrow goes forward again as fast as it
  repeats. README.md allows "about 6 s" for a jump with this list.
- **What it did.** It reached 17:30 after 159 s, and after 181 s in a like run. It drew three frames
  in that time, with no sign that it was working. Tapping is no better: 15 taps in 3 s left the page
  unable to answer for 79 s.
- **It's there with any list.** The same second on the key took 6 s with no changes, where a drag
  takes 0.3 s, and 11 s with keypads and three cars.

### For the owner to decide

Both were seen, and neither breaks a stated rule.

1. **The list hides a change's seconds, and the slider stops only on whole minutes.** Turn B off at
   8:51:30, and go back to 8:51. The clock reads 8:51:00, and the list reads "8:51 B goes out of
   service (to come)". Nearly every change that's made while playing is like this, so she can't
   tell from the list when it happens, or make the same list again from what it says.
2. **Holding D lists a switch of method for each repeat of the key.** One second of it, while
   paused, added 30 entries at 8:35. They have to be undone one by one, or with all the rest.

### What was tried

The page was tried in Chromium, on the released site, and the rules in a test that isn't committed.

- **The dispatch rules that are only tested,** on 20 whole days: each weekday with no changes, with
  keypads, with three cars parked, and with three withdrawn and two switches of method. No car with
  room passed its own call, or left behind someone who was at a button for its direction. Everyone
  who boarded kept an assignment for their own floor and direction, and keypad callers took only
  their own car.
- **"Why this car?":** each of the 42 lamps that were lit at five busy times opened its own call, in
  its own tower. Complaints were opened in both towers, and one by keyboard.
- **The slider** by mouse, keys and touch. Scrolling a phone from the chart leaves the clock alone.
- **Eight window sizes** from 320 to 1920 px wide, with a name of 30 Ws and one in Hebrew. None
  scrolled sideways.
- **Plans and the browser:** Back to a tab that had been left, and a frozen tab, both showed what
  another had saved meanwhile. A reload during a save asked first, and the plan was kept. Saving
  still worked after the site's data was cleared under an open tab.
- **Keypads with one car,** with 817 people waiting: switching the method and pausing at 300× each
  took under half a second.
