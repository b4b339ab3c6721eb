# Reviews

## 2027-01-08, after "Send a car to the lobby" (a592789)

One bug was found, in the keys. None was found in the simulation, the sends or the figures.

### Bug: P on a parking floor moves the parked car, and doesn't play or pause

- **Input.** On a fresh page, pause and go to 9:45. Press A's "Park", open its parking floor, and
  choose "Parks at 13". Leave the focus there, and press P.
- **Right answer.** The clock plays, and the list still reads "9:45 A parks at floor 13". "How it
  works" gives P as "Play or pause", and an arrow key on that control pauses the clock, so P is the
  natural next key. Even if the keys are meant to be off there, P shouldn't alter her list.
- **What it did.** The clock stayed paused, and the entry became "9:45 A parks at floor 12". Another
  P made it 11. Her own entry is replaced, with no notice and no "Bring back".
- **At its worst,** a car that's parked in the lobby goes to floor 15. With "7:00 A parks at the
  lobby" on Monday, one P took the average wait at 10:00 from 50.4 s to 70.2 s. If the day is
  playing, P doesn't pause it, and adds "A parks at floor 15" to the list.

### For the owner to decide

README.md allows each of these, but each could hurt a user. All were seen.

1. **Looking at two days of the comparison loses an unsaved list.** Save "Call B", and make one more
   change. Compare, and choose Monday for "Call B". Compare again, and choose Monday for
   "Unchanged". "Bring back" now gives Call B's list, and hers is gone for good, with no question.
2. **A sent car with riders can take two minutes, and go up first.** On Monday at 8:51:11, D reads
   "At L, 12/12 aboard", but it has just left, so it can be sent. It then reads "On its way to the
   lobby" for 115 s, while it takes them up. The ticket says "straight to the lobby", and the brief
   forbids reversing on a rider. Should the status say that it's dropping riders off first?
3. **"Apply from 7:00" is disabled when the list has only sends,** as with "9:45 A is sent to the
   lobby" at 9:50, though the ticket says that it drops the sends so far.
4. **Two tabs that save one new name in the same instant** aren't asked, and only one plan is kept.
   It took a script to press both so close together.
5. **A name that's only a zero-width space is accepted,** so a plan can have no name to see.

### What was tried

- **The ticket, in Chromium, on the released site:** its eight cases, the button by keyboard, and
  the layout at 1280 px and 390 px.
- **The proved rules, on 60 whole days** with 200 to 10,700 random changes each, sends among them.
  Each second was checked for capacity, reversing, doors, calls left with a withdrawn car, and
  boarding a sent one. Every send that wasn't canceled reached the lobby within 138 s, and the doors
  opened fully. With all six cars back for the last 25 minutes, everyone was delivered. A replay
  gave the same journeys, and the second tower matched a day with no changes.
- **README.md's figures:** 75 s, 17 s and 22 s for the morning, and 719, 60 and no overlapping
  trips. Parking every car at the lobby, 8 or 15 didn't raise those counts.
- **The version before sends (cafdf31):** two plans saved there open with the same week's figures.
  A tab that's still on it doesn't list a plan with a send. Saving over that name there fails with
  a warning, and the plan is kept.
- **Doing things twice, and getting work back:** double clicks on the duty and send buttons, the
  list's buttons and the comparison's figures, keys under dialogs, two tabs, a reload, a restart of
  the browser, and names such as `__proto__`, `a/b` and `<b>x</b>`.
- **The largest comparison:** eight plans and her list, all with keypads, one car and sends. It took
  31 s, and opening one of its days took 3 s.
