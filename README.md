# Elevator Bank Console

The tenants are complaining about the elevators, and this page lets the building's manager find out
what would help. It runs a workday in two cutaway towers, each with six cars and fifteen floors
above its lobby. The same 1,200 people use both. You change one tower, and the other shows what
would have happened if you hadn't. The tenants and the timings are invented, so the results aren't a
forecast for any real building.

## Starting it

Run this in the project's folder, and open http://127.0.0.1:8080.

    stet run --watch

The page opens on Monday at 8:35, with the morning rush building. It's written in Stet, whose pages
are experimental, and it has been tried only in Chromium.

## An example: would parking cars in the lobby help?

Start in a new tab, with no saved plans.

1. Press "Pause", and drag along the chart under the towers to its left end, which is 7:00.
2. Under "Your changes", press "Park three cars in the lobby". Your list now has three changes.
3. Drag to the chart's right end, which is 19:00. Your tower's average wait is 15.8 s, and the
   unchanged tower's is 29.6 s. The sentence over them reads "Over the day, the average wait is 47%
   shorter in your tower."
4. One day can mislead, so press "Save as plan", name it "Lobby", and press "Save". Then press
   "Compare the week". After a few seconds you'll see these figures, among others.

   | Plan | Mon | Fri | Week | Complaints |
   |-|-|-|-|-|
   | Lobby | 15.8 s −47% | 13.0 s −24% | 15.5 s −30% | 421 |
   | Unchanged | 29.6 s | 17.1 s | 22.2 s | 1,911 |

To try something else, close the comparison and press "Undo all". On the left you can switch to
lobby keypads, park a car at any floor, give one to the movers, turn one off, or send one to the
lobby. Try parking before you credit the keypads. From 7:00 on Monday, keypads cut the morning's
average wait from 75 s to 17 s, but three parked cars cut it to 22 s.

To see why a call went to its car, pick it under "Why this car?", click an amber arrow in a shaft,
or start from a complaint. The Waits tab compares the towers, and "How it works" lists the keys.

## What is proved, and what is only tested

### Proved

These hold for any trips and any changes. The claims are in the named files of site/src/rules. The
brief's own rules come first.

- A car never turns round or moves backward while it carries someone bound farther, and never
  carries anyone past their floor (car, tower).
- A car never holds more than twelve people, and its doors are never open between floors (car).
- A withdrawn car never has a call, and nobody boards it. Withdrawing a car keeps every call, with
  all of its people, and is never refused while another car is in service (controller, tower,
  settings, study).
- Both towers receive the same trips, in the same order, each at its own second, and none is
  skipped. The second tower depends only on those trips and the time (day, tower, study).

These are proved too.

- No trip goes missing, or is in two places. Its rider is on one call from their own floor, and then
  in one car until they arrive. The times of boarding and arriving are written once, as they step
  through open doors at the right floor (tower).
- Every car in service bids for a call, the lowest total wins and has the call, and a total is the
  sum of its parts (dispatch, bid, controller).
- As the day runs, the log only grows, and someone who boards keeps their call's assignment (tower).
- A send takes effect unless the rules below refuse it, and no car is sent by itself. It lasts until
  the car is withdrawn or starts to open in the lobby. On the way nobody boards, and the car opens
  its doors or sets off upward only for a rider. Its calls upstairs are assigned again at once, no
  other call moves, and none loses its people (car, tower, controller, study).
- Your tower is always what you'd get by running the day straight through, with each listed change
  made once, at its own time (study).
- A change sets just what it names, at once, and joins the list unless it's refused or changes
  nothing. Moving the clock or changing the weekday keeps the list (study, settings).
- A parking floor, "Apply from 7:00" and opening a plan each give the list that the rules below say.
  A replaced parking floor never alters the day (study).
- The rules of [Bring back](#bring-back) hold, though those on comparing, saving, deleting and
  reloading are only tested (study).
- For any span of the day, the trips, total wait, total length, longest wait, complaints and
  unfinished trips are counted right. The list of complaints has the longest waits, worst first
  (waits).
- The check for saving refuses only an empty list, an empty, long or reserved name, or a ninth plan,
  and always refuses those (plans).
- A weekday's figures are those of your tower at 19:00 with that list. A week has figures just when
  all five days have been run, and counts each once (week, study).
- The lists to compare are those that the rules below name. Sorting their rows loses none, and
  follows the rule below, though the order by name is only tested (ranking).

No proof says that the page never panics or hangs, or that a car ever comes. Those on opening a plan
and on a weekday's figures are for lists in order of time, which yours always is. "Straight through"
is a model that runs the real `Tower`, so it says when trips and changes are taken in, and not that
the cars do well.

### Only tested

- The page itself is only tested, both in what it passes to the rules and in all that it does,
  draws, says and saves. The one exception is app.stet's proof that it calls `rewind.finish` before
  it alters your list or your weekday.
- That everyone arrives in the end is tried on generated crowds and changes, on whole days, and on
  one car with all 1,200 people calling at once.
- Tests cover what goes into a bid, that a logged bid was made for that very call, and when and why
  a call moves. They cover parking, the movers, who boards which car in what order, and that a sent
  car does reach the lobby and carry on.
- They cover the invented trips, the averages and percentages, the mark on a skipped change, the
  trimming and order of names, and that each row of the comparison has its own week.
- They try two tabs that act together, the slider's keys against a drag, and the example above. One
  list's results are recorded for all five days, so that a saved list goes on meaning the same.

That the comparison keeps answering, and says so if its worker won't load, was only tried by hand.
As it runs, the page checks that a trip joins two different floors, that no trip or change comes
before 7:00, that someone calls in each part of the day, and any index or sum that isn't proved
safe.

## The page's rules

### Cars and calls

- Free cars don't return to the lobby by themselves, even in the morning, except that those running
  as usual head down for 20 seconds after a car leaves it full.
- A parked car still answers calls, and goes back to its floor when it's free.
- A car is withdrawn if it's off or with the movers. It first delivers whoever is aboard. The last
  car in service can't be withdrawn, since its calls would have nowhere to go.
- Only the lobby has keypads. When the method is switched, everyone there calls again, and the log
  doesn't link those new calls to the old ones.
- People at a button take any car in service that stops for their direction. People at a keypad take
  only their own, and are given a car again if it leaves full.
- A keypad's caller who is given a car again keeps their place in line. The bid still counts all of
  that car's callers as "others to carry". If the winning bid has that part, the page adds that they
  may board sooner.
- A wait runs from calling to stepping in, and someone who is still waiting counts for their wait so
  far. A wait of a minute or more is a complaint.

### Sending a car to the lobby

- A sent car answers no calls and takes nobody aboard on the way. In the lobby it opens its doors,
  even if nobody is there, and then carries on with its duty.
- It still lets each rider off at their floor, and takes those who are going up first. Like any car,
  it turns round only at a floor, and doors that are opening open fully.
- While it has riders for any floor but the lobby, its status counts them, as in "12 to drop, then
  lobby". Otherwise it's "On its way to the lobby", until it's level with the lobby.
- Its calls upstairs are bid for again at once, and it keeps those in the lobby. It bids as an empty
  car in the lobby would, plus the travel and stops on its way there, and the stop there for a
  caller upstairs. So it may win a call back, which it answers after the lobby.
- Withdrawing it cancels the send, and nothing else does. A car can't be sent while it's withdrawn,
  level with the lobby or already sent. A listed send that finds it so does nothing, and has no
  mark.

### The clock and the keys

- Going back runs the day again, as does choosing another weekday. Your changes are made again at
  their own times.
- With the slider's keys the playhead moves at once, and the clock and the towers follow in about
  the time of one drag. A running clock waits meanwhile. Whatever you do next waits too, and happens
  at the time that you chose.
- The clock stops at 19:00. If anyone in your tower is still waiting or riding then, the sentence
  over the towers says how many trips were unfinished.
- While a parking floor's menu is closed, only the arrows, Home, End and the Page keys choose a
  floor, and they first pause the clock. The page's own keys work there as they do elsewhere.

### Your list

- You can undo any one change, or all of them. Wherever a change's time is given, it has its seconds
  unless they're zero.
- A new parking floor replaces the entry just before it, if that parks the same car at the same
  second. It goes from the list too if it then changes nothing.
- "Apply from 7:00" replaces the changes so far with your present settings, and keeps those still to
  come. A send isn't a setting, so those made so far are dropped. The button is disabled while you
  have no setting to apply, even if your list has sends.
- Each tab keeps its own list and weekday until it's closed. A reload sets the clock to 8:35.

### Bring back

- "Bring back" restores the list that you had before the latest Undo, "Undo all", "Apply from 7:00"
  or row of openings. It leaves the clock and the weekday alone.
- It's offered until you use it, make a change that alters the list, or reload. Moving the clock,
  changing the weekday, comparing, saving or deleting a plan, and opening the list that you already
  have all leave the offer as it is.
- Openings in a row count as one, whether of plans or of the comparison's days, and the row lasts
  until its offer ends or is replaced. Nothing is offered once you've opened your way back to the
  list that you had before the first.

### Saved plans

- A plan is a copy of your whole list, with the changes still to come, and no weekday or clock. An
  empty list can't be saved. Plans outlast the browser, and every tab shows the same ones.
- A name is trimmed, and has 1 to 30 characters, counted as a reader would. Case is ignored, and
  "Unchanged" and "Your changes" are reserved. You can keep eight plans. Saving is also refused
  while the plans are loading, or if the browser won't store them. Every refusal says why.
- Replacing or deleting a plan asks first, and asks again if another tab has changed that plan
  meanwhile. A replaced plan takes the new spelling. Nothing else changes or removes a plan.
- Opening a plan replaces your list, and leaves the clock and the weekday alone. If the lists are
  the same, nothing changes. A plan that has been put out of order by hand is sorted when it's used.

### Comparing the week

- The rows are "Unchanged", each saved plan, and "Your changes" unless your list is empty or the
  same as a plan's. Comparing pauses the clock and alters nothing else, and the page's keys are off
  there.
- A weekday's figure is what the Waits tab gives at 19:00. The week's figures are over all of those
  trips, each counted once. A trip belongs to the part of the day in which it was called.
- A day is better or worse by its rounded percentage, and 0% is neither.
- Rows go by fewest complaints, and then by shortest unrounded average wait. In a tie "Unchanged"
  comes first, and the rest go by name, ignoring case and accents, with "Plan 2" before "Plan 10".
- A row has no figures until its five days and those of "Unchanged" have been run, and rows that are
  still running come last. The runs are in workers, and leaving stops them. A day that has been run
  is kept for that list until a reload.
- Choosing a weekday's figure opens that row's list as a plan is opened, sets the weekday, goes to
  19:00, and shows the Waits tab on that part of the day.

## Limits

- Holding D lists a switch of method for each repeat of the key.
- A plan's name may be made of characters that can't be seen.
- The page's keys are off while the focus is on "Weekday" or "Part of the day".
- Each arrow key on "Weekday" runs the day again, as one jump.
- A jump holds the page up while the day is run. With keypads and one car, a jump to 19:00 takes
  about 6 s, and so does opening that day from the comparison.
- A tab goes by the plans that it has heard of. So two saves within a few milliseconds could make a
  ninth plan, which is kept, or share a name without the question.
- A tenant's next trip may begin before the last has ended, since the same times in both towers
  matter more, and that tenant is then drawn twice. Measured over the five weekdays and both
  methods, with no sends, it happens to at most 719 trips a day with one car, 60 with two, and none
  with more.

## The code

    stet prove      # proves the claims
    stet test       # runs the tests, some of them in Chromium
    stet accept     # records the saved types in saved/, after a change to one
    stet release    # writes the site to site/dist

    SITE=site/dist slow/slider_keys.mjs    # times the slider's keys, which `stet test` doesn't

In site/src, a *step* is a change with its time, and a *plan* is a saved list of steps.

- rules/ has the simulation, with no vars or views. It builds up from a `Car` to a `Tower`, a `Day`
  of two towers, and a `Study` that can be run again. rules/for_proofs is never run. Keep each spec
  function and slow model apart from the code that it checks.
- In state/, session.stet holds the study, clock.stet plays it, and rewind.stet takes it back for
  the slider's keys. inspection.stet and overlay.stet have what's showing, and saved_work.stet and
  saved_plans.stet use the browser's storage.
- state/edits.stet has the list's edits. A new one only has to call `session.revise`, which first
  finishes any rewind. A picked assignment lapses by itself when the day is run again.
- app.stet is the frame, keys.stet has the shortcuts, and picture/ draws the towers. views/ has the
  panels, and views/parts has the pieces that they share.
- A module's tests lie beside it. Those that span several, such as sends.tests, are at the top with
  helpers.tests.

The page uses Stet's look, icons, data table, tabs, dialog, toasts, tooltips and shortcuts. It
leaves out extra/zoomable, since both towers should be seen whole, extra/panes, since the panels
gain nothing from more width, and widgets/menus, since a plain select does the job. The bids are a
bar chart, and the log, complaints and plans are lists of buttons, so they aren't data tables.
