# Elevator Bank Console

The tenants are complaining about the elevators. What would help? This page runs a workday in two
cutaway towers, each with six cars and fifteen floors above its lobby. The same 1,200 people use
both. You change one, and the other shows what would have happened if you hadn't.

    stet run --watch    # serves the page at http://127.0.0.1:8080
    stet prove          # proves the claims
    stet test           # runs the tests, a few of them in Chromium
    stet release        # writes the site to site/dist

    SITE=site/dist slow/slider_keys.mjs    # times the slider's keys, in about two minutes

It's written in Stet, whose pages are experimental. It has been tried only in Chromium.

## Using it

- **Change your tower** on the left. Switch between up and down buttons and lobby keypads, park a
  car at a floor, give one to the movers, turn one off, or send one to the lobby just once.
- **Ask why.** "Why this car?" shows every car's bid for a call, and what each bid was made of.
  Pick an assignment from the log, click an amber arrow in a shaft, or start from a complaint.
- **Compare** the figures over the towers, the chart below them, and the Waits tab.
- **Move the clock** by dragging along the chart. Your changes keep their times, so going back
  plays them again. You can undo any one, apply your settings from 7:00, or try another weekday.
  Applying from 7:00 replaces the changes so far, and keeps those that are still to come.
  After a slip, press "Bring back".
- **Save your list as a plan,** below the list, and **compare the week** to see every plan from
  Monday to Friday. Choose a day's figure there to open that day.

The tenants and the timings are invented, and the results aren't a forecast for any real building.

## Its rules, where the brief was open

- Free cars don't return to the lobby by themselves, even in the morning. That's the building that
  the tenants complain about, and parking is yours to try. The one exception is that for 20 seconds
  after a car leaves the lobby full, free cars that run as usual head down to it.
  **Try parking cars in the lobby before crediting the keypads.** From 7:00 on Monday, keypads cut
  the morning's average wait from 75 s to 17 s, but parking three cars there cuts it to 22 s.
- A tenant's next trip may begin before the last has ended, since the same times in both towers
  matter more. That tenant is then drawn twice. Over the five weekdays and both methods, it happens
  to at most 719 trips a day with one car all day, 60 with two, and none with three or more.
- A parked car still answers calls, and goes back to its floor when it's free. Only the movers'
  cars and those that are off count as withdrawn.
- A new parking floor replaces the entry just before it, if that parks the same car at the same
  second, and goes from the list if it then changes nothing.
- While a parking floor's menu is closed, only the arrows, Home, End and the Page keys choose a
  floor, and they first pause the clock. The page's own keys work there as they do elsewhere.
- Wherever a change's time is given, it has its seconds unless they're zero.
- A withdrawn car first delivers whoever is aboard. The last car in service can't be withdrawn,
  since its calls would have nowhere to go.
- Only the lobby has keypads. When the method is switched, everyone in the lobby calls again. Those
  are new calls, so the log doesn't link them to the old ones.
- People at a button take any car in service that stops for their direction. People at a keypad
  take only their own, and are given a car again if it leaves full.
- A keypad's caller who is given a car again keeps their place in line. The bid still counts all of
  that car's callers as "others to carry". If the winning bid has that part, the page adds that they
  may board sooner.
- A wait runs from calling to stepping in. Someone who is still waiting counts for their wait so
  far. A wait of a minute or more is a complaint.
- Going back runs the day again. With the slider's keys the playhead moves at once, and the clock
  and the towers follow when that run is done, which takes about as long as one drag. A running
  clock waits meanwhile. Whatever you do next happens at the time that you chose, and waits for it.
- The clock stops at 19:00. If anyone in your tower is still waiting or riding then, the sentence
  over the towers says how many trips were unfinished.
- Each tab keeps its own changes and weekday until it's closed. A reload sets the clock to 8:35.
- "Bring back" reverses the latest Undo, "Undo all", "Apply from 7:00" or row of openings, and
  leaves the clock and the weekday alone. It's offered until you use it, make a change that alters
  the list, or reload.

### Sending a car to the lobby

- A sent car answers no calls and takes nobody aboard on the way. In the lobby it opens its doors,
  even if nobody is there, and then carries on with its duty.
- **A sent car with people aboard doesn't go straight down.** It still lets each of them off at
  their floor, and takes those who are going up first, since no car may reverse on them or carry
  them past. Like any car, it turns round only at a floor, and doors that are opening open fully.
- While it has riders for any floor but the lobby, its status counts them, as in "12 to drop, then
  lobby". Otherwise it's "On its way to the lobby", until it's level with the lobby.
- Its calls upstairs are bid for again at once, and it keeps those in the lobby. It bids as an empty
  car in the lobby would, plus the travel and stops on its way there, and the stop there for a
  caller upstairs. So it may win a call back, which it answers after the lobby.
- Withdrawing it cancels the send, and nothing else does. A car can't be sent while it's withdrawn,
  level with the lobby or already sent. A listed send that finds it so does nothing, and has no mark.
- A send isn't a setting. "Apply from 7:00" drops those made so far, and keeps those to come. That
  button is still disabled while you have no setting to apply, even if your list has sends.

### Saved plans

- A plan is a copy of your whole list, with the changes still to come, and no weekday or clock. An
  empty list can't be saved. Plans outlast the browser, and every tab shows the same ones.
- A name is trimmed, and has 1 to 30 characters, counted as a reader would. Case is ignored, and
  "Unchanged" and "Your changes" are reserved. You can keep eight plans. Every refusal says why.
- Replacing or deleting a plan asks first, and asks again if another tab has changed that plan
  meanwhile. A replaced plan takes the new spelling. Nothing else changes or removes a plan.
- Opening a plan replaces your list, and leaves the clock and the weekday alone. If the lists are
  the same, nothing changes, not even the offer of "Bring back".
- Openings in a row count as one, whether of plans or of the comparison's days. "Bring back" gives
  the list that you had before the first, and isn't offered if you've opened your way back to it.
  The row lasts until that offer ends or is replaced, so moving the clock, changing the weekday,
  comparing, and saving or deleting a plan don't break it.

### Comparing the week

- The rows are "Unchanged", each saved plan, and "Your changes" unless your list is empty or the
  same as a plan's. Comparing pauses the clock, and alters nothing else. The page's keys are off.
- A weekday's figure is what the Waits tab gives at 19:00. The week's figures are over all of those
  trips, each counted once. A trip belongs to the part of the day in which it was called.
- A day is better or worse by its rounded percentage, and 0% is neither.
- Rows go by fewest complaints, and then by shortest unrounded average wait. In a tie "Unchanged"
  comes first, and the rest go by name, ignoring case and accents, with "Plan 2" before "Plan 10".
- A row has no figures until its five days and those of "Unchanged" have been run, and rows that
  are still running come last. The runs are in workers, and leaving stops them. A day that has been
  run is kept for that list until a reload.
- Choosing a weekday's figure opens that row's list as a plan is opened, sets the weekday, goes to
  19:00, and shows the Waits tab on that part of the day. That day is run again on the page, as for
  any jump to 19:00, which holds it up for about 6 s with keypads and one car.

## The rules that it keeps

These are proved, for any trips and any changes. The claims are in site/src/rules.

| Rule | Claims in |
|-|-|
| A car never turns round or moves backward while it carries someone bound farther, and never carries anyone past their floor. | car.stet, tower.stet |
| A car never holds more than twelve people, and its doors are never open between floors. | car.stet |
| A withdrawn car never has a call, and nobody boards it. Withdrawing a car keeps every call, with all of its people, and is never refused while another car is in service. | controller.stet, tower.stet, settings.stet, study.stet |
| A sent car takes nobody aboard until its doors start to open in the lobby, or it's withdrawn. Nothing else ends a send, and no car is ever sent by itself. | car.stet, tower.stet |
| On its way, a sent car starts to open its doors only at a rider's floor, and sets off upward only with a rider who is going up. | tower.stet |
| A send takes effect unless the car is withdrawn, level with the lobby or already sent. The car's calls upstairs are assigned again in that second, perhaps to it. No other call moves, and every call keeps its people. | tower.stet, controller.stet, study.stet |
| No trip goes missing, or is in two places. Its rider is on one call from their own floor until they board, and then in that car until they arrive. | tower.stet |
| The times at which someone boards and arrives are written once, as they step through open doors at the right floor. | tower.stet |
| Both towers receive the same trips, in the same order, each at its own second, and none is skipped. | day.stet, tower.stet |
| Your changes never touch the second tower. It depends only on the day's trips and the time. | study.stet, day.stet |
| Your tower is always what you'd get by running the day straight through, with each listed change made once, at its own time. So going back and then forward gives just what you saw before. | study.stet |
| A change sets just what it names, at once, and joins the list unless it's refused or changes nothing. Moving the clock or changing the weekday keeps the list. | study.stet, settings.stet |
| A parking floor replaces the entry before it only if that parks the same car at the same second. If it then changes nothing, it goes too. Either way, the day runs as it would have with both entries. | study.stet, parking.stet |
| "Bring back" restores exactly the list that was last replaced, and leaves the clock and the weekday alone. The offer ends when you use it or make a change that alters the list, and not when you move the clock or change the weekday. | study.stet |
| "Apply from 7:00" lists changes at 7:00 that add up to your present settings. It drops the sends so far, and leaves the changes still to come as they were. | study.stet |
| Every car in service bids for a call, and none has a lower total than the winner. A total is the sum of its parts, and each open call is with the car that won it. | dispatch.stet, bid.stet, controller.stet |
| As the day runs, no assignment in the log is altered or dropped. Someone who boards keeps the assignment of the call that they were on. | tower.stet |
| For any span of the day, these are right for the people who called in it: the number of trips, their total wait and total length, the longest wait, the complaints and the unfinished trips. | waits.stet |
| The list of complaints has the longest waits, worst first. | waits.stet |
| A plan passes the check for saving unless its list is empty, its name is empty, too long or reserved, or it would be a ninth. | plans.stet |
| Opening a plan sets the list, and leaves the clock and the weekday alone. If the lists are the same, nothing changes. | study.stet |
| However many lists you open in a row, "Bring back" gives the one that you had before the first, or isn't offered if you have that one again. Moving the clock or changing the weekday doesn't break the row. An Undo, "Apply from 7:00", "Bring back" or a change that alters the list does. | study.stet |
| A weekday's figures are those of the tower that you'd have at 19:00, with that list on that day. A week has figures once that same list has been run on all five days, and not before. Its totals count each day once. | week.stet, study.stet |
| The lists to compare are "Unchanged", every plan, and yours unless it's empty or a plan's. Sorting the rows loses none. They go by fewest complaints, and then by least total wait, with "Unchanged" first in a tie. | ranking.stet |

### Where the proofs stop

- They're about code that runs to its end. None says that the page never panics or hangs, or that a
  car ever comes.
- They cover the rules, and not the page that uses them. What the page passes to the rules, such as
  a weekday's trips or the list after an Undo, is only tested. So is what it does with their
  answers. The one exception is in app.stet, which claims that the page calls `catch_up` before it
  alters your list or your weekday.
- A plan that passes the check is still refused while the plans are loading, or if the browser won't
  store them.
- Those on opening a plan and on a weekday's figures are for lists in order of time, which yours
  always is. A plan that has been put out of order by hand is sorted when it's used.
- "Running the day straight through" is the model in lone_tower.stet. It runs the real `Tower`, so
  it says when each trip and change is taken in, and not that the cars then do well.

### Only tested

- Everyone gets to their floor in the end. That's tried on generated crowds and changes, on five
  whole days, on a day with three cars off, and on one car with all 1,200 people calling at once.
  The clock still stops at 19:00, whoever is left waiting.
- The routes, loads and costs that go into a bid, which are estimates, and which calls it counts.
  That includes a sent car's journey to the lobby.
- That the bids in the log were made for that very call, from where the cars then stood, and that a
  complaint opens its own assignment.
- That a sent car does reach the lobby, opens its doors fully, and then carries on with its duty.
- Parking, the movers' shuttle, who may take which car, and the order in which people board.
- When a call moves because its car is full or another is better, and the reason that's logged.
- That a change which is marked as skipped is one that the tower really refused.
- The averages and percentages, the days better and worse, and the invented trips of each weekday.
- That a saved plan changes only when you replace or delete it. That's tried with two tabs, which
  also save together and change a plan while the other is asking about it. A tab goes by the plans
  that it has heard of, so two saves within a few milliseconds could make a ninth plan, which is
  kept, or share a name without the question.
- Trimming a plan's name, the order by name, and the sentence that names the best plan.
- That each list to compare gets a row, with its own week, and that those rows are then sorted.
- That looking at the comparison alters nothing, and that the page shows the same figures there as
  in the Waits tab. That it keeps answering, and says so if its worker won't load, was tried by hand.
- That a weekday and a list give the same assignments and waits from one version to the next. One
  list's, from before there were sends, are recorded for all five days, and a plan in the form that
  was saved then is opened. The figures above on overlapping trips were only measured, with no sends.
- That the slider's keys lose no press, and leave the page as a drag would, whatever you do next.
  How soon it catches up is timed by the script in slow/, which `stet test` doesn't run.
- That comparing, and saving or deleting a plan, don't break a row of openings.
- That your changes and weekday come back after a reload, and the offer of "Bring back" doesn't.
- What each control does, and all that the page draws and says. Page tests read back its figures,
  lists, chart and towers.

### Checked as it runs

A trip goes between two different floors, and no trip or change comes before 7:00. Someone calls in
each part of every weekday. Indexes and sums are guarded too, wherever they aren't proved safe.

## The code

In site/src, rules/ has the simulation, with no vars or views. It builds up from a `Car` to a
`Tower`, a `Day` of two towers, and a `Study` that can be run again. Its lone_tower.stet,
parking.stet and queue.stet are only for the proofs. session.stet has the page's state and saves it,
saved_plans.stet keeps the plans, picture/ draws the towers, and views/ has the panels and the
comparison. `stet accept` records the saved types in saved/.

The page uses Stet's look, icons, data table, tabs, dialog, toasts, tooltips and shortcuts. It
leaves out these:

- extra/zoomable, since the point of the picture is to see both towers whole at once.
- extra/panes, since the side panels gain nothing from more width, and are stacked on a phone.
- widgets/menus, since the options are plain text, which the browser's own select shows.
- The data table for the bids, the log, the complaints and the saved plans. The first is a bar
  chart, and the others are lists of buttons in a fixed order.
