# Elevator Bank Console

The tenants are complaining about the elevators. What would help? This page runs a workday in two
cutaway towers, each with six cars and fifteen floors above its lobby. The same 1,200 people use
both. You change one, and the other shows what would have happened if you hadn't.

    stet run --watch    # serves the page at http://127.0.0.1:8080
    stet prove          # proves the claims
    stet test           # runs the tests, a few of them in Chromium
    stet release        # writes the site to site/dist

It's written in Stet, whose pages are experimental. It has been tried only in Chromium.

## Using it

- **Change your tower** on the left. Switch between up and down buttons and lobby keypads, park a
  car at a floor, give one to the movers, or turn one off.
- **Ask why.** "Why this car?" shows every car's bid for a call, and what each bid was made of.
  Pick an assignment from the log, click an amber arrow in a shaft, or start from a complaint.
- **Compare** the figures over the towers, the chart below them, and the Waits tab.
- **Move the clock** by dragging along the chart. Your changes keep their times, so going back
  plays them again. You can undo any one, apply your settings from 7:00, or try another weekday.

Nothing is saved, so a reload starts afresh. The tenants and the timings are invented, and the
results aren't a forecast for any real building.

## Where the brief was open

- A parked car still answers calls, and goes back to its floor when it's free. Only the movers'
  cars and those that are off count as withdrawn.
- A withdrawn car first delivers whoever is aboard. The last car in service can't be withdrawn,
  since its calls would have nowhere to go.
- Only the lobby has keypads. When the method is switched, everyone in the lobby calls again.
- People at a button take any car in service that stops for their direction. People at a keypad
  take only their own, and are given a car again if it leaves full.
- A wait runs from calling to stepping in. Someone who is still waiting counts for their wait so
  far, even when the day stops at 19:00. A wait of a minute or more is a complaint.

## The rules that it keeps

These are proved, for any trips and any changes. The claims are in site/src/rules.

| Rule | Claims in |
|-|-|
| A car never turns round or moves backward while it carries someone bound farther, and never carries anyone past their floor. | car.stet, tower.stet |
| A car never holds more than twelve people, and its doors are never open between floors. | car.stet |
| No call is ever assigned to a withdrawn car. Withdrawing one keeps every call, with all of its people, and is never refused while another car is in service. | controller.stet, settings.stet |
| Both towers receive the same trips, in the same order, each at its own second, and none is skipped. | day.stet, tower.stet |
| Your changes never touch the second tower. | day.stet |
| Every car in service bids for a call, and none has a lower total than the winner. A total is the sum of its parts. | dispatch.stet, bid.stet |

These are only tested:

- Everyone gets to their floor in the end, and nobody goes missing between a landing and a car.
  That's tried on generated crowds and changes, and on five whole days.
- The routes, loads and costs that go into a bid, which are estimates.
- Parking, the movers' shuttle, and switching the method.
- Going back in time, and then forward, gives just what you saw before.
- The averages and the complaints, and all that the page draws and says. Page tests read back its
  figures, lists, chart and towers.

## The code

In site/src, rules/ has the simulation, with no vars or views. It builds up from a `Car` to a
`Tower`, a `Day` of two towers, and a `Study` that can be run again. session.stet has the page's
state, picture/ draws the towers, and views/ has the panels.

The page uses Stet's look, icons, data table, tabs, dialog, toasts, tooltips and shortcuts. It
leaves out these:

- extra/zoomable, since the point of the picture is to see both towers whole at once.
- extra/panes, since the side panels gain nothing from more width, and are stacked on a phone.
- widgets/menus, since the options are plain text, which the browser's own select shows.
- The data table for the bids, the log and the complaints. The first is a bar chart, and the others
  are lists of buttons in a fixed order.
