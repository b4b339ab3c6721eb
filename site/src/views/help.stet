// How to read the page.
import widgets/dialog
import widgets/shortcuts
import ../keys
import ../rules/bid { seconds_per_round_trip, seconds_per_stop }
import ../rules/car { capacity, halves_per_floor }
import ../rules/controller { worthwhile_saving }
import ../rules/plans { most_plans }
import ../rules/tower { busy_lobby_seconds }
import ../rules/workday { population }

pub view Help(on.close) {
  <dialog.Dialog class="help-dialog" aria-label="How it works" on.close={on.close()}>
    <div class="help" tabindex="-1" autofocus>
      <h2>"The towers"</h2>
      <p>
        "The same {population.with_commas()} people use both towers at the same moments, and your changes reach only yours. "
        "Each person wears the color of the floor that they work on. "
        "An amber arrow in a shaft is a call that its car has been given. Click one to see why."
      </p>
      <h2>"How a car is picked"</h2>
      <p>"Every car in service bids for a call, and the lowest cost wins. A bid adds up:"</p>
      <ul>
        <li>"{halves_per_floor} s for each floor that it has to travel to reach the caller."</li>
        <li>"{seconds_per_stop} s for each stop on the way."</li>
        <li>"{seconds_per_round_trip} s for each full load of {capacity} others to carry."</li>
        <li>"At a keypad, a charge for a floor that its group isn't already going to."</li>
      </ul>
      <p>
        "A call is bid again if its car is withdrawn or leaves full, or is sent to the lobby while the call is upstairs. "
        "A keypad's caller then keeps their place in line, so they may board sooner than the bid says. "
        "A lit button also moves to any car that has become {worthwhile_saving} s cheaper."
      </p>
      <p>
        "A button calls one car however many people are behind it, so free cars can sit upstairs while the lobby fills. "
        "They come down unasked only for {busy_lobby_seconds} seconds after a car has left it full, or if you park them there. "
        "Try parking cars in the lobby before crediting the keypads."
      </p>
      <h2>"Sending a car to the lobby"</h2>
      <p>
        "“To lobby” calls a car down just once. It answers no calls and takes nobody aboard on the way, but it still lets its riders off, and takes any who are going up to their floors first. "
        "Until they're off, its status counts them, as in “12 to drop, then lobby”. "
        "In the lobby it opens its doors, and then carries on with its duty. "
        "Meanwhile it still bids, counting its journey to the lobby first."
      </p>
      <p>
        "“Movers” or “Off” cancels a send. You can't send a car that's withdrawn, level with the lobby or already sent, and a send in your list does nothing if it finds the car so. "
        "A send isn't a setting, so “Apply from 7:00” drops those made so far, and keeps those still to come."
      </p>
      <h2>"Saving plans"</h2>
      <p>
        "Each change is listed with its time, which has seconds unless they're zero. "
        "“Save as plan” keeps a copy of your whole list of changes, with those still to come, but no weekday or clock. "
        "You can keep {most_plans} plans. They stay in this browser after you close it, and all of its tabs share them. "
        "Opening one replaces your list, and “Bring back” reverses that. "
        "If you open several plans or days in a row, it gives the list that you had before the first. "
        "To change a plan, save under its name again."
      </p>
      <h2>"Comparing the week"</h2>
      <p>
        "One day can mislead. “Compare the week” runs the unchanged tower, each plan and your own list from Monday to Friday, with each change at its own time. "
        "That takes a while, and you can leave at any moment."
      </p>
      <p>
        "A day's figure is the average wait that the Waits tab gives at 19:00, for the part of the day that you pick. "
        "The week's figures are over all five days' trips. A day is better or worse by its percentage against the unchanged tower, and 0% is neither. "
        "The row with the fewest complaints comes first, and a tie goes to the shorter average wait."
      </p>
      <p>
        "Looking changes nothing. Choosing a day's figure opens that row's changes on that day, at 19:00."
      </p>
      <h2>"Keys"</h2>
      <shortcuts.Sheet commands={keys.commands}/>
      <p>
        "On the chart's slider, an arrow key moves the clock by a minute. "
        "Going back runs the day again, so the towers follow once you stop pressing. Whatever you do next happens at the time that you chose."
      </p>
      <p>
        "The keys above work on a parking floor too. There the arrows, Home, End and the Page keys pause the clock and choose a floor, and no letter does."
      </p>
      <button class="primary" on.click={on.close()}>"Close"</button>
    </div>
  </dialog.Dialog>
}
