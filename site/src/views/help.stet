// How to read the page.
import widgets/dialog
import widgets/shortcuts
import ../keys
import ../rules/bid { seconds_per_round_trip, seconds_per_stop }
import ../rules/car { capacity, steps_per_floor }
import ../rules/controller { worthwhile_saving }
import ../rules/tower { busy_lobby_seconds }
import ../rules/workday { population }

pub view Help(on.close) {
  <dialog.Dialog class="help-dialog" aria-label="How it works" on.close={on.close()}>
    <div class="help" tabindex="-1" autofocus>
      <h2>"The towers"</h2>
      <p>
        "The same {population.with_commas()} people use both towers at the same moments, and your changes reach only yours. "
        "Each person wears the color of the floor that they work on. "
        "An amber arrow in a shaft is a call that its car has been given. Click one to see why."
      </p>
      <h2>"How a car is picked"</h2>
      <p>"Every car in service bids for a call, and the lowest cost wins. A bid adds up:"</p>
      <ul>
        <li>"{steps_per_floor} s for each floor that it has to travel to reach the caller."</li>
        <li>"{seconds_per_stop} s for each stop on the way."</li>
        <li>"{seconds_per_round_trip} s for each full load of {capacity} others to carry."</li>
        <li>"At a keypad, a charge for a floor that its group isn't already going to."</li>
      </ul>
      <p>
        "A call is bid again if its car is withdrawn or leaves full. "
        "A keypad's caller then keeps their place in line, so they may board sooner than the bid says. "
        "A lit button also moves to any car that has become {worthwhile_saving} s cheaper."
      </p>
      <p>
        "A button calls one car however many people are behind it, so free cars can sit upstairs while the lobby fills. "
        "They come down unasked only for {busy_lobby_seconds} seconds after a car has left it full, or if you park them there. "
        "Try parking cars in the lobby before crediting the keypads."
      </p>
      <h2>"Keys"</h2>
      <shortcuts.Sheet commands={keys.commands}/>
      <button class="primary" on.click={on.close()}>"Close"</button>
    </div>
  </dialog.Dialog>
}
