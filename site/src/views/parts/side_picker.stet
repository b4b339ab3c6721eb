// Chooses which tower's decisions and complaints are shown.
import ../../rules/day { Side }
import ../../state/inspection

pub view SidePicker() {
  <div class="segmented" role="group" aria-label="Tower to inspect">
    for side in Side.all {
      <button
        class="small"
        aria-pressed={inspection.side == side}
        on.click={inspection.follow(side)}
      >
        {side.label}
      </button>
    }
  </div>
}
