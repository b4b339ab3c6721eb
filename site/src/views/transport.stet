// The clock, and the buttons that run it.
import icons { Icon }
import ../rules/workday { Weekday }
import ../state/clock
import ../state/session
import ../words

pub view Transport() {
  <div class="transport">
    <select aria-label="Weekday" value={session.weekday} on.change={session.set_weekday(value)}>
      for weekday in Weekday.all { <option value={weekday.name}>{weekday.label}</option> }
    </select>
    <p class="clock" role="timer" aria-label="Time of day">{words.exact_clock(session.now)}</p>
    <button class="primary play" on.click={clock.play_or_pause()}>
      if clock.is_playing {
        <Icon name={icons.pause}/>"Pause"
      } else if session.is_over {
        <Icon name={icons.rotate_ccw}/>"Replay"
      } else {
        <Icon name={icons.play}/>"Play"
      }
    </button>
    <div class="segmented" role="group" aria-label="Speed">
      for speed in clock.speeds {
        <button aria-pressed={clock.speed == speed} on.click={clock.set_speed(speed)}>
          "{speed}×"
        </button>
      }
    </div>
  </div>
}
