// Plays the day, pauses it, and moves it to another time.
import ../rules/workday { hour }
import ./rewind
import ./session

// How many simulated seconds pass in a real one.
pub const speeds: List<Int> = [1, 10, 60, 300]

pub var is_playing = not Window.matches_media("(prefers-reduced-motion: reduce)")
pub var speed = 10

// The simulation moves in whole seconds. The picture trails it by this much of one, to move
// smoothly.
pub var lag = 0.0

// The time that she last asked for. The study may still be on its way back to it.
pub live chosen_time = rewind.goal else session.now

task run_clock {
  run while @is_playing and rewind.goal is none

  var last_frame = await Window.next_frame()
  while not session.is_over {
    frame = await Window.next_frame()

    // A hidden tab gets no frames, so a long gap counts as a short one.
    play_for(min(frame - last_frame, 250.0) / 1000.0 * F64(@speed))
    last_frame = frame
  }

  pause()
}

fn play_for(seconds: F64) {
  ticks = (seconds - @lag).ceil().to_int_clamped(0, hour)
  @lag += F64(ticks) - seconds
  if ticks > 0 { session.let_pass(ticks) }
}

pub fn pause() {
  @is_playing = false
  @lag = 0.0
}

// Playing a day that's over starts it again.
pub fn play_or_pause() {
  rewind.finish()
  if @is_playing { return pause() }
  if session.is_over { go_to(session.opening_time) }
  @is_playing = true
}

pub fn advance_one_second() {
  pause()
  go_to(@chosen_time + 1)
}

pub fn set_speed(chosen: Int) { @speed = chosen }

pub fn go_to(time: Int) {
  rewind.cancel()
  session.jump_to(time)
  if session.is_over { pause() }
}

// The same for a key that may repeat, which can't wait for the day to be run again.
pub fn go_by_key_to(time: Int) {
  if time < session.now { rewind.head_for(time) } else { go_to(time) }
}
