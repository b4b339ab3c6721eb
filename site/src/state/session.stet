// The state that the whole page shares: the study, and the clock that drives it.
import json { Json }
import storage
import widgets/toasts
import ../reasons
import ../rules/settings { Change }
import ../rules/step { Step }
import ../rules/study { Study }
import ../rules/workday { Weekday, day_end, hour, minute, trips_for }

// How many simulated seconds pass in a real one.
pub const speeds: List<Int> = [1, 10, 60, 300]

// The page opens as the morning rush is building.
pub const opening_time = 8 * hour + 35 * minute

// All that she has made. The rest of a study can be worked out from it.
data Work { weekday: Weekday = :monday, steps: List<Step> = [] }
Work is Json

// Each tab keeps its own, so that she can compare two plans side by side.
live saved = storage.slot("work", Work {}, area: :session)

pub var weekday = @saved.value.weekday
pub var study = opening_study(@saved.value)
pub var is_playing = not Window.matches_media("(prefers-reduced-motion: reduce)")
pub var speed = 10

// The simulation moves in whole seconds. The picture trails it by this much of one, to move
// smoothly.
pub var lag = 0.0

// An earlier time that the slider's keys have chosen, while the clock has yet to get there.
pub var goal: Int? = none

// How many times the clock has been moved by hand, for views that only follow it now and then.
pub var jumps = 0

pub live now = @study.day.now()
pub live is_over = @now == day_end
pub live settings = @study.day.yours.controller.settings
live work = Work { weekday: @weekday, steps: @study.steps }

fn opening_study(earlier: Work) -> Study {
  var opening = Study(trips_for(Int(earlier.weekday)), steps: earlier.steps)
  opening.go_to(opening_time)
  opening
}

task save_work {
  restart on @work

  if @work != @saved.value { @saved.set(@work) }
}

task run_clock {
  run while @is_playing and @goal is none

  var last_frame = await Window.next_frame()
  while not @is_over {
    frame = await Window.next_frame()

    // A hidden tab gets no frames, so a long gap counts as a short one.
    let_pass(min(frame - last_frame, 250.0) / 1000.0 * F64(@speed))
    last_frame = frame
  }

  pause()
}

fn let_pass(seconds: F64) {
  ticks = (seconds - @lag).ceil().to_int_clamped(0, hour)
  @lag += F64(ticks) - seconds
  if ticks > 0 { @study.go_to(@now + ticks) }
}

pub fn pause() {
  @is_playing = false
  @lag = 0.0
}

// Playing a day that's over starts it again.
pub fn play_or_pause() {
  catch_up()
  if @is_playing { return pause() }
  if @is_over { go_to(opening_time) }
  @is_playing = true
}

pub fn step() {
  catch_up()
  pause()
  go_to(@now + 1)
}

pub fn set_speed(chosen: Int) { @speed = chosen }

pub fn go_to(time: Int) {
  @goal = none
  @study.go_to(time)
  @jumps += 1
  if @is_over { pause() }
}

// Going back runs the day again, which takes far longer than a key does to repeat. So this leaves
// that to `reach_goal`, which the next press interrupts.
pub fn head_for(time: Int) {
  if time < @now { @goal = time } else { go_to(time) }
}

task reach_goal {
  restart on @goal

  time = @goal else return

  // A key that's held down repeats sooner than this.
  await sleep(50ms)
  var rerun = @study.rewound(), rested_at = Clock.monotonic()
  while rerun.day.now() < time {
    rerun.go_to(min(rerun.day.now() + minute, time))
    if Clock.monotonic() - rested_at > 100ms {
      await sleep(1ms)
      rested_at = Clock.monotonic()
    }
  }

  @study = rerun
  go_to(time)
}

// Whatever she does after the keys has to happen at the time that they chose.
pub fn catch_up() {
  if @goal is some(time) { go_to(time) }
}

pub fn make(change: Change) {
  catch_up()
  logged = @study.day.yours.controller.decisions.size
  @study.make(change)

  // The only decisions that a change of duty leads to are those that move the car's calls.
  heirs = @study.day.yours.controller.decisions[logged..].map(decision => decision.choice.car)
  if change is :duty(car, _) and not heirs.is_empty() {
    toasts.show(reasons.handover_text(car, heirs))
  }
}

pub fn replace_steps(take steps: List<Step>) {
  catch_up()
  @study.replace_steps(steps)
}

pub fn apply_from_start() {
  catch_up()
  replace_steps(@study.steps_for_whole_day())
}

pub fn open(steps: [Step]) {
  catch_up()
  @study.open(steps)
}

pub fn remove_step(place: Int) {
  var steps = @study.steps
  _ = steps.remove(place)
  replace_steps(steps)
}

pub fn bring_back() {
  catch_up()
  @study.bring_back()
}

pub fn set_weekday(chosen: Weekday) {
  catch_up()
  @weekday = chosen
  @study.replace_trips(trips_for(Int(chosen)))
}
