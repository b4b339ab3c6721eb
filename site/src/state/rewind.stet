// Going back with the slider's keys. That runs the day again, which takes far longer than a key
// does to repeat, so it's done on the side, and the next press interrupts it.
import ../rules/workday { minute }
import ./session

// A key that's held down repeats sooner than this, so no run begins until she lets go.
const key_repeat_gap = 50ms

// The page can't hear a key or draw while the day runs, so the run stops for it this often.
const longest_stretch = 100ms

// Any wait at all gives the browser its turn, and a longer one would only slow the run.
const rest = 1ms

// The earlier time that the keys have chosen, while the clock has yet to get there.
pub var goal: Int? = none

pub fn head_for(time: Int) { @goal = time }

pub fn cancel() { @goal = none }

// Gets there at once, in one jump, because she's about to do something at that time.
pub fn finish() {
  time = @goal else return
  @goal = none
  session.jump_to(time)
}

task reach_goal {
  restart on @goal

  time = @goal else return
  await sleep(key_repeat_gap)
  var rerun = session.study.rewound(), rested_at = Clock.monotonic()
  while rerun.day.now() < time {
    rerun.go_to(min(rerun.day.now() + minute, time))
    if Clock.monotonic() - rested_at > longest_stretch {
      await sleep(rest)
      rested_at = Clock.monotonic()
    }
  }

  @goal = none
  session.jump_into(rerun)
}
