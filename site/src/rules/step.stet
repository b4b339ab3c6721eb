// A step is a change with the time at which it's made. This also has what the proofs need to know
// about a list of them.
import json { Json }
import ./settings { Change, Settings }
import ./workday { day_start }

pub data Step { time: Int, change: Change } where time >= day_start
Step is Json

// Whether this step would leave nothing of the one just before it.
pub fn Step.replaces(self, previous: Step) -> Bool {
  @time == previous.time
    and @change is :duty(car, :parked(_))
    and previous.change is :duty(other, :parked(_))
    and car == other
}

pub spec fn is_in_order(steps: [Step]) -> Bool {
  every later in 0..steps.size {
    every earlier in 0..later { steps[earlier].time <= steps[later].time }
  }
}

pub spec fn steps_at(time: Int, steps: [Step]) -> [Step] { steps.filter(step => step.time == time) }

// The settings that these steps lead to, from those that a day starts with.
pub spec fn settings_after(steps: [Step]) -> Settings {
  last = steps.last() else return Settings()
  settings_after(steps[..steps.size - 1]).after(last.change)
}

// A new step comes after any others of the same second.
pub spec fn with_step(steps: [Step], step: Step) -> [Step] {
  steps.filter(it => it.time <= step.time) + [step] + steps.filter(it => it.time > step.time)
}

// The same, except that a parking floor takes the place of the car's last one, if that's just
// before it and in the same second. It's then left out if the settings would be the same without
// it.
pub spec fn with_step_merged(steps: [Step], step: Step) -> [Step] {
  past = steps.filter(it => it.time <= step.time)
  if step.change is :duty(car, :parked(_))
      and past.last() is some(last)
      and last.change is :duty(_, :parked(floor))
      and last == Step { time: step.time, change: :duty(car, :parked(floor)) } {
    kept = past[..past.size - 1]
    is_needed = settings_after(kept + [step]) != settings_after(kept)
    return kept + (if is_needed { [step] } else { [] }) + steps.filter(it => it.time > step.time)
  }

  with_step(steps, step)
}

pub proof fn count_finds_place(steps: [Step], step: Step) {
  require is_in_order(steps)

  spec place = steps.count(it => it.time <= step.time)
  claim every i in 0..steps.size { (i < place) == (steps[i].time <= step.time) }
  claim with_step(steps, step) == steps[..place] + [step] + steps[place..]
}

pub proof fn step_joins_its_second(steps: [Step], step: Step, time: Int) {
  about steps_at(time, with_step(steps, step))
  claim steps_at(time, with_step(steps, step)) == steps_at(time, steps) + steps_at(time, [step])

  prove steps_at(time, steps.filter(it => it.time <= step.time))
    == if time <= step.time { steps_at(time, steps) } else { [] }
  prove steps_at(time, steps.filter(it => it.time > step.time))
    == if time > step.time { steps_at(time, steps) } else { [] }
}
