// Why a new step can join the list, and a parking floor can replace the one before it, without
// running the day again. None of this is ever run.
import ../building { Trip }
import ../step {
  Step, count_finds_place, is_in_order, settings_after, steps_at, with_step, with_step_merged,
}
import ../tower { Tower }
import ../workday { day_end, day_start }
import ./lone_tower { after_change, after_steps, later_steps_wait, same_all_day, tower_at }

// The step belongs at this place in the list, and replaces the one before it.
spec fn merges_at(steps: [Step], step: Step, place: Int) -> Bool {
  is_in_order(steps)
    and place == steps.count(it => it.time <= step.time)
    and place > 0
    and step.replaces(steps[place - 1])
}

pub proof fn merged_list(steps: [Step], step: Step, place: Int) {
  require merges_at(steps, step, place)

  spec past = steps[..place - 1]
  claim with_step_merged(steps, step)
    == if settings_after(past).after(step.change) == settings_after(past) {
      past + steps[place..]
    } else {
      past + [step] + steps[place..]
    }

  count_finds_place(steps, step)
  prove steps.filter(it => it.time > step.time) == steps[place..]
}

// Listing a step, and making its change to the tower as it stands, is the same as running the day
// again with the new list. That holds whether or not it replaces a parking floor.
pub proof fn made_step_keeps_the_day(trips: [Trip], steps: [Step], step: Step) {
  require is_in_order(steps)

  spec merged = with_step_merged(steps, step)
  claim is_in_order(merged)
  claim if tower_at(step.time, trips, steps) is some(tower)
      and after_change(tower, step.change) is some(end) {
    identical(tower_at(step.time, trips, merged), some(end)) and every time in day_start..=day_end {
      identical(tower_at(time, trips, merged), tower_at(time, trips, with_step(steps, step)))
    }
  }

  spec place = steps.count(it => it.time <= step.time)
  count_finds_place(steps, step)
  if merges_at(steps, step, place) {
    merged_list(steps, step, place)
    if tower_at(step.time, trips, steps) is some(tower)
        and after_change(tower, step.change) is not none {
      merging_keeps_the_day(trips, steps, step, place)
    }
  } else {
    prove merged == with_step(steps, step)
    last_step_comes_last(trips, steps[..place], step, steps[place..])
  }
}

proof fn merging_keeps_the_day(trips: [Trip], steps: [Step], step: Step, place: Int) {
  require merges_at(steps, step, place)
  require tower_at(step.time, trips, steps) is some(tower)
    and after_change(tower, step.change) is not none

  spec merged = with_step_merged(steps, step)
  spec unmerged = with_step(steps, step)
  claim if tower_at(step.time, trips, steps) is some(tower) {
    identical(tower_at(step.time, trips, merged), after_change(tower, step.change))
  }

  claim every time in day_start..=day_end {
    identical(tower_at(time, trips, merged), tower_at(time, trips, unmerged))
  }

  spec past = steps[..place - 1]
  spec later = steps[place..]
  spec previous = steps[place - 1]
  count_finds_place(steps, step)
  merged_list(steps, step, place)
  prove steps == past + [previous] + later and unmerged == past + [previous] + [step] + later
  prove identical(tower_at(step.time, trips, merged), tower_at(step.time, trips, unmerged)) by {
    last_step_comes_last(trips, past, previous, later)
    last_step_comes_last(trips, past + [previous], step, later)
    last_step_comes_last(trips, past, step, later)
    prove (past + later).filter(it => it.time <= step.time) == past
    settings_follow_steps(step.time, trips, past + later)
    if tower_at(step.time, trips, past + later) is some(bare) {
      last_floor_wins(bare, previous, step)
    }
  }

  prove every second in day_start..=day_end {
    second == step.time or steps_at(second, merged) == steps_at(second, unmerged)
  } by {
    other_seconds_stay(second, past, previous, later)
    other_seconds_stay(second, past + [previous], step, later)
    other_seconds_stay(second, past, step, later)
  }

  prove every time in day_start..=day_end {
    identical(tower_at(time, trips, merged), tower_at(time, trips, unmerged))
  } by {
    same_all_day(time, step.time, trips, merged, unmerged)
  }
}

proof fn last_floor_wins(tower: Tower, first: Step, second: Step) {
  require second.replaces(first)
  claim if after_change(tower, first.change) is some(between)
      and after_change(between, second.change) is some(end) {
    identical(after_change(tower, second.change), some(end))
  }

  claim if after_change(tower, second.change) is some(end)
      and end.controller.settings == tower.controller.settings {
    identical(end, tower)
  }
}

// The last step so far is the last thing that has happened to a tower.
proof fn last_step_comes_last(trips: [Trip], past: [Step], step: Step, later: [Step]) {
  require every other in later { other.time > step.time }
  claim identical(
    tower_at(step.time, trips, past + [step] + later),
    if tower_at(step.time, trips, past + later) is some(tower) {
      after_change(tower, step.change)
    } else {
      none
    },
  )

  prove steps_at(step.time, past + [step] + later) == steps_at(step.time, past + later) + [step]

  if step.time > day_start {
    later_steps_wait(step.time - 1, trips, past + [step] + later, past + later)
  }
}

proof fn other_seconds_stay(time: Int, past: [Step], step: Step, later: [Step]) {
  claim time == step.time or steps_at(time, past + [step] + later) == steps_at(time, past + later)
}

// Only steps alter a tower's settings.
proof fn settings_follow_steps(time: Int, trips: [Trip], steps: [Step]) {
  require time >= day_start and is_in_order(steps)
  decreases time - day_start
  claim if tower_at(time, trips, steps) is some(tower) {
    tower.controller.settings == settings_after(steps.filter(it => it.time <= time))
  }

  spec past = steps.filter(it => it.time <= time - 1)
  proof second_follows_past(time, steps)
  if time > day_start { settings_follow_steps(time - 1, trips, steps) }
  prove every tower: Tower {
    if tower.controller.settings == settings_after(past)
        and after_steps(tower, steps_at(time, steps)) is some(end) {
      end.controller.settings == settings_after(past + steps_at(time, steps))
    }
  } by {
    steps_add_up(tower, past, steps_at(time, steps))
  }
}

proof fn steps_add_up(tower: Tower, past: [Step], steps: [Step]) {
  claim if tower.controller.settings == settings_after(past)
      and after_steps(tower, steps) is some(end) {
    end.controller.settings == settings_after(past + steps)
  }

  if steps.size > 0 { steps_add_up(tower, past, steps[..steps.size - 1]) }
}

proof fn second_follows_past(time: Int, steps: [Step]) {
  require is_in_order(steps)
  claim steps.filter(it => it.time <= time)
    == steps.filter(it => it.time <= time - 1) + steps_at(time, steps)

  if steps.size > 0 { second_follows_past(time, steps[..steps.size - 1]) }
}
