// A day, and the changes that the manager has made to it. A day depends on nothing else, so going
// back in time, or taking a change back, is just a matter of running it again from the start.
import ./building { Trip, car_count }
import ./day { Day }
import ./settings { Change, Settings }
import ./workday { day_end, day_start }

pub data Step { time: Int, change: Change }

// The steps are in order of time. Those up to the present have been applied to the day.
pub type Study { pub readonly day: Day, pub readonly steps: List<Step> = [] }

pub fn Study.new(trips: List<Trip>) -> Study { Study { day: Day(trips, day_start) } }

// Moves the clock, in either direction.
pub fn Study.go_to(edit self, time: Int) {
  goal = time.clamp(day_start, day_end)
  if goal < @day.now() { @restart(copy @day.trips) }
  while @day.now() < goal {
    @day.tick()
    @apply_due_steps()
  }
}

// Makes a change now. One that's refused, or that changes nothing, isn't kept.
pub fn Study.make(edit self, change: Change) {
  settings = @day.yours.controller.settings
  if settings.after(change) == settings { return }

  now = @day.now()
  @steps.insert(@steps.count(step => step.time <= now), Step { time: now, change })
  @day.apply(change)
}

// Runs the day up to the present again, as if these had been the changes.
pub fn Study.replace_steps(edit self, steps: [Step]) {
  @steps = steps.sorted_by(step => step.time)
  @replace_trips(copy @day.trips)
}

// Runs the day up to the present again, with other people and the same changes.
pub fn Study.replace_trips(edit self, trips: List<Trip>) {
  now = @day.now()
  @restart(trips)
  @go_to(now)
}

// The steps that would have given her tower its present settings since the start of the day.
pub fn Study.steps_for_whole_day(self) -> List<Step> {
  settings = @day.yours.controller.settings
  var changes: List<Change> = [:method(settings.method)]
  for car in 0..car_count { changes.push(:duty(car, settings.duties[car])) }
  changes.retain(change => Settings().after(change) != Settings())
  changes.map(change => Step { time: day_start, change })
}

// A step is skipped if the ones before it have since been altered, so that it would now withdraw
// the last car.
pub fn Study.is_skipped(self, place: Int) -> Bool {
  var settings = Settings()
  for step in @steps[..place] { settings = settings.after(step.change) }
  not settings.allows(@steps[place].change)
}

fn Study.restart(edit self, trips: List<Trip>) {
  @day = Day(trips, day_start)
  @apply_due_steps()
}

fn Study.apply_due_steps(edit self) {
  for step in @steps {
    if step.time == @day.now() { @day.apply(step.change) }
  }
}
