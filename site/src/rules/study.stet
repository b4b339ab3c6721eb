// A day, and the changes that the manager has made to it. A day depends on nothing else, so going
// back in time, or taking a change back, is just a matter of running it again from the start.
import ./building { Trip, car_count }
import ./day { Day }
import ./for_proofs/lone_tower { after_steps, tower_at }
import ./for_proofs/parking_lemmas { made_step_keeps_the_day, merged_list }
import ./for_proofs/queue_lemmas { has_same_needs }
import ./settings { Change, Settings }
import ./step {
  Step, count_finds_place, is_in_order, settings_after, steps_at, with_step, with_step_merged,
}
import ./workday { day_end, day_start }

// A list that has been replaced, by a row of openings or by a single edit such as an Undo.
pub data Replaced { steps: List<Step>, is_by_opening: Bool }

// `to_bring_back` is what "Bring back" would give her, and is none while that isn't offered.
// `restarts` counts the times that the day has been started again, each of which writes new logs.
pub type Study {
  pub readonly day: Day,
  pub readonly steps: List<Step>,
  pub readonly to_bring_back: Replaced?,
  pub readonly restarts: Int,
}
  claim day_start <= @day.now() <= day_end
  claim is_in_order(@steps)
  claim if @to_bring_back is some(replaced) { is_in_order(replaced.steps) }
  // However she got here, her tower has had each step so far just once, at its own time.
  claim identical(tower_at(@day.now(), @day.trips, @steps), some(@day.yours))
  // The second tower depends on nothing but the trips and the time.
  claim identical(tower_at(@day.now(), @day.trips, []), some(@day.unchanged))

pub fn Study.new(trips: List<Trip>, steps: [Step] = []) -> Study {
  claim result.day.now() == day_start and result.to_bring_back is none
  claim is_permutation(result.steps, steps)
  claim if is_in_order(steps) { result.steps == steps }
  claim is_permutation(result.day.trips, trips)
  claim result.day.trips == trips.sorted_by(trip => trip.time)

  from_start(trips, sorted_by_time(steps), none, 0)
}

// This study at the start of its day. It's quicker than a copy, which has all of the day so far.
pub fn Study.rewound(self) -> Study {
  claim result.day.now() == day_start
  claim result.steps == @steps and result.day.trips == @day.trips
  claim result.to_bring_back == @to_bring_back

  from_start(@day.trips, @steps, @to_bring_back, @restarts + 1)
}

// Moves the clock, in either direction.
pub fn Study.go_to(edit self, time: Int) {
  claim @day.now() == min(max(time, day_start), day_end)
  claim @steps == old @steps and @day.trips == old @day.trips
  claim @to_bring_back == old @to_bring_back

  goal = time.clamp(day_start, day_end)
  if goal < @day.now() { self = @rewound() }
  while @day.now() < goal {
    invariant identical(tower_at(@day.now(), @day.trips, @steps), some(@day.yours))

    // The second tower keeps pace, with no steps.
    invariant identical(tower_at(@day.now(), @day.trips, []), some(@day.unchanged))

    @day.tick()
    apply_due_steps(edit @day, @steps)
  }
}

// Makes a change now. One that's refused, or that changes nothing, isn't kept. A new parking
// floor replaces the car's last, if that's the step just before it and in the same second.
pub fn Study.make(edit self, change: Change) {
  spec before = old @day.yours.controller.settings
  spec made = Step { time: old @day.now(), change }
  spec does_something = if change is :send(car) {
    old @day.yours.can_send(car)
  } else {
    before.after(change) != before
  }

  claim @day.yours.controller.settings == before.after(change)
  claim @steps == if does_something { with_step_merged(old @steps, made) } else { old @steps }

  // Replacing a parking floor never changes what a car does, at any time of the day.
  claim if does_something {
    every time in day_start..=day_end {
      identical(
        tower_at(time, @day.trips, @steps),
        tower_at(time, @day.trips, with_step(old @steps, made)),
      )
    }
  }

  claim @day.now() == old @day.now() and @day.trips == old @day.trips
  claim @to_bring_back == if @steps == old @steps { old @to_bring_back } else { none }

  // A withdrawal or a send keeps every call. This is claimed again here, since the page calls it.
  claim if change is not :method(_) {
    has_same_needs(@day.yours.controller.calls, old @day.yours.controller.calls)
  }

  if not @day.yours.is_altered_by(change) { return }

  proof made_step_keeps_the_day(@day.trips, @steps, made)
  @steps = listed_with(@steps, Step { time: @day.now(), change })
  @day.apply(change)
  @to_bring_back = none
}

// The list once this step has joined it, after any others of its second.
fn listed_with(steps: [Step], step: Step) -> List<Step> {
  proved require is_in_order(steps)
  claim result == with_step_merged(steps, step)

  proof count_finds_place(steps, step)
  place = steps.count(it => it.time <= step.time)
  (past, later) = (steps[..place], steps[place..])
  if place == 0 or not step.replaces(past[place - 1]) { return past + [step] + later }

  // It takes the place of the last parking floor, and goes too if it then changes nothing.
  proof merged_list(steps, step, place)
  kept = past[..place - 1]
  settings = settings_from(kept)
  if settings.after(step.change) == settings { kept + later } else { kept + [step] + later }
}

// Runs the day up to the present again, as if these had been the changes.
pub fn Study.replace_steps(edit self, steps: [Step]) {
  claim is_permutation(@steps, steps)
  claim if is_in_order(steps) { @steps == steps }
  claim @day.now() == old @day.now() and @day.trips == old @day.trips
  claim @to_bring_back == some(Replaced { steps: old @steps, is_by_opening: false })

  offer = Replaced { steps: @steps, is_by_opening: false }
  self = @rerun(@day.trips, sorted_by_time(steps), offer)
}

// Replaces the steps with a plan's, unless they're the same already. Openings in a row count as
// one, so what she can bring back is the list that she had before the first.
pub fn Study.open(edit self, steps: [Step]) {
  spec before_row = if old @to_bring_back is some(replaced) and replaced.is_by_opening {
    replaced.steps
  } else {
    old @steps
  }

  claim if is_in_order(steps) { @steps == steps }
  claim @day.now() == old @day.now() and @day.trips == old @day.trips
  claim if steps == old @steps {
    identical(self, old self)
  } else if @steps == before_row {
    @to_bring_back is none
  } else {
    @to_bring_back == some(Replaced { steps: before_row, is_by_opening: true })
  }

  if steps == @steps { return }
  (opened, own) = (sorted_by_time(steps), @steps_before_openings())
  offer: Replaced? = if opened == own { none } else { Replaced { steps: own, is_by_opening: true } }
  self = @rerun(@day.trips, opened, offer)
}

// Her list from before the present row of openings, or the one that she has if she isn't in a row.
fn Study.steps_before_openings(self) -> List<Step> {
  if @to_bring_back is some(replaced) and replaced.is_by_opening { replaced.steps } else { @steps }
}

// Once she has opened a plan, opening another never alters the list that she can get back to. This
// holds for any study, and so for a row of any length.
pub proof fn openings_count_as_one(study: Study, first: [Step], second: [Step]) {
  claim if after_opening(study, first) is some(once)
      and once.steps != study.steps
      and after_opening(once, second) is some(twice) {
    (twice.to_bring_back?.steps else twice.steps) == (once.to_bring_back?.steps else once.steps)
  }
}

// A claim can't edit a study, so this edits a copy.
fn after_opening(take study: Study, steps: [Step]) -> Study? {
  study.open(steps)
  study
}

// Takes back the latest replacement of the steps.
pub fn Study.bring_back(edit self) {
  claim @steps == (old @to_bring_back?.steps else old @steps) and @to_bring_back is none
  claim @day.now() == old @day.now() and @day.trips == old @day.trips

  if @to_bring_back is some(replaced) { self = @rerun(@day.trips, replaced.steps, none) }
}

// Runs the day up to the present again, with other people and the same changes.
pub fn Study.replace_trips(edit self, trips: List<Trip>) {
  claim is_permutation(@day.trips, trips)
  claim @day.trips == trips.sorted_by(trip => trip.time)
  claim @day.now() == old @day.now() and @steps == old @steps
  claim @to_bring_back == old @to_bring_back

  self = @rerun(trips, @steps, @to_bring_back)
}

// The steps that would have given her tower its present settings since the start of the day, and
// then those that are still to come.
pub fn Study.steps_for_whole_day(self) -> List<Step> {
  claim every step in result { step.time == day_start or step.time > @day.now() }
  claim settings_after(steps_at(day_start, result)) == @day.yours.controller.settings

  // The sends so far are dropped.
  claim every step in result { step.change is not :send(_) or step.time > @day.now() }

  // Nothing that she has planned for later is lost, moved or added to.
  claim result.filter(it => it.time > @day.now()) == @steps.filter(it => it.time > @day.now())

  opening_steps(@day.yours.controller.settings) + @steps.filter(it => it.time > @day.now())
}

fn opening_steps(settings: Settings) -> List<Step> {
  claim every step in result { step.time == day_start and step.change is not :send(_) }
  claim settings_after(result) == settings

  var steps = List<Step>()
  if settings.method != :buttons {
    steps.push(Step { time: day_start, change: :method(settings.method) })
  }

  for car in 0..car_count {
    spec so_far = settings_after(steps)

    invariant every id in 0..car_count {
      so_far.duties[id] == if id < car { settings.duties[id] } else { :ordinary }
    }

    duty = settings.duties[car]
    if duty != :ordinary {
      steps.push(Step { time: day_start, change: :duty(car, duty) })
    }
  }

  steps
}

// A step is skipped if the ones before it have since been altered, so that it would now withdraw
// the last car.
pub fn Study.is_skipped(self, place: Int) -> Bool {
  claim result == not settings_after(@steps[..place]).allows(@steps[place].change)

  not settings_from(@steps[..place]).allows(@steps[place].change)
}

fn settings_from(steps: [Step]) -> Settings {
  claim identical(result, settings_after(steps))

  var settings = Settings()
  for step in steps { settings = settings.after(step.change) }

  settings
}

// A saved list may have been put out of order by hand.
fn sorted_by_time(steps: [Step]) -> List<Step> { steps.sorted_by(step => step.time) }

// The study that she'd have now, if the day had had these trips and steps from its start.
fn Study.rerun(self, trips: List<Trip>, steps: List<Step>, to_bring_back: Replaced?) -> Study {
  proved require is_in_order(steps)
  proved require if to_bring_back is some(replaced) { is_in_order(replaced.steps) }

  var again = from_start(trips, steps, to_bring_back, @restarts + 1)
  again.go_to(@day.now())
  again
}

// What it's given often belongs to the study that it will replace, so it copies all of it. That
// costs little beside running the day.
fn from_start(
  trips: List<Trip>,
  steps: List<Step>,
  to_bring_back: Replaced?,
  restarts: Int,
) -> Study {
  proved require is_in_order(steps)
  proved require if to_bring_back is some(replaced) { is_in_order(replaced.steps) }

  var day = Day(copy trips, day_start)
  apply_due_steps(edit day, steps)
  Study { day, steps: copy steps, to_bring_back: copy to_bring_back, restarts }
}

fn apply_due_steps(edit day: Day, steps: [Step]) {
  claim identical(after_steps(old day.yours, steps_at(old day.now(), steps)), some(day.yours))
  claim identical(day.unchanged, old day.unchanged) and day.trips == old day.trips

  for place, step in steps {
    invariant identical(
      after_steps(old day.yours, steps_at(old day.now(), steps[..place])),
      some(day.yours),
    )

    if step.time == day.now() { day.apply(step.change) }
  }
}
