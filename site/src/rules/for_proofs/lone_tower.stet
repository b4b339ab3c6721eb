// What a tower would do if it stood alone. These definitions are never run. They are the plain
// model that `Day` and `Study` are proved to match, so keep them apart from that code.
import ../building { Trip }
import ../settings { Change }
import ../step { Step, steps_at }
import ../tower { Tower }
import ../workday { day_start }

// The tower at some time of the day. Each step is taken once, as the clock reaches its time.
pub spec fn tower_at(time: Int, trips: [Trip], steps: [Step]) -> Tower? {
  decreases max(time - day_start, 0)

  reached = if time <= day_start {
    at_dawn()
  } else {
    after_second(try tower_at(time - 1, trips, steps), trips)
  }

  after_steps(try reached, steps_at(time, steps))
}

pub spec fn after_steps(tower: Tower, steps: [Step]) -> Tower? {
  last = steps.last() else return tower
  after_change(try after_steps(tower, steps[..steps.size - 1]), last.change)
}

// The tower after one second, in which that second's people call and then the cars move.
pub spec fn after_second(tower: Tower, trips: [Trip]) -> Tower? {
  after_tick(try after_callers(tower, trips))
}

pub spec fn after_callers(tower: Tower, trips: [Trip]) -> Tower? {
  claim if result is some(end) { end.controller.settings == tower.controller.settings }

  last = trips.last() else return tower
  earlier = after_callers(tower, trips[..trips.size - 1])
  if last.time == tower.now { after_caller(try earlier, last) } else { earlier }
}

fn at_dawn() -> Tower? { Tower(day_start) }

// A claim can't edit a tower, so these edit a copy. To a proof, the result is none if the call
// wouldn't return.
pub fn after_change(take tower: Tower, change: Change) -> Tower? {
  tower.apply(change)
  tower
}

fn after_caller(take tower: Tower, trip: Trip) -> Tower? {
  if trip.time != tower.now { return none }
  tower.admit(trip)
  tower
}

fn after_tick(take tower: Tower) -> Tower? {
  tower.tick()
  tower
}

pub proof fn later_trips_wait(tower: Tower, trips: [Trip], begun: Int) {
  require 0 <= begun <= trips.size
  require every i in begun..trips.size { trips[i].time > tower.now }
  claim identical(after_callers(tower, trips), after_callers(tower, trips[..begun]))

  if begun < trips.size { later_trips_wait(tower, trips[..trips.size - 1], begun) }
}

// A step makes no difference before its time.
pub proof fn later_steps_wait(time: Int, trips: [Trip], a: [Step], b: [Step]) {
  require time >= day_start
  require every second in day_start..=time { steps_at(second, a) == steps_at(second, b) }
  decreases time - day_start
  claim identical(tower_at(time, trips, a), tower_at(time, trips, b))

  if time > day_start { later_steps_wait(time - 1, trips, a, b) }
}

// If two lists differ only in one second, and give the same tower then, they always do.
pub proof fn same_all_day(time: Int, then: Int, trips: [Trip], a: [Step], b: [Step]) {
  require time >= day_start
  require every second in day_start..=time {
    second == then or steps_at(second, a) == steps_at(second, b)
  }

  require identical(tower_at(then, trips, a), tower_at(then, trips, b))
  decreases time - day_start
  claim identical(tower_at(time, trips, a), tower_at(time, trips, b))

  if time > day_start { same_all_day(time - 1, then, trips, a, b) }
}
