// How one trip is going in one tower.
import ./building { CarId, Trip }

// `decision` is the last one that the dispatcher made about this person's call.
pub data Boarding { time: Int, car: CarId, decision: Int }

pub data Journey { trip: Trip, boarding: Boarding? = none, arrived_at: Int? = none }

// A wait runs from calling to stepping in. For someone who is still waiting, it's the wait so far.
pub fn Journey.wait(self, now: Int) -> Int { (@boarding?.time else now) - @trip.time }

// The wait and the ride together.
pub fn Journey.duration(self, now: Int) -> Int { (@arrived_at else now) - @trip.time }
