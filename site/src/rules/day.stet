// Two towers that live through the same day. The manager's changes reach only one of them.
import ./building { Trip }
import ./for_proofs/lone_tower { after_callers, after_change, after_second, later_trips_wait }
import ./settings { Change }
import ./tower { Tower }

pub table Side | label: Str {
  yours        | "Your tower"
  unchanged    | "Unchanged tower"
}

pub fn Side.other(self) -> Side {
  if self == :yours { :unchanged } else { :yours }
}

pub type Day {
  pub readonly trips: List<Trip>,
  pub readonly yours: Tower,
  pub readonly unchanged: Tower,
  begun: Size = 0,
}
  claim @yours.now == @unchanged.now
  // Both towers have received the same trips, in the same order.
  claim @begun <= @trips.size
  claim @yours.journeys.size == @begun and @unchanged.journeys.size == @begun
  claim every i in 0..@begun { @yours.journeys[i].trip == @trips[i] }
  claim every i in 0..@begun { @unchanged.journeys[i].trip == @trips[i] }
  // No trip has come early, and no trip's time has gone by without it.
  claim every i in 0..@begun { @trips[i].time < @yours.now }
  claim every i in @begun..@trips.size { @trips[i].time >= @yours.now }
  claim is_in_order(@trips)
  // The second tower keeps its buttons, and all of its cars in ordinary service.
  claim @unchanged.controller.settings.method == :buttons
  claim every duty in @unchanged.controller.settings.duties { duty == :ordinary }

spec fn is_in_order(trips: [Trip]) -> Bool {
  every later in 0..trips.size {
    every earlier in 0..later { trips[earlier].time <= trips[later].time }
  }
}

pub fn Day.new(trips: List<Trip>, start: Int) -> Day {
  require trips.all(trip => trip.time >= start)
  claim is_permutation(result.trips, trips)
  claim result.trips == trips.sorted_by(trip => trip.time)
  claim if is_in_order(trips) { result.trips == trips }
  claim identical(result.yours, Tower(start)) and identical(result.unchanged, Tower(start))

  Day { trips: trips.sorted_by(trip => trip.time), yours: Tower(start), unchanged: Tower(start) }
}

pub fn Day.now(self) -> Int { @yours.now }

pub fn Day.tower(self, side: Side) -> read Tower {
  claim identical(result, if side == :yours { @yours } else { @unchanged })

  match side {
    :yours => @yours
    :unchanged => @unchanged
  }
}

pub fn Day.apply(edit self, change: Change) {
  claim @yours.controller.settings == old @yours.controller.settings.after(change)
  claim identical(after_change(old @yours, change), some(@yours))
  claim identical(self, Day { ..old self, yours: @yours })

  @yours.apply(change)
}

// This second's people call in both towers, and then the cars have their second.
pub fn Day.tick(edit self) {
  // Each tower does just what it would have done alone, so neither can affect the other.
  claim identical(after_second(old @yours, @trips), some(@yours))
  claim identical(after_second(old @unchanged, @trips), some(@unchanged))
  claim @trips == old @trips and @now() == old @now() + 1

  while @begun < @trips.size and @trips[@begun].time == @yours.now {
    invariant identical(after_callers(old @yours, @trips[..@begun]), some(@yours))
    invariant identical(after_callers(old @unchanged, @trips[..@begun]), some(@unchanged))

    @yours.admit(@trips[@begun])
    @unchanged.admit(@trips[@begun])
    @begun += 1
  }

  proof later_trips_wait(old @yours, @trips, @begun)

  // The second tower has had the same callers.
  proof later_trips_wait(old @unchanged, @trips, @begun)
  @yours.tick()
  @unchanged.tick()
}
