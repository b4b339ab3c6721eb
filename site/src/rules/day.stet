// Two towers that live through the same day. The manager's changes reach only one of them.
import ./building { Trip }
import ./settings { Change }
import ./tower { Tower }

pub table Side | label: Str {
  yours        | "Your tower"
  unchanged    | "Unchanged tower"
}

pub fn Side.other(self) -> Side {
  if self == :yours { :unchanged } else { :yours }
}

pub type Day {
  pub readonly trips: List<Trip>,
  pub readonly yours: Tower,
  pub readonly unchanged: Tower,
  begun: Size = 0,
}
  claim @yours.now == @unchanged.now
  // Both towers have received the same trips, in the same order.
  claim @begun <= @trips.size
  claim @yours.journeys.size == @begun and @unchanged.journeys.size == @begun
  claim every i in 0..@begun { @yours.journeys[i].trip == @trips[i] }
  claim every i in 0..@begun { @unchanged.journeys[i].trip == @trips[i] }
  // No trip's time has gone by without it. `Tower.admit` sees to it that none comes early.
  claim every i in @begun..@trips.size { @trips[i].time >= @yours.now }
  claim is_in_order(@trips)
  // The second tower keeps its buttons, and all of its cars in ordinary service.
  claim @unchanged.controller.settings.method == :buttons
  claim every duty in @unchanged.controller.settings.duties { duty == :ordinary }

spec fn is_in_order(trips: [Trip]) -> Bool {
  every later in 0..trips.size {
    every earlier in 0..later { trips[earlier].time <= trips[later].time }
  }
}

pub fn Day.new(trips: List<Trip>, start: Int) -> Day {
  require trips.all(trip => trip.time >= start)
  claim is_permutation(result.trips, trips)

  Day { trips: trips.sorted_by(trip => trip.time), yours: Tower(start), unchanged: Tower(start) }
}

pub fn Day.now(self) -> Int { @yours.now }

pub fn Day.tower(self, side: Side) -> read Tower {
  match side {
    :yours => @yours
    :unchanged => @unchanged
  }
}

pub fn Day.apply(edit self, change: Change) {
  claim @yours.controller.settings == old @yours.controller.settings.after(change)
  claim identical(@unchanged, old @unchanged)

  @yours.apply(change)
}

// This second's people call in both towers, and then the cars have their second.
pub fn Day.tick(edit self) {
  while @begun < @trips.size and @trips[@begun].time == @yours.now {
    @yours.admit(@trips[@begun])
    @unchanged.admit(@trips[@begun])
    @begun += 1
  }

  @yours.tick()
  @unchanged.tick()
}
