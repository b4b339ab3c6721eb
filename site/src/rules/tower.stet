// One tower: six cars, their controller, and everyone who has called for them, a second at a time.
import ./building { CarId, Floor, Trip, car_count, lobby }
import ./car { Car, Rider, differs_only_in_send, door_seconds, halves_per_floor }
import ./controller { Controller, is_released }
import ./driver { home_of, movers_stop, way_to_work }
import ./for_proofs/queue_lemmas { times_waiting }
import ./journey { Boarding, Journey }
import ./settings { Change }

const seconds_between_reviews = 5

// A car that leaves the lobby full is a sign of a crowd, so for this long free cars go down to it.
pub const busy_lobby_seconds = 20

pub type Tower {
  pub readonly now: Int,
  pub readonly cars: List<Car>,
  pub readonly controller: Controller,
  pub readonly journeys: List<Journey> = [],
  lobby_busy_until: Int = 0,
}
  claim @cars.size == car_count
  // A withdrawn car is never left with a send.
  claim every id in 0..car_count {
    if @cars[id].is_sent { @controller.settings.takes_calls(id) }
  }
  // The journeys are in the order that they began, which `summarize` relies on.
  claim every journey in @journeys { journey.trip.time <= @now }
  claim every later in 0..@journeys.size {
    every earlier in 0..later { @journeys[earlier].trip.time <= @journeys[later].trip.time }
  }
  // No trip goes missing, or is in two places. Whoever hasn't boarded is on one call, from their
  // own floor, and whoever has boarded is in that car until they arrive. Nobody else is in either.
  // A rider stands for one trip, so a tenant whose trips overlap is two riders.
  claim every floor: Floor {
    every rider: Rider {
      times_waiting(@controller.calls, floor, rider)
        == if place_of(rider, @journeys) == :landing(floor) { 1 } else { 0 }
    }
  }
  claim every id in 0..car_count {
    every rider: Rider {
      @cars[id].riders.count_of(rider) == if place_of(rider, @journeys) == :car(id) { 1 } else { 0 }
    }
  }

spec type Place = landing(Floor) | car(CarId) | nowhere

// Where someone should be, going by the record of their journey.
spec fn place_of(rider: Rider, journeys: [Journey]) -> Place {
  journey = journeys.get(rider.journey) else return :nowhere
  if journey.trip.to != rider.to or journey.arrived_at is not none { return :nowhere }
  if journey.boarding is some(boarding) { :car(boarding.car) } else { :landing(journey.trip.from) }
}

pub fn Tower.new(now: Int) -> Tower {
  Tower { now, cars: List.filled(car_count, Car(lobby)), controller: Controller() }
}

// The place in the log of the latest decision about a journey's call.
pub fn Tower.decision_for(self, journey: Int) -> Int? {
  if (try @journeys.get(journey)).boarding is some(boarding) { return boarding.decision }
  @controller.calls.first_where(
    call => call.waiting.any(rider => rider.journey == journey)
  )?.decision
}

// The log is only added to, so a place in it always stands for the same decision.
spec fn keeps_log(before: Controller, after: Controller) -> Bool {
  before.decisions.size <= after.decisions.size
    and every place, decision in before.decisions { after.decisions[place] == decision }
}

// Someone comes to the elevators, at the very second of their trip.
pub fn Tower.admit(edit self, trip: Trip) {
  proved require trip.time == @now
  claim @journeys == old @journeys + [Journey { trip }]
  claim @now == old @now and @cars == old @cars
  claim keeps_log(old @controller, @controller)
  claim @controller.settings == old @controller.settings

  @controller.receive(Rider { journey: @journeys.size, to: trip.to }, trip.from, @cars, @now)
  @journeys.push(Journey { trip })
}

pub fn Tower.can_send(self, id: CarId) -> Bool {
  claim result
    == (@controller.settings.duties[id] is :ordinary | :parked(_)
      and @cars[id].height > 0
      and not @cars[id].is_sent)

  @controller.settings.takes_calls(id) and not @cars[id].is_at(lobby) and not @cars[id].is_sent
}

// Whether a change would do anything now.
pub fn Tower.is_altered_by(self, change: Change) -> Bool {
  if change is :send(id) { return @can_send(id) }
  @controller.settings.after(change) != @controller.settings
}

pub fn Tower.apply(edit self, change: Change) {
  claim identical(self, Tower { ..old self, controller: @controller, cars: @cars })
  claim keeps_log(old @controller, @controller)

  // A change neither moves a car nor touches its doors or its riders.
  claim every id in 0..car_count { differs_only_in_send(old @cars[id], @cars[id]) }

  // Only a send starts a car's journey to the lobby, and only withdrawing that car cancels it.
  claim every id in 0..car_count {
    @cars[id].is_sent
      == if old @cars[id].is_sent {
        @controller.settings.takes_calls(id)
      } else {
        change == :send(id) and old @can_send(id)
      }
  }

  claim if change is :send(id) {
    if old @can_send(id) {
      is_released(id, old @controller, @controller, @now)
    } else {
      identical(self, old self)
    }
  }

  if change is :send(id) {
    if not @can_send(id) { return }
    @cars[id].send_to_lobby()
  }

  @controller.apply(change, @cars, @now)
  if change is :duty(id, _) and not @controller.settings.takes_calls(id) { @cars[id].cancel_send() }
}

// A car that carries someone bound farther neither turns round nor moves backward.
spec fn holds_course(before: Car, after: Car) -> Bool {
  every rider in before.riders {
    if (rider.to * halves_per_floor - before.height) * before.heading.sign > 0 {
      after.heading == before.heading and (after.height - before.height) * before.heading.sign >= 0
    }
  }
}

// A sent car takes nobody aboard, and stays sent until it's in the lobby with its doors opening. On
// the way it starts to open them only for a rider, and leaves a floor upward only with one aboard.
// No other car becomes sent.
spec fn obeys_send(before: Car, after: Car) -> Bool {
  if not before.is_sent { return not after.is_sent }

  (every rider: Rider {
    after.riders.count_of(rider) <= before.riders.count_of(rider)
  })
    and (after.is_sent or (after.height == 0 and after.activity == :opening))
    and (if before.height > 0 and before.door_gap == 0 and after.door_gap > 0 {
      any rider in before.riders { rider.to * halves_per_floor == before.height }
    })
    and (if before.height % halves_per_floor == 0 and after.height > before.height {
      any rider in before.riders { rider.to * halves_per_floor > before.height }
    })
}

spec fn has_same_people(a: Tower, b: Tower) -> Bool {
  a.journeys.size == b.journeys.size
    and every i in 0..a.journeys.size { a.journeys[i].trip == b.journeys[i].trip }
}

// A time is written down once, in the second that someone steps through open doors at the right
// floor, and only by the cars in `first..end`. A car that they step into is in service.
spec fn records_truly(before: [Journey], tower: Tower, first: Int, end: Int) -> Bool {
  before.size == tower.journeys.size
    and every i, journey in tower.journeys {
      if journey.boarding != before[i].boarding {
        before[i].boarding is none
          and journey.boarding is some(boarding)
          and boarding.time == tower.now
          and first <= boarding.car < end
          and is_open_at(tower.cars[boarding.car], journey.trip.from)
          and tower.controller.settings.takes_calls(boarding.car)
      }
    }
    and every i, journey in tower.journeys {
      if journey.arrived_at != before[i].arrived_at {
        before[i].arrived_at is none
          and before[i].boarding is some(boarding)
          and journey.arrived_at == tower.now
          and first <= boarding.car < end
          and is_open_at(tower.cars[boarding.car], journey.trip.to)
      }
    }
}

spec fn is_open_at(car: Car, floor: Floor) -> Bool {
  car.door_gap == door_seconds and car.height == floor * halves_per_floor
}

pub fn Tower.tick(edit self) {
  claim every id in 0..car_count { holds_course(old @cars[id], @cars[id]) }
  claim every id in 0..car_count { obeys_send(old @cars[id], @cars[id]) }
  claim @now == old @now + 1 and has_same_people(self, old self)
  claim records_truly(old @journeys, self, 0, car_count)
  claim keeps_log(old @controller, @controller)
  claim @controller.settings == old @controller.settings

  @now += 1
  for id in 0..car_count {
    invariant records_truly(old @journeys, self, 0, id)
    invariant every other in id..car_count { identical(@cars[other], old @cars[other]) }

    @run_car(id)
  }

  if @now % seconds_between_reviews == 0 { @controller.review(@cars, @now) }
}

// In a second, a car travels half a floor, slides its doors, or lets one person through them.
fn Tower.run_car(edit self, id: CarId) {
  claim holds_course(old @cars[id], @cars[id])
  claim obeys_send(old @cars[id], @cars[id])
  claim every other in 0..car_count { other == id or identical(@cars[other], old @cars[other]) }
  claim @now == old @now and has_same_people(self, old self)
  claim records_truly(old @journeys, self, id, id + 1)
  claim keeps_log(old @controller, @controller)
  claim @controller.settings == old @controller.settings

  was_opening = @cars[id].activity == :opening
  @cars[id].stand()
  floor = @cars[id].floor() else {
    @cars[id].travel()
    return
  }

  if @cars[id].door_gap == 0 {
    @stop_or_go(id, floor)
  } else if @cars[id].is_open() {
    if not @let_off(id) and not @let_on(id, floor) { @cars[id].close_doors() }
  } else if was_opening {
    @cars[id].open_doors()
  } else {
    @cars[id].close_doors()
  }
}

// The car is level with a floor, and its doors are shut.
fn Tower.stop_or_go(edit self, id: CarId, floor: Floor) {
  if @cars[id].riders.any(rider => rider.to == floor) {
    @cars[id].open_doors()
    return
  }

  if @cars[id].is_sent {
    @go_to_lobby(id, floor)
    return
  }

  way = way_to_work(id, @cars[id], floor, @controller.calls) else {
    @go_home(id, floor)
    return
  }

  @cars[id].face(way)
  is_called_here =
    @controller.calls.any(call => call.car == id and call.request.is_from(floor, way))
  if is_called_here and not @cars[id].is_full() {
    @cars[id].open_doors()
    return
  }

  @cars[id].travel()
  if is_called_here { @controller.leave_behind(id, floor, @cars, @now) }
  if floor == lobby and @cars[id].is_full() { @lobby_busy_until = @now + busy_lobby_seconds }
}

// The car won't turn while someone aboard is going up, so it takes them to their floor first.
fn Tower.go_to_lobby(edit self, id: CarId, floor: Floor) {
  if floor == lobby {
    @cars[id].open_doors()
  } else {
    @cars[id].face(:down)
    @cars[id].travel()
  }
}

fn Tower.go_home(edit self, id: CarId, floor: Floor) {
  duty = @controller.settings.duties[id]
  home = home_of(duty, @now < @lobby_busy_until, @now) else return
  if home != floor {
    @cars[id].face(if home > floor { :up } else { :down })
    @cars[id].travel()
  } else if duty == :movers {
    @cars[id].open_doors()
  }
}

// Returns false if nobody aboard wants this floor.
fn Tower.let_off(edit self, id: CarId) -> Bool {
  rider = @cars[id].let_off() else return false
  @journeys[rider.journey].arrived_at = @now
  true
}

// Returns false if there's nobody to hold the doors for.
fn Tower.let_on(edit self, id: CarId, floor: Floor) -> Bool {
  // The decision that's kept to explain someone's wait is the one for the call that they were on.
  claim every place, journey in @journeys {
    if journey.boarding is some(boarding) and (old @journeys)[place].boarding is none {
      any call in old @controller.calls {
        call.decision == boarding.decision and call.waiting.any(it => it.journey == place)
      }
    }
  }

  if @controller.settings.duties[id] == :movers {
    return @cars[id].riders.is_empty() and movers_stop(@now) == floor
  }

  // A car with no work of its own turns to face anyone who is waiting here.
  heading = @cars[id].heading
  way = way_to_work(id, @cars[id], floor, @controller.calls) else {
    if @controller.next_in_line(id, floor, heading) is none { heading.opposite() } else { heading }
  }

  @cars[id].face(way)
  (rider, decision) = @controller.next_in_line(id, floor, way) else return false
  if not @cars[id].let_on(rider) { return false }

  @controller.note_boarded(rider)
  @journeys[rider.journey].boarding = Boarding { time: @now, car: id, decision }
  true
}
