// The group controller. It holds the open calls, has the dispatcher assign each one, and keeps a
// log of every decision.
import ./building { CarId, Direction, Floor, car_count, lobby }
import ./call { Call, Request, request_for }
import ./car { Car, Rider }
import ./dispatch { Choice, choose }
import ./for_proofs/queue_lemmas {
  has_same_needs, have_own_decisions, need_of, only_one_is_left_out, one_leaves_the_queues,
  has_same_queues, times_waiting, floor_has_its_people,
}
import ./settings { Change, Duty, Method, Settings }

// A lit button moves to another car only to save this many seconds, so that it doesn't flit about.
pub const worthwhile_saving = 10

// Why a call needed a car.
pub type Cause = new_call | car_withdrawn | car_sent | car_full | better_car | method_changed

// `replaces` is the place in the log of the call's previous decision.
pub data Decision { time: Int, request: Request, cause: Cause, choice: Choice, replaces: Int? }

pub type Controller {
  pub readonly settings: Settings,
  pub readonly calls: List<Call> = [],
  pub readonly decisions: List<Decision> = [],
}
  // No call is ever left with a car that has been withdrawn, even for a second.
  claim every call in @calls {
    @settings.duties[call.car] != :movers and @settings.duties[call.car] != :out_of_service
  }
  // Each call is with the car that won it, in the decision that the page shows for it.
  claim every call in @calls {
    0 <= call.decision < @decisions.size
      and @decisions[call.decision].request == call.request
      and @decisions[call.decision].choice.car == call.car
  }
  // Every call has someone waiting on it, and asks for just what each of its people needs.
  claim every call in @calls {
    suits_its_people(call.request, call.waiting, @settings.method)
  }
  // No two calls share a decision, so `review` can tell them apart by it.
  claim have_own_decisions(@calls)

spec fn suits_its_people(request: Request, waiting: [Rider], method: Method) -> Bool {
  not waiting.is_empty()
    and every rider in waiting { request == request_for(request.floor(), rider.to, method) }
}

pub fn Controller.new() -> Controller { Controller { settings: Settings() } }

// Someone comes to the elevators. They join a button that's already lit, or make a new call.
pub fn Controller.receive(
  edit self,
  rider: Rider,
  from: Floor,
  cars: [Car],
  now: Int,
  cause: Cause = :new_call,
) {
  claim any call in @calls {
    call.request.floor() == from and call.waiting.last() == rider
  }

  // They get one place, and nobody loses theirs.
  claim every floor: Floor {
    every other: Rider {
      times_waiting(@calls, floor, other)
        == times_waiting(old @calls, floor, other)
          + (if floor == from and other == rider { 1 } else { 0 })
    }
  }

  claim @settings == old @settings

  request = request_for(from, rider.to, @settings.method)
  if request is :button(_, _) and @calls.find_where(call => call.request == request) is some(lit) {
    @calls[lit].waiting.push(rider)
    return
  }

  choice = choose(request, cars, @calls, @settings)
  @assign(Decision { time: now, request, cause, choice, replaces: none }, [rider])
}

// Any call upstairs that this car has was won in a new round of bids, at this time and because of
// its send. Its calls in the lobby, and every other car's, are as they were.
pub spec fn is_released(car: CarId, before: Controller, after: Controller, now: Int) -> Bool {
  (every call in after.calls {
    if call.car == car and call.request.floor() != lobby { call.decision >= before.decisions.size }
  })
    and (every place in before.decisions.size..after.decisions.size {
      after.decisions[place].cause == :car_sent and after.decisions[place].time == now
    })
    and every call in before.calls {
      if call.car != car or call.request.floor() == lobby { after.calls.has(call) }
    }
}

pub fn Controller.apply(edit self, change: Change, cars: [Car], now: Int) {
  claim @settings == old @settings.after(change)

  // Withdrawing or sending a car strands nobody: every call is still there, with all of its people.
  claim if change is not :method(_) { has_same_needs(@calls, old @calls) }
  claim has_same_queues(@calls, old @calls)
  claim if change is :send(car) { is_released(car, old self, self, now) }

  match change {
    :method(method) => @set_method(method, cars, now)
    :duty(car, duty) => @set_duty(car, duty, cars, now)
    :send(car) => @release_upstairs(car, cars, now)
  }
}

// Everyone in the lobby calls again in the new way, in the order that they came.
fn Controller.set_method(edit self, method: Method, cars: [Car], now: Int) {
  claim @settings == old @settings.after(:method(method))
  claim has_same_queues(@calls, old @calls)

  if method == @settings.method { return }

  in_lobby = @remove_calls(call => call.request.floor() == lobby).flat_map(call => call.waiting)
  @settings = @settings.after(:method(method))
  line = in_lobby.sorted_by(it => it.journey)
  prove every rider: Rider {
    line.count_of(rider) == times_waiting(old @calls, lobby, rider)
  } by {
    floor_has_its_people(old @calls, lobby, rider)
  }

  for place, rider in line {
    invariant @settings == old @settings.after(:method(method))
    invariant every floor: Floor {
      every other: Rider {
        times_waiting(@calls, floor, other)
          == if floor == lobby {
            line[..place].count_of(other)
          } else {
            times_waiting(old @calls, floor, other)
          }
      }
    }

    @receive(rider, lobby, cars, now, cause: :method_changed)
  }
}

fn Controller.set_duty(edit self, car: CarId, duty: Duty, cars: [Car], now: Int) {
  claim has_same_needs(@calls, old @calls)
  claim @settings == old @settings.after(:duty(car, duty))

  settings = @settings.after(:duty(car, duty))

  // Only a withdrawal can leave a call without a car.
  if duty.takes_calls() {
    @settings = settings
    return
  }

  orphans = @remove_calls(call => not settings.takes_calls(call.car))
  spec regrouped = @calls + orphans
  prove is_permutation(regrouped, old @calls)
  @settings = settings
  @reassign(orphans, :car_withdrawn, cars, now)
}

// A car has been sent to the lobby, so its calls above it are bid for again. It bids too.
fn Controller.release_upstairs(edit self, car: CarId, cars: [Car], now: Int) {
  claim has_same_needs(@calls, old @calls)
  claim @settings == old @settings
  claim is_released(car, old self, self, now)

  released = @remove_calls(call => call.car == car and call.request.floor() != lobby)
  spec regrouped = @calls + released
  prove is_permutation(regrouped, old @calls)
  @reassign(released, :car_sent, cars, now)
}

// A full car has left or passed a floor, so the calls that it had there need another.
pub fn Controller.leave_behind(edit self, car: CarId, floor: Floor, cars: [Car], now: Int) {
  claim has_same_needs(@calls, old @calls) and has_same_queues(@calls, old @calls)
  claim @settings == old @settings

  missed = @remove_calls(call => call.car == car and call.request.is_from(floor, cars[car].heading))
  spec regrouped = @calls + missed
  prove is_permutation(regrouped, old @calls)
  @reassign(missed, :car_full, cars, now)
}

// Bids each lit button again, since cars get held up and others come free. A keypad has already
// told its caller which car to stand by, so those calls stay where they are.
pub fn Controller.review(edit self, cars: [Car], now: Int) {
  claim has_same_needs(@calls, old @calls) and has_same_queues(@calls, old @calls)
  claim @settings == old @settings
  claim every call in old @calls {
    if call.request is :keypad(_) { @calls.has(call) }
  }

  lit = @calls.filter(it => it.request is :button(_, _))
  prove have_own_decisions(lit)
  for place, call in lit {
    invariant has_same_needs(@calls, old @calls)
    invariant every i in place..lit.size { @calls.has(lit[i]) }
    invariant every kept in old @calls {
      if kept.request is :keypad(_) { @calls.has(kept) }
    }

    others = @calls.filter(other => other.decision != call.decision)
    choice = choose(call.request, cars, others, @settings)
    if choice.saving_over(call.car) is some(saving) and saving >= worthwhile_saving {
      proof only_one_is_left_out(@calls, call)
      spec regrouped = others + [call]
      @calls = others
      @assign(second_decision(call, choice, :better_car, now), call.waiting)
      prove @calls.map(need_of) == regrouped.map(need_of)
    }
  }
}

// Whoever is next in line for this car, and their call's decision. People at a button take any car
// that's going their way.
pub fn Controller.next_in_line(
  self,
  car: CarId,
  floor: Floor,
  direction: Direction,
) -> (Rider, Int)? {
  claim if result is not none { @settings.takes_calls(car) }
  claim if result is some((rider, _)) { times_waiting(@calls, floor, rider) > 0 }

  if not @settings.takes_calls(car) { return none }

  var next: (Rider, Int)? = none
  for call in @calls {
    is_welcome = call.car == car or call.request is :button(_, _)
    if not is_welcome or not call.request.is_from(floor, direction) { continue }
    first = call.waiting[0]
    if next is some((other, _)) and other.journey < first.journey { continue }
    next = (first, call.decision)
  }

  next
}

// Someone has got into a car. A call ends when its last person does.
pub fn Controller.note_boarded(edit self, rider: Rider) {
  claim every floor: Floor {
    every other: Rider {
      times_waiting(@calls, floor, other)
        == if other == rider { 0 } else { times_waiting(old @calls, floor, other) }
    }
  }

  claim @settings == old @settings

  for edit call in @calls { call.waiting.retain(other => other != rider) }
  proof one_leaves_the_queues(old @calls, @calls, rider)
  @calls.retain(call => not call.waiting.is_empty())
}

fn Controller.remove_calls(edit self, is_removed: fn(Call) -> Bool) -> List<Call> {
  removed = @calls.filter(call => is_removed(call))
  @calls.retain(call => not is_removed(call))
  removed
}

fn Controller.reassign(edit self, orphans: [Call], cause: Cause, cars: [Car], now: Int) {
  proved require every call in orphans {
    suits_its_people(call.request, call.waiting, @settings.method)
  }

  claim @settings == old @settings
  claim @calls.map(need_of) == old @calls.map(need_of) + orphans.map(need_of)

  for call in orphans {
    choice = choose(call.request, cars, @calls, @settings)
    @assign(second_decision(call, choice, cause, now), call.waiting)
  }
}

fn second_decision(call: Call, take choice: Choice, cause: Cause, now: Int) -> Decision {
  Decision { time: now, request: call.request, cause, choice, replaces: call.decision }
}

fn Controller.assign(edit self, take decision: Decision, take waiting: List<Rider>) {
  proved require @settings.takes_calls(decision.choice.car)
  proved require suits_its_people(decision.request, waiting, @settings.method)

  // The cars that bid are just those in service, whatever settings `choose` was given.
  proved require every id in 0..car_count {
    (decision.choice.offers[id] is :bid(_)) == @settings.takes_calls(id)
  }

  (request, car) = (decision.request, decision.choice.car)
  @calls.push(Call { request, car, decision: @decisions.size, waiting })
  @decisions.push(decision)
}
