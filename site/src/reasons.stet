// Puts the dispatcher's decisions into words.
import ./rules/bid { Bid, Fit }
import ./rules/building { CarId, car_count }
import ./rules/call { Request }
import ./rules/controller { Decision }
import ./rules/dispatch { Choice }
import ./words { floor_name, letter }

pub type CostKind = travel | stops | crowding | grouping

// One part of a bid, and the fact that it came from.
pub data Part { key kind: CostKind, fact: Text, seconds: Int }

pub fn request_text(request: Request) -> Text {
  match request {
    :keypad(to) => "Keypad for floor {to}"
    :button(floor, :up) => "Up from {floor_name(floor)}"
    :button(floor, :down) => "Down from {floor_name(floor)}"
  }
}

// Why the call needed a car. `log` is the log that the decision is in.
pub fn cause_text(decision: Decision, log: [Decision]) -> Text {
  previous = decision.replaces.map(place => letter(log[place].choice.car)) else ""
  match decision.cause {
    :new_call => "A new call"
    :method_changed => "The method was switched"
    :car_withdrawn => "Car {previous} was withdrawn"
    :car_sent => "Car {previous} was sent to the lobby"
    :car_full => "Car {previous} was full"
    :better_car => "Car {previous} was outbid"
  }
}

// `heirs` has the new car for each call that a withdrawn car had.
pub fn handover_text(withdrawn: CarId, heirs: [CarId]) -> Text {
  var letters = List<Text>()
  for id in 0..car_count {
    if heirs.has(id) { letters.push(letter(id)) }
  }

  "Car {letter(withdrawn)} handed {heirs.size.with_noun("call", "calls")} to {letters.join(", ")}."
}

// Why the winner won, set against the car that came closest.
pub fn outcome_text(choice: Choice) -> Text {
  winner = "Car {letter(choice.car)}"
  (rival, margin) = runner_up(choice) else return "{winner} was the only car taking calls."
  if margin == 0 {
    return "{winner} tied with car {letter(rival)}, and the earlier letter wins a tie."
  }

  "{winner} had the lowest cost, {margin} s less than car {letter(rival)}."
}

fn runner_up(choice: Choice) -> (CarId, Int)? {
  var rivals = List<(CarId, Int)>()
  for id in 0..car_count {
    if id != choice.car and choice.saving_over(id) is some(margin) { rivals.push((id, margin)) }
  }

  rivals.min_by(rival => rival.1)
}

// A keypad's caller who is given a car again boards before those who came later, though the bid
// charges for them too.
pub fn may_board_sooner(decision: Decision) -> Bool {
  decision.request is :keypad(_)
    and decision.replaces is not none
    and decision.choice.offers[decision.choice.car] is :bid(winner)
    and winner.costs.crowding != 0
}

// The parts that have something to say.
pub fn parts_of(bid: Bid) -> List<Part> {
  claim result.sum(part => part.seconds) == bid.total

  way = distance_text(bid.route.half_floors)
    + (if bid.route.is_detour { " via the lobby" } else { "" })
  var parts: List<Part> = [Part { kind: :travel, fact: way, seconds: bid.costs.travel }]
  if bid.costs.stops != 0 {
    fact = "{bid.route.stops.size.with_noun("stop", "stops")} first"
    parts.push(Part { kind: :stops, fact, seconds: bid.costs.stops })
  }

  if bid.costs.crowding != 0 {
    parts.push(Part {
      kind: :crowding,
      fact: "{bid.load} others to carry",
      seconds: bid.costs.crowding,
    })
  }

  if bid.costs.grouping != 0 or bid.fit == :shared {
    parts.push(Part { kind: :grouping, fact: fit_text(bid.fit), seconds: bid.costs.grouping })
  }

  parts
}

fn distance_text(half_floors: Int) -> Text {
  match half_floors {
    0 => "already here"
    1 => "½ floor"
    2 => "1 floor"
    else => "{half_floors / 2}{if half_floors % 2 == 1 { "½" } else { "" }} floors"
  }
}

fn fit_text(fit: Fit) -> Text {
  match fit {
    :unknown => "floor not known"
    :first => "starts a group"
    :shared => "already going there"
    :new_stop(others, floors_apart) => {
      distance = floors_apart.with_noun("floor", "floors")
      "new stop, {distance} from its {others.with_noun("other", "others")}"
    }
  }
}
