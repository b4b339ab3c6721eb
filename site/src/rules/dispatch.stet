// The dispatcher. Each car that takes calls puts in a bid, and the cheapest gets the call.
import ./bid { Bid, bid_for }
import ./building { CarId, car_count }
import ./call { Call, Request }
import ./car { Car }
import ./settings { Duty, Settings }

// One car's answer to a call.
pub type Offer = bid(Bid) | withdrawn(Duty)

pub fn Offer.cost(self) -> Int? {
  claim result == if self is :bid(bid) { some(bid.total) } else { none }

  match self {
    :bid(bid) => bid.total
    :withdrawn(_) => none
  }
}

// Every car's offer, and the car that won. The page explains an assignment from this same value,
// so the explanation can't disagree with what was done.
pub type Choice { pub readonly offers: List<Offer>, pub readonly car: CarId }
  claim @offers.size == car_count
  claim @offers[@car].cost() is some(lowest) and every offer in @offers {
    if offer.cost() is some(cost) { lowest <= cost }
  }

// How much less the winner's bid was than this car's. It's none for a car that didn't bid.
pub fn Choice.saving_over(self, other: CarId) -> Int? {
  (try @offers[other].cost()) - (try @offers[@car].cost())
}

pub fn choose(request: Request, cars: [Car], calls: [Call], settings: Settings) -> Choice {
  claim settings.takes_calls(result.car)
  claim every id in 0..car_count { (result.offers[id] is :bid(_)) == settings.takes_calls(id) }

  // Each car bids from where it is, with the calls that it has already been given.
  claim every id in 0..car_count {
    if result.offers[id] is :bid(bid) {
      id < cars.size and bid == bid_for(request, cars[id], requests_of(id, calls))
    }
  }

  var offers = List<Offer>()
  for id in 0..car_count {
    if settings.takes_calls(id) {
      offers.push(:bid(bid_for(request, cars[id], requests_of(id, calls))))
    } else {
      offers.push(:withdrawn(settings.duties[id]))
    }
  }

  Choice { offers, car: cheapest(offers) }
}

fn requests_of(car: CarId, calls: [Call]) -> List<Request> {
  claim result == calls.filter(call => call.car == car).map(call => call.request)

  calls.filter_map(call => if call.car == car { call.request } else { none })
}

// A tie goes to the earlier car.
fn cheapest(offers: [Offer]) -> CarId {
  var best: CarId = 0
  for id in 1..car_count {
    cost = offers[id].cost() else continue
    if offers[best].cost() is some(lowest) and lowest <= cost { continue }
    best = id
  }

  best
}
