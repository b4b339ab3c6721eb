// The words in which claims say who is waiting, and the lemmas about them. None of it is ever run.
import ../building { Floor }
import ../call { Call, Request }
import ../car { Rider }

// How many places this person has in the calls from this floor.
pub spec fn times_waiting(calls: [Call], floor: Floor, rider: Rider) -> Int {
  calls.sum(call => times_in(need_of(call), floor, rider))
}

pub spec fn times_in(need: (Request, List<Rider>), floor: Floor, rider: Rider) -> Int {
  if need.0.floor() == floor { need.1.count_of(rider) } else { 0 }
}

pub spec fn has_same_queues(a: [Call], b: [Call]) -> Bool {
  every floor: Floor {
    every rider: Rider {
      times_waiting(a, floor, rider) == times_waiting(b, floor, rider)
    }
  }
}

// What a call is, apart from which car has it.
pub spec fn need_of(call: Call) -> (Request, List<Rider>) { (call.request, call.waiting) }

pub spec fn has_same_needs(a: [Call], b: [Call]) -> Bool {
  is_permutation(a.map(need_of), b.map(need_of))
}

pub spec fn have_own_decisions(calls: [Call]) -> Bool {
  every later in 0..calls.size {
    every earlier in 0..later { calls[earlier].decision != calls[later].decision }
  }
}

pub proof fn only_one_is_left_out(calls: [Call], call: Call) {
  require calls.has(call), have_own_decisions(calls)

  spec others = calls.filter(other => other.decision != call.decision)
  claim is_permutation(others + [call], calls)
  claim has_same_needs(others + [call], calls)
  claim every other in calls { other == call or others.has(other) }
}

pub proof fn same_needs_have_same_queues(a: [Call], b: [Call]) {
  require has_same_needs(a, b)

  about has_same_queues(a, b)
  claim has_same_queues(a, b)

  prove every floor: Floor {
    every rider: Rider {
      times_waiting(a, floor, rider) == times_waiting(b, floor, rider)
    }
  } by {
    permutation_sum(a.map(need_of), b.map(need_of), need => times_in(need, floor, rider))
  }
}

pub proof fn floor_has_its_people(calls: [Call], floor: Floor, rider: Rider) {
  claim calls
      .filter(call => call.request.floor() == floor)
      .flat_map(call => call.waiting)
      .count_of(rider)
    == times_waiting(calls, floor, rider)
}

pub proof fn one_leaves_the_queues(before: [Call], after: [Call], rider: Rider) {
  require after.size == before.size
  require every i, call in before {
    after[i].request == call.request
      and after[i].waiting == call.waiting.filter(other => other != rider)
  }

  claim every floor: Floor {
    every other: Rider {
      times_waiting(after, floor, other)
        == if other == rider { 0 } else { times_waiting(before, floor, other) }
    }
  }

  if before.size > 0 {
    one_leaves_the_queues(before[..before.size - 1], after[..after.size - 1], rider)
  }
}
