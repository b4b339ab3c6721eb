// The words in which claims say who is waiting, and the lemmas about them. None of it is ever run.
import ./call { Call, Request }
import ./car { Rider }

// What a call is, apart from which car has it.
pub spec fn need_of(call: Call) -> (Request, List<Rider>) { (call.request, call.waiting) }

pub spec fn has_same_needs(a: [Call], b: [Call]) -> Bool {
  is_permutation(a.map(need_of), b.map(need_of))
}

pub spec fn have_own_decisions(calls: [Call]) -> Bool {
  every later in 0..calls.size {
    every earlier in 0..later { calls[earlier].decision != calls[later].decision }
  }
}

pub proof fn only_one_is_left_out(calls: [Call], call: Call) {
  require calls.has(call), have_own_decisions(calls)

  spec others = calls.filter(other => other.decision != call.decision)
  claim is_permutation(others + [call], calls)
  claim has_same_needs(others + [call], calls)
  claim every other in calls { other == call or others.has(other) }
}
