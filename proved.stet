// The package's laws, which are only here to be proved. Users can't import this file.
//
// Each function makes one real checked call, on any contract and between any parties. Rules are
// numbers, and a list says which of them hold, so the laws cover every way that an evaluator could
// answer. An evaluator says that nothing holds if it's shown the wrong values, so the laws also say
// that it's shown the right ones.
import ./contracts { Function, Parties, Place, Value, Violation }

// A report blames the party who supplies what's at `place`, in favor of the other.
spec fn blames_supplier(violation: Violation, parties: Parties, place: Place) -> Bool {
  violation.role == place.supplier() and names_agree(violation, parties)
}

// A report blames the party who uses what's at `place`, in favor of the other.
spec fn blames_caller(violation: Violation, parties: Parties, place: Place) -> Bool {
  violation.role != place.supplier() and names_agree(violation, parties)
}

spec fn names_agree(violation: Violation, parties: Parties) -> Bool {
  match violation.role {
    :provider => violation.culprit == parties.provider and violation.victim == parties.client
    :client => violation.culprit == parties.client and violation.victim == parties.provider
  }
}

pub fn check_value(contract: Value<Int>, parties: Parties, value: Int, truths: List<Int>) -> Int {
  claim succeeds == contract.meets.is_met(truths)
  claim if succeeds { result == value }
  claim if fails violation { blames_supplier(violation, parties, contract.place) }

  contract.check(parties, value, (rule, given) => given == value and truths.has(rule))
}

// The body notes each argument that it's run on in `runs`, and returns `answer`.
pub fn call_function(
  contract: Function<Int, Int>,
  parties: Parties,
  argument: Int,
  answer: Int,
  pre_truths: List<Int>,
  post_truths: List<Int>,
  edit runs: List<Int>,
) -> Int {
  spec is_allowed = contract.requires.is_met(pre_truths)

  claim runs == if is_allowed { old runs + [argument] } else { old runs }
  claim succeeds == (is_allowed and contract.ensures.is_met(post_truths))
  claim if succeeds { result == answer }
  claim if fails violation {
    if is_allowed {
      blames_supplier(violation, parties, contract.place)
    } else {
      blames_caller(violation, parties, contract.place)
    }
  }

  contract.call(
    parties,
    argument,
    pre: (rule, given) => given == argument and pre_truths.has(rule),
    post: (rule, given, returned) => given == argument
      and returned == answer
      and post_truths.has(rule),
    body: given => {
      runs.push(given)
      answer
    },
  )
}
