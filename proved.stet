// The package's laws, which are only here to be proved. Users can't import this file.
//
// Each function makes one real checked call, on any contract and between any parties. Rules are
// numbers, and a list says which of them hold, so the laws cover every way that an evaluator could
// answer. In this file, an evaluator says that nothing holds if it's shown the wrong values, so the
// laws also say that it's shown the right ones. Nothing that's passed in fails here: the parts in
// laws/ cover that.

part laws/failures, laws/callbacks, laws/iterators, laws/evaluators, laws/interruptions
part laws/monitors, laws/defaults

import tasks
import ./contracts {
  CheckedIterator, Condition, Cursor, Evidence, Excuse, Function, Guarded, Ledger, Method, Monitor,
  Monitors, NoRule, Object, Parties, Place, Promise, Role, Seen, Sequence, ShutOut, Tally,
  Unconfirmed, Value, Violation, Watcher, keep_last, snapshot,
}

// A report blames the party who supplies what's at `place`, in favor of the other.
spec fn blames_supplier(violation: Violation, parties: Parties, place: Place) -> Bool {
  violation.role == place.supplier() and names_agree(violation, parties)
}

// A report blames the party who uses what's at `place`, in favor of the other.
spec fn blames_caller(violation: Violation, parties: Parties, place: Place) -> Bool {
  violation.role != place.supplier() and names_agree(violation, parties)
}

spec fn names_agree(violation: Violation, parties: Parties) -> Bool {
  match violation.role {
    :provider => violation.culprit == parties.provider and violation.victim == parties.client
    :client => violation.culprit == parties.client and violation.victim == parties.provider
  }
}

// The failure is a violation whose culprit is the party in this role.
spec fn accuses(failure: Failure?, parties: Parties, role: Role) -> Bool {
  failure is some(:violation(violation))
    and violation.role == role
    and violation.culprit == if role is :provider { parties.provider } else { parties.client }
}

// A report says that this promise was broken at this place, and names the part of its condition
// that's at fault. It holds no values, since no call here asks for them to be shown.
spec fn reports(
  violation: Violation,
  place: Place,
  promise: Promise,
  condition: Condition<Int>,
  truths: [Int],
) -> Bool {
  violation.place == place
    and violation.promise == promise
    and violation.condition == "{condition.part_at_fault(truths)}"
    and violation.evidence == Evidence {}
}

// The violation that a pull fails with in place of a new one, if its source's answer is bad.
spec fn repeated_by<Memory, W: Watcher>(
  cursor: Cursor<Int, Int, Memory, W>,
  answer: Int?,
) -> Violation? {
  if answer is none {
    cursor.interruption else cursor.lasting_interruption
  } else {
    cursor.interruption
  }
}

pub fn check_value(contract: Value<Int>, parties: Parties, value: Int, truths: List<Int>) -> Int {
  claim succeeds == contract.meets.is_met(truths)
  claim if succeeds { result == value }
  claim if fails violation { blames_supplier(violation, parties, contract.place) }
  claim if fails violation {
    reports(violation, contract.place, :value, contract.meets, truths)
  }

  contract.check(parties, value, (rule, given) => given == value and truths.has(rule))
}

// The body notes each argument that it's run on in `runs`, and returns `answer`.
pub fn call_function(
  contract: Function<Int, Int>,
  parties: Parties,
  argument: Int,
  answer: Int,
  pre_truths: List<Int>,
  post_truths: List<Int>,
  edit runs: List<Int>,
) -> Int {
  spec is_allowed = contract.requires.is_met(pre_truths)

  claim runs == if is_allowed { old runs + [argument] } else { old runs }
  claim succeeds == (is_allowed and contract.ensures.is_met(post_truths))
  claim if succeeds { result == answer }
  claim if fails violation {
    if is_allowed {
      blames_supplier(violation, parties, contract.place)
    } else {
      blames_caller(violation, parties, contract.place)
    }
  }

  claim if fails violation {
    if is_allowed {
      reports(violation, contract.place, :postcondition, contract.ensures, post_truths)
    } else {
      reports(violation, contract.place, :precondition, contract.requires, pre_truths)
    }
  }

  contract.call(
    parties,
    argument,
    pre: (rule, given) => given == argument and pre_truths.has(rule),
    post: (rule, given, returned) => given == argument
      and returned == answer
      and post_truths.has(rule),
    body: given => {
      runs.push(given)
      answer
    },
  )
}

pub fn start_sequence(
  contract: Sequence<Int, Int>,
  parties: Parties,
  memory: Int?,
) -> Cursor<Int, Int, Int?> {
  claim result.contract == contract and result.parties == parties
  claim result.seen.count == 0 and result.seen.memory == memory
  claim result.interruption is none and result.lasting_interruption is none

  contract.start(parties, memory)
}

// The source counts its calls in `pulls`, and returns `answer`.
pub fn pull_item(
  edit cursor: Cursor<Int, Int, Int?>,
  answer: Int?,
  item_truths: List<Int>,
  end_truths: List<Int>,
  edit pulls: Int,
) -> Int? {
  spec contract = old cursor.contract
  spec count = old cursor.seen.count
  spec repeated = repeated_by(old cursor, answer)

  claim pulls == old pulls + 1
  claim succeeds
    == if answer is none {
      contract.at_end.is_met(end_truths)
    } else {
      contract.items.is_met(item_truths)
    }

  claim if succeeds { result == answer }
  claim if fails violation {
    if repeated is not none {
      violation == repeated
    } else {
      blames_supplier(violation, cursor.parties, contract.place)
    }
  }

  claim if repeated is none and fails violation {
    if answer is none {
      reports(violation, contract.place, :end(count), contract.at_end, end_truths)
    } else {
      reports(violation, contract.place, :item(count), contract.items, item_truths)
    }
  }

  claim cursor.contract == contract and cursor.parties == old cursor.parties
  claim cursor.seen.count == count + if answer is none { 0 } else { 1 }
  claim cursor.seen.memory
    == if succeeds and answer is not none { answer } else { old cursor.seen.memory }

  claim cursor.lasting_interruption == old cursor.lasting_interruption
  claim cursor.interruption
    == if succeeds and answer is not none { none } else { old cursor.interruption }

  // Remembering twice would go unseen with `keep_last`, but not with a running total.
  claim keep_last.calls.size == if succeeds and answer is not none { 1 } else { 0 }

  past = copy cursor.seen
  cursor.pull(
    items: (rule, item, seen) => answer == item and seen == past and item_truths.has(rule),
    at_end: (rule, seen) => seen == past and end_truths.has(rule),
    remember: keep_last,
    source: () => {
      pulls += 1
      answer
    },
  )
}

pub fn guard_object(
  contract: Object<Int>,
  parties: Parties,
  state: Int,
  truths: List<Int>,
) -> Guarded<Int, Int> {
  claim succeeds == contract.invariant.is_met(truths)
  claim if succeeds {
    result.contract == contract and result.parties == parties and result.state == state
  }

  claim if succeeds { result.interruption is none }
  claim if fails violation { blames_supplier(violation, parties, contract.place) }
  claim if fails violation {
    reports(violation, contract.place, :invariant, contract.invariant, truths)
  }

  contract.guard(parties, state, (rule, given) => given == state and truths.has(rule))
}

// Which rules hold at each point of a method's call.
pub data MethodTruths { before: List<Int>, pre: List<Int>, after: List<Int>, post: List<Int> }

// The body notes the state and the argument that it's run on in `runs`, sets the state to `next`,
// and returns `answer`.
pub fn call_method(
  edit object: Guarded<Int, Int>,
  method: Method<Int, Int>,
  argument: Int,
  next: Int,
  answer: Int,
  truths: MethodTruths,
  edit runs: List<(Int, Int)>,
) -> Int {
  spec contract = old object.contract
  spec place = contract.place.method(method.name)
  spec was_sound = contract.invariant.is_met(truths.before)
  spec repeats_violation = not was_sound and old object.interruption is not none
  spec is_allowed = method.requires.is_met(truths.pre)
  spec stays_sound = next == old object.state or contract.invariant.is_met(truths.after)

  claim if was_sound and is_allowed {
    runs == old runs + [(old object.state, argument)] and object.state == next
  } else {
    runs == old runs and object.state == old object.state
  }

  // The prior state is only remembered for a body that runs, so a broken one never is.
  claim snapshot.calls.size == if was_sound and is_allowed { 1 } else { 0 }
  claim succeeds
    == (was_sound and is_allowed and stays_sound and method.ensures.is_met(truths.post))
  claim if succeeds { result == answer }
  claim if fails violation {
    if repeats_violation {
      violation == old object.interruption
    } else if was_sound and not is_allowed {
      blames_caller(violation, object.parties, contract.place)
    } else {
      blames_supplier(violation, object.parties, contract.place)
    }
  }

  claim if not repeats_violation and fails violation {
    if not was_sound {
      reports(violation, place, :invariant_on_entry, contract.invariant, truths.before)
    } else if not is_allowed {
      reports(violation, place, :precondition, method.requires, truths.pre)
    } else if not stays_sound {
      reports(violation, place, :invariant, contract.invariant, truths.after)
    } else {
      reports(violation, place, :postcondition, method.ensures, truths.post)
    }
  }

  claim object.interruption == if was_sound { none } else { old object.interruption }
  claim object.contract == contract and object.parties == old object.parties

  prior = object.state
  object.call(
    method,
    argument,
    sound: (rule, state) => if state == prior {
      truths.before.has(rule)
    } else {
      state == next and truths.after.has(rule)
    },
    pre: (rule, state, given) => state == prior and given == argument and truths.pre.has(rule),
    remember: snapshot,
    post: (rule, change) => change.before == prior
      and change.after == next
      and change.argument == argument
      and change.result == answer
      and truths.post.has(rule),
    body: (edit state, given) => {
      runs.push((state, given))
      state = next
      answer
    },
  )
}
