// The laws of calls whose evaluator fails. A rule that can't be evaluated is never taken to be met,
// so nothing that's unchecked is run or handed on.
//
// The failure comes out unchanged, unless it's a violation that's excused. That's proved here for a
// pull and for a method's entry, and tests/evaluators.tests tries the other checks.
part of proved

// Evaluating one of `traps` fails. Of the other rules, `truths` are those that hold.
pub data Evaluator { truths: List<Int>, traps: List<Int> }

fn Evaluator.holds(self, rule: Int) -> Bool fails Trouble {
  if @traps.has(rule) { fail Trouble { code: rule } }
  @truths.has(rule)
}

// The same, where a trap fails with `failure`, as a check that the evaluator made would.
fn Evaluator.holds_or(self, rule: Int, failure: Failure) -> Bool fails Violation | Trouble {
  if @traps.has(rule) { _ = failure.raise() }
  @truths.has(rule)
}

spec fn Evaluator.accepts(self, condition: Condition<Int>) -> Bool {
  not condition.needs_any(@traps, @truths) and condition.is_met(@truths)
}

spec fn Evaluator.rejects(self, condition: Condition<Int>) -> Bool {
  not condition.needs_any(@traps, @truths) and not condition.is_met(@truths)
}

pub fn check_with_traps(
  contract: Value<Int>,
  parties: Parties,
  value: Int,
  meets: Evaluator,
) -> Int {
  claim succeeds == meets.accepts(contract.meets)

  contract.check(parties, value, (rule, _) => meets.holds(rule))
}

pub fn call_with_traps(
  contract: Function<Int, Int>,
  parties: Parties,
  pre: Evaluator,
  post: Evaluator,
  edit runs: Int,
) {
  spec does_run = pre.accepts(contract.requires)

  claim runs == old runs + if does_run { 1 } else { 0 }
  claim succeeds == (does_run and post.accepts(contract.ensures))

  contract.call(
    parties,
    (),
    pre: (rule, _) => pre.holds(rule),
    post: (rule, _, _) => post.holds(rule),
    body: _ => runs += 1,
  )
}

pub fn pull_with_traps(
  edit cursor: Cursor<Int, Int, Int?>,
  answer: Int?,
  items: Evaluator,
  at_end: Evaluator,
  edit pulls: Int,
) -> Int? {
  spec contract = old cursor.contract
  spec is_rejected = items.rejects(contract.items)

  claim pulls == old pulls + 1
  claim succeeds
    == if answer is none { at_end.accepts(contract.at_end) } else { items.accepts(contract.items) }

  // Every item is counted, and only one that's found to break the contract isn't remembered.
  claim cursor.seen.count == old cursor.seen.count + if answer is none { 0 } else { 1 }
  claim cursor.seen.memory
    == if answer is none or is_rejected { old cursor.seen.memory } else { answer }

  cursor.pull(
    items: (rule, _, _) => items.holds(rule),
    at_end: (rule, _) => at_end.holds(rule),
    remember: keep_last,
    source: () => {
      pulls += 1
      answer
    },
  )
}

pub fn pull_with_failing_check(
  edit cursor: Cursor<Int, Int, Int?>,
  answer: Int?,
  evaluator: Evaluator,
  failure: Failure,
) -> Failure? {
  spec contract = old cursor.contract
  spec is_blamed = accuses(result, old cursor.parties, contract.place.supplier())
  spec repeated = repeated_by(old cursor, answer)
  spec owed = if answer is none { contract.at_end } else { contract.items }
  spec does_check_fail = owed.needs_any(evaluator.traps, evaluator.truths)
  spec is_against_supplier = accuses(failure, old cursor.parties, contract.place.supplier())

  // The supplier of an interrupted pass is never accused anew, and no other failure is hidden.
  claim if repeated is some(violation) and is_blamed { result == :violation(violation) }
  claim if does_check_fail {
    if repeated is some(violation) and is_against_supplier {
      result == :violation(violation)
    } else {
      result == failure
    }
  }

  claim if does_check_fail and answer is not none {
    cursor.seen.memory == if is_against_supplier { old cursor.seen.memory } else { answer }
  }

  // Later items are judged against this one just if its supplier wasn't blamed for it.
  claim if answer is not none and old cursor.interruption is none {
    cursor.seen.memory == if is_blamed { old cursor.seen.memory } else { answer }
  }

  failure_of(
    () => _ = cursor.pull(
      items: (rule, _, _) => evaluator.holds_or(rule, failure),
      at_end: (rule, _) => evaluator.holds_or(rule, failure),
      remember: keep_last,
      source: () => answer,
    )
  )
}

// The supplier gives `first` and then `second`. The rules of the second pull only hold if they're
// shown what it really gave before.
pub fn pull_after_traps(
  take cursor: Cursor<Int, Int, Int?>,
  first: Int,
  second: Int?,
  items: Evaluator,
  second_truths: List<Int>,
) -> Int? {
  spec contract = old cursor.contract
  spec owed_next = if second is none { contract.at_end } else { contract.items }

  // An honest supplier is never blamed, whether or not its first item could be checked.
  claim if contract.items.is_met(items.truths) and owed_next.is_met(second_truths) {
    succeeds and result == second
  }

  past = Seen<Int?> { count: cursor.seen.count + 1, memory: first }
  _ = cursor.pull(
    items: (rule, _, _) => items.holds(rule),
    at_end: (_, _) => false,
    remember: keep_last,
    source: () => first,
  ) catch _ {}

  cursor.pull(
    items: (rule, _, seen) => seen == past and second_truths.has(rule),
    at_end: (rule, seen) => seen == past and second_truths.has(rule),
    remember: keep_last,
    source: () => second,
  )
}

pub fn guard_with_traps(
  contract: Object<Int>,
  parties: Parties,
  state: Int,
  sound: Evaluator,
) -> Guarded<Int, Int> {
  claim succeeds == sound.accepts(contract.invariant)

  contract.guard(parties, state, (rule, _) => sound.holds(rule))
}

// The state counts the body's runs.
pub fn call_method_with_traps(
  edit object: Guarded<Int, Int>,
  method: Method<Int, Int>,
  before: Evaluator,
  pre: Evaluator,
  after: Evaluator,
  post: Evaluator,
) {
  spec soundness = old object.contract.invariant
  spec was_sound = before.accepts(soundness)
  spec does_run = was_sound and pre.accepts(method.requires)
  spec stays_sound = does_run and after.accepts(soundness)

  claim object.state == old object.state + if does_run { 1 } else { 0 }
  claim succeeds == (stays_sound and post.accepts(method.ensures))

  prior = object.state
  object.call(
    method,
    (),
    sound: (rule, state) => if state == prior { before.holds(rule) } else { after.holds(rule) },
    pre: (rule, _, _) => pre.holds(rule),
    post: (rule, _) => post.holds(rule),
    body: (edit state, _) => state += 1,
  )
}

pub fn enter_with_failing_check(
  edit object: Guarded<Int, Int>,
  name: Str,
  sound: Evaluator,
  failure: Failure,
) -> Failure? {
  spec contract = old object.contract
  spec is_blamed = accuses(result, old object.parties, contract.place.supplier())
  spec does_check_fail = contract.invariant.needs_any(sound.traps, sound.truths)
  spec is_against_supplier = accuses(failure, old object.parties, contract.place.supplier())

  // The supplier of an interrupted object is never accused anew, and no other failure is hidden.
  claim if old object.interruption is some(violation) and is_blamed {
    result == :violation(violation)
  }

  claim if does_check_fail {
    if old object.interruption is some(violation) and is_against_supplier {
      result == :violation(violation)
    } else {
      result == failure
    }
  }

  // So the same goes for the next call.
  claim if does_check_fail { identical(object, old object) }

  failure_of(
    () => object.call(
      Method { name },
      (),
      (rule, _) => sound.holds_or(rule, failure),
      (edit _, _) => {},
    )
  )
}
