// The laws of calls whose body or source fails. It may fail with any violation at all, such as one
// from a callback at any depth, or with a failure of the user's own.
part of proved

pub data Trouble { code: Int }
pub type Failure = violation(Violation) | trouble(Trouble)

fn Failure.raise(self) -> Int fails Violation | Trouble {
  match self {
    :violation(violation) => fail violation
    :trouble(trouble) => fail trouble
  }
}

// How `call` failed, or none if it didn't.
fn failure_of(call: fn() fails Violation | Trouble) -> Failure? {
  call() catch problem {
    return match problem {
      Violation(violation) => :violation(violation)
      Trouble(trouble) => :trouble(trouble)
    }
  }

  none
}

// No rule of the postcondition holds, and that makes no difference.
pub fn call_failing_function(
  contract: Function<Int, Int>,
  parties: Parties,
  argument: Int,
  failure: Failure,
  pre_truths: List<Int>,
  edit runs: List<Int>,
) -> Failure? {
  claim if contract.requires.is_met(pre_truths) {
    result == failure and runs == old runs + [argument]
  } else {
    result is some(:violation(violation))
      and blames_caller(violation, parties, contract.place)
      and runs == old runs
  }

  failure_of(() => {
    _ = contract.call(
      parties,
      argument,
      pre: (rule, _) => pre_truths.has(rule),
      post: (_, _, _) => false,
      body: given => {
        runs.push(given)
        failure.raise()
      },
    )
  })
}

// A failure is neither an item nor the end, so it's passed on even though no rule holds.
pub fn pull_failing_source(
  edit cursor: Cursor<Int, Int, Int?>,
  failure: Failure,
  edit pulls: Int,
) -> Failure? {
  claim result == failure
  claim pulls == old pulls + 1
  claim cursor.contract == old cursor.contract and cursor.parties == old cursor.parties
  claim cursor.seen == old cursor.seen
  claim match failure {
    :violation(violation) => cursor.interruption == violation
    :trouble(_) => cursor.interruption == old cursor.interruption
  }

  claim cursor.lasting_interruption
    == if accuses(failure, cursor.parties, cursor.contract.place.supplier().other()) {
      cursor.interruption
    } else {
      old cursor.lasting_interruption
    }

  failure_of(() => {
    _ = cursor.pull(
      items: (_, _, _) => false,
      at_end: (_, _) => false,
      remember: keep_last,
      source: () => {
        pulls += 1
        failure.raise()
      },
    )
  })
}

// The body sets the state to `next`, and then fails.
pub fn call_failing_method(
  edit object: Guarded<Int, Int>,
  method: Method<Int, Int>,
  next: Int,
  failure: Failure,
  truths: MethodTruths,
  edit runs: Int,
) -> Failure? {
  spec contract = old object.contract
  spec does_run = contract.invariant.is_met(truths.before) and method.requires.is_met(truths.pre)
  spec stays_sound = next == old object.state or contract.invariant.is_met(truths.after)

  claim result is not none
  claim if does_run {
    runs == old runs + 1 and object.state == next
  } else {
    runs == old runs and object.state == old object.state
  }

  // A violation keeps its culprit, whatever damage it interrupted.
  claim if does_run and (failure is :violation(_) or stays_sound) { result == failure }

  // Failing in any other way doesn't get a method out of the invariant.
  claim if does_run and failure is :trouble(_) and not stays_sound {
    result is some(:violation(violation))
      and blames_supplier(violation, object.parties, contract.place)
      and reports(
        violation,
        contract.place.method(method.name),
        :invariant,
        contract.invariant,
        truths.after,
      )
  }

  claim object.contract == contract and object.parties == old object.parties

  prior = object.state
  failure_of(() => {
    _ = object.call(
      method,
      (),
      sound: (rule, state) => if state == prior {
        truths.before.has(rule)
      } else {
        truths.after.has(rule)
      },
      pre: (rule, _, _) => truths.pre.has(rule),
      post: (rule, _) => truths.post.has(rule),
      body: (edit state, _) => {
        runs += 1
        state = next
        failure.raise()
      },
    )
  })
}
