// The laws of a monitored call that may have a default.
part of proved

// A value that a call could return, and the rules of its postcondition that hold of it.
pub data Candidate { number: Int, truths: List<Int> }

fn Candidate.meets(self, rule: Int) -> Bool { @truths.has(rule) }

// No ledger is provided here, so this holds whatever other tasks do to the monitor meanwhile, such
// as shutting the provider out while `pre` or the body runs.
//
// The body fails with `failure`, or else passes on `inner_refusal`, or else returns `answer`.
pub fn call_with_default_in_any_task(
  monitor: Monitor,
  contract: Function<Int, Int>,
  pre_truths: List<Int>,
  failure: Failure?,
  inner_refusal: ShutOut?,
  answer: Candidate,
  default: Candidate?,
  edit has_run: Bool,
) -> Candidate {
  // A default never takes the place of the result or the failure of a body that ran.
  claim if has_run {
    succeeds
      == (failure is none and inner_refusal is none and contract.ensures.is_met(answer.truths))
  }

  claim if has_run and failure is some(:trouble(raised)) {
    fails Trouble(trouble) and trouble == raised
  }

  claim if has_run and failure is none and inner_refusal is some(raised) {
    fails ShutOut(refusal) and identical(refusal, raised)
  }

  // A call that returns its default has run no body.
  claim if succeeds {
    if has_run { result == answer } else { default == some(result) }
  }

  // The host is never handed a value that breaks the contract, even its own.
  claim if succeeds { contract.ensures.is_met(result.truths) }

  // A postcondition can rely on the precondition, whatever value it's asked about.
  claim if not contract.requires.is_met(pre_truths) { Candidate.meets never called }

  has_run = false
  monitor.call(
    contract,
    (),
    pre: (rule, _) => pre_truths.has(rule),
    post: (rule, _, returned) => returned.meets(rule),
    body: _ => {
      has_run = true
      if failure is some(raised) { _ = raised.raise() }
      if inner_refusal is some(raised) { fail raised }
      answer
    },
    default: default,
  )
}

// When a default is used, for one task at a time.
pub fn call_with_default(
  edit world: Unshared,
  monitor: Monitor,
  contract: Function<Int, Int>,
  pre_truths: List<Int>,
  answer: Candidate,
  default: Candidate,
) -> Candidate {
  spec before = old world.ledger
  spec is_allowed = contract.requires.is_met(pre_truths)
  spec needs_default = is_allowed and refuses(before, contract.place)
  spec is_kept = is_allowed and contract.ensures.is_met(answer.truths)

  claim if not is_allowed {
    fails Violation(violation) and blames_caller(violation, monitor.parties, contract.place)
  }

  claim if needs_default { identical(world, old world) }
  claim if needs_default {
    if contract.ensures.is_met(default.truths) {
      succeeds and result == default
    } else {
      fails ShutOut(refusal) and refusal.place == contract.place
    }
  }

  claim if not needs_default {
    if is_kept {
      succeeds and result == answer and gained(before, world.ledger, [])
    } else {
      fails Violation(violation) and gained(before, world.ledger, [violation])
    }
  }

  with Monitors = edit world {
    monitor.call(
      contract,
      (),
      pre: (rule, _) => pre_truths.has(rule),
      post: (rule, _, returned) => returned.meets(rule),
      body: _ => answer,
      default: default,
    )
  }
}
