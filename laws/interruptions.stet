// The harm that blame must never do over several calls of an object. The object may have any past.
part of proved

// Calls a method whose body counts its runs in the state, and then fails with `failure`, if any.
// `before` evaluates the invariant ahead of the body, and `after` once it has run.
fn attempt(
  edit object: Guarded<Int, Int>,
  method: Method<Int, Int>,
  before: Evaluator,
  pre_truths: [Int],
  failure: Failure?,
  after: Evaluator,
) -> Failure? {
  prior = object.state
  failure_of(
    () => object.call(
      method,
      (),
      sound: (rule, state) => if state == prior { before.holds(rule) } else { after.holds(rule) },
      pre: (rule, _, _) => pre_truths.has(rule),
      post: (_, _) => false,
      body: (edit state, _) => {
        state += 1
        if failure is some(problem) { _ = problem.raise() }
      },
    )
  )
}

// A call of any method, whose argument may be good or bad. `sound` evaluates the invariant.
pub data Call { method: Method<Int, Int>, sound: Evaluator, pre_truths: List<Int> }

fn Call.make(self, edit object: Guarded<Int, Int>, failure: Failure? = none) -> Failure? {
  attempt(edit object, @method, @sound, @pre_truths, failure, @sound)
}

spec fn Call.finds_sound(self, contract: Object<Int>) -> Bool { @sound.accepts(contract.invariant) }

spec fn Call.finds_broken(self, contract: Object<Int>) -> Bool {
  @sound.rejects(contract.invariant)
}

spec fn Call.runs_body(self, contract: Object<Int>) -> Bool {
  @finds_sound(contract) and @method.requires.is_met(@pre_truths)
}

// `violation` stops the body of `first`. Any number of calls follow, and this returns how the last
// one failed. Those in between may find the object broken, or be unable to tell.
pub fn call_after_interruption(
  edit object: Guarded<Int, Int>,
  first: Call,
  violation: Violation,
  between: [Call],
  last: Call,
) -> Failure? {
  spec contract = old object.contract
  spec stays_broken = first.runs_body(contract)
    and (every call in between { not call.finds_sound(contract) })
    and last.finds_broken(contract)

  // Nobody is accused anew over the state that an interrupted method left, and no body runs on it.
  claim if stays_broken {
    result == :violation(violation) and object.state == old object.state + 1
  }

  _ = first.make(edit object, :violation(violation))
  spec interrupted = object
  for call in between {
    invariant if stays_broken { identical(object, interrupted) }

    _ = call.make(edit object)
  }

  last.make(edit object)
}

// `first` finds the object sound, and ends in any way but with a violation that stops its body. Its
// argument may be refused, and `after` may find damage, or be unable to tell.
pub fn call_after_own_damage(
  edit object: Guarded<Int, Int>,
  first: Call,
  trouble: Trouble?,
  after: Evaluator,
  between: [Call],
  last: Call,
) -> Failure? {
  spec contract = old object.contract
  spec stays_broken = first.finds_sound(contract)
    and (every call in between { not call.finds_sound(contract) })
    and last.finds_broken(contract)

  // No violation from the object's past gets its supplier off.
  claim if stays_broken {
    result is some(:violation(violation))
      and blames_supplier(violation, old object.parties, contract.place)
      and violation.promise == :invariant_on_entry
      and violation.place == contract.place.method(last.method.name)
  }

  failure = trouble.map(own => Failure.trouble(own))
  _ = attempt(edit object, first.method, first.sound, first.pre_truths, failure, after)
  spec damaged = object
  for call in between {
    invariant if stays_broken { identical(object, damaged) }

    _ = call.make(edit object)
  }

  last.make(edit object)
}
