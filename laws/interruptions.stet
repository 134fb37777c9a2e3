// The harm that blame must never do over several calls or pulls. The object or the cursor may have
// any past.
part of proved

// Calls a method whose body counts its runs in the state, and then fails with `failure`, if any.
// `before` evaluates the invariant ahead of the body, and `after` once it has run.
fn attempt(
  edit object: Guarded<Int, Int>,
  method: Method<Int, Int>,
  before: Evaluator,
  pre_truths: [Int],
  failure: Failure?,
  after: Evaluator,
) -> Failure? {
  prior = object.state
  failure_of(
    () => object.call(
      method,
      (),
      sound: (rule, state) => if state == prior { before.holds(rule) } else { after.holds(rule) },
      pre: (rule, _, _) => pre_truths.has(rule),
      post: (_, _) => false,
      body: (edit state, _) => {
        state += 1
        if failure is some(problem) { _ = problem.raise() }
      },
    )
  )
}

// A call of any method, whose argument may be good or bad. `sound` evaluates the invariant.
pub data Call { method: Method<Int, Int>, sound: Evaluator, pre_truths: List<Int> }

fn Call.make(self, edit object: Guarded<Int, Int>, failure: Failure? = none) -> Failure? {
  spec contract = old object.contract

  claim object.contract == contract and object.parties == old object.parties
  claim if not @finds_sound(contract) { identical(object, old object) }
  claim if @runs_body(contract) and failure is some(:violation(violation)) {
    object.interruption == violation and object.state == old object.state + 1
  }

  claim if @finds_broken(contract) {
    result is some(:violation(violation))
      and if old object.interruption is some(earlier) {
        violation == earlier
      } else {
        blames_supplier(violation, object.parties, contract.place)
          and violation.promise == :invariant_on_entry
          and violation.place == contract.place.method(@method.name)
      }
  }

  attempt(edit object, @method, @sound, @pre_truths, failure, @sound)
}

spec fn Call.finds_sound(self, contract: Object<Int>) -> Bool { @sound.accepts(contract.invariant) }

spec fn Call.finds_broken(self, contract: Object<Int>) -> Bool {
  @sound.rejects(contract.invariant)
}

spec fn Call.runs_body(self, contract: Object<Int>) -> Bool {
  @finds_sound(contract) and @method.requires.is_met(@pre_truths)
}

// `violation` stops the body of `first`. Any number of calls follow, and this returns how the last
// one failed. Those in between may find the object broken, or be unable to tell.
pub fn call_after_interruption(
  edit object: Guarded<Int, Int>,
  first: Call,
  violation: Violation,
  between: [Call],
  last: Call,
) -> Failure? {
  spec contract = old object.contract
  spec stays_broken = first.runs_body(contract)
    and (every call in between { not call.finds_sound(contract) })
    and last.finds_broken(contract)

  // Nobody is accused anew over the state that an interrupted method left, and no body runs on it.
  claim if stays_broken {
    result == :violation(violation) and object.state == old object.state + 1
  }

  _ = first.make(edit object, :violation(violation))
  spec interrupted = object
  for call in between {
    invariant if stays_broken { identical(object, interrupted) }

    _ = call.make(edit object)
  }

  last.make(edit object)
}

// `first` finds the object sound, and ends in any way but with a violation that stops its body. Its
// argument may be refused, and `after` may find damage, or be unable to tell.
pub fn call_after_own_damage(
  edit object: Guarded<Int, Int>,
  first: Call,
  trouble: Trouble?,
  after: Evaluator,
  between: [Call],
  last: Call,
) -> Failure? {
  spec contract = old object.contract
  spec stays_broken = first.finds_sound(contract)
    and (every call in between { not call.finds_sound(contract) })
    and last.finds_broken(contract)

  // No violation from the object's past gets its supplier off.
  claim if stays_broken {
    result is some(:violation(violation))
      and blames_supplier(violation, old object.parties, contract.place)
      and violation.promise == :invariant_on_entry
      and violation.place == contract.place.method(last.method.name)
  }

  failure = trouble.map(own => Failure.trouble(own))
  _ = attempt(edit object, first.method, first.sound, first.pre_truths, failure, after)
  spec damaged = object
  for call in between {
    invariant if stays_broken { identical(object, damaged) }

    _ = call.make(edit object)
  }

  last.make(edit object)
}

// A pull whose source gives `answer`. `truths` are the rules that hold of that item or end.
pub data Pull { answer: Answer, truths: List<Int> }

fn Pull.make(self, edit cursor: Cursor<Int, Int>) -> Failure? {
  var source = Source { answer: @answer, pulls: 0 }
  failure_of(
    () => _ = cursor.pull(
      items: (rule, _, _) => @truths.has(rule),
      at_end: (rule, _) => @truths.has(rule),
      source: () => source.next(),
    )
  )
}

spec fn stopped_source(violation: Violation, first: Violation, pulls: [Pull]) -> Bool {
  violation == first or any pull in pulls { pull.answer == :failure(:violation(violation)) }
}

// `violation` stops the source. Any number of pulls follow, which may end in any way, and this
// returns how the end then failed.
pub fn end_after_lost_item(
  edit cursor: Cursor<Int, Int>,
  violation: Violation,
  between: [Pull],
  end_truths: List<Int>,
) -> Failure? {
  spec contract = old cursor.contract
  spec is_lost =
    accuses(:violation(violation), old cursor.parties, contract.place.supplier().other())

  // Nobody is accused anew over the end of a pass that the other party spoiled.
  claim if is_lost and not contract.at_end.is_met(end_truths) {
    result is some(:violation(repeated)) and stopped_source(repeated, violation, between)
  }

  _ = Pull { answer: :failure(:violation(violation)), truths: [] }.make(edit cursor)
  for at, pull in between {
    invariant cursor.interruption is not some(kept)
      or stopped_source(kept, violation, between[..at])
    invariant if is_lost {
      cursor.lasting_interruption is some(kept) and stopped_source(kept, violation, between[..at])
    }

    _ = pull.make(edit cursor)
  }

  Pull { answer: :end, truths: end_truths }.make(edit cursor)
}
