// With no monitor and no interruption, an evaluator's failure comes out of each checked call just
// as it went in. The cases in which it doesn't are in excuses.tests, defaults.tests and
// forgeries.tests.
import contracts { Function, Method, Object, Place, Sequence, Value, Violation, rules }
import ./fixtures/common { GaveUp, parties }

// Each condition has one rule, which is named for where it's checked.
type Check =
  | value
  | function_pre
  | function_post
  | item
  | end
  | guard
  | entry
  | method_pre
  | exit
  | method_post
  | exit_after_failure

data FailedAt { check: Check }

const place = Place("thing")

// Goes through every check in turn.
fn check_all<E>(holds: readonly fn(Check) -> Bool fails Violation | E) fails Violation | E {
  Value { place, meets: rules([Check.value]) }.check(parties, (), (rule, _) => holds(rule))

  Function {
    place,
    requires: rules([Check.function_pre]),
    ensures: rules([Check.function_post]),
  }.call(parties, (), (rule, _) => holds(rule), (rule, _, _) => holds(rule), _ => {})

  sequence = Sequence { place, items: rules([Check.item]), at_end: rules([Check.end]) }
  var cursor = sequence.start(parties)
  for answer in [some(1), none] {
    _ = cursor.pull((rule, _, _) => holds(rule), (rule, _) => holds(rule), () => answer)
  }

  // The object's state says which check of its invariant comes next.
  contract = Object { place, invariant: rules([Check.guard]) }
  var object = contract.guard(parties, Check.entry, (rule, _) => holds(rule))
  object.call(
    Method {
      name: "run",
      requires: rules([Check.method_pre]),
      ensures: rules([Check.method_post]),
    },
    (),
    sound: (_, next) => holds(next),
    pre: (rule, _, _) => holds(rule),
    post: (rule, _) => holds(rule),
    body: (edit next, _) => next = :exit,
  )

  object.call(
    Method { name: "give_up" },
    (),
    (_, next) => holds(next),
    (edit next, _) => {
      next = :exit_after_failure
      give_up()
    },
  ) catch GaveUp {}
}

fn give_up() { fail GaveUp {} }

test "an evaluator's own failure passes through every check, and blames nobody" {
  failing = each(Check.all)
  expect check_all(check => if check == failing {
    fail FailedAt { check }
  } else {
    true
  }) fails FailedAt { check: failing }
}

// An evaluator may call checked code itself.
test "a violation in an evaluator passes through every check" (inner: Violation) {
  for failing in Check.all {
    expect check_all(check => if check == failing { fail inner } else { true }) fails inner
  }
}
